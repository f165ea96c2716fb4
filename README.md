# Scripted stand-in service
A stand-in server for testing clients of typed remote calls. It speaks lines of JSON over TCP.

    stet build
    tmp/main --listen 127.0.0.1:9000
