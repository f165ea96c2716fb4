#!/usr/bin/env python3
"""Runs the built server on real sockets, for what a simulation can't show: sizes and speed."""
import json
import os
import socket
import subprocess

PORT = int(os.environ["PORT"])


class Connection:
    def __init__(self):
        self.socket = socket.create_connection(("127.0.0.1", PORT), timeout=60)
        self.lines = self.socket.makefile("rb")

    def send(self, kind, **members):
        line = json.dumps({"type": kind, **members}, separators=(",", ":"))
        self.socket.sendall(line.encode() + b"\n")

    def receive(self):
        return json.loads(self.lines.readline())

    def ask(self, kind, **members):
        self.send(kind, **members)
        return self.receive()


def many_sessions():
    tests = [Connection() for _ in range(100)]
    for number, test in enumerate(tests):
        script = {"methods": {}, "expectations": []}
        assert test.ask("load", session=f"session-{number}", script=script) == {"type": "loaded"}


def main():
    command = [os.environ["PROGRAM"], "--listen", f"127.0.0.1:{PORT}"]
    with subprocess.Popen(command, stdout=subprocess.PIPE) as server:
        try:
            assert server.stdout.readline().startswith(b"listening on")
            many_sessions()
        finally:
            server.terminate()
    assert server.returncode == 0


main()
