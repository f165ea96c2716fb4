"""What the scripts share: a connection to the built server, and a few methods to call."""
import fcntl
import json
import os
import socket
import struct
import subprocess
import time
from concurrent.futures import ThreadPoolExecutor

PORT = int(os.environ["PORT"])
MAX_LINE = 1 << 20
MAX_CALLS = 100_000
SIOCOUTQNSD = 0x894B  # asks Linux how many bytes a socket hasn't sent yet


def line(kind, **members):
    return json.dumps({"type": kind, **members}, separators=(",", ":")).encode() + b"\n"


def padded(message, size, ending=b"\n"):
    """Adds spaces to a line until it has this size, apart from its ending."""
    return message.rstrip().ljust(size) + ending


class Connection:
    def __init__(self):
        self.socket = socket.create_connection(("127.0.0.1", PORT), timeout=120)
        self.lines = self.socket.makefile("rb")

    def send(self, kind, **members):
        self.socket.sendall(line(kind, **members))

    def receive(self):
        return json.loads(self.lines.readline())

    def close(self):
        self.lines.close()
        self.socket.close()

    def wait_until_sent(self):
        while any(fcntl.ioctl(self.socket, SIOCOUTQNSD, bytes(4))):
            time.sleep(0.001)

    def reset(self):
        """A reset discards what hasn't been sent, so this waits until there's none."""
        self.wait_until_sent()
        self.socket.setsockopt(socket.SOL_SOCKET, socket.SO_LINGER, struct.pack("ii", 1, 0))
        self.close()

    def ask(self, kind, **members):
        self.send(kind, **members)
        return self.receive()


def load(session, methods, expectations):
    test = Connection()
    script = {"methods": methods, "signals": ["go"], "expectations": expectations}
    reply = test.ask("load", session=session, script=script)
    assert reply == {"type": "loaded"}, reply
    return test


def join(session):
    client = Connection()
    assert client.ask("join", session=session) == {"type": "joined"}
    return client


ECHO = {"echo": {"params": {"n": "int"}, "result": "int"}}
PING = {"ping": {"params": {}, "result": "string"}}
PAY = {"pay": {"params": {"key": "string"}, "result": "string"}, **PING}
PAYMENT = {"method": "pay", "args": {"key": "k"}}
CUT = {"name": "first", **PAYMENT, "reply": "hang_up"}
PAY_CALL = line("call", id=1, **PAYMENT)
UNKNOWN_CALL = line("call", id=-1, method="unknown", args={})
ENDED = {"type": "ended"}
GO = {"signal": "go"}
GONE = {"disconnected": "page"}


def echo(n, waits_for=()):
    return {
        "name": str(n),
        "method": "echo",
        "args": {"n": n},
        "reply": {"result": n},
        "hold_until": [{"replied": str(other)} for other in waits_for],
    }


def pings(ids):
    return b"".join(line("call", id=n, method="ping", args={}) for n in ids)


def page(size, **members):
    return {"name": "page", "method": "ping", "reply": {"result": "x" * size}, **members}


def expect_pages(client, size, ids):
    for n in ids:
        assert client.receive() == {"type": "result", "id": n, "value": "x" * size}


def wait_for(test, condition):
    reply = test.ask("wait", until=[condition], timeout_ms=60_000)
    assert reply["waiting_for"] == [], reply


def hang_up_behind_pages(session, count, size):
    """Returns the test and the client, which has read nothing. Its pings' ids start at 2."""
    pages = page(size, times={"min": count, "max": count}, hold_until=[GO])
    test = load(session, PAY, [pages, {**CUT, "hold_until": [GO]}])
    client = join(session)
    client.socket.sendall(PAY_CALL + pings(range(2, count + 2)))
    wait_for(test, {"called": "page", "count": count})
    test.ask("signal", name="go")
    return test, client


def side_by_side(check, cases):
    """For checks that mostly sleep. Each is given a name for its session, and then its case."""
    name = check.__qualname__
    with ThreadPoolExecutor(len(cases)) as pool:
        runs = [pool.submit(check, f"{name}-{n}", *case) for n, case in enumerate(cases)]
    for case, each in zip(cases, runs):
        if each.exception():
            raise AssertionError(f"{name}{case}") from each.exception()


def together(*checks):
    """Makes one check of several that mostly sleep, and names it after them."""

    def group():
        side_by_side(lambda _, check: check(), [(check,) for check in checks])

    group.__name__ = " and ".join(check.__name__ for check in checks)
    return group


def expect_end(client):
    assert client.lines.read() == b""
    client.close()


def run(checks):
    command = [os.environ["PROGRAM"], "--listen", f"127.0.0.1:{PORT}"]
    with subprocess.Popen(command, stdout=subprocess.PIPE) as server:
        try:
            assert server.stdout.readline().startswith(b"listening on")
            for check in checks:
                start = time.monotonic()
                check()
                print(f"{check.__name__}: {time.monotonic() - start:.2f} s")
        finally:
            server.terminate()
    assert server.returncode == 0
