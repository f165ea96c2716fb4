#!/usr/bin/env python3
"""A client that retries the moment it has its reply, or sees a hang-up, is never too early."""
import socket

from wire import CUT, ECHO, PAY, PAYMENT, PAY_CALL
from wire import expect_end, join, line, load, run


def retries_on_another_connection():
    """The second connection is kept busy, so that the server may turn to it at any moment."""
    same = {"method": "echo", "args": {"n": 1}}
    retry = {"name": "retry", **same, "reply": {"result": 1}, "after": [{"replied": "first"}]}
    for turn in range(1000):
        message = "x" * 900_000 if turn % 20 == 0 else ""
        first = {"name": "first", **same, "reply": {"error": {"code": "busy", "message": message}}}
        test = load("retry", ECHO, [first, retry])
        one, other = join("retry"), join("retry")
        other.socket.setsockopt(socket.IPPROTO_TCP, socket.TCP_NODELAY, 1)
        other.socket.sendall(line("cancel", id=0) * (turn % 100))
        one.send("call", id=1, **same)
        assert one.lines.readline().startswith(b'{"type":"error"')
        assert other.ask("call", id=1, **same) == {"type": "result", "id": 1, "value": 1}
        assert test.ask("finish")["passed"]


def retries_after_a_hang_up():
    events = [{"called": "first"}, {"replied": "first"}, {"disconnected": "first"}]
    retry = {"name": "retry", **PAYMENT, "reply": {"result": "ok"}, "after": events[1:]}
    for _ in range(1000):
        test = load("again", PAY, [CUT, retry])
        client = join("again")
        client.socket.sendall(PAY_CALL)
        expect_end(client)
        client = join("again")
        assert client.ask("call", id=1, **PAYMENT) == {"type": "result", "id": 1, "value": "ok"}

        report = test.ask("finish")
        assert report["passed"] and report["faults"] == [], report
        assert report["timeline"] == events + [{"called": "retry"}, {"replied": "retry"}], report


run([
    retries_on_another_connection,
    retries_after_a_hang_up,
])
