#!/usr/bin/env python3
"""The checks that take minutes on real sockets. README.md says how to run them."""
import os
import sys
import time

sys.path.insert(0, os.path.join(os.path.dirname(__file__), "..", "test"))
from wire import GONE, PAY, PAY_CALL, PAYMENT, PING
from wire import expect_end, expect_pages, hang_up_behind_pages, join, line, load, page, pings
from wire import Connection, run, side_by_side, together


def a_minute_to_read_after_a_hang_up():
    def check(session, delay, is_in_time):
        test, client = hang_up_behind_pages(session, 200, 1000)
        time.sleep(delay)
        try:
            client.send("cancel", id=1)
            expect_pages(client, 1000, range(2, 202))
            expect_end(client)
            assert is_in_time
        except ConnectionResetError:
            assert not is_in_time
        assert test.ask("finish")["passed"]

    side_by_side(check, [(30, True), (57, True), (65, False)])


def a_minute_of_silence():
    test = load("silence", PING, [page(4, times={"min": 0})])
    start = time.monotonic()
    stranger, stalled, quiet = Connection(), join("silence"), join("silence")
    stalled.socket.sendall(b'{"type":')
    for connection in [stranger, stalled]:
        expect_end(connection)
        assert 59 < time.monotonic() - start < 62

    time.sleep(62 - (time.monotonic() - start))
    quiet.socket.sendall(pings([1]))
    expect_pages(quiet, 4, [1])
    assert test.ask("finish")["faults"] == ["a connection stalled in the middle of a line"]


def a_client_that_hangs():
    def check(session, reads_at_last):
        held = {"name": "w", **PAYMENT, "reply": {"result": "ok"}, "hold_until": [GONE]}
        test = load(session, PAY, [page(10_000, times={"min": 1}), held])
        hung, other = join(session), join(session)
        other.socket.sendall(PAY_CALL)
        hung.socket.sendall(pings(range(100)))
        assert test.ask("wait", until=[GONE], timeout_ms=75_000)["waiting_for"] == [GONE]

        if reads_at_last:
            expect_pages(hung, 10_000, range(100))
            hung.close()
            assert other.receive() == {"type": "result", "id": 1, "value": "ok"}
            assert test.ask("finish")["passed"]
        else:
            report = test.ask("finish")
            assert (report["passed"], report["fault_count"]) == (False, 1), report
            assert report["unsent"] == [{"name": "w", "waiting_for": [GONE], "disconnected": False}]
            assert other.receive() == {"type": "ended"}

    side_by_side(check, [(False,), (True,)])


def a_slow_reader():
    test = load("slow", PING, [page(1000, times={"min": 1})])
    client = join("slow")
    client.socket.sendall(pings(range(1000)))
    test.send("wait", until=[GONE], timeout_ms=200_000)
    results = b""
    for _ in range(200):
        time.sleep(1)
        results += client.socket.recv(1000)
    assert test.receive()["waiting_for"] == [GONE]

    expected = b"".join(line("result", id=n, value="x" * 1000) for n in range(1000))
    assert results + client.lines.read(len(expected) - len(results)) == expected
    report = test.ask("finish")
    assert report["passed"] and report["counts"] == [{"name": "page", "calls": 1000, "replies": 1000}]


run([
    together(a_minute_to_read_after_a_hang_up, a_minute_of_silence),
    a_client_that_hangs,
    a_slow_reader,
])
