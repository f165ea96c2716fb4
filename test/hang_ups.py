#!/usr/bin/env python3
"""Hang-ups with the most input behind them, or the most replies ahead of them."""
import socket
import threading

from wire import CUT, GO, MAX_CALLS, MAX_LINE, PAY, PAYMENT, PAY_CALL
from wire import expect_end, expect_pages, join, line, load, padded, page, pings, run, wait_for


def surprise_behind_a_hang_up():
    """It's sent with the call, in one packet that may be more than the server reads at once."""
    for cancels in [0, 100, 1000]:
        for _ in range(50):
            test = load("unread", PAY, [CUT])
            client = join("unread")
            client.socket.sendall(PAY_CALL + line("cancel", id=9) * cancels + pings([2]))
            expect_end(client)

            report = test.ask("finish")
            assert (report["passed"], report["surprise_count"], report["faults"]) == (False, 1, [])


def most_replies_before_a_hang_up():
    """The client writes again after the close, which mustn't reset the replies it hasn't read."""
    ids = range(2, MAX_CALLS + 1)
    test = load("last", PAY, [{**CUT, "hold_until": [GO]}, page(4, times={"min": 2}, hold_until=[GO])])
    client = join("last")
    client.socket.sendall(PAY_CALL + pings(ids))
    wait_for(test, {"called": "page", "count": len(ids)})
    test.ask("signal", name="go")
    expect_pages(client, 4, ids[:-1000])
    until = [{"disconnected": "page", "count": len(ids)}]
    assert test.ask("wait", until=until, timeout_ms=60_000)["waiting_for"] == []
    client.socket.sendall(b"hello\n")
    expect_pages(client, 4, ids[-1000:])
    expect_end(client)
    assert test.ask("finish")["passed"]


def most_input_behind_a_hang_up():
    """It piles up while replies are stuck, and ends with a surprise."""
    large = page(900_000, times={"min": 2}, hold_until=[GO])
    test = load("piled", PAY, [{**CUT, "hold_until": [GO]}, large])
    client = join("piled")
    client.socket.sendall(PAY_CALL + pings(range(2, 52)))
    wait_for(test, {"called": "page", "count": 50})
    test.ask("signal", name="go")
    client.socket.recv(1, socket.MSG_PEEK)
    cancel = line("cancel", id=0)
    client.socket.sendall(cancel * ((16 << 20) // len(cancel)) + line("call", id=0, **PAYMENT))
    client.wait_until_sent()
    assert len(client.lines.readlines()) == 50

    report = test.ask("finish")
    assert (report["surprise_count"], report["faults"]) == (1, []), report
    assert {"replied": "first"} in report["timeline"]


def too_long_a_line_behind_a_hang_up():
    """It's refused as at any other time, which it can't be behind a close."""
    test = load("long", PAY, [{**CUT, "hold_until": [GO]}, page(900_000, hold_until=[GO])])
    client = join("long")
    client.socket.sendall(PAY_CALL + pings([2]))
    wait_for(test, {"called": "page"})
    test.ask("signal", name="go")
    client.socket.recv(1, socket.MSG_PEEK)
    client.socket.sendall(padded(line("cancel", id=0), MAX_LINE + 1))
    client.wait_until_sent()
    expect_pages(client, 900_000, [2])
    assert client.receive()["message"] == "the line is too long"

    report = test.ask("finish")
    assert report["faults"] == ["the line is too long"], report
    assert report["unsent"] == [{"name": "first", "waiting_for": [], "disconnected": True}]


def hang_up_on_a_client_that_never_pauses():
    """It may write as fast as the server can read."""
    cancels = line("cancel", id=0) * 40_000

    def flood(client, has_ended):
        while not has_ended.is_set():
            client.socket.sendall(cancels)

    for _ in range(20):
        test = load("flood", PAY, [{**CUT, "hold_until": [GO]}])
        client, has_ended = join("flood"), threading.Event()
        client.socket.sendall(PAY_CALL + cancels)
        writer = threading.Thread(target=flood, args=(client, has_ended), daemon=True)
        writer.start()
        test.ask("signal", name="go")
        assert client.lines.read() == b""
        has_ended.set()
        writer.join()
        assert test.ask("finish")["passed"]


run([
    surprise_behind_a_hang_up,
    most_replies_before_a_hang_up,
    most_input_behind_a_hang_up,
    too_long_a_line_behind_a_hang_up,
    hang_up_on_a_client_that_never_pauses,
])
