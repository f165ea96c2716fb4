#!/usr/bin/env python3
"""Clients that close, reset, or close just their sending side, behind their last messages."""
import random
import socket
import time

from wire import ECHO, GONE, MAX_LINE, PAY, PAYMENT, PAY_CALL, UNKNOWN_CALL
from wire import echo, expect_pages, join, line, load, padded, page, pings, run, wait_for

BYE = {"name": "bye", **PAYMENT, "reply": "none"}


def surprise_just_before_a_reset():
    """Closing with a reply unread resets the connection, which mustn't hide the last call."""
    for _ in range(50):
        test = load("reset", ECHO, [echo(1)])
        client = join("reset")
        client.send("call", id=1, method="echo", args={"n": 1})
        client.socket.recv(1, socket.MSG_PEEK)
        client.send("call", id=2, method="echo", args={"n": 2})
        client.close()

        report = test.ask("finish")
        assert not report["passed"] and report["surprise_count"] == 1, report


def close_behind_a_cancel():
    """MSG_MORE keeps the lines back until the close, so the server can't reply between them."""
    messages = line("call", id=1, method="echo", args={"n": 1}) + line("cancel", id=1)
    for _ in range(200):
        test = load("closed", ECHO, [{**echo(1), "hold_until": [{"canceled": "1"}]}])
        client = join("closed")
        client.socket.sendall(messages, socket.MSG_MORE)
        client.close()

        report = test.ask("finish")
        assert not report["passed"] and report["faults"] == [], report
        assert report["unsent"] == [{"name": "1", "waiting_for": [], "disconnected": True}]


def close_behind_surprises():
    """The answer to the first surprise resets the connection, so the next can't be written."""
    calls = b"".join(line("call", id=n, method="echo", args={"n": n}) for n in [7, 8, 9, 1])
    for _ in range(50):
        test = load("behind", ECHO, [{**echo(1), "reply": "none"}])
        client = join("behind")
        client.socket.sendall(calls, socket.MSG_MORE)
        client.close()

        report = test.ask("finish")
        assert (report["surprise_count"], report["missing"], report["faults"]) == (3, [], []), report


def any_messages_before_a_reset():
    """Even expectations have a reply and odd ones have none. Calls from 10 up are surprises."""
    draw = random.Random(1)
    expectations = [{**echo(n), "reply": "none"} if n % 2 else echo(n) for n in range(10)]
    for _ in range(200):
        test = load("any", ECHO, expectations)
        client = join("any")
        calls = draw.sample(range(15), draw.randrange(15))
        messages, events = b"", []
        for n in calls:
            # These cancels make the rest more than the server reads at once.
            cancels = draw.choice([0, 1, 100])
            messages += line("call", id=n, method="echo", args={"n": n}) + line("cancel", id=n) * cancels
            if n < 10:
                events += [{"called": str(n)}] + [{"canceled": str(n)}] * min(cancels, 1)
        client.socket.sendall(messages)
        client.reset()

        report = test.ask("finish")
        assert [each for each in report["timeline"] if each.keys() & {"called", "canceled"}] == events
        assert [each["id"] for each in report["surprises"]] == [n for n in calls if n >= 10]
        assert report["faults"] == [], report


def half_closed_behind_a_stuck_reply():
    for surprise_count in [0, 1]:
        test = load("half", PAY, [page(900_000, times={"min": 0}), BYE])
        client = join("half")
        client.socket.sendall(pings([0]))
        time.sleep(0.2)
        client.socket.sendall(PAY_CALL + UNKNOWN_CALL * surprise_count)
        client.socket.shutdown(socket.SHUT_WR)
        assert test.ask("wait", until=[GONE], timeout_ms=1000)["waiting_for"] == []

        report = test.ask("finish")
        assert report["passed"] == (surprise_count == 0), report
        assert (report["surprise_count"], report["faults"]) == (surprise_count, []), report
        assert report["counts"] == [{"name": "page", "calls": 1, "replies": 0}]


def last_lines_behind_a_stuck_reply():
    """No refusal can follow the part of the reply that was written, but it's still a fault."""
    for lines, call_count, faults in [
        (padded(PAY_CALL, MAX_LINE, b"\r\n"), 1, []),
        (padded(PAY_CALL, MAX_LINE + 1), 0, ["a connection ended before its last message was read"]),
        (b"".join(line("call", id=n, **PAYMENT) for n in [2, 2, 3]), 1, ["the call with id 2 is still open"]),
    ]:
        test = load("last", PAY, [page(900_000, times={"min": 0}), {**BYE, "times": {"min": 0}}])
        client = join("last")
        client.socket.sendall(pings([0]))
        time.sleep(0.2)
        client.socket.sendall(lines)
        client.socket.shutdown(socket.SHUT_WR)
        wait_for(test, GONE)

        report = test.ask("finish")
        assert (report["passed"], report["faults"]) == (not faults, faults), report
        assert report["counts"][1] == {"name": "bye", "calls": call_count, "replies": 0}
        text = client.lines.read()
        assert text.endswith(b"x ") and line("result", id=0, value="x" * 900_000).startswith(text[:-1])


def half_closed_with_much_unread():
    """Up to 16 MiB counts. Either way the close is seen, and the replies that have left arrive."""
    call = line("call", id=-1, method="pay", args={"key": "k" * 1_000_000})
    for call_count, fault_count in [(0, 0), (16, 0), (17, 1)]:
        upload = {"name": "upload", "method": "pay", "reply": {"result": ""}, "times": {"min": 0}}
        test = load("unread", PAY, [page(10_000, times={"min": 1}), upload])
        client = join("unread")
        client.socket.sendall(pings(range(100)))
        time.sleep(0.2)
        for n in range(call_count):
            client.socket.sendall(call.replace(b"-1", b"%d" % (100 + n), 1))
        client.socket.shutdown(socket.SHUT_WR)
        assert test.ask("wait", until=[GONE], timeout_ms=10_000)["waiting_for"] == []

        report = test.ask("finish")
        assert report["fault_count"] == fault_count, report
        if not fault_count:
            pages, uploads = report["counts"]
            assert (pages["calls"], uploads["calls"]) == (100, call_count), report
            time.sleep(1)
            expect_pages(client, 10_000, range(pages["replies"]))
            assert b"\n" not in client.lines.read()


run([
    surprise_just_before_a_reset,
    close_behind_a_cancel,
    close_behind_surprises,
    any_messages_before_a_reset,
    half_closed_behind_a_stuck_reply,
    last_lines_behind_a_stuck_reply,
    half_closed_with_much_unread,
])
