#!/usr/bin/env python3
"""How runs end for clients that read late or carry on. A simulation has no windows or ACKs."""
import contextlib
import random
import socket
import statistics
import threading
import time

from wire import GONE, PAY, PAY_CALL, PAYMENT, PING
from wire import expect_end, expect_pages, hang_up_behind_pages, join, line, load, page, pings
from wire import run, side_by_side, together, wait_for

ENDED = {"type": "ended"}
BYE = {"name": "bye", **PAYMENT, "reply": "none"}
UNKNOWN_CALL = line("call", id=-1, method="unknown", args={})


def reading_late_after_a_hang_up():
    def check(session, count, size, delay, pause):
        test, client = hang_up_behind_pages(session, count, size)
        time.sleep(delay)
        client.send("cancel", id=1)
        for n in range(2, count + 2):
            expect_pages(client, size, [n])
            if pause:
                time.sleep(pause)
                client.send("cancel", id=1)
        expect_end(client)
        assert test.ask("finish")["passed"]

    side_by_side(check, [(200, 1000, 3, 0), (200, 1000, 0, 0.1), (1, 300_000, 3, 0)])


def reading_late_after_finish():
    test = load("late", PING, [page(1000, times={"min": 200, "max": 200})])
    client = join("late")
    client.socket.sendall(pings(range(200)))
    wait_for(test, {"replied": "page", "count": 200})
    start = time.monotonic()
    assert test.ask("finish")["passed"]
    assert time.monotonic() - start < 1

    time.sleep(3)
    client.send("cancel", id=1)
    expect_pages(client, 1000, range(200))
    assert client.receive() == ENDED
    expect_end(client)


def all_that_has_left_arrives():
    """However the connection ends, and whatever the client does between its reads."""
    noises = [b"", line("cancel", id=1), pings([0]), b"hello\n", b'{"type":', b"x" * (20 << 20)]

    def check(session, ending, count, size, steps):
        ids = range(2, count + 2)
        if ending == "hang_up":
            test, client = hang_up_behind_pages(session, count, size)
            wait_for(test, {"replied": "first"})
        else:
            test, client = load(session, PING, [page(size, times={"min": count})]), join(session)
            client.socket.sendall(pings(ids))
            wait_for(test, {"replied": "page", "count": count})

        if ending == "disconnect":
            test.close()
        else:
            assert test.ask("finish")["passed"]

        for pause, noise, reads in steps:
            time.sleep(pause)
            # Once the client's system has it all, the server may have closed its socket.
            with contextlib.suppress(BrokenPipeError):
                client.socket.sendall(noises[noise])
            expect_pages(client, size, ids[:reads])
            ids = ids[reads:]

        expect_pages(client, size, ids)
        if ending != "hang_up":
            assert client.receive() == ENDED
        expect_end(client)

    draw, cases = random.Random(1), []
    for ending in ["hang_up", "finish", "disconnect"] * 20:
        count = draw.choice([1, 3, 30, 300])
        size = draw.randrange(250_000 // count)  # It can all be written before the client reads.
        steps = [(draw.choice([0.5, 3]), draw.randrange(len(noises)), draw.randrange(count // 2 + 1))
                 for _ in range(4)]
        cases.append((ending, count, size, steps))
    side_by_side(check, cases)


def a_client_with_nothing_to_receive_is_let_go():
    """That's after two seconds of silence, or eight in all. Its next write then resets it."""

    def check(session, is_hung_up, pause, limit):
        if is_hung_up:
            test, client = hang_up_behind_pages(session, 1, 10)
            expect_pages(client, 10, [2])
        else:
            test, client = load(session, PING, []), join(session)
            assert test.ask("finish")["passed"] and client.receive() == ENDED
        assert client.lines.read() == b""

        start = time.monotonic()
        with contextlib.suppress(BrokenPipeError):
            time.sleep(pause)
            while time.monotonic() - start < limit:
                client.send("cancel", id=1)
                time.sleep(0.1)
        assert time.monotonic() - start < limit

    side_by_side(check, [(False, 3, 4), (True, 3, 4), (False, 0, 10), (True, 0, 10)])


def half_closed_behind_a_stuck_reply():
    for surprise_count in [0, 1]:
        test = load("half", PAY, [page(900_000, times={"min": 0}), BYE])
        client = join("half")
        client.socket.sendall(pings([0]))
        time.sleep(0.2)
        client.socket.sendall(PAY_CALL + UNKNOWN_CALL * surprise_count)
        client.socket.shutdown(socket.SHUT_WR)
        assert test.ask("wait", until=[GONE], timeout_ms=1000)["waiting_for"] == []

        report = test.ask("finish")
        assert report["passed"] == (surprise_count == 0), report
        assert (report["surprise_count"], report["faults"]) == (surprise_count, []), report
        assert report["counts"] == [{"name": "page", "calls": 1, "replies": 0}]


def half_closed_with_much_unread():
    """Up to 16 MiB counts. Either way the close is seen, and the replies that have left arrive."""
    call = line("call", id=-1, method="pay", args={"key": "k" * 1_000_000})
    for call_count, fault_count in [(0, 0), (16, 0), (17, 1)]:
        upload = {"name": "upload", "method": "pay", "reply": {"result": ""}, "times": {"min": 0}}
        test = load("unread", PAY, [page(10_000, times={"min": 1}), upload])
        client = join("unread")
        client.socket.sendall(pings(range(100)))
        time.sleep(0.2)
        for n in range(call_count):
            client.socket.sendall(call.replace(b"-1", b"%d" % (100 + n), 1))
        client.socket.shutdown(socket.SHUT_WR)
        assert test.ask("wait", until=[GONE], timeout_ms=10_000)["waiting_for"] == []

        report = test.ask("finish")
        assert report["fault_count"] == fault_count, report
        if not fault_count:
            pages, uploads = report["counts"]
            assert (pages["calls"], uploads["calls"]) == (100, call_count), report
            time.sleep(1)
            expect_pages(client, 10_000, range(pages["replies"]))
            assert b"\n" not in client.lines.read()


def taking_turns():
    def check(session, count, period, surprise_count):
        beat = {"name": "beat", "method": "ping", "reply": "none", "times": {"min": 1}}
        test = load(session, PING, [beat])
        clients, has_ended = [join(session) for _ in range(count)], threading.Event()

        def ping_in_turn():
            turn = 0
            while not has_ended.wait(period / count):
                clients[turn % count].socket.sendall(pings([turn]))
                turn += 1

        threading.Thread(target=ping_in_turn, daemon=True).start()
        wait_for(test, {"called": "beat", "count": 12})
        clients[-1].socket.sendall(UNKNOWN_CALL * surprise_count)
        report = test.ask("finish")
        has_ended.set()
        assert report["passed"] == (surprise_count == 0), report
        assert (report["surprise_count"], report["faults"]) == (surprise_count, []), report

    side_by_side(check, [(12, 1, 0), (2, 0.15, 0), (12, 1, 1)] * 10)


def paid(size):
    return {"name": "paid", **PAYMENT, "reply": {"result": "x" * size}}


def surprise_behind_an_unread_result():
    """The good call's result can't leave, so it doesn't acknowledge that call."""
    for surprise_count in [1] * 20 + [0]:
        test = load("kept", PAY, [page(200_000), paid(2)])
        client = join("kept")
        client.socket.sendall(pings([0]))
        time.sleep(0.1)
        client.socket.sendall(PAY_CALL)
        client.socket.sendall(UNKNOWN_CALL * surprise_count)

        report = test.ask("finish")
        assert report["passed"] == (surprise_count == 0) and report["faults"] == [], report
        assert [each["reason"] for each in report["surprises"]] == ["unknown_method"] * surprise_count


def surprise_behind_anything_unread():
    """Whether the good call's result leaves depends on both sizes, and on the client's window."""
    draw = random.Random(1)
    for _ in range(60):
        count = draw.choice([1, 2, 20])
        size = draw.randrange(60_000, 180_000) // count
        last_size = draw.choice([2, 10_000, 50_000, 70_000])
        test = load("window", PAY, [page(size, times={"min": count}), paid(last_size)])
        client = join("window")
        client.socket.sendall(pings(range(2, count + 2)))
        wait_for(test, {"replied": "page", "count": count})
        time.sleep(draw.choice([0, 0.06]))
        client.socket.sendall(PAY_CALL)
        client.socket.sendall(UNKNOWN_CALL)

        report = test.ask("finish")
        assert (report["surprise_count"], report["faults"]) == (1, []), (count, size, last_size)


def finish_is_quick_for_a_client_that_reads():
    """It doesn't even wait the 40 ms that the last result takes to be acknowledged."""
    for size, last_size in [(2, 2), (200_000, 2), (200_000, 10_000), (2, 200_000)]:
        delays = []
        for _ in range(15):
            test = load("quick", PAY, [page(size), paid(last_size)])
            client = join("quick")
            assert client.ask("call", id=0, method="ping", args={})["type"] == "result"
            assert client.ask("call", id=1, **PAYMENT)["type"] == "result"
            start = time.monotonic()
            assert test.ask("finish")["passed"]
            delays.append(time.monotonic() - start)
        assert statistics.median(delays) < 0.02, delays


def calls_in_pairs_that_never_pause():
    """Each second result is written behind one that's unacknowledged, but both are read."""
    test = load("pairs", PING, [page(2, times={"min": 1})])
    client = join("pairs")

    def ping_in_pairs():
        while True:
            client.socket.sendall(pings([1, 2]))
            if ENDED == client.receive() or ENDED == client.receive():
                return
            time.sleep(0.01)

    threading.Thread(target=ping_in_pairs, daemon=True).start()
    wait_for(test, {"called": "page", "count": 20})
    assert test.ask("finish")["passed"]


run([
    together(reading_late_after_a_hang_up, all_that_has_left_arrives),
    together(reading_late_after_finish, a_client_with_nothing_to_receive_is_let_go),
    half_closed_behind_a_stuck_reply,
    half_closed_with_much_unread,
    taking_turns,
    surprise_behind_an_unread_result,
    surprise_behind_anything_unread,
    finish_is_quick_for_a_client_that_reads,
    calls_in_pairs_that_never_pause,
])
