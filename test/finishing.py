#!/usr/bin/env python3
"""What `finish` waits for, such as the calls that TCP keeps back, and what it doesn't."""
import random
import statistics
import threading
import time

from wire import ECHO, ENDED, PAY, PAYMENT, PAY_CALL, PING, UNKNOWN_CALL
from wire import echo, expect_end, expect_pages, join, line, load, page, pings, run, side_by_side
from wire import wait_for


def paid(size):
    return {"name": "paid", **PAYMENT, "reply": {"result": "x" * size}}


def surprise_just_before_finish():
    """It's still behind a burst of cancels, or TCP has kept it back behind a single one."""
    cancel = line("cancel", id=1)
    surprise = line("call", id=2, method="echo", args={"n": 2})
    for writes in [[cancel * 100 + surprise], [cancel * 1000 + surprise], [cancel, surprise]]:
        for _ in range(50):
            test = load("late", ECHO, [echo(1)])
            client = join("late")
            assert client.ask("call", id=1, method="echo", args={"n": 1})["type"] == "result"
            for piece in writes:
                client.socket.sendall(piece)

            report = test.ask("finish")
            assert not report["passed"] and report["surprise_count"] == 1, report


def surprise_behind_an_unread_result():
    """The good call's result can't leave, so it doesn't acknowledge that call."""
    for surprise_count in [1] * 20 + [0]:
        test = load("kept", PAY, [page(200_000), paid(2)])
        client = join("kept")
        client.socket.sendall(pings([0]))
        time.sleep(0.1)
        client.socket.sendall(PAY_CALL)
        client.socket.sendall(UNKNOWN_CALL * surprise_count)

        report = test.ask("finish")
        assert report["passed"] == (surprise_count == 0) and report["faults"] == [], report
        assert [each["reason"] for each in report["surprises"]] == ["unknown_method"] * surprise_count


def surprise_behind_anything_unread():
    """Whether the good call's result leaves depends on both sizes, and on the client's window."""
    draw = random.Random(1)
    for _ in range(60):
        count = draw.choice([1, 2, 20])
        size = draw.randrange(60_000, 180_000) // count
        last_size = draw.choice([2, 10_000, 50_000, 70_000])
        test = load("window", PAY, [page(size, times={"min": count}), paid(last_size)])
        client = join("window")
        client.socket.sendall(pings(range(2, count + 2)))
        wait_for(test, {"replied": "page", "count": count})
        time.sleep(draw.choice([0, 0.06]))
        client.socket.sendall(PAY_CALL)
        client.socket.sendall(UNKNOWN_CALL)

        report = test.ask("finish")
        assert (report["surprise_count"], report["faults"]) == (1, []), (count, size, last_size)


def reply_stuck_at_finish():
    """It counts as unsent, but its client can still read all of it."""
    test = load("stuck", PING, [page(900_000)])
    client = join("stuck")
    client.socket.sendall(pings([1]))
    wait_for(test, {"called": "page"})

    report = test.ask("finish")
    assert report["unsent"] == [{"name": "page", "waiting_for": [], "disconnected": False}]
    assert report["faults"] == ["a connection still had messages to read when the test finished"]
    expect_pages(client, 900_000, [1])
    assert client.receive() == ENDED
    expect_end(client)


def finish_is_quick_for_a_client_that_reads():
    """It doesn't even wait the 40 ms that the last result takes to be acknowledged."""
    for size, last_size in [(2, 2), (200_000, 2), (200_000, 10_000), (2, 200_000)]:
        delays = []
        for _ in range(15):
            test = load("quick", PAY, [page(size), paid(last_size)])
            client = join("quick")
            assert client.ask("call", id=0, method="ping", args={})["type"] == "result"
            assert client.ask("call", id=1, **PAYMENT)["type"] == "result"
            start = time.monotonic()
            assert test.ask("finish")["passed"]
            delays.append(time.monotonic() - start)
        assert statistics.median(delays) < 0.02, delays


def taking_turns():
    def check(session, count, period, surprise_count):
        beat = {"name": "beat", "method": "ping", "reply": "none", "times": {"min": 1}}
        test = load(session, PING, [beat])
        clients, has_ended = [join(session) for _ in range(count)], threading.Event()

        def ping_in_turn():
            turn = 0
            while not has_ended.wait(period / count):
                clients[turn % count].socket.sendall(pings([turn]))
                turn += 1

        threading.Thread(target=ping_in_turn, daemon=True).start()
        wait_for(test, {"called": "beat", "count": 12})
        clients[-1].socket.sendall(UNKNOWN_CALL * surprise_count)
        report = test.ask("finish")
        has_ended.set()
        assert report["passed"] == (surprise_count == 0), report
        assert (report["surprise_count"], report["faults"]) == (surprise_count, []), report

    side_by_side(check, [(12, 1, 0), (2, 0.15, 0), (12, 1, 1)] * 10)


def calls_in_pairs_that_never_pause():
    """Each second result is written behind one that's unacknowledged, but both are read."""
    test = load("pairs", PING, [page(2, times={"min": 1})])
    client = join("pairs")

    def ping_in_pairs():
        while True:
            client.socket.sendall(pings([1, 2]))
            if ENDED == client.receive() or ENDED == client.receive():
                return
            time.sleep(0.01)

    threading.Thread(target=ping_in_pairs, daemon=True).start()
    wait_for(test, {"called": "page", "count": 20})
    assert test.ask("finish")["passed"]


run([
    surprise_just_before_finish,
    surprise_behind_an_unread_result,
    surprise_behind_anything_unread,
    reply_stuck_at_finish,
    finish_is_quick_for_a_client_that_reads,
    taking_turns,
    calls_in_pairs_that_never_pause,
])
