#!/usr/bin/env python3
"""Clients that read late, after a hang-up or their session's end. A simulation has no ACKs."""
import contextlib
import random
import time

from wire import ENDED, PING
from wire import expect_end, expect_pages, hang_up_behind_pages, join, line, load, page, pings, run
from wire import side_by_side, together, wait_for


def reading_late_after_a_hang_up():
    def check(session, count, size, delay, pause):
        test, client = hang_up_behind_pages(session, count, size)
        time.sleep(delay)
        client.send("cancel", id=1)
        for n in range(2, count + 2):
            expect_pages(client, size, [n])
            if pause:
                time.sleep(pause)
                client.send("cancel", id=1)
        expect_end(client)
        assert test.ask("finish")["passed"]

    side_by_side(check, [(200, 1000, 3, 0), (200, 1000, 0, 0.1), (1, 300_000, 3, 0)])


def reading_late_after_finish():
    test = load("late", PING, [page(1000, times={"min": 200, "max": 200})])
    client = join("late")
    client.socket.sendall(pings(range(200)))
    wait_for(test, {"replied": "page", "count": 200})
    start = time.monotonic()
    assert test.ask("finish")["passed"]
    assert time.monotonic() - start < 1

    time.sleep(3)
    client.send("cancel", id=1)
    expect_pages(client, 1000, range(200))
    assert client.receive() == ENDED
    expect_end(client)


def all_that_has_left_arrives():
    """However the connection ends, and whatever the client does between its reads."""
    noises = [b"", line("cancel", id=1), pings([0]), b"hello\n", b'{"type":', b"x" * (20 << 20)]

    def check(session, ending, count, size, steps):
        ids = range(2, count + 2)
        if ending == "hang_up":
            test, client = hang_up_behind_pages(session, count, size)
            wait_for(test, {"replied": "first"})
        else:
            test, client = load(session, PING, [page(size, times={"min": count})]), join(session)
            client.socket.sendall(pings(ids))
            wait_for(test, {"replied": "page", "count": count})

        if ending == "disconnect":
            test.close()
        else:
            assert test.ask("finish")["passed"]

        for pause, noise, reads in steps:
            time.sleep(pause)
            # Once the client's system has it all, the server may have closed its socket.
            with contextlib.suppress(BrokenPipeError):
                client.socket.sendall(noises[noise])
            expect_pages(client, size, ids[:reads])
            ids = ids[reads:]

        expect_pages(client, size, ids)
        if ending != "hang_up":
            assert client.receive() == ENDED
        expect_end(client)

    draw, cases = random.Random(1), []
    for ending in ["hang_up", "finish", "disconnect"] * 20:
        count = draw.choice([1, 3, 30, 300])
        size = draw.randrange(250_000 // count)  # It can all be written before the client reads.
        steps = [(draw.choice([0.5, 3]), draw.randrange(len(noises)), draw.randrange(count // 2 + 1))
                 for _ in range(4)]
        cases.append((ending, count, size, steps))
    side_by_side(check, cases)


def a_client_with_nothing_to_receive_is_let_go():
    """That's after two seconds of silence, or eight in all. Its next write then resets it."""

    def check(session, is_hung_up, pause, limit):
        if is_hung_up:
            test, client = hang_up_behind_pages(session, 1, 10)
            expect_pages(client, 10, [2])
        else:
            test, client = load(session, PING, []), join(session)
            assert test.ask("finish")["passed"] and client.receive() == ENDED
        assert client.lines.read() == b""

        start = time.monotonic()
        with contextlib.suppress(BrokenPipeError):
            time.sleep(pause)
            while time.monotonic() - start < limit:
                client.send("cancel", id=1)
                time.sleep(0.1)
        assert time.monotonic() - start < limit

    side_by_side(check, [(False, 3, 4), (True, 3, 4), (False, 0, 10), (True, 0, 10)])


run([
    together(reading_late_after_a_hang_up, all_that_has_left_arrives),
    together(reading_late_after_finish, a_client_with_nothing_to_receive_is_let_go),
])
