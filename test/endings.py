#!/usr/bin/env python3
"""How runs end for clients that read late or carry on. A simulation has no windows or ACKs."""
import time

from wire import PING
from wire import expect_end, expect_pages, hang_up_behind_pages, join, load, page, pings, run
from wire import side_by_side, wait_for

ENDED = {"type": "ended"}


def reading_late_after_a_hang_up():
    def check(session, count, size, delay, pause):
        test, client = hang_up_behind_pages(session, count, size)
        time.sleep(delay)
        client.send("cancel", id=1)
        for n in range(2, count + 2):
            expect_pages(client, size, [n])
            if pause:
                time.sleep(pause)
                client.send("cancel", id=1)
        expect_end(client)
        assert test.ask("finish")["passed"]

    side_by_side(check, [(200, 1000, 3, 0), (200, 1000, 0, 0.1), (1, 300_000, 3, 0)])


def reading_late_after_finish():
    test = load("late", PING, [page(1000, times={"min": 200, "max": 200})])
    client = join("late")
    client.socket.sendall(pings(range(200)))
    wait_for(test, {"replied": "page", "count": 200})
    start = time.monotonic()
    assert test.ask("finish")["passed"]
    assert time.monotonic() - start < 1

    time.sleep(3)
    client.send("cancel", id=1)
    expect_pages(client, 1000, range(200))
    assert client.receive() == ENDED
    expect_end(client)


run([
    reading_late_after_a_hang_up,
    reading_late_after_finish,
])
