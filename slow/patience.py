#!/usr/bin/env python3
"""The checks that take minutes on real sockets. README.md says how to run them."""
import os
import sys
import time

sys.path.insert(0, os.path.join(os.path.dirname(__file__), "..", "test"))
from wire import expect_end, expect_pages, hang_up_behind_pages, run, side_by_side


def a_minute_to_read_after_a_hang_up():
    def check(session, delay, is_in_time):
        test, client = hang_up_behind_pages(session, 200, 1000)
        time.sleep(delay)
        try:
            client.send("cancel", id=1)
            expect_pages(client, 1000, range(2, 202))
            expect_end(client)
            assert is_in_time
        except ConnectionResetError:
            assert not is_in_time
        assert test.ask("finish")["passed"]

    side_by_side(check, [(30, True), (57, True), (65, False)])


run([
    a_minute_to_read_after_a_hang_up,
])
