#!/usr/bin/env python3
"""The largest scripts, messages and runs, and the server's pace as they pile up."""
import statistics
import time

from wire import ECHO, GO, MAX_CALLS, MAX_LINE, PING
from wire import Connection, echo, expect_end, expect_pages, join, load, padded, page, pings, run
from wire import wait_for

MAX_EXPECTATIONS = 1000


def many_sessions():
    tests = [load(f"session-{n}", ECHO, [echo(n)]) for n in range(100)]
    clients = [join(f"session-{n}") for n in range(100)]
    for n, client in enumerate(clients):
        client.send("call", id=1, method="echo", args={"n": n})
    for n, client in enumerate(clients):
        assert client.receive() == {"type": "result", "id": 1, "value": n}
        assert tests[n].ask("finish")["passed"]


def longest_chain():
    """Each reply waits for the next 50, and the calls are spread over 100 connections."""
    numbers = range(MAX_EXPECTATIONS)
    test = load("chain", ECHO, [echo(n, numbers[n + 1 : n + 51]) for n in numbers])
    clients = [join("chain") for _ in range(100)]
    for n in numbers:
        clients[n % 100].send("call", id=n, method="echo", args={"n": n})
    for n in reversed(numbers):
        assert clients[n % 100].receive() == {"type": "result", "id": n, "value": n}

    report = test.ask("finish")
    assert report["passed"]

    # Calls on different connections may be read in any order, so replies can come among them.
    timeline = [(kind, int(name)) for event in report["timeline"] for kind, name in event.items()]
    position = {event: at for at, event in enumerate(timeline)}
    assert len(timeline) == 2 * len(numbers)
    assert [n for kind, n in timeline if kind == "replied"] == list(reversed(numbers))
    assert all(position["called", n] < position["replied", n] for n in numbers)


def largest_circle():
    expectations = [echo(n, [(n + 1) % MAX_EXPECTATIONS]) for n in range(MAX_EXPECTATIONS)]
    script = {"methods": ECHO, "expectations": expectations}
    reply = Connection().ask("load", session="circle", script=script)
    assert reply["code"] == "circle" and reply["message"].count("->") == MAX_EXPECTATIONS


def largest_messages():
    methods = {"sum": {"params": {"terms": {"list": "int"}}, "result": "int"}}
    terms = [1] * (MAX_LINE // 2 - 200)
    expectation = {"name": "all", "method": "sum", "args": {"terms": terms}, "reply": {"result": 0}}
    test = load("large", methods, [expectation])
    client = join("large")
    for n in range(9):
        reply = client.ask("call", id=n, method="sum", args={"terms": terms[1:] + [2]})
        assert reply["reason"] == "no_match"
    assert client.ask("call", id=9, method="sum", args={"terms": terms})["type"] == "result"

    report = test.ask("finish")
    assert report["surprise_count"] == 9 and len(report["surprises"]) == 8
    [difference] = report["surprises"][0]["closest"]["differences"]
    assert difference["path"] == f"args.terms[{len(terms) - 1}]"


def longest_line():
    test = load("longest", PING, [page(4, times={"min": 0})])
    client = join("longest")
    for ending in [b"\n", b"\r\n"]:
        client.socket.sendall(padded(pings([1]), MAX_LINE, ending))
        expect_pages(client, 4, [1])

    client.socket.sendall(padded(pings([1]), MAX_LINE + 1))
    problem = "the line is too long"
    assert client.receive() == {"type": "refused", "code": "bad_message", "message": problem}
    expect_end(client)
    assert test.ask("finish")["faults"] == [problem]


def most_surprises():
    """The client sends every call before it reads, and each is compared with a full script."""
    methods = {"sum": {"params": {"terms": {"list": "int"}}, "result": "int"}}
    expectations = [
        {"name": str(n), "method": "sum", "args": {"terms": [1] * 450 + [n]}, "reply": "none"}
        for n in range(MAX_EXPECTATIONS)
    ]
    test = load("surprises", methods, expectations)
    client = join("surprises")
    for n in range(1001):
        client.send("call", id=n, method="sum", args={"terms": [2] + [1] * 449 + [n]})
    for n in range(1001):
        assert client.receive()["id"] == n

    report = test.ask("finish")
    assert report["surprise_count"] == 1001 and len(report["missing"]) == MAX_EXPECTATIONS
    assert [each["closest"]["name"] for each in report["surprises"]] == [str(n) for n in range(1000)]


def joins_after_a_slow_report():
    """A server that has been busy doesn't go on keeping new connections waiting."""
    methods = {"sum": {"params": {"terms": {"list": "number"}}, "result": "int"}}
    expectations = [
        {"name": str(n), "method": "sum", "args": {"terms": [1.5] * 1500}, "reply": "none"}
        for n in range(100)
    ]
    test = load("slow", methods, expectations)
    client = join("slow")
    for n in range(100):
        assert client.ask("call", id=n, method="sum", args={"terms": [2.5] * 1500})["type"] == "surprise"
    assert test.ask("finish")["surprise_count"] == 100

    test = load("next", ECHO, [])
    clients, delays = [], []
    for _ in range(100):
        start = time.monotonic()
        clients.append(join("next"))
        delays.append(time.monotonic() - start)
    assert statistics.median(delays) < 0.01, statistics.median(delays)
    assert test.ask("finish")["passed"]


def most_held_calls():
    ids = range(1, MAX_CALLS + 1)
    calls = pings(ids)
    for is_one_too_many in [False, True]:
        start = time.monotonic()
        test = load("held", PING, [page(4, times={"min": 2}, hold_until=[GO])])
        client = join("held")
        client.socket.sendall(calls)
        wait_for(test, {"called": "page", "count": MAX_CALLS})
        test.ask("signal", name="go")
        expect_pages(client, 4, ids)
        if is_one_too_many:
            assert client.ask("call", id=0, method="ping", args={})["code"] == "full"

        report = test.ask("finish")
        assert (report["passed"], report["fault_count"]) == (not is_one_too_many, is_one_too_many)
        assert report["counts"] == [{"name": "page", "calls": MAX_CALLS, "replies": MAX_CALLS}]
        assert time.monotonic() - start < 10


def expect_last_calls_as_quick_as_first(hold_until):
    """Of 100 batches, this compares the last ten with the first five, and none in between."""
    test = load("pace", PING, [page(4, times={"min": 2}, hold_until=hold_until)])
    client = join("pace")
    delays = []
    for first in range(0, MAX_CALLS, 1000):
        ids = range(first, first + 1000)
        start = time.monotonic()
        client.socket.sendall(pings(ids))
        wait_for(test, {"called": "page", "count": ids.stop})
        if not hold_until:
            expect_pages(client, 4, ids)
        delays.append(time.monotonic() - start)

    assert min(delays[-10:]) < 4 * statistics.median(delays[:5]), delays
    client.close()
    assert test.ask("finish")["passed"] == (not hold_until)


def calls_keep_their_pace():
    """They're answered, or they're held."""
    for hold_until in [[], [GO]]:
        expect_last_calls_as_quick_as_first(hold_until)


def calls_regain_their_pace_after_named_counts():
    """They do slow down while they pass the counts, which README.md gives as a limit."""
    counts = [{"called": "page", "count": n} for n in range(2, 30_000)]
    expect_last_calls_as_quick_as_first(counts + [GO])


def most_held_clients():
    """One signal releases the replies of 400 connections."""
    test = load("crowd", PING, [page(4, times={"min": 2}, hold_until=[GO])])
    clients = [join("crowd") for _ in range(400)]
    ids = range(MAX_CALLS // len(clients))
    for client in clients:
        client.socket.sendall(pings(ids))
    wait_for(test, {"called": "page", "count": MAX_CALLS})
    test.ask("signal", name="go")
    for client in clients:
        expect_pages(client, 4, ids)
    assert test.ask("finish")["passed"]


run([
    many_sessions,
    longest_chain,
    largest_circle,
    largest_messages,
    longest_line,
    most_surprises,
    joins_after_a_slow_report,
    most_held_calls,
    calls_keep_their_pace,
    calls_regain_their_pace_after_named_counts,
    most_held_clients,
])
