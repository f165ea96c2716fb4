// These tests run the real main on a simulated network and clock, so a wait takes no time and a
// race can be repeated.
import tasks
import server/scenarios { checkpoint, close, send_sigterm, wait, write_bytes }
import ./samples { held, priced, priced_with, tree, unanswered }
import ./scenes/fixtures { batch }
import ./scenes/harness {
  answer, call, cancel, ended, exchange, finish, is_cut_off, is_refusal, is_surprise, join,
  lines_of, load, loaded, receive, send, wait_until, waited, with_server, with_shop,
}

test "a session's name is taken until its test disconnects" with scenarios {
  with_server(() => {
    expect load("first", "shop") == [loaded]
    wait(1h)
    expect is_refusal(load("second", "shop"), "name_taken")

    close("first")
    wait(1s)
    expect load("third", "shop") == [loaded]
  })
}

test "of the tests that ask for one name at once, one gets it" with scenarios {
  with_server(() => {
    replies = simulate(only: [], () => tasks.map_index(3, i => load("test-{i}", "shop")))
    expect replies.count(lines => lines == [loaded]) == 1
    expect replies.count(lines => is_refusal(lines, "name_taken")) == 2
  })
}

test "a first line that isn't a greeting is refused, and closes the connection" with scenarios {
  with_server(() => {
    line = each("hello", "", `{"type":"load"}`, `{"type":"lode"}`, "[".repeat(100_000))
    expect is_cut_off("test", line, "bad_message")
  })
}

test "a script that's refused doesn't take its session's name" with scenarios {
  with_server(() => {
    ill_typed = `{"name":"a","method":"price","reply":{"result":true}}`
    expect is_refusal(load("first", "shop", [ill_typed]), "bad_script")
    misspelled = `{"name":"a","method":"price","arg":{},"reply":"none"}`
    expect is_refusal(load("second", "shop", [misspelled]), "bad_message")
    expect is_refusal(load("third", "shop", [held("a", `{"replied":"a"}`)]), "circle")
    expect load("fourth", "shop") == [loaded]
  })
}

test "a client only reaches the session that it joined, and ends with it" with scenarios {
  with_shop([priced("fig", 5)], () => {
    expect is_cut_off("lost", `{"type":"join","session":"other"}`, "no_such_session")
    expect load("other-test", "other", [priced("fig", 7)]) == [loaded]
    join("other-client", "other")
    expect send("client", call(1, "fig")) == [answer(1, 5)]

    close("test")
    goodbye = write_bytes("client", "", 1s)
    expect lines_of(goodbye) == [ended] and goodbye.is_closed()
    expect send("other-client", call(1, "fig")) == [answer(1, 7)]
  })
}

test "a signal that the script doesn't have is refused" with scenarios {
  with_shop([], () => {
    expect is_cut_off("test", `{"type":"signal","name":"stop"}`, "bad_message")
  })
}

test "a test can wait for events, and is told which didn't come in time" with scenarios {
  with_shop([unanswered("a")], () => {
    expect wait_until(`{"called":"a"}`, Int.max_value()) == []
    expect send("client", call(1, "a")) == []
    expect receive("test") == [waited()]

    expect wait_until(`{"called":"a"},{"canceled":"a"}`, each(0, 500))
      == [waited(`{"canceled":"a"}`)]
    expect is_refusal(wait_until(`{"called":"b"}`, 0), "bad_message")
  })
}

test "a test that disconnects while it waits ends its session" with scenarios {
  with_shop([unanswered("a")], () => {
    expect wait_until(`{"called":"a"}`, 600_000) == []
    close("test")
    expect receive("client") == [ended]
  })
}

test "a run that follows its script passes, and its session ends" with scenarios {
  with_shop([held("a", `{"canceled":"b"}`), unanswered("b")], () => {
    expect send("client", call(1, "a")) == []
    expect send("client", call(2, "b")) == []
    expect send("client", cancel(2)) == [answer(1, 0)]
    expect finish() == tree(`
      {
        "type": "report", "passed": true, "missing": [], "unsent": [],
        "surprise_count": 0, "surprises": [], "fault_count": 0, "faults": [],
        "timeline": [{"called": "a"}, {"called": "b"}, {"canceled": "b"}, {"replied": "a"}]
      }
      `)
    expect receive("client") == [ended]
    expect load("next", "shop") == [loaded]
  })
}

test "a report lists missing calls, unsent replies and surprises" with scenarios {
  with_shop([held("a", `{"called":"a"},{"replied":"b"},{"signal":"go"}`), priced("b", 2)], () => {
    expect send("client", call(1, "a")) == []
    expect is_surprise(send("client", call(2, "c")), "no_match")
    close("client")
    wait(1s)

    report = finish()
    expect report.at("passed").json() == "false"
    expect report.at("missing").json() == `[{"name":"b","method":"price","args":{"sku":"b"}}]`
    expect report.at("unsent").json()
      == `[{"name":"a","waiting_for":[{"replied":"b"},{"signal":"go"}],"disconnected":true}]`
    expect report.at("surprises").tree() == tree(`
      [{
        "id": 2, "method": "price", "args": {"sku": "c"},
        "reason": "no_match", "message": "no unused expectation matches the call",
        "closest": {
          "name": "b", "method": "price", "used": false, "difference_count": 1,
          "differences": [{"path": "args.sku", "expected": "\"b\"", "actual": "\"c\""}]
        }
      }]
      `)
    expect report.at("faults").json() == "[]"
  })
}

test "a client that breaks the protocol fails the run" with scenarios {
  with_shop([], () => {
    _ = exchange(
      "client",
      each("hello\n", `{"type":"finish"}` + "\n", `{"type":"call"`, "x".repeat(2 << 20)),
    )
    if each(true, false) { close("client") }
    wait(2m)

    report = finish()
    expect report.at("passed").json() == "false" and report.at("faults").items().count() == 1
  })
}

test "a shutdown doesn't wait for an idle test or client" with scenarios {
  with_shop([], () => {
    since = checkpoint()
    send_sigterm()
    expect since.exit_codes() == [0]
    expect checkpoint().at - since.at < 1000
  })
}

test "a shutdown gives a test that's waiting only a few seconds" with scenarios {
  with_shop([unanswered("a")], () => {
    expect wait_until(`{"called":"a"}`, 600_000) == []

    since = checkpoint()
    send_sigterm()
    expect since.exit_codes() == [0]
    expect checkpoint().at - since.at <= 4000
  })
}

test "an expectation with fewer calls than its `min` is missing" with scenarios {
  with_shop([priced_with("beat", `"times":{"min":2}`)], () => {
    expect send("client", call(1, "beat")) == [answer(1, 0)]
    report = finish()
    expect not report.at("passed").bool() and report.at("unsent").json() == "[]"
    expect report.at("missing").json() == `[{"name":"beat","method":"price","args":{"sku":"beat"}}]`
  })
}

test "a batch that's short is missing, and is unsent once" with scenarios {
  with_shop([batch()], () => {
    for id in [7, 5] { expect send("client", call(id, "batch")) == [] }
    report = finish()
    expect report.at("missing").items().map(each => each.at("name").text()) == ["batch"]
    expect report.at("unsent").json()
      == `[{"name":"batch","waiting_for":[{"called":"batch","count":3}],"disconnected":false}]`
  })
}

test "a test can wait for a count of calls, up to their `max`" with scenarios {
  with_shop([batch()], () => {
    for id in [7, 5] { expect send("client", call(id, "batch")) == [] }
    expect wait_until(`{"count":1,"canceled":"batch"},{"canceled":"batch"}`, 0)
      == [waited(`{"canceled":"batch"}`)]

    expect wait_until(`{"disconnected":"batch","count":2}`, 600_000) == []
    close("client")
    expect receive("test") == [waited()]
    expect is_refusal(wait_until(`{"called":"batch","count":` + "{each(0, 4)}}", 0), "bad_message")
  })
}

test "a condition is one event, and a signal has no count" with scenarios {
  with_server(() => {
    condition = each(
      `{}`,
      `{"count":1}`,
      `{"called":"a","canceled":"a"}`,
      `{"called":"a","replied":null}`,
      `{"called":"a","cuont":1}`,
      `{"called":"a","count":null}`,
      `{"signal":"go","count":1}`,
    )
    expect is_refusal(load("test", "shop", [held("a", condition)]), "bad_message")
  })
}
