// These tests run the real main on a simulated network and clock, so a wait takes no time and a
// race can be repeated.
import tasks
import server/scenarios { checkpoint, close, send_sigterm, wait, write_bytes }
import ./samples { held, priced, priced_with, tree, unanswered }
import ./scenes/fixtures { batch, first_payment, held_page, page_call, retry_after }
import ./scenes/harness {
  answer, ask_on, call, cancel, ended, exchange, finish, give_signal, is_cut_off, is_refusal,
  is_surprise, join, join_on_a_socket, lines_of, load, loaded, receive, send, wait_until, waited,
  with_server, with_shop,
}

test "a session's name is taken until its test disconnects" with scenarios {
  with_server(() => {
    expect load("first", "shop") == [loaded]
    wait(1h)
    expect is_refusal(load("second", "shop"), "name_taken")

    close("first")
    wait(1s)
    expect load("third", "shop") == [loaded]
  })
}

test "of the tests that ask for one name at once, one gets it" with scenarios {
  with_server(() => {
    replies = simulate(only: [], () => tasks.map_index(3, i => load("test-{i}", "shop")))
    expect replies.count(lines => lines == [loaded]) == 1
    expect replies.count(lines => is_refusal(lines, "name_taken")) == 2
  })
}

test "a first line that isn't a greeting is refused, and closes the connection" with scenarios {
  with_server(() => {
    line = each("hello", "", `{"type":"load"}`, `{"type":"lode"}`, "[".repeat(100_000))
    expect is_cut_off("test", line, "bad_message")
  })
}

test "a script that's refused doesn't take its session's name" with scenarios {
  with_server(() => {
    ill_typed = `{"name":"a","method":"price","reply":{"result":true}}`
    expect is_refusal(load("first", "shop", [ill_typed]), "bad_script")
    misspelled = `{"name":"a","method":"price","arg":{},"reply":"none"}`
    expect is_refusal(load("second", "shop", [misspelled]), "bad_message")
    expect is_refusal(load("third", "shop", [held("a", `{"replied":"a"}`)]), "circle")
    expect load("fourth", "shop") == [loaded]
  })
}

test "a call gets its scripted result or error" with scenarios {
  failing = `{"name":"b","method":"price","reply":{"error":{"code":"down","message":"later"}}}`
  with_shop([priced("fig", 5), failing], () => {
    expect send("client", call(1, "plum"))
      == [`{"type":"error","id":1,"code":"down","message":"later"}`]
    expect send("client", call(1, "fig")) == [answer(1, 5)]
  })
}

test "a surprise is answered at once, and uses up nothing" with scenarios {
  with_shop([`{"name":"a","method":"price","reply":{"result":5}}`], () => {
    unknown = `{"type":"call","id":1,"method":"cost","args":{}}`
    expect is_surprise(send("client", unknown), "unknown_method")
    expect send("client", `{"type":"call","id":2,"method":"price","args":{"sku":1}}`) == [
      `{"type":"surprise","id":2,"reason":"bad_arguments","message":"args.sku must be a string"}`,
    ]
    expect send("client", call(3, "fig")) == [answer(3, 5)]
    expect is_surprise(send("client", call(4, "fig")), "no_match")
  })
}

test "of the clients that make the same call at once, one gets its reply" with scenarios {
  with_shop([priced("fig", 5)], () => {
    for i in 0..3 { join("client-{i}") }
    replies = simulate(only: [], () => tasks.map_index(3, i => send("client-{i}", call(1, "fig"))))
    expect replies.count(lines => lines == [answer(1, 5)]) == 1
    expect replies.count(lines => is_surprise(lines, "no_match")) == 2
  })
}

test "an id can't be used again while its call is open" with scenarios {
  with_shop([`{"name":"a","method":"price","reply":"none"}`], () => {
    expect send("client", call(1, "fig")) == []
    expect is_cut_off("client", call(1, "plum"), "bad_message")
  })
}

test "a client only reaches the session that it joined, and ends with it" with scenarios {
  with_shop([priced("fig", 5)], () => {
    expect is_cut_off("lost", `{"type":"join","session":"other"}`, "no_such_session")
    expect load("other-test", "other", [priced("fig", 7)]) == [loaded]
    join("other-client", "other")
    expect send("client", call(1, "fig")) == [answer(1, 5)]

    close("test")
    goodbye = write_bytes("client", "", 1s)
    expect lines_of(goodbye) == [ended] and goodbye.is_closed()
    expect send("other-client", call(1, "fig")) == [answer(1, 7)]
  })
}

test "replies come back in the order that the script forces" with scenarios {
  with_shop([held("a", `{"replied":"b"}`), held("b", `{"replied":"c"}`), priced("c", 3)], () => {
    expect send("client", call(1, "a")) == []
    expect send("client", call(2, "b")) == []
    expect send("client", call(3, "c")) == [answer(3, 3), answer(2, 0), answer(1, 0)]
  })
}

test "a reply is held until all of its conditions are met" with scenarios {
  with_shop([held("a", `{"canceled":"b"},{"signal":"go"}`), unanswered("b")], () => {
    join("other")
    expect send("client", call(1, "a")) == []
    expect send("other", call(2, "b")) == []
    give_signal("go")

    // An id belongs to its connection, so neither of these cancels b.
    expect send("client", cancel(2)) == []
    expect send("other", cancel(1)) == []
    wait(1h)
    expect receive("client") == []

    expect send("other", cancel(2)) == []
    expect receive("client") == [answer(1, 0)]
  })
}

test "a reply can be made to arrive after its own cancel" with scenarios {
  with_shop([held("a", `{"canceled":"a"}`)], () => {
    expect send("client", call(1, "a")) == []
    expect send("client", cancel(1)) == [answer(1, 0)]
    expect send("client", cancel(1)) == []
  })
}

test "a cancel is about the latest call with its id" with scenarios {
  with_shop([held("a", `{"canceled":"b"}`), priced("b", 2)], () => {
    expect send("client", call(1, "a")) == []
    expect send("client", call(2, "b")) == [answer(2, 2)]
    expect is_surprise(send("client", call(2, "c")), "no_match")
    expect send("client", cancel(2)) == []
  })
}

test "a signal that the script doesn't have is refused" with scenarios {
  with_shop([], () => {
    expect is_cut_off("test", `{"type":"signal","name":"stop"}`, "bad_message")
  })
}

test "a test can wait for events, and is told which didn't come in time" with scenarios {
  with_shop([unanswered("a")], () => {
    expect wait_until(`{"called":"a"}`, Int.max_value()) == []
    expect send("client", call(1, "a")) == []
    expect receive("test") == [waited()]

    expect wait_until(`{"called":"a"},{"canceled":"a"}`, each(0, 500))
      == [waited(`{"canceled":"a"}`)]
    expect is_refusal(wait_until(`{"called":"b"}`, 0), "bad_message")
  })
}

test "a test that disconnects while it waits ends its session" with scenarios {
  with_shop([unanswered("a")], () => {
    expect wait_until(`{"called":"a"}`, 600_000) == []
    close("test")
    expect receive("client") == [ended]
  })
}

test "a run that follows its script passes, and its session ends" with scenarios {
  with_shop([held("a", `{"canceled":"b"}`), unanswered("b")], () => {
    expect send("client", call(1, "a")) == []
    expect send("client", call(2, "b")) == []
    expect send("client", cancel(2)) == [answer(1, 0)]
    expect finish() == tree(`
      {
        "type": "report", "passed": true, "missing": [], "unsent": [],
        "surprise_count": 0, "surprises": [], "fault_count": 0, "faults": [],
        "timeline": [{"called": "a"}, {"called": "b"}, {"canceled": "b"}, {"replied": "a"}]
      }
      `)
    expect receive("client") == [ended]
    expect load("next", "shop") == [loaded]
  })
}

test "a report lists missing calls, unsent replies and surprises" with scenarios {
  with_shop([held("a", `{"called":"a"},{"replied":"b"},{"signal":"go"}`), priced("b", 2)], () => {
    expect send("client", call(1, "a")) == []
    expect is_surprise(send("client", call(2, "c")), "no_match")
    close("client")
    wait(1s)

    report = finish()
    expect report.at("passed").json() == "false"
    expect report.at("missing").json() == `[{"name":"b","method":"price","args":{"sku":"b"}}]`
    expect report.at("unsent").json()
      == `[{"name":"a","waiting_for":[{"replied":"b"},{"signal":"go"}],"disconnected":true}]`
    expect report.at("surprises").tree() == tree(`
      [{
        "id": 2, "method": "price", "args": {"sku": "c"},
        "reason": "no_match", "message": "no unused expectation matches the call",
        "closest": {
          "name": "b", "method": "price", "used": false, "difference_count": 1,
          "differences": [{"path": "args.sku", "expected": "\"b\"", "actual": "\"c\""}]
        }
      }]
      `)
    expect report.at("faults").json() == "[]"
  })
}

test "a client that breaks the protocol fails the run" with scenarios {
  with_shop([], () => {
    _ = exchange(
      "client",
      each("hello\n", `{"type":"finish"}` + "\n", `{"type":"call"`, "x".repeat(2 << 20)),
    )
    if each(true, false) { close("client") }
    wait(2m)

    report = finish()
    expect report.at("passed").json() == "false" and report.at("faults").items().count() == 1
  })
}

test "a shutdown doesn't wait for an idle test or client" with scenarios {
  with_shop([], () => {
    since = checkpoint()
    send_sigterm()
    expect since.exit_codes() == [0]
    expect checkpoint().at - since.at < 1000
  })
}

test "a shutdown gives a test that's waiting only a few seconds" with scenarios {
  with_shop([unanswered("a")], () => {
    expect wait_until(`{"called":"a"}`, 600_000) == []

    since = checkpoint()
    send_sigterm()
    expect since.exit_codes() == [0]
    expect checkpoint().at - since.at <= 4000
  })
}

test "a heartbeat may come any number of times from its `min` up" with scenarios {
  with_shop([priced_with("beat", `"times":{"min":2}`)], () => {
    for id in 0..5 { expect send("client", call(id, "beat")) == [answer(id, 0)] }
    report = finish()
    expect report.at("passed").bool()
    expect report.at("counts").json() == `[{"name":"beat","calls":5,"replies":5}]`
    expect report.at("timeline").json() == `[{"called":"beat"},{"replied":"beat"}]`
  })
}

test "an expectation with fewer calls than its `min` is missing" with scenarios {
  with_shop([priced_with("beat", `"times":{"min":2}`)], () => {
    expect send("client", call(1, "beat")) == [answer(1, 0)]
    report = finish()
    expect not report.at("passed").bool() and report.at("unsent").json() == "[]"
    expect report.at("missing").json() == `[{"name":"beat","method":"price","args":{"sku":"beat"}}]`
  })
}

test "clients that call at once get no more than `max` replies between them" with scenarios {
  with_shop([priced_with("beat", `"times":{"min":2,"max":3}`)], () => {
    for i in 0..4 { join("client-{i}") }
    replies = simulate(only: [], () => tasks.map_index(4, i => send("client-{i}", call(1, "beat"))))
    expect replies.count(lines => lines == [answer(1, 0)]) == 3
    expect replies.count(lines => is_surprise(lines, "no_match")) == 1

    closest = finish().at("surprises").item(0).at("closest").tree()
    expect closest.at("name").text() == "beat" and closest.at("used").bool()
  })
}

test "replies that are due together leave in script order, and then in call order" with scenarios {
  rest = `"times":{"min":0},"hold_until":[{"signal":"go"}]`
  with_shop([priced_with("a", rest), priced_with("b", rest)], () => {
    for (id, sku) in [(4, "b"), (3, "a"), (1, "b"), (2, "a")] {
      expect send("client", call(id, sku)) == []
    }

    give_signal("go")
    expect receive("client") == [3, 2, 4, 1].map(id => answer(id, 0))
  })
}

test "a batch is held until its last call, and the timeline has the count" with scenarios {
  with_shop([batch()], () => {
    for id in [7, 5] { expect send("client", call(id, "batch")) == [] }
    expect send("client", call(6, "batch")) == [7, 5, 6].map(id => answer(id, 0))

    report = finish()
    expect report.at("passed").bool()
    expect report.at("timeline").json()
      == `[{"called":"batch"},{"called":"batch","count":3},{"replied":"batch"}]`
  })
}

test "a batch that's short is missing, and is unsent once" with scenarios {
  with_shop([batch()], () => {
    for id in [7, 5] { expect send("client", call(id, "batch")) == [] }
    report = finish()
    expect report.at("missing").items().map(each => each.at("name").text()) == ["batch"]
    expect report.at("unsent").json()
      == `[{"name":"batch","waiting_for":[{"called":"batch","count":3}],"disconnected":false}]`
  })
}

test "a test can wait for a count of calls, up to their `max`" with scenarios {
  with_shop([batch()], () => {
    for id in [7, 5] { expect send("client", call(id, "batch")) == [] }
    expect wait_until(`{"count":1,"canceled":"batch"},{"canceled":"batch"}`, 0)
      == [waited(`{"canceled":"batch"}`)]

    expect wait_until(`{"disconnected":"batch","count":2}`, 600_000) == []
    close("client")
    expect receive("test") == [waited()]
    expect is_refusal(wait_until(`{"called":"batch","count":` + "{each(0, 4)}}", 0), "bad_message")
  })
}

test "a condition is one event, and a signal has no count" with scenarios {
  with_server(() => {
    condition = each(
      `{}`,
      `{"count":1}`,
      `{"called":"a","canceled":"a"}`,
      `{"called":"a","replied":null}`,
      `{"called":"a","cuont":1}`,
      `{"called":"a","count":null}`,
      `{"signal":"go","count":1}`,
    )
    expect is_refusal(load("test", "shop", [held("a", condition)]), "bad_message")
  })
}

fn busy_with(message: Str) -> Text { `{"error":{"code":"busy","message":"` + message + `"}}` }

const busy = `{"type":"error","id":1,"code":"busy","message":""}`

test "a retry that doesn't wait for the first reply is too early, and uses nothing" with scenarios {
  first = first_payment(`{"error":{"code":"busy"}}`, hold_until: `{"signal":"go"}`)
  with_shop([first, retry_after(`{"replied":"first"}`)], () => {
    expect send("client", call(1, "k")) == []
    expect is_surprise(send("client", call(2, "k")), "too_early")
    give_signal("go")
    expect receive("client") == [busy]
    expect send("client", call(3, "k")) == [answer(3, 1)]

    report = finish()
    expect not report.at("passed").bool() and report.get("counts") is none
    expect report.at("missing").json() == "[]" and report.at("unsent").json() == "[]"
    expect report.at("surprises").tree() == tree(`
      [{
        "id": 2, "method": "price", "args": {"sku": "k"},
        "reason": "too_early", "message": "the expectation retry can't take the call yet",
        "closest": {
          "name": "retry", "method": "price", "used": true, "difference_count": 0,
          "differences": [], "waiting_for": [{"replied": "first"}]
        }
      }]
      `)
  })
}

// The largest of these replies can't be written at once.
test "a retry on another connection isn't too early for a reply that was read, whatever the timing"
    with scenarios {
  message = "x".repeat(each(0, 200_000))
  with_shop([first_payment(busy_with(message)), retry_after(`{"replied":"first"}`)], () => {
    (first, second) = (join_on_a_socket(), join_on_a_socket())
    simulate(only: [], () => {
      expect ask_on(first, call(1, "k")).at("code").text() == "busy"
      expect ask_on(second, call(1, "k")).json() == answer(1, 1)
    })

    expect finish().at("passed").bool()
  })
}

// A simulated connection holds 64 KB that's unread.
test "a reply counts once its last byte is written, wherever the connection fills" with scenarios {
  overflow = each(0..4)
  message = "x".repeat((64 << 10) + overflow - (busy + "\n").size)
  with_shop([first_payment(busy_with(message)), retry_after(`{"replied":"first"}`)], () => {
    socket = join_on_a_socket()
    _ = Net.write(socket, call(1, "k") + "\n")
    wait(1s)
    expect is_surprise(send("client", call(1, "k")), "too_early") == (overflow > 0)
    expect ask_on(socket, cancel(9)).at("message").text() == message
    expect (send("client", call(2, "k")) == [answer(2, 1)]) == (overflow > 0)
  })
}

test "a call is too early for a reply that's only partly written" with scenarios {
  with_shop([held_page(), priced_with("a", `"after":[{"replied":"page"}]`)], () => {
    join("slow")
    expect send("slow", page_call(1)) == []
    give_signal("go")
    expect is_surprise(send("client", call(1, "a")), "too_early")

    expect receive("slow").size == 1
    expect send("client", call(1, "a")) == [answer(1, 0)]
  })
}

test "a poll is pending until a signal, then done once, and then pending again" with scenarios {
  pending = `{"name":"pending","method":"price","reply":{"result":0},"times":{"min":0}}`
  done = `{"name":"done","method":"price","reply":{"result":1},"after":[{"signal":"go"}]}`
  with_shop([pending, done], () => {
    for _ in 0..2 { expect send("client", call(1, "job")) == [answer(1, 0)] }
    give_signal("go")
    for price in [1, 0] { expect send("client", call(1, "job")) == [answer(1, price)] }

    report = finish()
    expect report.at("passed").bool()
    expect report.at("counts").json() == `[{"name":"pending","calls":3,"replies":3}]`
  })
}

test "long polls that are canceled count once each, and needn't be answered" with scenarios {
  watch = priced_with("watch", `"times":{"min":0},"hold_until":[{"signal":"go"}]`)
  with_shop([watch, priced_with("bye", `"after":[{"canceled":"watch","count":2}]`)], () => {
    second = each(2, 1)
    for line in [call(1, "watch"), call(2, "watch"), cancel(1), cancel(second)] {
      expect send("client", line) == []
    }

    goodbye = send("client", call(3, "bye"))
    report = finish()
    expect report.at("unsent").json() == "[]"
    expect report.at("counts").json() == `[{"name":"watch","calls":2,"replies":0}]`
    if second == 2 {
      expect goodbye == [answer(3, 0)] and report.at("passed").bool()
    } else {
      expect is_surprise(goodbye, "too_early")
      expect report.at("missing").items().map(each => each.at("name").text()) == ["bye"]
    }
  })
}
