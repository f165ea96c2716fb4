// Which expectation takes a call, and how many calls its `times` allows.
import tasks
import server/scenarios
import ../samples { priced, priced_with }
import ./harness { answer, call, finish, is_cut_off, is_surprise, join, send, with_shop }

with scenarios

test "a call gets its scripted result or error" {
  failing = `{"name":"b","method":"price","reply":{"error":{"code":"down","message":"later"}}}`
  with_shop([priced("fig", 5), failing], () => {
    expect send("client", call(1, "plum"))
      == [`{"type":"error","id":1,"code":"down","message":"later"}`]
    expect send("client", call(1, "fig")) == [answer(1, 5)]
  })
}

test "a surprise is answered at once, and uses up nothing" {
  with_shop([`{"name":"a","method":"price","reply":{"result":5}}`], () => {
    unknown = `{"type":"call","id":1,"method":"cost","args":{}}`
    expect is_surprise(send("client", unknown), "unknown_method")
    expect send("client", `{"type":"call","id":2,"method":"price","args":{"sku":1}}`) == [
      `{"type":"surprise","id":2,"reason":"bad_arguments","message":"args.sku must be a string"}`,
    ]
    expect send("client", call(3, "fig")) == [answer(3, 5)]
    expect is_surprise(send("client", call(4, "fig")), "no_match")
  })
}

test "of the clients that make the same call at once, one gets its reply" {
  with_shop([priced("fig", 5)], () => {
    for i in 0..3 { join("client-{i}") }
    replies = simulate(only: [], () => tasks.map_index(3, i => send("client-{i}", call(1, "fig"))))
    expect replies.count(lines => lines == [answer(1, 5)]) == 1
    expect replies.count(lines => is_surprise(lines, "no_match")) == 2
  })
}

test "an id can't be used again while its call is open" {
  with_shop([`{"name":"a","method":"price","reply":"none"}`], () => {
    expect send("client", call(1, "fig")) == []
    expect is_cut_off("client", call(1, "plum"), "bad_message")
  })
}

test "a heartbeat may come any number of times from its `min` up" {
  with_shop([priced_with("beat", `"times":{"min":2}`)], () => {
    for id in 0..5 { expect send("client", call(id, "beat")) == [answer(id, 0)] }
    report = finish()
    expect report.at("passed").bool()
    expect report.at("counts").json() == `[{"name":"beat","calls":5,"replies":5}]`
    expect report.at("timeline").json() == `[{"called":"beat"},{"replied":"beat"}]`
  })
}

test "clients that call at once get no more than `max` replies between them" {
  with_shop([priced_with("beat", `"times":{"min":2,"max":3}`)], () => {
    for i in 0..4 { join("client-{i}") }
    replies = simulate(only: [], () => tasks.map_index(4, i => send("client-{i}", call(1, "beat"))))
    expect replies.count(lines => lines == [answer(1, 0)]) == 3
    expect replies.count(lines => is_surprise(lines, "no_match")) == 1

    closest = finish().at("surprises").item(0).at("closest").tree()
    expect closest.at("name").text() == "beat" and closest.at("used").bool()
  })
}
