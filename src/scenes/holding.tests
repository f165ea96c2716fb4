// When a reply with a `hold_until` leaves, and in what order.
import server/scenarios { wait }
import ../samples { held, priced, priced_with, unanswered }
import ./fixtures { batch }
import ./harness {
  answer, call, cancel, finish, give_signal, is_surprise, join, receive, send, with_shop,
}

with scenarios

test "replies come back in the order that the script forces" {
  with_shop([held("a", `{"replied":"b"}`), held("b", `{"replied":"c"}`), priced("c", 3)], () => {
    expect send("client", call(1, "a")) == []
    expect send("client", call(2, "b")) == []
    expect send("client", call(3, "c")) == [answer(3, 3), answer(2, 0), answer(1, 0)]
  })
}

test "a reply is held until all of its conditions are met" {
  with_shop([held("a", `{"canceled":"b"},{"signal":"go"}`), unanswered("b")], () => {
    join("other")
    expect send("client", call(1, "a")) == []
    expect send("other", call(2, "b")) == []
    give_signal("go")

    // An id belongs to its connection, so neither of these cancels b.
    expect send("client", cancel(2)) == []
    expect send("other", cancel(1)) == []
    wait(1h)
    expect receive("client") == []

    expect send("other", cancel(2)) == []
    expect receive("client") == [answer(1, 0)]
  })
}

test "a reply can be made to arrive after its own cancel" {
  with_shop([held("a", `{"canceled":"a"}`)], () => {
    expect send("client", call(1, "a")) == []
    expect send("client", cancel(1)) == [answer(1, 0)]
    expect send("client", cancel(1)) == []
  })
}

test "a cancel is about the latest call with its id" {
  with_shop([held("a", `{"canceled":"b"}`), priced("b", 2)], () => {
    expect send("client", call(1, "a")) == []
    expect send("client", call(2, "b")) == [answer(2, 2)]
    expect is_surprise(send("client", call(2, "c")), "no_match")
    expect send("client", cancel(2)) == []
  })
}

test "replies that are due together leave in script order, and then in call order" {
  rest = `"times":{"min":0},"hold_until":[{"signal":"go"}]`
  with_shop([priced_with("a", rest), priced_with("b", rest)], () => {
    for (id, sku) in [(4, "b"), (3, "a"), (1, "b"), (2, "a")] {
      expect send("client", call(id, sku)) == []
    }

    give_signal("go")
    expect receive("client") == [3, 2, 4, 1].map(id => answer(id, 0))
  })
}

test "a batch is held until its last call, and the timeline has the count" {
  with_shop([batch()], () => {
    for id in [7, 5] { expect send("client", call(id, "batch")) == [] }
    expect send("client", call(6, "batch")) == [7, 5, 6].map(id => answer(id, 0))

    report = finish()
    expect report.at("passed").bool()
    expect report.at("timeline").json()
      == `[{"called":"batch"},{"called":"batch","count":3},{"replied":"batch"}]`
  })
}
