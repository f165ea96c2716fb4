// A client that closes its connection, or just its sending side.
import server/scenarios { close, wait }
import ../samples { held, priced_with, tree, unanswered }
import ./fixtures { Backlog, held_page, page, page_call }
import ./harness {
  answer, call, cancel, finish, give_signal, join, join_on_a_socket, read_on, receive, send,
  wait_until, waited, with_shop, write_only,
}

with scenarios

test "a disconnect is neither a cancel nor a reply" {
  script = [
    held("gone", `{"signal":"go"}`),
    held("a", `{"canceled":"gone"}`),
    held("b", `{"replied":"gone"}`),
    held("c", `{"disconnected":"gone"}`),
  ]
  with_shop(script, () => {
    join("other")
    expect send("other", call(1, "gone")) == []
    for id, sku in ["a", "b", "c"] { expect send("client", call(id, sku)) == [] }

    close("other")
    expect receive("client") == [answer(2, 0)]
    give_signal("go")
    expect receive("client") == []
  })
}

test "a client that closes behind its messages is sent no reply, and they still count" {
  with_shop([held("a", `{"canceled":"a"}`), held("b", `{"replied":"a"}`), unanswered("c")], () => {
    expect send("client", call(1, "b")) == []

    socket = join_on_a_socket()
    _ = Net.write(socket, [call(1, "a"), cancel(1), call(2, "c"), ""].join("\n"))
    Net.shutdown(socket)
    expect receive("client") == []

    report = finish()
    expect not report.at("passed").bool() and report.at("fault_count").int() == 0
    expect report.at("missing").json() == "[]"
    expect report.at("unsent").tree() == tree(`
      [
        {"name": "a", "waiting_for": [], "disconnected": true},
        {"name": "b", "waiting_for": [{"replied": "a"}], "disconnected": false}
      ]
      `)
  })
}

test "a reply that a close cuts off fails the run only if fewer than `min` left" {
  least = each(1, 2)
  with_shop([priced_with("beat", `"times":{"min":` + "{least}}")], () => {
    expect send("client", call(1, "beat")) == [answer(1, 0)]
    socket = join_on_a_socket()
    _ = Net.write(socket, call(1, "beat") + "\n")
    Net.shutdown(socket)

    report = finish()
    expect report.at("passed").bool() == (least == 1)
    expect report.at("counts").json() == `[{"name":"beat","calls":2,"replies":1}]`
    expect report.at("unsent").json()
      == if least == 1 { "[]" } else { `[{"name":"beat","waiting_for":[],"disconnected":true}]` }
  })
}

test "a cancel counts if its client closes behind a reply that's stuck" {
  with_shop([held_page(), held("a", `{"canceled":"page"}`)], () => {
    join("slow")
    expect send("client", call(1, "a")) == []
    expect send("slow", page_call(1)) == []
    give_signal("go")
    write_only("slow", cancel(1) + "\n")
    close("slow")
    expect receive("client") == [answer(1, 0)]

    report = finish()
    expect report.at("unsent").json() == `[{"name":"page","waiting_for":[],"disconnected":true}]`
    expect report.at("faults").json() == "[]"
  })
}

test "closing the sending side is a disconnect at once, even while a reply is stuck" {
  with_shop([page(900_000, least: 0), unanswered("bye")], () => {
    socket = join_on_a_socket()
    _ = Net.write(socket, page_call(0) + "\n")
    wait(200ms)
    surprise_count = each(0, 1)
    _ = Net.write(socket, call(1, "bye") + "\n" + (call(2, "fig") + "\n").repeat(surprise_count))
    Net.shutdown(socket)
    expect wait_until(`{"disconnected":"page"}`, 500) == [waited()]

    report = finish()
    expect report.at("passed").bool() == (surprise_count == 0)
    expect report.at("surprise_count").int() == surprise_count
      and report.at("faults").json() == "[]"
    expect report.at("counts").json() == `[{"name":"page","calls":1,"replies":0}]`
  })
}

type CancelCount = Int where 0 <= it <= 5000

test "a client that stops sending behind any backlog has all of its messages counted, at once" (
  backlog: Backlog,
  cancels: CancelCount,
  is_mid_line: Bool,
) {
  set_time_limit(120s)
  with_shop([page(backlog.page_size(), least: 0), unanswered("bye")], () => {
    socket = join_on_a_socket()
    _ = Net.write(socket, backlog.calls())
    wait(1s)
    _ = Net.write(socket, (cancel(-2) + "\n").repeat(cancels) + call(-1, "bye") + "\n")
    if is_mid_line { _ = Net.write(socket, `{"type":`) }
    Net.shutdown(socket)
    expect wait_until(`{"disconnected":"bye"}`, 500) == [waited()]

    report = finish()
    counts = report.at("counts").item(0).tree()
    expect counts.at("calls").int() + report.at("surprise_count").int() == backlog.count()
    expect report.at("fault_count").int() == if is_mid_line { 1 } else { 0 }

    // It can still read the replies that count as sent, and no other.
    text = read_on(socket, :rest) else panic("it was reset")
    expect backlog.answers().starts_with(text.trim_end())
    if not backlog.are_surprises { expect text.count("\n") == counts.at("replies").int() }
  })
}
