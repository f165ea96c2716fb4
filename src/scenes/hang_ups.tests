// A reply of "hang_up", which closes its caller's connection.
import json
import net
import server/scenarios { close, wait, write_bytes }
import ../samples { held, hung_up, priced, priced_with, tree, unanswered }
import ./fixtures { first_payment, held_page, page_call, retry_after }
import ./harness {
  answer, ask_on, call, cancel, ended, exchange, finish, give_signal, is_cut_off, is_hung_up,
  is_refusal, items_of, join, join_on_a_socket, lines_of, load, read_on, receive, rejoin, send,
  wait_until, waited, with_server, with_shop,
}

with scenarios

fn held_cut() -> Text { hung_up("cut", `{"signal":"go"}`) }

// The first attempt at a payment is hung up on, and a retry has to wait for that.
fn with_cut_payment(scenario: fn()) {
  retry = retry_after(`{"replied":"first"},{"disconnected":"first"}`)
  with_shop([first_payment(`"hang_up"`), retry], scenario)
}

test "a client that's hung up on can retry as soon as it sees the close, whatever the timing" {
  with_cut_payment(() => {
    first = join_on_a_socket()
    var spare: net.Conn? = if each(false, true) { join_on_a_socket() } else { none }
    simulate(only: [], () => {
      _ = Net.write(first, call(1, "k") + "\n")
      expect read_on(first, :rest) == ""
      second = spare.take() else join_on_a_socket()
      expect ask_on(second, call(1, "k")).json() == answer(1, 1)
      expect finish() == tree(`
        {
          "type": "report", "passed": true, "missing": [], "unsent": [],
          "surprise_count": 0, "surprises": [], "fault_count": 0, "faults": [],
          "timeline": [
            {"called": "first"}, {"replied": "first"}, {"disconnected": "first"},
            {"called": "retry"}, {"replied": "retry"}
          ]
        }
        `)
    })
  })
}

test "a hang-up cuts off only its caller, and disconnects each of that one's calls" {
  with_shop([held_cut(), priced_with("beat", `"times":{"min":3}`)], () => {
    join("other")
    expect send("client", call(1, "cut")) == []
    for name in ["client", "other"] { expect send(name, call(2, "beat")) == [answer(2, 0)] }
    give_signal("go")
    expect is_hung_up("client")
    expect send("other", call(2, "beat")) == [answer(2, 0)]

    report = finish()
    expect report.at("passed").bool()
    expect report.at("counts").json() == `[{"name":"beat","calls":3,"replies":3}]`
    expect report.at("timeline").tree() == tree(`
      [
        {"called": "cut"}, {"called": "beat"}, {"replied": "beat"}, {"signal": "go"},
        {"replied": "cut"}, {"disconnected": "cut"}, {"disconnected": "beat"}
      ]
      `)
  })
}

test "a flaky server hangs up as often as its `times` says" {
  flaky = `{"name":"flaky","method":"price","reply":"hang_up","times":{"min":2,"max":2}}`
  with_shop([flaky, `{"name":"well","method":"price","reply":{"result":1}}`], () => {
    for _ in 0..2 {
      expect is_hung_up("client", call(1, "k") + "\n")
      rejoin("client")
    }

    expect send("client", call(1, "k")) == [answer(1, 1)]
    report = finish()
    expect report.at("passed").bool()
    expect report.at("counts").json() == `[{"name":"flaky","calls":2,"replies":2}]`
  })
}

test "a misspelled hang-up is refused" {
  with_server(() => {
    misspelled = `{"name":"a","method":"price","reply":"hangup"}`
    expect is_refusal(load("test", "shop", [misspelled]), "bad_message")
  })
}

test "a hang-up that's still held at `finish` is unsent" {
  with_shop([held_cut()], () => {
    expect send("client", call(1, "cut")) == []
    report = finish()
    expect not report.at("passed").bool()
    expect report.at("unsent").json()
      == `[{"name":"cut","waiting_for":[{"signal":"go"}],"disconnected":false}]`
    expect receive("client") == [ended]
  })
}

test "a hang-up that's released just before `finish` leaves, whatever the timing" {
  with_shop([held_cut()], () => {
    expect send("client", call(1, "cut")) == []
    simulate(only: [], () => {
      lines =
        exchange("test", [`{"type":"signal","name":"go"}`, `{"type":"finish"}`, ""].join("\n"))
      expect tree(lines[1]).at("passed").bool()
    })

    expect is_hung_up("client")
  })
}

test "a reply that waits for a hang-up doesn't overtake its close, whatever the timing" {
  with_shop([hung_up("cut", `{"called":"a"}`), held("a", `{"replied":"cut"}`)], () => {
    (cut, other) = (join_on_a_socket(), join_on_a_socket())
    simulate(only: [], () => {
      _ = Net.write(cut, call(1, "cut") + "\n")
      expect ask_on(other, call(1, "a")).json() == answer(1, 0)
      expect not net.read_would_block(cut)
      expect read_on(cut, :rest) == ""
    })
  })
}

test "a result that's due leaves before a hang-up, and one that's held never does" {
  with_shop(
    [held_cut(), held("paid", `{"signal":"go"}`), held("late", `{"signal":"halt"}`)],
    () => {
      for id, sku in ["cut", "paid", "late"] { expect send("client", call(id, sku)) == [] }
      give_signal("go")
      reply = write_bytes("client", "", 1s)
      expect lines_of(reply) == [answer(1, 0)] and reply.is_closed()

      report = finish()
      expect not report.at("passed").bool() and report.at("faults").json() == "[]"
      expect report.at("unsent").json()
        == `[{"name":"late","waiting_for":[{"signal":"halt"}],"disconnected":true}]`
    },
  )
}

test "a result that's released as a hang-up is due leaves if it came first, whatever the timing" {
  with_shop(
    [
      hung_up("cut", `{"called":"a"}`),
      held("paid", `{"called":"b"}`),
      unanswered("a"),
      unanswered("b"),
    ],
    () => {
      for id, sku in ["cut", "paid"] { expect send("client", call(id, sku)) == [] }
      sockets = [join_on_a_socket(), join_on_a_socket()]
      simulate(only: [], () => {
        for at, sku in ["a", "b"] { _ = Net.write(sockets[at], call(1, sku) + "\n") }
        lines = receive("client")
        events = items_of(finish().at("timeline"))
          .filter(event => event is `{"called":"b"}` | `{"replied":"cut"}`)
        expect lines == if events[0] == `{"called":"b"}` { [answer(1, 0)] } else { [] }
      })
    },
  )
}

test "a hang-up waits for an error that's stuck, and loses none of it" {
  with_shop([held_cut(), held_page()], () => {
    expect send("client", call(1, "cut")) == []
    expect send("client", page_call(2)) == []
    give_signal("go")
    expect wait_until(`{"replied":"cut"}`, 0) == [waited(`{"replied":"cut"}`)]

    reply = write_bytes("client", "", 1s)
    expect reply.is_closed() and lines_of(reply).map(line => tree(line).at("id").int()) == [2]
    expect finish().at("passed").bool()
  })
}

test "of two hang-ups only the first in the script leaves, and nothing follows it" {
  script = [held_cut(), hung_up("second", `{"signal":"go"}`), held("a", `{"replied":"cut"}`)]
  with_shop(script, () => {
    for id, sku in ["a", "second", "cut"] { expect send("client", call(id, sku)) == [] }
    give_signal("go")
    expect is_hung_up("client")
    expect finish().at("unsent").tree() == tree(`
      [
        {"name": "second", "waiting_for": [], "disconnected": true},
        {"name": "a", "waiting_for": [], "disconnected": true}
      ]
      `)
  })
}

fn expect_cut_never_left(report: json.Tree) {
  expect not report.at("passed").bool() and report.at("faults").json() == "[]"
  expect report.at("unsent").json() == `[{"name":"cut","waiting_for":[],"disconnected":true}]`
  expect not report.at("timeline").json().contains("replied")
}

test "a hang-up doesn't leave if its client closed while it was held" {
  with_shop([held_cut()], () => {
    expect send("client", call(1, "cut")) == []
    close("client")
    expect wait_until(`{"disconnected":"cut"}`, 1000) == [waited()]
    give_signal("go")
    expect_cut_never_left(finish())
  })
}

test "a hang-up doesn't leave if its client's close is right behind the call" {
  with_shop([hung_up("cut")], () => {
    socket = join_on_a_socket()
    _ = Net.write(socket, call(1, "cut") + "\n" + (cancel(9) + "\n").repeat(each(0, 1000)))
    Net.shutdown(socket)
    expect_cut_never_left(finish())
  })
}

test "a surprise that has arrived behind a hang-up fails the run" {
  with_cut_payment(() => {
    (sku, reason) = each(("fig", "no_match"), ("k", "too_early"))
    cancels = (cancel(9) + "\n").repeat(each(0, 2000))
    expect is_hung_up("client", call(1, "k") + "\n" + cancels + call(2, sku) + "\n")
    rejoin("client")
    expect send("client", call(1, "k")) == [answer(1, 1)]

    report = finish()
    expect not report.at("passed").bool() and report.at("faults").json() == "[]"
    expect report.at("surprises").items().map(each => each.at("reason").text()) == [reason]
  })
}

test "a call and a cancel that have arrived behind a hang-up count, and get no answer" {
  with_shop([hung_up("cut"), priced("a", 1)], () => {
    expect is_hung_up("client", [call(1, "cut"), call(2, "a"), cancel(1), ""].join("\n"))
    report = finish()
    expect report.at("unsent").json() == `[{"name":"a","waiting_for":[],"disconnected":true}]`
    expect report.at("timeline").tree() == tree(`
      [
        {"called": "cut"}, {"called": "a"}, {"canceled": "cut"},
        {"replied": "cut"}, {"disconnected": "cut"}, {"disconnected": "a"}
      ]
      `)
  })
}

test "a line that a hang-up cuts short is discarded, and so is all that follows" {
  with_shop([hung_up("cut")], () => {
    socket = join_on_a_socket()
    _ = Net.write(socket, call(1, "cut") + "\n" + call(2, "fig"))
    expect read_on(socket, :rest) == ""
    _ = Net.write(socket, "\n" + call(3, "fig") + "\nhello\n")
    wait(1s)
    expect finish().at("passed").bool()
  })
}

test "a bad line that has arrived behind a hang-up is refused in its place" {
  with_shop([hung_up("cut")], () => {
    expect is_cut_off(
      "client",
      call(1, "cut") + "\n" + each("hello", call(1, "cut")),
      "bad_message",
    )
    report = finish()
    expect report.at("fault_count").int() == 1
    expect report.at("unsent").json() == `[{"name":"cut","waiting_for":[],"disconnected":true}]`
  })
}
