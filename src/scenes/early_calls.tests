// An expectation's `after`, and the calls that come too early for it.
import server/scenarios { wait }
import ../samples { priced_with, tree }
import ./fixtures { first_payment, held_page, page_call, retry_after }
import ./harness {
  answer, ask_on, call, cancel, finish, give_signal, is_surprise, join, join_on_a_socket, receive,
  send, with_shop,
}

with scenarios

test "a poll is pending until a signal, then done once, and then pending again" {
  pending = `{"name":"pending","method":"price","reply":{"result":0},"times":{"min":0}}`
  done = `{"name":"done","method":"price","reply":{"result":1},"after":[{"signal":"go"}]}`
  with_shop([pending, done], () => {
    for _ in 0..2 { expect send("client", call(1, "job")) == [answer(1, 0)] }
    give_signal("go")
    for price in [1, 0] { expect send("client", call(1, "job")) == [answer(1, price)] }

    report = finish()
    expect report.at("passed").bool()
    expect report.at("counts").json() == `[{"name":"pending","calls":3,"replies":3}]`
  })
}

test "long polls that are canceled count once each, and needn't be answered" {
  watch = priced_with("watch", `"times":{"min":0},"hold_until":[{"signal":"go"}]`)
  with_shop([watch, priced_with("bye", `"after":[{"canceled":"watch","count":2}]`)], () => {
    second = each(2, 1)
    for line in [call(1, "watch"), call(2, "watch"), cancel(1), cancel(second)] {
      expect send("client", line) == []
    }

    goodbye = send("client", call(3, "bye"))
    report = finish()
    expect report.at("unsent").json() == "[]"
    expect report.at("counts").json() == `[{"name":"watch","calls":2,"replies":0}]`
    if second == 2 {
      expect goodbye == [answer(3, 0)] and report.at("passed").bool()
    } else {
      expect is_surprise(goodbye, "too_early")
      expect report.at("missing").items().map(each => each.at("name").text()) == ["bye"]
    }
  })
}

fn busy_with(message: Str) -> Text { `{"error":{"code":"busy","message":"` + message + `"}}` }

const busy = `{"type":"error","id":1,"code":"busy","message":""}`

test "a retry that doesn't wait for the first reply is too early, and uses nothing" {
  first = first_payment(`{"error":{"code":"busy"}}`, hold_until: `{"signal":"go"}`)
  with_shop([first, retry_after(`{"replied":"first"}`)], () => {
    expect send("client", call(1, "k")) == []
    expect is_surprise(send("client", call(2, "k")), "too_early")
    give_signal("go")
    expect receive("client") == [busy]
    expect send("client", call(3, "k")) == [answer(3, 1)]

    report = finish()
    expect not report.at("passed").bool() and report.get("counts") is none
    expect report.at("missing").json() == "[]" and report.at("unsent").json() == "[]"
    expect report.at("surprises").tree() == tree(`
      [{
        "id": 2, "method": "price", "args": {"sku": "k"},
        "reason": "too_early", "message": "the expectation retry can't take the call yet",
        "closest": {
          "name": "retry", "method": "price", "used": true, "difference_count": 0,
          "differences": [], "waiting_for": [{"replied": "first"}]
        }
      }]
      `)
  })
}

// The largest of these replies can't be written at once.
test "a retry on another connection isn't too early for a reply that was read, whatever the timing" {
  message = "x".repeat(each(0, 200_000))
  with_shop([first_payment(busy_with(message)), retry_after(`{"replied":"first"}`)], () => {
    (first, second) = (join_on_a_socket(), join_on_a_socket())
    simulate(only: [], () => {
      expect ask_on(first, call(1, "k")).at("code").text() == "busy"
      expect ask_on(second, call(1, "k")).json() == answer(1, 1)
    })

    expect finish().at("passed").bool()
  })
}

// A simulated connection holds 64 KB that's unread.
test "a reply counts once its last byte is written, wherever the connection fills" {
  overflow = each(0..4)
  message = "x".repeat((64 << 10) + overflow - (busy + "\n").size)
  with_shop([first_payment(busy_with(message)), retry_after(`{"replied":"first"}`)], () => {
    socket = join_on_a_socket()
    _ = Net.write(socket, call(1, "k") + "\n")
    wait(1s)
    expect is_surprise(send("client", call(1, "k")), "too_early") == (overflow > 0)
    expect ask_on(socket, cancel(9)).at("message").text() == message
    expect (send("client", call(2, "k")) == [answer(2, 1)]) == (overflow > 0)
  })
}

test "a call is too early for a reply that's only partly written" {
  with_shop([held_page(), priced_with("a", `"after":[{"replied":"page"}]`)], () => {
    join("slow")
    expect send("slow", page_call(1)) == []
    give_signal("go")
    expect is_surprise(send("client", call(1, "a")), "too_early")

    expect receive("slow").size == 1
    expect send("client", call(1, "a")) == [answer(1, 0)]
  })
}
