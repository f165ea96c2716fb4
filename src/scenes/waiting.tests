// A test's `wait` and `signal`.
import server/scenarios { close }
import ../samples { unanswered }
import ./fixtures { batch }
import ./harness { call, is_cut_off, is_refusal, receive, send, wait_until, waited, with_shop }

with scenarios

test "a test can wait for events, and is told which didn't come in time" {
  with_shop([unanswered("a")], () => {
    expect wait_until(`{"called":"a"}`, Int.max_value()) == []
    expect send("client", call(1, "a")) == []
    expect receive("test") == [waited()]

    expect wait_until(`{"called":"a"},{"canceled":"a"}`, each(0, 500))
      == [waited(`{"canceled":"a"}`)]
    expect is_refusal(wait_until(`{"called":"b"}`, 0), "bad_message")
  })
}

test "a test can wait for a count of calls, up to their `max`" {
  with_shop([batch()], () => {
    for id in [7, 5] { expect send("client", call(id, "batch")) == [] }
    expect wait_until(`{"count":1,"canceled":"batch"},{"canceled":"batch"}`, 0)
      == [waited(`{"canceled":"batch"}`)]

    expect wait_until(`{"disconnected":"batch","count":2}`, 600_000) == []
    close("client")
    expect receive("test") == [waited()]
    expect is_refusal(wait_until(`{"called":"batch","count":` + "{each(0, 4)}}", 0), "bad_message")
  })
}

test "a signal that the script doesn't have is refused" {
  with_shop([], () => {
    expect is_cut_off("test", `{"type":"signal","name":"stop"}`, "bad_message")
  })
}

test "a `wait` for nothing is answered at once" {
  with_shop([], () => { expect wait_until("", 60_000) == [waited()] })
}
