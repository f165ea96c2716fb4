// How a session begins and ends, and how the server stops.
import tasks
import server/scenarios { checkpoint, close, send_sigterm, wait, write_bytes }
import ../samples { held, priced, unanswered }
import ./harness {
  answer, call, ended, is_cut_off, is_refusal, join, lines_of, load, loaded, receive, send,
  wait_until, with_server, with_shop,
}

with scenarios

test "a session's name is taken until its test disconnects" {
  with_server(() => {
    expect load("first", "shop") == [loaded]
    wait(1h)
    expect is_refusal(load("second", "shop"), "name_taken")

    close("first")
    wait(1s)
    expect load("third", "shop") == [loaded]
  })
}

test "of the tests that ask for one name at once, one gets it" {
  with_server(() => {
    replies = simulate(only: [], () => tasks.map_index(3, i => load("test-{i}", "shop")))
    expect replies.count(lines => lines == [loaded]) == 1
    expect replies.count(lines => is_refusal(lines, "name_taken")) == 2
  })
}

test "a script that's refused doesn't take its session's name" {
  with_server(() => {
    ill_typed = `{"name":"a","method":"price","reply":{"result":true}}`
    expect is_refusal(load("first", "shop", [ill_typed]), "bad_script")
    misspelled = `{"name":"a","method":"price","arg":{},"reply":"none"}`
    expect is_refusal(load("second", "shop", [misspelled]), "bad_message")
    expect is_refusal(load("third", "shop", [held("a", `{"replied":"a"}`)]), "circle")
    expect load("fourth", "shop") == [loaded]
  })
}

test "a client only reaches the session that it joined, and ends with it" {
  with_shop([priced("fig", 5)], () => {
    expect is_cut_off("lost", `{"type":"join","session":"other"}`, "no_such_session")
    expect load("other-test", "other", [priced("fig", 7)]) == [loaded]
    join("other-client", "other")
    expect send("client", call(1, "fig")) == [answer(1, 5)]

    close("test")
    goodbye = write_bytes("client", "", 1s)
    expect lines_of(goodbye) == [ended] and goodbye.is_closed()
    expect send("other-client", call(1, "fig")) == [answer(1, 7)]
  })
}

test "a test that disconnects while it waits ends its session" {
  with_shop([unanswered("a")], () => {
    expect wait_until(`{"called":"a"}`, 600_000) == []
    close("test")
    expect receive("client") == [ended]
  })
}

test "a shutdown doesn't wait for an idle test or client" {
  with_shop([], () => {
    since = checkpoint()
    send_sigterm()
    expect since.exit_codes() == [0]
    expect checkpoint().at - since.at < 1000
  })
}

test "a shutdown gives a test that's waiting only a few seconds" {
  with_shop([unanswered("a")], () => {
    expect wait_until(`{"called":"a"}`, 600_000) == []

    since = checkpoint()
    send_sigterm()
    expect since.exit_codes() == [0]
    expect checkpoint().at - since.at <= 4000
  })
}
