// Which lines the server takes for messages, and the limits on them.
import server/scenarios { close, wait }
import ../samples { held }
import ./harness { exchange, finish, is_cut_off, is_refusal, load, with_server, with_shop }

with scenarios

test "a first line that isn't a greeting is refused, and closes the connection" {
  with_server(() => {
    line = each("hello", "", `{"type":"load"}`, `{"type":"lode"}`, "[".repeat(100_000))
    expect is_cut_off("test", line, "bad_message")
  })
}

test "a client that breaks the protocol fails the run" {
  with_shop([], () => {
    _ = exchange(
      "client",
      each("hello\n", `{"type":"finish"}` + "\n", `{"type":"call"`, "x".repeat(2 << 20)),
    )
    if each(true, false) { close("client") }
    wait(2m)

    report = finish()
    expect report.at("passed").json() == "false" and report.at("faults").items().count() == 1
  })
}

test "a condition is one event, and a signal has no count" {
  with_server(() => {
    condition = each(
      `{}`,
      `{"count":1}`,
      `{"called":"a","canceled":"a"}`,
      `{"called":"a","replied":null}`,
      `{"called":"a","cuont":1}`,
      `{"called":"a","count":null}`,
      `{"signal":"go","count":1}`,
    )
    expect is_refusal(load("test", "shop", [held("a", condition)]), "bad_message")
  })
}
