// Which lines the server takes for messages, and their limits of depth and time.
import server/scenarios { close, wait }
import ../samples { held }
import ./harness {
  answer, call, exchange, finish, is_cut_off, is_hung_up, is_refusal, is_surprise, join, load,
  loaded, send, with_server, with_shop, write_only,
}

with scenarios

test "a first line that isn't a greeting is refused, and closes the connection" {
  with_server(() => {
    line = each("hello", "", `{"type":"load"}`, `{"type":"lode"}`, "[".repeat(100_000))
    expect is_cut_off("test", line, "bad_message")
  })
}

test "a client that breaks the protocol fails the run" {
  with_shop([], () => {
    _ = exchange(
      "client",
      each("hello\n", `{"type":"finish"}` + "\n", `{"type":"call"`, "x".repeat(2 << 20)),
    )
    if each(true, false) { close("client") }
    wait(2m)

    report = finish()
    expect report.at("passed").json() == "false" and report.at("faults").items().count() == 1
  })
}

test "a condition is one event, and a signal has no count" {
  with_server(() => {
    condition = each(
      `{}`,
      `{"count":1}`,
      `{"called":"a","canceled":"a"}`,
      `{"called":"a","replied":null}`,
      `{"called":"a","cuont":1}`,
      `{"called":"a","count":null}`,
      `{"signal":"go","count":1}`,
    )
    expect is_refusal(load("test", "shop", [held("a", condition)]), "bad_message")
  })
}

const spare_beat = `{"name":"beat","method":"price","reply":{"result":0},"times":{"min":0}}`

test "a line may end in a carriage return and a newline" {
  with_server(() => {
    expect load("test", "shop", [spare_beat]) == [loaded]
    expect exchange("client", `{"type":"join","session":"shop"}` + "\r\n") == [`{"type":"joined"}`]
    expect exchange("client", call(1, "fig") + "\r\n") == [answer(1, 0)]
    expect finish().at("passed").bool()
  })
}

test "a message has at most 32 levels" {
  with_shop([spare_beat], () => {
    lists = each(31, 32)
    args = "[".repeat(lists) + "]".repeat(lists)
    line = `{"type":"call","id":1,"method":"price","args":` + args + "}"
    if lists == 31 {
      expect is_surprise(send("client", line), "bad_arguments")
    } else {
      expect is_cut_off("client", line, "bad_message")
    }
  })
}

test "a minute of silence closes a connection before its greeting or within a line, and no other" {
  with_shop([spare_beat], () => {
    join("stalled")
    write_only("stranger", "")
    write_only("stalled", `{"type":`)
    wait(57s)
    for connection in ["stranger", "stalled"] { expect not is_hung_up(connection) }

    wait(3s)
    for connection in ["stranger", "stalled"] { expect is_hung_up(connection) }
    expect send("client", call(1, "fig")) == [answer(1, 0)]
    expect finish().at("faults").json() == `["a connection stalled in the middle of a line"]`
  })
}
