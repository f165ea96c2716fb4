// These tests run the real main on a simulated network and clock, so a wait takes no time and a
// race can be repeated.
import tasks
import server/scenarios { checkpoint, close, send_sigterm, wait, write_bytes }
import ./samples { shop_json }

fn with_server(scenario: fn()) {
  scenarios.run(main, settings: ["--listen", "127.0.0.1:8090"], scenario)
}

// Sends a message on the named connection, and returns the lines that arrive within a second.
fn send(connection: Str, message: Str) -> List<Text> {
  exchange(connection, message.replace("\n", " ") + "\n")
}

fn receive(connection: Str) -> List<Text> { exchange(connection, "") }

fn exchange(connection: Str, text: Str) -> List<Text> {
  lines_of(write_bytes(connection, text, 1s))
}

fn lines_of(reply: scenarios.Reply) -> List<Text> {
  reply.bytes().utf8_lossy().lines().map(line => copy line)
}

fn is_refusal(lines: [Text], code: Str) -> Bool {
  lines is [line] and line.starts_with(`{"type":"refused","code":"` + code + `"`)
}

// Sends a line, and returns whether the server refuses it and closes the connection.
fn is_cut_off(connection: Str, line: Str, code: Str) -> Bool {
  reply = write_bytes(connection, line + "\n", 1s)
  is_refusal(lines_of(reply), code) and reply.is_closed()
}

const loaded = `{"type":"loaded"}`

fn load(connection: Str, session: Str, expectations: [Str] = []) -> List<Text> {
  script = shop_json(expectations)
  send(connection, `{"type":"load","session":"` + session + `","script":` + script + "}")
}

test "a session's name is taken until its test disconnects" with scenarios {
  with_server(() => {
    expect load("first", "shop") == [loaded]
    wait(1h)
    expect is_refusal(load("second", "shop"), "name_taken")

    close("first")
    wait(1s)
    expect load("third", "shop") == [loaded]
  })
}

test "of the tests that ask for one name at once, one gets it" with scenarios {
  with_server(() => {
    replies = simulate(only: [], () => tasks.map_index(3, i => load("test-{i}", "shop")))
    expect replies.count(lines => lines == [loaded]) == 1
    expect replies.count(lines => is_refusal(lines, "name_taken")) == 2
  })
}

test "a first line that isn't a greeting is refused, and closes the connection" with scenarios {
  with_server(() => {
    line = each("hello", "", `{"type":"load"}`, `{"type":"lode"}`, "[".repeat(100_000))
    expect is_cut_off("test", line, "bad_message")
  })
}

test "a script that's refused doesn't take its session's name" with scenarios {
  with_server(() => {
    ill_typed = `{"name":"a","method":"price","reply":{"result":true}}`
    expect is_refusal(load("first", "shop", [ill_typed]), "bad_script")
    misspelled = `{"name":"a","method":"price","arg":{},"reply":"none"}`
    expect is_refusal(load("second", "shop", [misspelled]), "bad_message")
    expect load("third", "shop") == [loaded]
  })
}

test "a shutdown doesn't wait for an idle test" with scenarios {
  with_server(() => {
    expect load("test", "shop") == [loaded]

    since = checkpoint()
    send_sigterm()
    expect since.exit_codes() == [0]
    expect checkpoint().at - since.at < 1000
  })
}
