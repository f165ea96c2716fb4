// What the scenes in this folder share. A scene runs the real main on a simulated network and
// clock, so a wait takes no time and a race can be repeated.
import json
import net
import server/scenarios { close, write_bytes }
import ../main
import ../samples { shop_json, tree }

pub fn with_server(scenario: fn()) {
  scenarios.run(main.main, settings: ["--listen", "127.0.0.1:8090"], scenario)
}

// Loads a script on the connection "test", and joins it on "client".
pub fn with_shop(expectations: [Str], scenario: fn()) {
  with_server(() => {
    expect load("test", "shop", expectations) == [loaded]
    join("client")
    scenario()
  })
}

pub const loaded = `{"type":"loaded"}`
pub const ended = `{"type":"ended"}`

pub fn call(id: Int, sku: Str, method: Str = "price") -> Text {
  `{"type":"call","id":` + "{id}" + `,"method":"` + method + `","args":{"sku":"` + sku + `"}}`
}

pub fn cancel(id: Int) -> Text { `{"type":"cancel","id":` + "{id}}" }

pub fn answer(id: Int, price: Int) -> Text { `{"type":"result","id":` + "{id},\"value\":{price}}" }

pub fn waited(waiting_for: Str = "") -> Text {
  `{"type":"waited","waiting_for":[` + waiting_for + "]}"
}

pub fn is_refusal(lines: [Text], code: Str) -> Bool {
  lines is [line] and line.starts_with(`{"type":"refused","code":"` + code + `"`)
}

pub fn is_surprise(lines: [Text], reason: Str) -> Bool {
  lines is [line] and tree(line).at("reason").as_text() == reason
}

pub fn items_of(list: json.Node) -> List<Text> { list.items().map(item => item.json()) }

// Sends a message on the named connection, and returns the lines that arrive within a second.
pub fn send(connection: Str, message: Str) -> List<Text> {
  exchange(connection, message.replace("\n", " ") + "\n")
}

pub fn receive(connection: Str) -> List<Text> { exchange(connection, "") }

pub fn exchange(connection: Str, text: Str) -> List<Text> {
  lines_of(write_bytes(connection, text, 1s))
}

// Unlike `exchange`, this lets no time pass.
pub fn write_only(connection: Str, text: Str) {
  _ = scenarios.write_bytes_until(connection, text, 0s, _ => true)
}

pub fn lines_of(reply: scenarios.Reply) -> List<Text> {
  reply.bytes().utf8_lossy().lines().map(line => copy line)
}

// Sends a line, and returns whether the server refuses it and closes the connection.
pub fn is_cut_off(connection: Str, line: Str, code: Str) -> Bool {
  reply = write_bytes(connection, line + "\n", 1s)
  is_refusal(lines_of(reply), code) and reply.is_closed()
}

// Sends any text, and returns whether the server closes the connection with no message.
pub fn is_hung_up(connection: Str, text: Str = "") -> Bool {
  reply = write_bytes(connection, text, 1s)
  reply.bytes().is_empty() and reply.is_closed()
}

pub fn load(connection: Str, session: Str, expectations: [Str] = []) -> List<Text> {
  load_script(connection, session, shop_json(expectations))
}

pub fn load_script(connection: Str, session: Str, script: Str) -> List<Text> {
  send(connection, `{"type":"load","session":"` + session + `","script":` + script + "}")
}

pub fn join(connection: Str, session: Str = "shop") {
  expect send(connection, `{"type":"join","session":"` + session + `"}`) == [`{"type":"joined"}`]
}

pub fn rejoin(connection: Str) {
  close(connection)
  join(connection)
}

pub fn give_signal(name: Str) {
  expect send("test", `{"type":"signal","name":"` + name + `"}`) == [`{"type":"signaled"}`]
}

pub fn wait_until(events: Str, timeout_ms: Int) -> List<Text> {
  send("test", `{"type":"wait","until":[` + events + `],"timeout_ms":` + "{timeout_ms}}")
}

pub fn finish() -> json.Tree {
  [line] = lines_of(write_bytes("test", `{"type":"finish"}` + "\n", 5s)) else panic("no report")
  tree(line)
}

// Its own socket lets a test close without any time passing.
pub fn join_on_a_socket() -> net.Conn {
  :ok(socket) = Net.connect("127.0.0.1", 8090) else panic("the server isn't listening")
  expect ask_on(socket, `{"type":"join","session":"shop"}`).json() == `{"type":"joined"}`
  socket
}

// How much to read: up to the end of a line, this many bytes, or all until the server closes.
pub type Extent = line | bytes(Int) | rest

// Returns the moment that this much has come. It's none if the stream ends too soon, or is reset.
pub fn read_on(socket: net.Conn, extent: Extent) -> Text? {
  var input = List<u8>()
  loop {
    room = match extent {
      :line => if input.ends_with("\n") { 0 } else { 1 << 20 }
      :bytes(size) => size - input.size
      :rest => 1 << 20
    }

    if room == 0 { break }
    match Net.read(socket, edit input, room) {
      :ok(_) => {}
      :closed if extent is :rest => break
      else => return none
    }
  }

  input.utf8_lossy()
}

pub fn ask_on(socket: net.Conn, message: Str) -> json.Tree {
  _ = Net.write(socket, message + "\n")
  tree(read_on(socket, :line) else panic("no answer"))
}
