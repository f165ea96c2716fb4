// The messages on the wire. Each is one line of JSON, whose member "type" says what it is.
import json { Json }
import ./name { Name }
import ./refusal { Refusal }
import ./script

pub const max_line_size = 1 << 20
const max_depth = 32

// A connection's first message.
pub type Greeting = load(Load)
pub Greeting is Json { tag = :member("type") }

pub data Load { session: Name, script: script.Source }

// What the server sends.
pub type Output = loaded | refused(Refusal)
pub Output is Json { tag = :member("type") }

// Unknown members are refused, since a misspelled one would silently change a test.
pub fn parse<T: Json + Owned>(line: [u8]) -> T fails Refusal {
  {
    _ = json.parse_with(line, json.Options { max_depth })
    json.decode_strict<T>(line)
  } catch e {
    fail Refusal { code: :bad_message, message: e.public_message() }
  }
}

pub fn Output.line(self) -> Text { json.encode(self) + "\n" }
