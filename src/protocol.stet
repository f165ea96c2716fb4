// The messages on the wire. Each is one line of JSON, whose member "type" says what it is.
import json { Json, Tree }
import ./event { NamedCondition }
import ./name { Name }
import ./refusal { Refusal }
import ./report { Report }
import ./script { Reply }
import ./surprise { Surprise }

pub const max_line_size = 1 << 20
const max_depth = 32

// A connection's first message.
pub type Greeting = load(Load) | join(Join)
pub Greeting is Json { tag = :member("type") }

pub data Load { session: Name, script: script.Source }
pub data Join { session: Name }

// What a test sends once it has loaded its script.
pub type TestMessage = signal(Signal) | wait(Wait) | finish
pub TestMessage is Json { tag = :member("type") }

pub data Signal { name: Name }
pub data Wait { until: List<NamedCondition>, timeout_ms: Int where it >= 0 }

// What a client sends once it has joined.
pub type ClientMessage = call(Call) | cancel(Cancel)
pub ClientMessage is Json { tag = :member("type") }

pub data Call { id: Int, method: Name, args: Tree }
pub data Cancel { id: Int }

// What the server sends.
pub type Output =
  | loaded
  | signaled
  | waited(Waited)
  | report(Report)
  | joined
  | result(ResultReply)
  | error(ErrorReply)
  | surprise(SurpriseReply)
  | ended
  | refused(Refusal)

pub Output is Json { tag = :member("type") }

pub data Waited { waiting_for: List<NamedCondition> }
pub data ResultReply { id: Int, value: Tree }
pub data ErrorReply { id: Int, code: Text, message: Text }
pub data SurpriseReply { id: Int, reason: surprise.Reason, message: Text }

// Unknown members are refused, since a misspelled one would silently change a test.
pub fn parse<T: Json + Owned>(line: [u8]) -> T fails Refusal {
  {
    _ = json.parse_with(line, json.Options { max_depth })
    json.decode_strict<T>(line)
  } catch e {
    fail Refusal { code: :bad_message, message: e.public_message() }
  }
}

pub fn Output.line(self) -> Text { json.encode(self) + "\n" }

pub fn reply_to(id: Int, reply: Reply) -> Output {
  match reply {
    :result(value) => :result(ResultReply { id, value })
    :error(error) => :error(ErrorReply { id, code: error.code, message: error.message })
    :hang_up | :no_reply => panic("only a result or an error is ever written")
  }
}

pub fn surprise_reply(id: Int, surprise: Surprise) -> Output {
  :surprise(SurpriseReply { id, reason: surprise.reason, message: surprise.message })
}
