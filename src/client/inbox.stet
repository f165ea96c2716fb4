// Takes a client's calls and cancels into its session.
import net
import tasks
import server/config
import server/listener
import ../calls { Calls }
import ../protocol { Call, ClientMessage, Output }
import ../refusal { Refusal }
import ../session { Caller }
import ../state
import ./membership { Membership, max_unread_input }

// The most input that Linux holds for a socket by default.
const max_system_input = 32 << 20

// Returns what the client is to be told at once. A scripted reply is sent when it's due.
pub fn take_message(member: Membership, edit calls: Calls, line: [u8]) -> Output? {
  match protocol.parse<ClientMessage>(line) {
    :call(call) => take_call(member, edit calls, call)
    :cancel(cancel) => {
      // The cancel of a surprise, or of a call that was never made, changes nothing.
      index = try calls.cancel(cancel.id)
      state.change(member.session, session => session.play.cancel(index))
      none
    }
  }
}

fn take_call(member: Membership, edit calls: Calls, call: Call) -> Output? {
  // An answer to this call would look like the earlier one's reply.
  if not calls.try_forget(call.id) {
    fail Refusal { code: :bad_message, message: "the call with id {call.id} is still open" }
  }

  caller = Caller { client: member.id, id: call.id }
  has_room = config.has_memory_for_growth()
  match state.change(
    member.session,
    session => session.take_call(caller, call.method, call.args, has_room),
  ) {
    :expected(index) => {
      script = state.read(member.session, session => session.play.script)
      calls.add(call.id, index, script.expectations[index].reply is not :no_reply)
      none
    }
    :surprising(surprise) => protocol.surprise_reply(call.id, surprise)
    :refused(refusal) => fail refusal
  }
}

// Takes the whole lines that have arrived when a hang-up's turn comes, since one may be a surprise,
// and answers none. The connection is still open, so they're read as at any other time: too long a
// line is refused, and part of one is left unread.
pub fn catch_up_for_hang_up(
  member: Membership,
  edit calls: Calls,
  edit connection: listener.Connection,
) {
  // Whatever is beyond this came later, from a client that may never pause.
  end = connection.buffered_size() + max_system_input
  while connection.buffered_size() < end and not net.read_would_block(connection.socket) {
    connection.fill_buffer()
  }

  line_count = connection.buffered().count(byte => byte == '\n')
  for _ in 0..line_count {
    _ = take_message(member, edit calls, connection.read_line(protocol.max_line_size))
  }
}

// Takes the messages ahead of a close, and answers none. No more can come, so it returns false if
// any input is lost: too much of it, too long a line, or part of one.
pub fn salvage_after_close(
  member: Membership,
  edit calls: Calls,
  connection: listener.Connection,
) -> Bool {
  input = input_ahead_of_close(connection) else return false
  var rest = input[..]
  while rest.cut('\n') is (line, some(after)) {
    if (line.strip_suffix("\r") else line).size > protocol.max_line_size { return false }
    _ = take_message(member, edit calls, line)
    _ = tasks.yield_now()
    rest = after
  }

  rest.is_empty()
}

// A connection that has failed may refuse to read, so this goes to its socket, and its caller can't
// use `read_line`. Returns none if there's too much.
fn input_ahead_of_close(connection: listener.Connection) -> List<u8>? {
  var input = copy connection.buffered()
  while not net.read_would_block(connection.socket) {
    if input.size > max_unread_input { return none }
    if Net.read(connection.socket, edit input, protocol.max_line_size) is not :ok(_) { break }
  }

  input
}
