// Writes lines to a client, however long it takes to read them.
import net
import tasks
import server/config
import server/listener
import ../protocol { Output }
import ../state
import ./closing
import ./membership { Membership, max_unread_input }

// An answer up to this size isn't worth a second packet.
const small_answer_size = 4 << 10

pub type Writer {
  // What was left to write when a close or the session's end interrupted a line.
  rest_of_line: List<u8> = [],
}

pub fn Writer.new() -> Writer { Writer {} }

pub fn Writer.is_mid_line(self) -> Bool { not @rest_of_line.is_empty() }

// Returns once the output has been written to the socket, however long its client takes. No other
// task runs between the write of its last byte and the return, which the listener's writes can't
// promise. Nor do they notice a close of the sending side, or the end of the session.
pub fn Writer.send(
  edit self,
  member: Membership,
  edit connection: listener.Connection,
  output: Output,
) {
  claim if succeeds {
    after wait_for_room(_, _) returned _ { Net.write_some called }
  }

  line = output.line()
  var rest = line.bytes

  // TCP holds a whole packet back if the client has room for only part of it, and `finish` can't
  // tell that from one that has been read. A byte by itself fits, and carries the acknowledgment.
  if rest.size > small_answer_size and connection.buffered_size() == 0 {
    if Net.write_some(connection.socket, rest[..1]) is :sent(size) { rest = rest[size..] }
  }

  loop {
    :sent(size) = Net.write_some(connection.socket, rest) else fail listener.EndReason.closed
    rest = rest[size..]
    if rest.is_empty() { break }
    wait_for_room(member, edit connection) catch e {
      @rest_of_line = copy rest
      fail e
    }
  }
}

// Finishes any line that was interrupted, says that the session has ended, and closes.
pub fn Writer.send_ended(self, socket: net.ConnId) {
  closing.end_with(socket, concat([@rest_of_line, Output.ended.line()]))
}

// Returns when a write is worth another try. It buffers input meanwhile, since a client may not
// read until its own write has ended.
fn wait_for_room(member: Membership, edit connection: listener.Connection) {
  // This fails if the session has ended.
  state.change(member.session, session => session.roster.mark_stuck(member.id))
  sockets = [connection.socket]
  is_reading = connection.buffered_size() < max_unread_input and config.has_memory_for_growth()
  _ = tasks.cancel_on_wake(state.news_for(member.id), () => {
    if is_reading { return Net.wait_for_any(to_read: sockets, to_write: sockets) }

    // A close doesn't end this wait, so it has to be looked for now and then.
    tasks.limit_waits(100ms, () => Net.wait_for_any(to_read: [], to_write: sockets))
  })

  if tasks.is_canceled() { fail listener.EndReason.aborted }
  if member.notices_close(edit connection) { fail listener.EndReason.closed }
  if is_reading and not net.read_would_block(connection.socket) { connection.fill_buffer() }
}
