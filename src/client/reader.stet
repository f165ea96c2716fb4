// Waits for a client's next line, and finds out at `finish` whether it has been read to its end.
import net
import server/listener
import ../protocol
import ../roster { Roster }
import ../state
import ./membership { Membership }

// TCP can keep a client's small write back until its last one is acknowledged. Unless an answer
// leaves, Linux only acknowledges that one after about 40 ms.
const max_ack_delay = 100ms

// When a message was read, and how many bytes had been written to its client by then.
data Arrival { time: MonotonicTime, written: Int }

pub type Reader {
  latest_message: Arrival? = none,
  // How much output was ahead of the latest answer when `finish` first looked. It's kept, or a
  // client that always has answers on their way would never be seen to catch up.
  output_ahead: Int? = none,
}

pub fn Reader.new() -> Reader { Reader {} }

// Returns none if there may be something else to do first.
pub fn Reader.next_line(
  edit self,
  member: Membership,
  edit connection: listener.Connection,
) -> List<u8>? {
  // A client only counts as read once its socket has been found empty.
  claim before Roster.mark_read(_, client) {
    client == member.id and last net.read_would_block returned true
  }

  // By the time that there's a line to take or a reply to send, `finish` waits for it again.
  claim if succeeds {
    after Roster.mark_read(_, client) returned _ { Roster.mark_busy(_, client) called }
  }

  was_finishing = is_finishing(member)
  if was_finishing {
    was_read = note_answers_written(member)
    if has_no_input(connection) and (was_read or @has_kept_nothing_back(member, edit connection)) {
      wait_as_read(member, edit connection)
      return none
    }
  }

  line = try connection.read_line_or(protocol.max_line_size, state.news_for(member.id), () => {
    has_news(member) or is_finishing(member) != was_finishing
  })

  @latest_message = Arrival {
    time: Clock.monotonic(),
    written: Net.bytes_written(connection.socket),
  }

  line
}

// A client that's waiting for a line has no answer left to write, so it's no longer stuck. Returns
// whether it has ever been read to its end.
fn note_answers_written(member: Membership) -> Bool {
  standing = state.read(member.session, session => session.roster.standing(member.id))
  if standing is :stuck {
    state.change(member.session, session => session.roster.mark_unstuck(member.id))
  }

  standing is not :unread
}

// Lets `finish` go ahead without this client, until there's input or news.
fn wait_as_read(member: Membership, edit connection: listener.Connection) {
  claim if succeeds {
    after Roster.mark_read(_, client) returned _ { Roster.mark_busy(_, client) called }
  }

  state.change(member.session, session => session.roster.mark_read(member.id))
  _ = connection.wait_for_input_or(state.news_for(member.id), forever, () => has_news(member))
  state.change(member.session, session => session.roster.mark_busy(member.id))
}

// Waits for what the client's TCP may be keeping back. Returns false if input or news comes first.
fn Reader.has_kept_nothing_back(
  edit self,
  member: Membership,
  edit connection: listener.Connection,
) -> Bool {
  latest = @latest_message else return true
  ahead = @output_ahead else latest.written
  @output_ahead = ahead

  // An answer can't leave until the client has received what's ahead of it.
  written = Net.bytes_written(connection.socket)
  if written > latest.written and written - Net.unacked_bytes(connection.socket) >= ahead {
    return true
  }

  timeout = max(max_ack_delay - (Clock.monotonic() - latest.time), 0s)
  ending = connection.wait_for_input_or(state.news_for(member.id), timeout, () => has_news(member))
  ending is :timed_out and has_no_input(connection)
}

fn has_no_input(connection: listener.Connection) -> Bool {
  connection.buffered_size() == 0 and net.read_would_block(connection.socket)
}

// Whether a reply is due, or the session has ended.
fn has_news(member: Membership) -> Bool {
  state.read(member.session, session => session.play.next_due(member.id) is not none) catch _ {
    true
  }
}

fn is_finishing(member: Membership) -> Bool {
  state.read(member.session, session => session.roster.is_finishing()) catch _ { false }
}
