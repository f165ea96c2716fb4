// Serves a connection from the client under test. Only this task writes to it, so each reply is
// sent once, and a client that's slow to read delays only its own replies and messages.
import net
import tasks
import server/listener
import ./calls { Calls }
import ./client/closing
import ./client/inbox
import ./client/membership { Membership }
import ./client/writer { Writer }
import ./play { Play }
import ./protocol
import ./refusal { Refusal }
import ./script { Reply }
import ./session { Session }
import ./state { Id, SessionEnded }

// TCP can keep a client's small write back until its last one is acknowledged. Unless an answer
// leaves, Linux only acknowledges that one after about 40 ms.
const max_ack_delay = 100ms

// When a message was read, and how many bytes had been written to its client by then.
data Arrival { time: MonotonicTime, written: Int }

// If a panic or a limit ends the connection, a call may have been lost, so the run mustn't pass.
unique type Client {
  member: Membership,
  calls: Calls = Calls.new(),
  latest_message: Arrival? = none,
  // How much output was ahead of the latest answer when `finish` first looked. It's kept, or a
  // client that always has answers on their way would never be seen to catch up.
  output_ahead: Int? = none,
  writer: Writer = Writer.new(),
} cleanup abandon(member)

fn abandon(member: Membership) { member.leave("the server had to drop a connection") }

pub fn serve(edit connection: listener.Connection, session_name: Str) {
  // Nothing is sent after a hang-up, not even a refusal or the end of the session.
  claim before Writer.send(_, _, _, _) { Net.shutdown never called }
  claim before closing.end_with(_, _) { Net.shutdown never called }
  claim if fails { Net.shutdown never called }

  // Whenever the server is the one to end the stream, it waits for the client to receive the rest.
  claim after Net.shutdown(socket) returned _ { closing.linger(socket) called }

  var client = Client { member: membership.join(session_name) }
  connection.idle_timeout = forever  // A reply may be held for any time.
  client.converse_and_leave(edit connection) catch e {
    if e is Refusal(refusal) { client.member.leave(refusal.message) }
    match e {
      SessionEnded(_) => client.writer.send_ended(connection.socket)

      // The client may still read, but nothing can follow part of a line, not even a refusal.
      Refusal(_) | listener.EndReason(:closed) if client.writer.is_mid_line() =>
        closing.cut_line_short(connection.socket)
      Refusal(refusal) => fail refusal
      listener.EndReason(reason) => fail reason
    }
  }
}

fn Client.converse_and_leave(edit self, edit connection: listener.Connection) {
  // Either side may close whenever it likes, as long as all that has arrived has been taken.
  claim before Membership.leave(_, fault) {
    fault is not none
      or inbox.salvage_after_close returned true
      or (inbox.catch_up_for_hang_up returned _ and Client.hang_up never failed)
  }

  @converse(edit connection) catch listener.EndReason(reason) {
    fault: Str? = match reason {
      :closed | :aborted | :draining => {
        is_whole = inbox.salvage_after_close(@member, edit @calls, connection)
        if is_whole { none } else { "a connection ended before its last message was read" }
      }
      :too_long => "the line is too long"
      :idle => "a connection stalled in the middle of a line"
      :full | :stopped(_) => "the server had to drop a connection"
    }

    @member.leave(fault)
    fail reason
  }
}

fn Client.converse(edit self, edit connection: listener.Connection) {
  // Nothing wakes a client for the reply to a call that isn't held, so it looks before each wait.
  claim before Client.next_line(_, _) {
    Client.send_due_replies.calls.size > Client.next_line.calls.size
  }

  @writer.send(@member, edit connection, :joined)
  loop {
    if @send_due_replies(edit connection) is some(index) { return @hang_up(edit connection, index) }
    connection.mark_idle()
    line = @next_line(edit connection) else continue
    @latest_message = Arrival {
      time: Clock.monotonic(),
      written: Net.bytes_written(connection.socket),
    }

    if inbox.take_message(@member, edit @calls, line) is some(answer) {
      @writer.send(@member, edit connection, answer)
    }
  }
}

// Returns none if there may be something else to do first.
fn Client.next_line(edit self, edit connection: listener.Connection) -> List<u8>? {
  // A client only counts as read once its socket has been found empty.
  claim before Session.mark_read(_, client) {
    client == old @member.id and last net.read_would_block returned true
  }

  // By the time that there's a line to take or a reply to send, `finish` waits for it again.
  claim if succeeds {
    after Session.mark_read(_, client) returned _ { Session.mark_busy(_, client) called }
  }

  is_finishing = @is_finishing()
  was_read = is_finishing
    and state.read(@member.session, session => not session.unread_clients.has(@member.id))

  // It isn't stuck now.
  if was_read {
    state.change(@member.session, session => session.mark_busy(@member.id))
  }

  if is_finishing
      and has_no_input(connection)
      and (was_read or @has_kept_nothing_back(edit connection)) {
    state.change(@member.session, session => session.mark_read(@member.id))
    _ = connection.wait_for_input_or(state.news_for(@member.id), forever, () => @has_news())
    state.change(@member.session, session => session.mark_busy(@member.id))
    return none
  }

  connection.read_line_or(protocol.max_line_size, state.news_for(@member.id), () => {
    @has_news() or @is_finishing() != is_finishing
  })
}

fn Client.has_news(self) -> Bool {
  state.read(@member.session, session => session.play.next_due(@member.id) is not none) catch _ {
    true
  }
}

fn Client.is_finishing(self) -> Bool {
  state.read(@member.session, session => session.is_finishing) catch _ { false }
}

// Waits for what the client's TCP may be keeping back. Returns false if input or news comes first.
fn Client.has_kept_nothing_back(edit self, edit connection: listener.Connection) -> Bool {
  latest = @latest_message else return true
  ahead = @output_ahead else latest.written
  @output_ahead = ahead

  // An answer can't leave until the client has received what's ahead of it.
  written = Net.bytes_written(connection.socket)
  if written > latest.written and written - Net.unacked_bytes(connection.socket) >= ahead {
    return true
  }

  timeout = max(max_ack_delay - (Clock.monotonic() - latest.time), 0s)
  connection.wait_for_input_or(state.news_for(@member.id), timeout, () => @has_news()) is :timed_out
    and has_no_input(connection)
}

fn has_no_input(connection: listener.Connection) -> Bool {
  connection.buffered_size() == 0 and net.read_would_block(connection.socket)
}

// Stops if it's a hang-up's turn, and returns its expectation.
fn Client.send_due_replies(edit self, edit connection: listener.Connection) -> Int? {
  // Each reply is written only after a fresh look for a close, and recorded only once it's
  // written.
  claim before Writer.send(_, _, _, _) {
    last Membership.notices_close returned false
      and after Writer.send(_, _, _, _) returned _ { Membership.notices_close called }
  }

  claim before Play.record_reply(_, _, _) { last Writer.send returned _ }

  while state.read(@member.session, session => due_reply(session, @member.id))
      is some((index, reply)) {
    if reply is :hang_up { return index }
    if @member.notices_close(edit connection) { fail listener.EndReason.closed }

    // Nothing may wait between these two, or a client could read the reply and be too early for it.
    @writer.send(@member, edit connection, protocol.reply_to(@calls.answer(index), reply))
    state.change(@member.session, session => session.play.record_reply(@member.id, index))
    _ = tasks.yield_now()
  }

  none
}

fn Client.hang_up(edit self, edit connection: listener.Connection, index: Int) {
  // It doesn't leave if the client is seen to have closed first.
  claim before Play.record_reply(_, client, replied) {
    client == old @member.id and replied == index and last Membership.notices_close returned false
  }

  // It meets `replied`, and then the client leaves with no fault.
  claim before Membership.leave(member, fault) {
    member == old @member and Play.record_reply returned _ and fault is none
  }

  // Both are recorded before the client can see the close, which is of its own connection.
  claim before Net.shutdown(socket) {
    socket == old connection.socket and Membership.leave returned _
  }

  claim if succeeds { Net.shutdown called }

  inbox.catch_up_for_hang_up(@member, edit @calls, edit connection)
  if @member.notices_close(edit connection) { fail listener.EndReason.closed }

  // Nothing may wait among these, or a reply that they release could overtake the close.
  state.change(@member.session, session => session.play.record_reply(@member.id, index))
  @member.leave(none)
  Net.shutdown(connection.socket)
  closing.linger(connection.socket)
}

fn due_reply(session: Session, client: Id) -> (Int, Reply)? {
  index = try session.play.next_due(client)
  (index, session.play.script.expectations[index].reply)
}
