// Serves a connection from the client under test. Only this task writes to it, so each reply is
// sent once, and a client that's slow to read delays only its own replies and messages. This is the
// order of its steps, and client/ has the steps themselves.
import tasks
import server/listener
import ./calls { Calls }
import ./client/closing
import ./client/inbox
import ./client/membership { Membership }
import ./client/reader { Reader }
import ./client/writer { Writer }
import ./play { Play }
import ./protocol
import ./refusal { Refusal }
import ./script { Reply }
import ./session { Session }
import ./state { Id, SessionEnded }

// If a panic or a limit ends the connection, a call may have been lost, so the run mustn't pass.
unique type Client {
  member: Membership,
  calls: Calls = Calls.new(),
  reader: Reader = Reader.new(),
  writer: Writer = Writer.new(),
} cleanup abandon(member)

fn abandon(member: Membership) { member.leave("the server had to drop a connection") }

pub fn serve(edit connection: listener.Connection, session_name: Str) {
  // Nothing is sent after a hang-up, not even a refusal or the end of the session.
  claim before Writer.send(_, _, _, _) { Net.shutdown never called }
  claim before closing.end_with(_, _) { Net.shutdown never called }
  claim if fails { Net.shutdown never called }

  // Whenever the server is the one to end the stream, it waits for the client to receive the rest.
  claim after Net.shutdown(socket) returned _ { closing.linger(socket) called }

  var client = Client { member: membership.join(session_name) }
  connection.idle_timeout = forever  // A reply may be held for any time.
  client.converse_and_leave(edit connection) catch e {
    if e is Refusal(refusal) { client.member.leave(refusal.message) }
    match e {
      SessionEnded(_) => client.writer.send_ended(connection.socket)

      // The client may still read, but nothing can follow part of a line, not even a refusal.
      Refusal(_) | listener.EndReason(:closed) if client.writer.is_mid_line() =>
        closing.cut_line_short(connection.socket)
      Refusal(refusal) => fail refusal
      listener.EndReason(reason) => fail reason
    }
  }
}

fn Client.converse_and_leave(edit self, edit connection: listener.Connection) {
  // Either side may close whenever it likes, as long as all that has arrived has been taken.
  claim before Membership.leave(_, fault) {
    fault is not none
      or inbox.salvage_after_close returned true
      or (inbox.catch_up_for_hang_up returned _ and Client.hang_up never failed)
  }

  @converse(edit connection) catch listener.EndReason(reason) {
    fault: Str? = match reason {
      :closed | :aborted | :draining => {
        is_whole = inbox.salvage_after_close(@member, edit @calls, connection)
        if is_whole { none } else { "a connection ended before its last message was read" }
      }
      :too_long => "the line is too long"
      :idle => "a connection stalled in the middle of a line"
      :full | :stopped(_) => "the server had to drop a connection"
    }

    @member.leave(fault)
    fail reason
  }
}

fn Client.converse(edit self, edit connection: listener.Connection) {
  // Nothing wakes a client for the reply to a call that isn't held, so it looks before each wait.
  claim before Reader.next_line(_, member, _) {
    member == old @member and Client.send_due_replies.calls.size > Reader.next_line.calls.size
  }

  @writer.send(@member, edit connection, :joined)
  loop {
    if @send_due_replies(edit connection) is some(index) { return @hang_up(edit connection, index) }
    connection.mark_idle()
    line = @reader.next_line(@member, edit connection) else continue
    if inbox.take_message(@member, edit @calls, line) is some(answer) {
      @writer.send(@member, edit connection, answer)
    }
  }
}

// Stops if it's a hang-up's turn, and returns its expectation.
fn Client.send_due_replies(edit self, edit connection: listener.Connection) -> Int? {
  // Each reply is written only after a fresh look for a close, and recorded only once it's
  // written.
  claim before Writer.send(_, _, _, _) {
    last Membership.notices_close returned false
      and after Writer.send(_, _, _, _) returned _ { Membership.notices_close called }
  }

  claim before Play.record_reply(_, _, _) { last Writer.send returned _ }

  while state.read(@member.session, session => due_reply(session, @member.id))
      is some((index, reply)) {
    if reply is :hang_up { return index }
    if @member.notices_close(edit connection) { fail listener.EndReason.closed }

    // Nothing may wait between these two, or a client could read the reply and be too early for it.
    @writer.send(@member, edit connection, protocol.reply_to(@calls.answer(index), reply))
    state.change(@member.session, session => session.play.record_reply(@member.id, index))
    _ = tasks.yield_now()
  }

  none
}

fn Client.hang_up(edit self, edit connection: listener.Connection, index: Int) {
  // It doesn't leave if the client is seen to have closed first.
  claim before Play.record_reply(_, client, replied) {
    client == old @member.id and replied == index and last Membership.notices_close returned false
  }

  // It meets `replied`, and then the client leaves with no fault.
  claim before Membership.leave(member, fault) {
    member == old @member and Play.record_reply returned _ and fault is none
  }

  // Both are recorded before the client can see the close, which is of its own connection.
  claim before Net.shutdown(socket) {
    socket == old connection.socket and Membership.leave returned _
  }

  claim if succeeds { Net.shutdown called }

  inbox.catch_up_for_hang_up(@member, edit @calls, edit connection)
  if @member.notices_close(edit connection) { fail listener.EndReason.closed }

  // Nothing may wait among these, or a reply that they release could overtake the close.
  state.change(@member.session, session => session.play.record_reply(@member.id, index))
  @member.leave(none)
  Net.shutdown(connection.socket)
  closing.linger(connection.socket)
}

fn due_reply(session: Session, client: Id) -> (Int, Reply)? {
  index = try session.play.next_due(client)
  (index, session.play.script.expectations[index].reply)
}
