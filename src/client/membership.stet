// A client's place in its session, which each part of its connection's task works from.
import shared_state
import server/listener
import ../state { Id, Shared }

// How much a client may send ahead before it reads its replies.
pub const max_unread_input = 16 << 20

pub data Membership { id: Id, session: Id }

pub fn join(session_name: Str) -> Membership {
  (id, session) = shared_state.change(Shared, (state, tx) => state.join(edit tx, session_name))
  Membership { id, session }
}

// Leaving twice does nothing.
pub fn Membership.leave(self, fault: Str?) {
  shared_state.change(Shared, (state, tx) => state.leave(edit tx, @id, fault))
}

// A write to a closed connection can succeed, and the close may be behind unread messages.
pub fn Membership.notices_close(self, edit connection: listener.Connection) -> Bool {
  connection.wait_for(state.news_for(@id), 0s, () => false) is :peer_closed
}
