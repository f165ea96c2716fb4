// The sessions, which all connections share. A change runs on a draft, so if it fails or panics,
// the state stays as it was and the other connections carry on.
import shared_state { SharedState, Table, Visitor }
import ./refusal { Refusal }

pub shared port Shared = SharedState<State>

// An id is never used again, though a session's name may be.
pub type SessionId = Int

pub type State { ids_by_name: Table<Text, SessionId> = Table(), last_id: Int = 0 }

fn State.visit_tables(edit self, edit visitor: Visitor) { @ids_by_name.visit(edit visitor) }

pub fn new() -> SharedState<State> { shared_state.new(State {}, State.visit_tables) }

pub fn State.open(edit self, name: Str) -> SessionId {
  if @ids_by_name.has(name) {
    fail Refusal { code: :name_taken, message: "another test has the session {name}" }
  }

  @last_id += 1
  @ids_by_name.put(name, @last_id)
  @last_id
}

// Closing a session twice does nothing, even if another has taken its name.
pub fn State.close(edit self, name: Str, id: SessionId) {
  if @ids_by_name.get(name) == id { @ids_by_name.remove(name) }
}
