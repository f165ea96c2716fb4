// The sessions, which all connections share. A change runs on a draft, so if it fails or panics,
// the state stays as it was and the other connections carry on.
import shared_state { SharedState, Table, Tx, Visitor }
import tasks
import ./play { Play }
import ./refusal { Refusal }
import ./script { Script }
import ./session { Session }

pub shared port Shared = SharedState<State>

const news = tasks.Notify.new()

// Names a connection. An id is never used again, and a session has the id of its test.
pub type Id = Int

// Wakes a connection when something that it waits for may have happened.
pub fn news_for(id: Id) -> tasks.Notify { news.derive(id) }

fn wake(edit tx: Tx, id: Id) { tx.wake_all(news_for(id)) }

pub type State {
  sessions: Table<Id, Session> = Table(),
  sessions_by_name: Table<Text, Id> = Table(),
  sessions_by_client: Table<Id, Id> = Table(),
  last_id: Id = 0,
}
  // So a new session never takes an open one's id.
  claim every id: Id {
    if @sessions.has(id) { id <= @last_id }
  }

spec fn others_are_same(now: Table<Id, Session>, before: Table<Id, Session>, id: Id) -> Bool {
  every other: Id { other == id or identical(now.get(other), before.get(other)) }
}

fn State.visit_tables(edit self, edit visitor: Visitor) {
  @sessions.visit_with_rows(edit visitor, Session.visit_tables)
  @sessions_by_name.visit(edit visitor)
  @sessions_by_client.visit(edit visitor)
}

pub fn new() -> SharedState<State> { shared_state.new(State {}, State.visit_tables) }

pub fn State.open(edit self, name: Str, script: Script) -> Id {
  claim if succeeds {
    not (old @sessions).has(result) and others_are_same(@sessions, old @sessions, result)
  }

  if @sessions_by_name.has(name) {
    fail Refusal { code: :name_taken, message: "another test has the session {name}" }
  }

  @last_id += 1
  @sessions.put(@last_id, Session.new(name, script))
  @sessions_by_name.put(name, @last_id)
  @last_id
}

// Returns the session as it ended. Closing it again does nothing, even if another has its name.
pub fn State.close(edit self, edit tx: Tx, id: Id) -> Session? {
  claim identical(result, (old @sessions).get(id)) and others_are_same(@sessions, old @sessions, id)

  session = copy try @sessions.get(id)
  @sessions_by_name.remove(session.name)
  @sessions.remove(id)
  for client in @sessions_by_client.keys_where((_, joined) => joined == id) {
    wake(edit tx, client)
  }

  session
}

// Returns the new client's id, and its session's.
pub fn State.join(edit self, edit tx: Tx, name: Str) -> (Id, Id) {
  joined = @sessions_by_name.get(name)
    else fail Refusal { code: :no_such_session, message: "no test has loaded the session {name}" }

  @last_id += 1
  client = @last_id
  @sessions_by_client.put(client, joined)
  _ = @change_session(edit tx, joined, session => session.roster.join(client))
  (client, joined)
}

// Leaving twice does nothing.
pub fn State.leave(edit self, edit tx: Tx, client: Id, fault: Str?) {
  joined = @sessions_by_client.get(client) else return
  @sessions_by_client.remove(client)
  _ = @change_session(edit tx, joined, session => session.leave(client, fault))
}

// Asks each of a session's clients to read all that has arrived.
pub fn State.begin_finish(edit self, edit tx: Tx, id: Id) {
  claim if @sessions.get(id) is some(finishing) {
    every client: Int {
      if finishing.roster.awaited.has(client) { wake(_, client) called }
    }
  }

  _ = @change_session(edit tx, id, session => session.roster.begin_finish())
  for client, _ in @sessions.at(id).roster.awaited.value { wake(edit tx, client) }
}

// Every change to an open session goes through here, so that no reply is left waiting unnoticed.
// Returns none if the session has closed.
fn State.change_session<R: Owned>(
  edit self,
  edit tx: Tx,
  id: Id,
  apply: fn(edit Session) -> R,
) -> R? {
  // The test is woken, and so is each client that's owed a reply which this change released. Any
  // other reply is due from its call on, and its client looks for it before it waits.
  claim if @sessions.has(id) { wake(_, id) called }
  claim if (old @sessions).get(id) is some(before) and @sessions.get(id) is some(changed) {
    every client: Int {
      if changed.play.has_released_for(client, before.play.is_released) { wake(_, client) called }
    }
  }

  // No other session changes.
  claim others_are_same(@sessions, old @sessions, id)

  edit session = @sessions.get_to_edit(id) else return none
  was_released = session.play.is_released
  outcome = apply(edit session)
  wake_released(edit tx, session.play, was_released)
  wake(edit tx, id)
  outcome
}

// Each expectation is released once, so few changes have to look at every client.
fn wake_released(edit tx: Tx, play: Play, was_released: [Bool]) {
  claim every client: Int {
    if play.has_released_for(client, was_released) { wake(_, client) called }
  }

  if play.is_released == was_released { return }
  for client in play.clients_with_replies_due() { wake(edit tx, client) }
}

pub data SessionEnded {}

pub fn read<R: Owned>(id: Id, look: pure fn(Session) -> R) -> R fails SessionEnded {
  shared_state.read(Shared, state => look(state.sessions.get(id) else fail SessionEnded {}))
}

pub fn change<R: Owned>(id: Id, apply: pure fn(edit Session) -> R) -> R fails SessionEnded {
  shared_state.change(Shared, (state, tx) => state.change_session(edit tx, id, apply))
    else fail SessionEnded {}
}
