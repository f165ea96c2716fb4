// Serves a test's connection. Its session lasts as long as the connection does.
import cores
import shared_state
import server/config
import server/listener
import ./event { NameOrCountError }
import ./protocol { Load, Output, TestMessage, Wait, Waited }
import ./refusal { Refusal }
import ./report
import ./script
import ./session { Session }
import ./state { Id, SessionEnded, Shared }

// How long a report waits for what clients have sent to be read, and for due replies to be written.
const settle_timeout = 2s

// A client that carries on may have only just been sent an answer that's too large to write at
// once.
const last_answer_timeout = 250ms

// However the connection ends, even in a panic, this is dropped and the session closes.
unique type OpenSession { id: Id } cleanup close(id)

fn close(id: Id) -> Session? {
  shared_state.change(Shared, (state, tx) => state.close(edit tx, id))
}

// This takes the message, so that the connection doesn't keep a second copy of a large script.
fn open(take load: Load) -> OpenSession {
  if not config.has_memory_for_growth() {
    fail Refusal { code: :full, message: "there's no room for another script" }
  }

  checked = script.load(load.script)
  OpenSession { id: shared_state.change(Shared, (state, _) => state.open(load.session, checked)) }
}

pub fn serve(edit connection: listener.Connection, take load: Load) {
  session = open(load)
  connection.send(Output.loaded.line())

  connection.idle_timeout = forever  // A test is silent while its client runs.
  converse(edit connection, session.id) catch e {
    match e {
      NameOrCountError(error) => fail Refusal { code: :bad_message, message: error.problem }
      Refusal(refusal) => fail refusal
      listener.EndReason(reason) => fail reason
      SessionEnded(_) => panic("only its test closes a session")
    }
  }
}

fn converse(edit connection: listener.Connection, id: Id) {
  loop {
    connection.mark_idle()
    output = match protocol.parse<TestMessage>(connection.read_line(protocol.max_line_size)) {
      :signal(signal) => give_signal(id, signal.name)
      :wait(request) => wait(edit connection, id, request)
      :finish => return finish(edit connection, id)
    }

    connection.send(output.line())
  }
}

fn give_signal(id: Id, name: Str) -> Output {
  index = state.read(id, session => session.play.script).names.signal(name)
  state.change(id, session => session.play.signal(index))
  :signaled
}

// A test needs this to know that the server has seen what its client sent on another connection.
fn wait(edit connection: listener.Connection, id: Id, request: Wait) -> Output {
  script = state.read(id, session => session.play.script)
  conditions = Set.of(request.until.map(named => script.resolve(named))).keys()

  connection.flush()
  ending = connection.wait_for(state.news_for(id), Duration.from_ms(request.timeout_ms), () => {
    state.read(id, session => session.play.history.meets_all(conditions)) catch _ { true }
  })

  if ending is :peer_closed { fail listener.EndReason.closed }

  :waited(Waited {
    waiting_for: state.read(id, session => session.play.still_to_happen(conditions)),
  })
}

fn finish(edit connection: listener.Connection, id: Id) {
  // A surprise may still be unread, and a reply that a client already has may not be recorded yet.
  connection.flush()
  shared_state.change(Shared, (state, tx) => state.begin_finish(edit tx, id))
  _ = state.news_for(id)
    .wait_until(settle_timeout, () => state.read(id, session => session.is_settled()))

  state.change(id, session => session.roster.run_out_of_time())
  _ = state.news_for(id).wait_until(last_answer_timeout, () => {
    state.read(id, session => not session.roster.has_stuck_client())
  })

  session = close(id) else fail SessionEnded {}
  line = cores.compute(() => Output.report(report.build(session)).line())
    else fail listener.EndReason.full
  connection.send(line)
}
