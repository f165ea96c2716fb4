// Serves a test's connection. Its session lasts as long as the connection does.
import shared_state
import server/config
import server/listener
import ./protocol { Load, Output }
import ./refusal { Refusal }
import ./script
import ./state { Id, Shared }

// However the connection ends, even in a panic, this is dropped and the session closes.
unique type OpenSession { id: Id } cleanup close(id)

fn close(id: Id) {
  shared_state.change(Shared, (state, tx) => state.close(edit tx, id))
}

pub fn serve(edit connection: listener.Connection, load: Load) {
  if not config.has_memory_for_growth() {
    fail Refusal { code: :full, message: "there's no room for another script" }
  }

  checked = script.load(load.script)
  id = shared_state.change(Shared, (state, _) => state.open(load.session, checked))
  _session = OpenSession { id }
  connection.send(Output.loaded.line())

  connection.idle_timeout = forever  // A test is silent while its client runs.
  connection.mark_idle()
  _ = connection.read_line(protocol.max_line_size)
}
