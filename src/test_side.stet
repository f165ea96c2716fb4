// Serves a test's connection. Its session lasts as long as the connection does.
import shared_state
import server/config
import server/listener
import ./protocol { Load, Output }
import ./refusal { Refusal }
import ./script
import ./state { SessionId, Shared }

// However the connection ends, even in a panic, this is dropped and the session closes.
unique type OpenSession { name: Text, id: SessionId } cleanup close(name, id)

fn close(name: Str, id: SessionId) {
  shared_state.change(Shared, (state, _) => state.close(name, id))
}

pub fn serve(edit connection: listener.Connection, load: Load) {
  if not config.has_memory_for_growth() {
    fail Refusal { code: :full, message: "there's no room for another script" }
  }

  _ = script.load(load.script)
  id = shared_state.change(Shared, (state, _) => state.open(load.session))
  _session = OpenSession { name: load.session, id }
  connection.send(Output.loaded.line())

  connection.idle_timeout = forever  // A test is silent while its client runs.
  connection.mark_idle()
  _ = connection.read_line(protocol.max_line_size)
}
