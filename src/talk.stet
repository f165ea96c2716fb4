// Handles a new connection, whose first message says what it's for.
import net
import tasks
import server/listener
import ./client_side
import ./protocol { Greeting, Output }
import ./refusal { Refusal }
import ./test_side

pub const options: listener.Options = listener.Options {
  shutdown_timeout: 4s,
  read_timeout: 60s,
  files_per_connection: 0,
  // The queue goes on delaying connections long after a slow report has ended.
  queues_new_callers: false,
  limits: tasks.Limits { cpu: :per_slice(10s), memory: 512 << 20 },
}

// A refusal that gets this far closes the connection, since the peer may be speaking some other
// protocol.
pub fn handle_connection(edit connection: listener.Connection) {
  serve(edit connection) catch Refusal(refusal) { connection.send(Output.refused(refusal).line()) }
}

fn serve(edit connection: listener.Connection) {
  connection.mark_idle()
  greeting = protocol.parse<Greeting>(connection.read_line(protocol.max_line_size))
  match take greeting {
    :load(load) => test_side.serve(edit connection, load)
    :join(join) => client_side.serve(edit connection, join.session)
  }
}

pub fn send_goodbye(socket: net.Conn, reason: listener.EndReason) {
  refusal = match reason {
    :full => Refusal { code: :full, message: "the server is full" }
    :too_long => Refusal { code: :bad_message, message: "the line is too long" }
    :draining | :idle | :stopped(_) | :closed | :aborted => return
  }

  _ = Net.write(socket, Output.refused(refusal).line())
}
