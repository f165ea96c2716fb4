// stand-in --listen HOST:PORT
//
// A scripted stand-in for a service of typed remote calls. README.md describes the protocol.
import cli
import net
import tasks
import server/listener
import ./client_side
import ./client/closing
import ./client/reader
import ./client/writer
import ./play
import ./roster
import ./session
import ./state { Shared }
import ./talk

// So the claims of these functions cover every reply that's recorded, every hang-up, and every
// client that's counted as read.
claim never uses play.Play.record_reply except [
  client_side.Client.send_due_replies,
  client_side.Client.hang_up,
]

claim never uses Net.shutdown except [client_side.Client.hang_up, closing.end_with, listener.serve]
claim never uses roster.Roster.mark_read except [reader.Reader.next_line]

// A client is unread from when it joins, and nothing that it sends later makes it so again.
claim never uses roster.Roster.join except [state.State.join]

// After that, it only counts as stuck where a write has found no room.
claim never uses roster.Roster.mark_stuck except [writer.wait_for_room]

// A session forgets a client only when it leaves.
claim never uses roster.Roster.leave except [session.Session.leave]
claim never uses roster.Roster.new except [session.Session.new]

data Options is cli.Cli {
  listen: net.Address,  // where tests and their clients connect
}

// The exit code is 2 for a bad option, and 1 for any other failure.
fn main() {
  Options { listen: address } = cli.read<Options>("stand-in")
  with Shared = state.new() {
    has_listened = listener.serve(
      address.host,
      address.port,
      talk.options,
      port => Console.line("listening on {address.line_with_port(port)}"),
      connection => talk.handle_connection(edit connection),
      talk.send_goodbye,
    )
    if not has_listened { tasks.quit(1) }
  }
}
