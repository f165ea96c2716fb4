// Ends a client's connection without losing what was written to it. Input to a socket that has been
// closed resets it, which discards all that the client's system hasn't received yet.
import net
import tasks

// How long a client has to read the rest, from a hang-up or from the end of its session.
const reading_time = 60s

// A system that has room for the rest has acknowledged it by now.
const prompt_receipt = 100ms

// Writes the last output, closes the sending side, and lingers.
pub fn end_with(socket: net.ConnId, output: [u8]) {
  claim after Net.shutdown(closed) returned _ { linger(closed) called }

  tasks.limit_waits(reading_time, () => {
    // The client may not read until its own write has ended.
    _ = tasks.cancel_when(
      () => net.write_counted(socket, output, forever),
      () => {
        while discard_input(socket, forever) is :ok(_) {}
        _ = tasks.sleep(forever)
      },
    )

    Net.shutdown(socket)
    linger(socket)
  })
}

// Gives up on a line that's partly written, because its client has stopped sending. The runtime
// resets a socket that's closed while its last write is unfinished, which would lose the lines
// before this one too. It counts a write as finished once a later one has sent all of its own
// bytes, so this adds one byte, which can't be sent in part. A space can't make the line look
// whole.
pub fn cut_line_short(socket: net.ConnId) {
  tasks.limit_waits(reading_time, () => {
    while Net.write_some(socket, " ") is :sent(0) {
      if Net.wait_for_any(to_read: [], to_write: [socket]) is not :ready(_) { return }
    }
  })
}

// Discards input until the socket can be closed safely, or the client's time is up.
pub fn linger(socket: net.ConnId) {
  start = Clock.monotonic()
  tasks.limit_waits(reading_time, () => {
    loop {
      // A client that's behind has more to read once its system has it all. So it's kept until it
      // falls silent, or its writes would begin to fail.
      is_behind = Clock.monotonic() - start > prompt_receipt
      match discard_input(socket, if is_behind { 2s } else { 10ms }) {
        :ok(_) => if is_behind { continue }
        :timed_out => {}
        else => return  // No more input can come, or the time is up.
      }

      if Net.unacked_bytes(socket) == 0 { return }
    }
  })
}

fn discard_input(socket: net.ConnId, timeout: Duration) -> Net.read {
  var input = List<u8>()
  tasks.limit_waits(timeout, () => Net.read(socket, edit input, 64 << 10))
}
