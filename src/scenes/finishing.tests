// What `finish` waits for before it reports, and which clients it counts as faults.
import json
import net
import tasks
import server/scenarios { checkpoint, close }
import ../samples { held, priced, tree, unanswered }
import ./fixtures { Backlog, page, page_call }
import ./harness {
  answer, call, cancel, ended, exchange, finish, join, join_on_a_socket, lines_of, read_on, receive,
  send, with_shop, write_only,
}

with scenarios

// Finishes the run, and has the client write `text` that long after the test's `finish`.
fn finish_before(text: Str, delay: Duration) -> json.Tree {
  tasks.all(finish, () => {
    _ = tasks.sleep(delay)
    write_only("client", text)
  }).0
}

test "`finish` doesn't wait for a client that's quiet, or has left" {
  with_shop([priced("a", 1)], () => {
    join("gone")
    close("gone")
    write_only("client", call(1, "a") + "\n")
    since = checkpoint()
    reply = scenarios.write_bytes_until("test", `{"type":"finish"}` + "\n", 5s, _ => true)
    expect checkpoint().at - since.at < 100  // The scene's own write takes about 50 ms.
    expect tree(lines_of(reply)[0]).at("passed").bool()
  })
}

test "a reply that a client has seen is in the report, whatever the timing" {
  with_shop([priced("a", 1)], () => {
    simulate(only: [], () => {
      (replies, report) = tasks.all(() => send("client", call(1, "a")), finish)
      expect report.at("passed").bool() == replies.has(answer(1, 1))
    })
  })
}

test "a surprise that was written before `finish` fails the run, whatever the timing" {
  with_shop([priced("a", 1)], () => {
    expect send("client", call(1, "a")) == [answer(1, 1)]
    simulate(only: [], () => {
      write_only("client", (cancel(1) + "\n").repeat(10) + call(2, "b") + "\n")
      report = finish()
      expect not report.at("passed").bool() and report.at("surprise_count").int() == 1
    })
  })
}

test "`finish` waits for a call that TCP kept back behind an unanswered message" {
  with_shop([priced("a", 1)], () => {
    expect send("client", call(1, "a")) == [answer(1, 1)]
    write_only("client", cancel(1) + "\n")
    report = finish_before(call(2, "b") + "\n", 60ms)
    expect not report.at("passed").bool() and report.at("surprise_count").int() == 1
  })
}

test "`finish` waits for the rest of a line, and sends what that releases" {
  with_shop([held("a", `{"canceled":"b"}`), unanswered("b")], () => {
    join("other")
    expect send("other", call(1, "a")) == []
    expect exchange("client", call(2, "b") + "\n" + `{"type":"cancel",`) == []
    expect finish_before(`"id":2}` + "\n", 1500ms).at("passed").bool()
    expect receive("other") == [answer(1, 0), ended]
  })
}

test "a client that can't be read to its end in two seconds fails the run" {
  with_shop([], () => {
    expect exchange("client", `{"type":"call"`) == []
    since = checkpoint()
    report = finish()
    expect 2000 <= checkpoint().at - since.at < 2200
    expect not report.at("passed").bool() and report.at("fault_count").int() == 1
    expect report.at("faults").json()
      == `["a connection still had messages to read when the test finished"]`
  })
}

test "a surprise that begins while `finish` waits for another client fails the run" {
  with_shop([unanswered("a")], () => {
    join("other")
    write_only("other", call(1, "a"))
    (report, _) = tasks.all(finish, () => {
      for (connection, text) in [("client", call(1, "b")), ("other", "\n"), ("client", "\n")] {
        _ = tasks.sleep(300ms)
        write_only(connection, text)
      }
    })

    expect not report.at("passed").bool() and report.at("surprise_count").int() == 1
  })
}

// A call that arrives in two pieces. The first comes at an odd tenth of a second after `finish`,
// and the second at an even one, so that no piece ties with another call's other piece.
data SlowCall { start: Int where 0 <= it <= 4, length: Int where 0 <= it <= 3 }

fn SlowCall.begins(self) -> Duration { 200ms * @start + 100ms }

fn SlowCall.ends(self) -> Duration { @begins() + 200ms * @length + 100ms }

test "`finish` counts each call that begins while it's waiting for any other" (
  calls: [SlowCall; 3],
) {
  // One that's already under way keeps `finish` waiting at first.
  var waits_until = 400ms, counted = 1
  for slow in calls.sorted_by(slow => slow.start) {
    if slow.begins() > waits_until { break }
    waits_until = max(waits_until, slow.ends())
    counted += 1
  }

  with_shop([], () => {
    sockets = List.filled_by(calls.size, _ => join_on_a_socket())
    write_only("client", call(1, "a"))
    (report, _) = tasks.all(
      () => finish_before("\n", 400ms),
      () => {
        tasks.map_index(calls.size, index => {
          _ = tasks.sleep(calls[index].begins())
          _ = Net.write(sockets[index], call(1, "a"))
          _ = tasks.sleep(calls[index].ends() - calls[index].begins())
          Net.write(sockets[index], "\n")
        })
      },
    )

    expect report.at("surprise_count").int() == counted and report.at("fault_count").int() == 0
  })
}

const unanswered_beat = `{"name":"beat","method":"price","reply":"none","times":{"min":1}}`

test "`finish` doesn't fail clients that take turns to send" {
  (count, period) = each((12, 1s), (2, 150ms))
  surprise_count = each(0, 1)
  with_shop([unanswered_beat], () => {
    sockets = List.filled_by(count, _ => join_on_a_socket())
    report = tasks.cancel_when(
      () => {
        _ = tasks.sleep(1s)
        _ = Net.write(sockets[0], (page_call(-1) + "\n").repeat(surprise_count))
        finish()
      },
      () => {
        var turn = 0
        while tasks.sleep(period / count) is :woke {
          _ = Net.write(sockets[turn % count], call(turn, "beat") + "\n")
          turn += 1
        }
      },
    )

    expect report.at("passed").bool() == (surprise_count == 0)
    expect report.at("surprise_count").int() == surprise_count
      and report.at("faults").json() == "[]"
  })
}

// What a client does over and over, starting once `finish` has found nothing to read from it.
type Habit = beats | cancels | splits_lines | reads_pages

data Sender {
  habit: Habit,
  start_ms: Int where 100 <= it <= 290,
  pause_ms: Int where 20 <= it <= 200,
}

fn Sender.carry_on(self, socket: net.Conn) {
  _ = tasks.sleep(1ms * @start_ms)
  var id = 0
  while not tasks.is_canceled() {
    _ = Net.write(socket, match @habit {
      :beats => call(id, "beat") + "\n"
      :cancels => cancel(id) + "\n"
      :splits_lines => (if id == 0 { "" } else { "\n" }) + call(id, "beat")
      :reads_pages => page_call(id) + "\n"
    })

    _ = tasks.sleep(1ms * @pause_ms)
    if @habit is :reads_pages and read_on(socket, :line) is none { return }
    id += 1
  }
}

test "a client that has been read is no fault, however it and the others carry on" (
  senders: [Sender; 3],
  is_kept_waiting_long: Bool,
) {
  with_shop([unanswered_beat, page(70_000, least: 0)], () => {
    sockets = List.filled_by(senders.size, _ => join_on_a_socket())
    write_only("client", call(1, "beat"))
    report = tasks.cancel_when(
      () => finish_before("\n", if is_kept_waiting_long { 1800ms } else { 300ms }),
      () => tasks.each_index(senders.size, index => senders[index].carry_on(sockets[index])),
    )

    expect report.at("faults").json() == "[]" and report.at("passed").bool()
  })
}

test "a client that has been read is still a fault if its answer can't be written" {
  backlog = Backlog { are_surprises: each(false, true), size: 3 }
  delay = each(200ms, 1800ms)
  with_shop([page(backlog.page_size(), least: 0), unanswered("hello")], () => {
    socket = join_on_a_socket()
    write_only("client", call(1, "hello"))
    since = checkpoint()
    (report, _) = tasks.all(
      () => finish_before("\n", delay + 50ms),
      () => {
        _ = tasks.sleep(delay)
        Net.write(socket, backlog.calls())
      },
    )

    expect not report.at("passed").bool() and report.at("fault_count").int() == 1
    expect 2000 <= checkpoint().at - since.at < 2500
  })
}
