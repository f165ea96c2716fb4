// A client that reads slowly or never, so that its reply is stuck.
import server/scenarios { close, wait }
import ../samples { held, unanswered }
import ./fixtures { Backlog, held_page, page, page_call, page_calls, pages }
import ./harness {
  answer, call, cancel, ended, finish, give_signal, join, join_on_a_socket, read_on, receive, send,
  wait_until, waited, with_shop,
}

with scenarios

test "a reply that's stuck delays no other that's due with it, and fails the run" {
  with_shop([held_page(), held("a", `{"signal":"go"}`)], () => {
    join("slow")
    expect send("slow", page_call(1)) == []
    expect send("client", call(1, "a")) == []
    give_signal("go")
    expect receive("client") == [answer(1, 0)]
    expect finish().at("unsent").json() == `[{"name":"page","waiting_for":[],"disconnected":false}]`
  })
}

test "a reply doesn't overtake one that's stuck on another connection" {
  with_shop([held("a", `{"replied":"page"}`), held_page()], () => {
    join("slow")
    expect send("client", call(1, "a")) == []
    expect send("slow", page_call(1)) == []
    give_signal("go")
    expect receive("client") == []

    expect receive("slow").size == 1
    expect receive("client") == [answer(1, 0)]
  })
}

fn is_page_disconnected() -> Bool { wait_until(`{"disconnected":"page"}`, 0) == [waited()] }

test "a client that hangs doesn't pass for one that closed" {
  with_shop([page(10_000), held("w", `{"disconnected":"page"}`)], () => {
    expect send("client", call(1, "w")) == []
    socket = join_on_a_socket()
    _ = Net.write(socket, page_calls(100))
    wait(75s)
    expect not is_page_disconnected() and receive("client") == []

    if each(true, false) {
      report = finish()
      expect not report.at("passed").bool() and report.at("fault_count").int() == 1
      expect report.at("unsent").json()
        == `[{"name":"w","waiting_for":[{"disconnected":"page"}],"disconnected":false}]`
    } else {
      expect read_on(socket, :bytes(pages(100, 10_000).size)) == pages(100, 10_000)
      Net.close(socket)
      expect receive("client") == [answer(1, 0)]
      expect finish().at("passed").bool()
    }
  })
}

data SlowRead { minutes: Int where 0 <= it <= 600, cancels: Bool, size: Int where 0 <= it <= 5000 }

type SlowReads = List<SlowRead> where it.size <= 4

test "a client stays connected and gets every answer, however slowly it reads" (
  backlog: Backlog,
  reads: SlowReads,
) {
  with_shop([page(backlog.page_size(), least: 0), unanswered("hello")], () => {
    socket = join_on_a_socket()
    _ = Net.write(socket, call(-1, "hello") + "\n" + backlog.calls())
    var text = ""
    for slow in reads {
      wait(1m * slow.minutes)
      if slow.cancels { _ = Net.write(socket, cancel(-2) + "\n") }
      text.add(read_on(socket, :bytes(slow.size)) else panic("it was cut off"))
    }

    text.add(
      read_on(socket, :bytes(backlog.answers().size - text.size)) else panic("it was cut off")
    )
    expect text == backlog.answers()
    report = finish()
    expect report.at("faults").json() == "[]"
    expect not report.at("timeline").json().contains("disconnected")
  })
}

test "the time that a reply is stuck doesn't count as a stall within a line" {
  with_shop([page(200_000), unanswered("bye")], () => {
    socket = join_on_a_socket()
    _ = Net.write(socket, page_call(0) + "\n")
    wait(1s)
    _ = Net.write(socket, call(1, "bye"))
    wait(1h)
    expect read_on(socket, :bytes(pages(1, 200_000).size)) == pages(1, 200_000)
    wait(59s)
    _ = Net.write(socket, "\n")
    expect finish().at("passed").bool()
  })
}

test "a client that's stuck when its session ends has a minute to read the rest" {
  with_shop([page(200_000)], () => {
    socket = join_on_a_socket()
    _ = Net.write(socket, page_calls(2))
    wait(each(1s, 1h))
    close("test")

    delay = each(59s, 61s)
    wait(delay)
    _ = Net.write(socket, each("", "hello\n", "x".repeat(100_000)))
    if each(false, true) { Net.shutdown(socket) }
    rest = read_on(socket, :rest)
    if delay < 60s { expect rest == pages(1, 200_000) + ended + "\n" } else { expect rest is none }
  })
}
