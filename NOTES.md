# Notes

## Open questions about the spec
SPEC.md is a short brief. These are the readings that the program takes, and the owner may want others.

- **Does a cancel stop the canceled call's own reply?** No. A reply that arrives after its cancel is one of the orders that break clients, so the script decides: it can hold that reply, or have none.
- **Is closing a connection a cancel?** No, or a client that crashed would pass for one that canceled. A script can wait for either.
- **What is "most specific"?** The expectation that pins the most values, and the first in the script if there's a tie. One that's used up no longer competes.
- **When has a reply left?** Once it's written to a connection that wasn't seen to be closed. To know that it was read, the protocol would need an acknowledgment.
- **Which calls belong to a run?** Those that reach the server before `finish`, and those that it begins to read while `finish` is waiting, on a connection whose `join` it has read. A `join` that's read later is refused, or joins the next session with that name. To be sure of a call that the network delays, each client would have to say when it's done.
- **Is a reset a fault?** No, since a script may want a client to crash. But a client that closes with a reply unread resets its connection, and its system discards what it hadn't sent yet. If that was a surprise, the run passes. The other choice is to fail every run that has a reset.
- **Should a script that can never pass be refused?** Only for a circle of replies, or a wait for a reply of `"none"`. One that holds a reply until its own caller has disconnected loads, and always ends with that reply unsent.
- **Should `finish` wait longer when the server is the one that's slow?** It doesn't. Its two seconds include the server's own work for every session, so a correct client with a large backlog can be a fault. A test avoids that with `wait`. The other choice is to let `finish` name its own timeout.
- **Should a client's messages be taken while its reply is stuck?** They aren't. If it leaves some 500 KB of replies unread, its later calls and cancels only count once it reads or hangs up, and a reply that's held for one of them waits too. The other choice is a second task for each connection.
- **Who may connect?** Anyone who can reach the port, since the spec has no sign-in.

## Rules that must always hold
1. A call uses up at most one expectation, and no expectation is used twice.
2. A call gets the most specific unused expectation that matches it, and is a surprise if there's none.
3. A held reply never leaves before its conditions are met, even when they're about another connection. Once they're met it leaves once, to the client that made the call.
4. A script whose replies wait on each other in a circle is rejected when it's loaded, and no other script is said to have a circle.
5. A report never passes a run that had a missing call, a surprise or a reply that didn't leave. That includes a call that's still unread when the test sends `finish`.
6. One test's calls never touch another test's script.

## Other rules that a user would notice
- A member that the protocol doesn't have is refused, so that a misspelling can't silently change a test.
- A script is refused if a name is used twice, if a pattern or a result is of the wrong type, or if a condition names nothing or waits for a reply of `"none"`. So is one that holds a reply of `"none"`.
- An `int` fits in 64 bits and has no fraction or exponent. Numbers match by exact value, so 100 matches 1e2.
- Replies that are due together on one connection leave in the script's order.
- A call's id belongs to its connection. It's free again once the call is answered, or is canceled if it has no reply. Using it sooner is a fault.
- A cancel is about the latest call with its id, and counts even after the reply. One for a surprise or an unknown id is ignored. A cancel that the script doesn't mention only shows in the timeline.
- A reply whose client has disconnected is never sent, so it fails the run and releases no other reply. Closing just the sending side is a disconnect too. The messages that arrived ahead of the close still count, even if it's a reset or it cuts an answer short.
- The server looks for that close just before it writes each reply. One that arrives later is too late, and the reply counts as sent even if it's never read. TCP also holds a close back behind more unread input than the system buffers, which is about 100 KB.
- A client that hangs up partway through a line, or stalls in one for 60 seconds, is a fault. Between lines, a test or a client may be silent for any time. A connection that sends no `load` or `join` in 60 seconds is closed.
- A session's name is free once its report is sent, or once the server has seen its test disconnect. A `load` right behind that disconnect may get `name_taken`.
- A reply that's due but can't be written within two seconds of `finish` is unsent. A message that comes while `finish` is waiting still counts, so a client that never pauses is a fault.
- An edit inserts, removes or replaces one character. Method names more than three edits apart count as equally far from each other. If two expectations are equally close to a surprise, an unused one wins, then the more specific, and then the first.
