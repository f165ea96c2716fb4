# Notes

## Open questions about the spec
These are the readings that the program takes, and the owner may want others.

- **Should `finish` wait for every last answer to be acknowledged?** It doesn't, since it has to stay quick for a client that reads each answer, and that would add about 40 ms. The cost is one gap. If a client's unread replies have just filled its window, so that all of them arrived but a last answer of up to 4 KB doesn't fit, the server can't tell it from one that has read everything. A surprise that its TCP keeps back behind that call isn't counted.

## Rules that must always hold
1. A call is taken by at most one expectation. No expectation takes more calls than its `max`, or any call before its `after` is met.
2. A call gets the most specific expectation that matches it, isn't used up and has its `after` met, and is a surprise if there's none.
3. A held reply never leaves before its conditions are met, even when they're about another connection. Once they're met it leaves once, to the client that made the call.
4. A script whose calls and replies wait on each other in a circle is rejected when it's loaded, and no other script is said to have a circle.
5. A report never passes a run that had a surprise, or in which an expectation got fewer than `min` calls or, if it has a reply, sent fewer than `min`. That includes a surprise that's still unread when the test sends `finish`.
6. One test's calls never touch another test's script.
7. A client that calls after reading a reply is never too early for that reply, on any connection.
8. Calls don't get slower as they pile up, answered or held, except as they pass thousands of counts that a script names.
9. A hang-up closes only its caller's connection, and nothing is written there afterward.
10. A client that calls after seeing a hang-up's close is never too early for that `replied`, or for the `disconnected` of the call that was hung up on.
11. Every reply that counts as sent reaches a client that isn't a fault, stays connected, and reads it within 60 seconds of a hang-up or of the session's end.
12. While its session lasts, a client is never cut off for how slowly it reads.
13. A client that's been read to its end after `finish` is never a fault just because it or another client goes on sending.

## Other rules that a user would notice
The owner has confirmed these.

- A cancel doesn't stop the canceled call's own reply. The script decides: it can hold that reply, or have none.
- Closing a connection isn't a cancel. A script can wait for either.
- The most specific expectation is the one that pins the most values. In a tie, one that's short of its `min` wins, and then the first in the script. One that's used up no longer competes.
- A reply has left once it's written to a connection that wasn't seen to be closed.
- A run's calls are those that reach the server before `finish`, and those that it reads while `finish` is waiting, on a connection whose `join` it has read. A `join` that's read later is refused, or joins the next session with that name.
- A reset isn't a fault. A client that closes with a reply unread resets its connection, and its system discards what it hadn't sent yet. If that was a surprise, the run passes.
- A script that can never pass is refused only for a circle, a wait for a reply of `"none"`, or a `count` above a `max`. One that holds a reply until its own caller has disconnected loads, and never sends that reply.
- `finish` doesn't wait longer when the server is the one that's slow. Its two seconds include the server's own work for every session, so a correct client with a large backlog can be a fault. A test avoids that with `wait`.
- A client's messages aren't taken while its reply is stuck. If it leaves some 500 KB of replies unread, its later calls and cancels only count once it reads or closes, and a reply that's held for one of them waits too.
- Anyone who can reach the port may connect.
- A `count` of `disconnected` counts calls, and not connections. One connection that made three calls of x meets `{"disconnected":"x","count":3}` when it closes.
- A `count` that's out of bounds is `bad_script` in a script, and `bad_message` in a `wait`. Any `count` on a `signal` is `bad_message`.
- A script that needs more than 100,000 calls loads if each `min` is within the limit, and can never pass.
- A reply of `"hang_up"` closes its caller's connection with no message, and isn't a fault. It meets `replied`, and then each call on that connection is `disconnected`. If the client is seen to have closed first, it didn't leave.
- Any result or error that's due on a connection leaves before a hang-up there. Of two hang-ups that are due there together, only the first in the script leaves.
- The messages that had arrived when a hang-up's turn came count, before its `replied`. They get no answer, not even a result that they make due. So a call that's sent right behind one that's hung up on may or may not be taken, and its expectation needs `times` to allow for a retry.
- If one of those messages would be refused, it is, as at any other time. The client is told, it's a fault, and the hang-up didn't leave.

The rest are the program's own.

- A member that the protocol doesn't have is refused, so that a misspelling can't silently change a test. So is a `times` with no `min`, and a null for a `times`, a `max` or a `count`.
- A script is refused if a name is used twice, if a pattern or a result is of the wrong type, or if a condition names nothing or waits for a reply of `"none"`. So is one that holds a reply of `"none"`. A `min`, `max` or `count` above 100,000 is `bad_script`.
- An `int` fits in 64 bits and has no fraction or exponent. Numbers match by exact value, so 100 matches 1e2.
- Results and errors that are due together on one connection leave in the script's order, and then in the order of their calls.
- A call's id belongs to its connection. It's free again once the call is answered, or is canceled if it has no reply. Using it sooner is a fault.
- A cancel is about the latest call with its id, and counts even after the reply, but only once for each call. One for a surprise or an unknown id is ignored. A cancel that the script doesn't mention only shows in the timeline.
- A reply whose client has disconnected is never sent, so it doesn't count toward `min` or meet any condition. Closing just the sending side is a disconnect too, at once, even while a reply is stuck. The messages that arrived ahead of the close still count, even if it's a reset or it cuts an answer short.
- What arrives on a connection once its hang-up's turn has come is discarded, and so is a line that had only partly arrived. Neither is a call of the run, or a fault. The server reads up to 32 MiB more to find what had arrived, which is the most that Linux holds by default.
- The server looks for that close just before it writes each reply. One that arrives later is too late, and the reply counts as sent even if it's never read. TCP also holds a close back behind more unread input than the system buffers, which is about 100 KB.
- A client that closes partway through a line, or stalls in one for 60 seconds, is a fault. Between lines, a test or a client may be silent for any time. A connection that sends no `load` or `join` in 60 seconds is closed.
- A client has nothing left to receive once its system has acknowledged everything. The server then closes its socket after two seconds of silence, or eight in all, and the client's writes begin to fail. One that was behind at the hang-up or the session's end is kept for as long as it goes on sending, within its 60 seconds.
- A client counts as having left answers unread if its system hasn't acknowledged all that was written ahead of its latest one. So one that sends several calls at once may also keep `finish` waiting for up to 100 ms.
- An answer of over 4 KB may have its first byte sent in a packet of its own.
- A session's name is free once its report is sent, or once the server has seen its test disconnect. A `load` right behind that disconnect may get `name_taken`.
- A reply that's due but can't be written within two seconds of `finish` didn't leave, and its client is a fault even if the reply was a spare. If that client had been read to its end, it gets 250 ms more, since it may have only just called.
- A message that's read while `finish` is waiting still counts. A client that never pauses is never read to its end, so it's a fault. Once a client has been read, `finish` waits for a line that it has begun and for its answers, within the two seconds, but not for its silence. A line that it hasn't ended by then doesn't count, and isn't a fault.
- If a client closes its sending side while an answer is stuck, it has 60 seconds from then to read the lines before that one. The stuck one stops short, with a space and no newline, and no refusal follows it.
- An answer that's stuck when its session ends doesn't count as sent, but is still written whole, ahead of `ended`.
- A surprise doesn't count toward a session's 100,000 calls, and is still answered as one when the session is full.
- A count that only a `wait` names isn't in the timeline.
- An edit inserts, removes or replaces one character. Method names more than three edits apart count as equally far from each other. If two expectations are equally close to a surprise, one that isn't used up wins, then the more specific, and then the first.
