# Notes

## Rules that must always hold
1. A call gets the most specific expectation that matches it, isn't used up and has its `after` met, and is a surprise if there's none. So at most one expectation takes it, and none takes more calls than its `max`, or any call before its `after` is met.
2. A held reply never leaves before its conditions are met, even when they're about another connection. Once they're met it leaves once, to the client that made the call.
3. A script whose calls and replies wait on each other in a circle is rejected when it's loaded, and no other script is said to have a circle.
4. A report never passes a run that had a surprise, or in which an expectation got fewer than `min` calls or, if it has a reply, sent fewer than `min`. That includes a surprise that's still unread when the test sends `finish`.
5. One test's calls never touch another test's script.
6. A client that calls after reading a reply, or after seeing a hang-up's close, is never too early for that `replied`, on any connection. Nor is it too early for the `disconnected` of the call that was hung up on.
7. A hang-up closes only its caller's connection, and nothing is written there afterward.
8. While its session lasts, a client is never cut off for how slowly it reads. Every reply that counts as sent reaches a client that isn't a fault, stays connected, and reads it within 60 seconds of a hang-up or of the session's end.
9. A client that's been read to its end after `finish` is never a fault just because it or another client goes on sending.
10. Calls don't get slower as they pile up, answered or held, except as they pass thousands of counts that a script names.

## Other rules that a user would notice
These are the ones that neither SPEC.md nor README.md gives.

### Messages and scripts
- A member that the protocol doesn't have is refused, so that a misspelling can't silently change a test. So is a `times` with no `min`, and a null for a `times`, a `max` or a `count`.
- A script is refused if two expectations or two signals share a name, if a pattern or a result is of the wrong type, if a condition names nothing, or if it holds or waits for a reply of `"none"`. An expectation may share a signal's name.
- A `min`, `max` or `count` that's out of bounds is `bad_script` in a script, and a `count` is `bad_message` in a `wait`. Any `count` on a `signal` is `bad_message`, and so is a script with too long a name or too many params, signals or expectations.
- Unless one of those rules or a circle refuses it, a script loads even if it can never pass. It may hold a reply until its own caller has disconnected, or need more than 100,000 calls in all.
- An `int` fits in 64 bits and has no fraction or exponent. Numbers match by exact value, so 100 matches 1e2.
- A session's name is free once its report is sent, or once the server has seen its test disconnect. A `load` right behind that disconnect may get `name_taken`.

### Calls and replies
- A call's id belongs to its connection. It's free again once the call is answered, or is canceled if it has no reply. Using it sooner is a fault.
- A cancel is about the latest call with its id, and counts even after the reply, but only once for each call. One for a surprise or an unknown id is ignored. A cancel that the script doesn't mention only shows in the timeline.
- Results and errors that are due together on one connection leave in the script's order, and then in the order of their calls. An answer of over 4 KB may have its first byte sent in a packet of its own.
- A reply is stuck while its client has no room for it, which takes some 500 KB of unread replies. That client's later calls and cancels only count once it reads or closes, and a reply that's held for one of them waits too.
- A surprise doesn't count toward a session's 100,000 calls, and is still answered as one when the session is full.

### How a connection ends
- **Silence.** A connection that sends no `load` or `join` in 60 seconds is closed. After that, a test or a client may be silent between lines for any time. A client that stalls in a line for 60 seconds is a fault.
- **A client's close** isn't a cancel, and a `count` of `disconnected` counts its calls, so one close can meet a count of 3. Neither a close nor a reset is a fault, unless it's partway through a line, or behind a line that's too long or would be refused, or behind too much unread input. The messages that arrived ahead of it still count, even if it cuts an answer short. A surprise that the client's system discards at a reset is never seen, so the run can pass.
- **A reply that meets a close** is never sent, so it doesn't count toward `min` or meet any condition. The server looks for a close just before it writes each reply, and one that arrives later is too late. TCP also holds a close back behind more unread input than the system buffers, which is about 100 KB.
- **An answer that's stuck** doesn't count as sent if its connection or its session ends. If the client closes just its sending side, that's a disconnect at once, and it has 60 seconds to read the lines before the stuck one, which stops short with a space, no newline and no refusal after it. If the session ends, the answer is still written whole, ahead of `ended`.
- **The messages behind a hang-up** that had arrived by its turn count before its `replied`, and the server reads up to 32 MiB more to find them. If one would be refused, it is: the client is told, it's a fault, and the hang-up didn't leave. A line that had only partly arrived is discarded with all that follows, and isn't a fault.
- **After a hang-up or the session's end,** once the client's system has acknowledged everything, the server closes its socket after two seconds of silence, or eight in all, and the client's writes begin to fail. One that was behind at first is kept for as long as it goes on sending, within its 60 seconds.

### `finish`
- A run's calls are those that reach the server before `finish`, and those that it reads while `finish` is waiting, on a connection whose `join` it has read. A `join` that's read later is refused, or joins the next session with that name.
- The two seconds include the server's own work for every session, so a correct client with a large backlog can be a fault, which a test avoids with `wait`. A client that never pauses is never read to its end, so it's a fault.
- A client gets the wait of 100 ms if its system hasn't acknowledged all that was written ahead of its latest answer, so one that sends several calls at once may get it too.
- Once a client has been read, `finish` waits for a line that it has begun and for its answers, within the two seconds, but not for its silence. A line that it hasn't ended by then doesn't count, and isn't a fault.
- A reply that can't be written in the two seconds didn't leave, and its client is a fault even if the reply was a spare. If that client had been read, it gets 250 ms more, since it may have only just called.

### The report
- A count that only a `wait` names isn't in the timeline.
- An edit inserts, removes or replaces one character. Method names more than three edits apart count as equally far from each other. If two expectations are equally close to a surprise, one that isn't used up wins, then the more specific, and then the first.
