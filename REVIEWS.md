# Reviews

## 2027-01-07, at 48f7e73
Four bugs, each seen in the built program on real sockets. None showed in a run with small replies and a few calls. The methods below are `ping`, with no params, and `pay`, with a string `key`, and both return a string.

### 1. Results that left before a hang-up never reach a slow client, and the run passes
- **Input:** `page` is a `ping` with a result of 1,000 characters and `times` `{"min":200,"max":200}`. `cut` is a `pay` with the reply `"hang_up"`. Both are held until the signal `go`. One client pays and pings 200 times. The test waits for those calls, and signals `go`. The client is busy for three seconds, cancels its `pay`, and then reads. It never closes.
- **Right:** It reads 200 results and then the end of the stream. Each result that's due leaves before a hang-up, a client may be silent for any time, and what it sends after a hang-up is just discarded (README.md).
- **Seen:** It reads 123 results, and then the server resets the connection, in 3 runs of 3. The report passes, with 200 replies and no fault. With a pause of one second, with no cancel or with no hang-up, they all arrive.
- **Also:** One result of 200,000 characters is lost in the same way. A client that never pauses for long, but reads 20 results a second and sends a message after each, got 244 to 298 of 400, and then part of a line. And with no hang-up or hold, if the test sends `finish` before the pause, the client gets 123 results and no `ended`.

NOTES.md counts a reply as sent once it's written, and excuses a client's own reset. Here the client did nothing wrong, and the reset is the server's.

### 2. A client that the server cuts off for not reading isn't a fault, and the run passes
- **Input:** `page` is a `ping` with a result of 10,000 characters and `times` `{"min":1}`. `w` is a `pay` with the result "ok", held until `{"disconnected":"page"}`. Client B pays. Client A pings 100 times, and then stays connected without reading, as one that's deadlocked would. The test finishes once B has its result.
- **Right:** Either A stays connected and `w` stays held, since NOTES.md says that such a client waits until "it reads or closes", or A is cut off and the run fails, since `faults` says "why clients were cut off" (README.md). A test that `finish`es while a reply is stuck does get a fault, by NOTES.md.
- **Seen:** After 61 seconds the server resets A's connection, with 58 replies unsent. It records `disconnected` as if A had closed, and sends `w`'s reply. The report passes, with no fault. So a test that a client gives up and disconnects passes for one that hangs.

### 3. A hang-up overtakes a result that's due on its connection
- **Input:** `cut` is a `pay` of the key "cut" with the reply `"hang_up"`. `paid` is a `pay` of "paid" with the result "ok", held until the signal `go`. `log` is a `ping` with the reply `"none"` and `times` `{"min":0}`. The test sends a `wait` for `{"called":"cut"}` and the signal `go` together. In one write, the client calls `paid`, then `cut`, and then pings 1,000 times.
- **Right:** If the signal comes before the hang-up leaves, the client reads "ok" first: "any result or error that's due on its connection leaves before it" (the ticket, README.md and NOTES.md). NOTES.md only excepts a result that the client's own unread messages make due.
- **Seen:** The client reads just the end of the stream, although the timeline has `{"signal":"go"}` before `{"replied":"cut"}`. The run fails, and `unsent` lists `paid`, waiting for nothing. That was so in 20 runs of 20, and in none with 100 pings.

### 4. With over 16 MiB unread at a client's close, none of it counts
- **Input:** `big` is a `ping` with a result of 900,000 characters, and `up` is a `pay` with the reply `"none"`. Both have `times` `{"min":0}`. A client pings, and without reading, pays 17 times with a key of 1,000,000 characters. It waits until TCP has delivered all of that, and closes. Then the test finishes.
- **Right:** The run passes with 17 calls of `up`, as it does with 16. "The messages that arrived ahead of the close still count, even if it's a reset or it cuts an answer short" (NOTES.md), and no document gives this limit.
- **Seen:** `up` has 0 calls, and the run fails with the fault "a connection ended before its last message was read", in 3 runs of 3.

### For the owner to decide
README.md or NOTES.md names each of these gaps, and each could hurt a user.

- **A hang-up can hide a surprise.** A client makes the call that's hung up on, and at once a call of an unknown method, in a second write. The run passed 50 times of 50 with TCP's default settings, and 26 of 50 with TCP_NODELAY.
- **A correct client with two calls in flight can fail.** If it sends a `ping` in the same write as the `pay` that's hung up on, the `ping` uses up its expectation and gets no answer, so its retry is a surprise. Likewise, two calls in one write use up a hang-up with `times` of exactly 2, but only one hang-up leaves, and the run fails. This is the first open question in NOTES.md.
- **A client's own reset can still hide a surprise,** as you've confirmed. A client that left a reply unread, made a good call and a bad one and closed, passed 20 times of 20.

### Tried, with no bug found
- Hang-ups: the ticket's cases 2, 3 and 5, 2,400 runs of three hang-ups and a retry in 16 sessions at once, a chain of 1,000 that's released just before `finish`, and a cancel, a surprise, a bad line, part of a line or an open id right behind one.
- Input: the edges of `int` and `number`, escapes, bad UTF-8, keys used twice, misspelled members, 32 and 33 levels, a line of 1 MiB and one byte more, and a `timeout_ms` of 2^63 - 1.
- Time: silence for 130 seconds, a stall within a line, a stranger, a name that's taken, a test that disconnects, and SIGTERM.
- Size: 4,000 tests that finish together, 9,000 clients of one session, 25,000 named counts over 100,000 calls, and quick reports behind eight slow ones. The slowest report, for 1,000 surprises against 1 MiB of fractions, took 46 seconds on a busy machine.
