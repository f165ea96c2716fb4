# Reviews
Each review describes the program as it was then. Bugs 1, 2, 5, 6 and 7 have since been fixed, and so has the surprise behind an unread result. README.md gives bugs 3, 4 and 8, and the close at a shutdown, as limits.

## 2027-01-07, at 48f7e73
Four bugs, each seen in the built program on real sockets. None showed in a run with small replies and a few calls. The methods below are `ping`, with no params, and `pay`, with a string `key`, and both return a string.

### 1. Results that left before a hang-up never reach a slow client, and the run passes
- **Input:** `page` is a `ping` with a result of 1,000 characters and `times` `{"min":200,"max":200}`. `cut` is a `pay` with the reply `"hang_up"`. Both are held until the signal `go`. One client pays and pings 200 times. The test waits for those calls, and signals `go`. The client is busy for three seconds, cancels its `pay`, and then reads. It never closes.
- **Right:** It reads 200 results and then the end of the stream. Each result that's due leaves before a hang-up, a client may be silent for any time, and what it sends after a hang-up is just discarded (README.md).
- **Seen:** It reads 123 results, and then the server resets the connection, in 3 runs of 3. The report passes, with 200 replies and no fault. With a pause of one second, with no cancel or with no hang-up, they all arrive.
- **Also:** One result of 200,000 characters is lost in the same way. A client that never pauses for long, but reads 20 results a second and sends a message after each, got 244 to 298 of 400, and then part of a line. And with no hang-up or hold, if the test sends `finish` before the pause, the client gets 123 results and no `ended`.

NOTES.md counts a reply as sent once it's written, and excuses a client's own reset. Here the client did nothing wrong, and the reset is the server's.

### 2. A client that the server cuts off for not reading isn't a fault, and the run passes
- **Input:** `page` is a `ping` with a result of 10,000 characters and `times` `{"min":1}`. `w` is a `pay` with the result "ok", held until `{"disconnected":"page"}`. Client B pays. Client A pings 100 times, and then stays connected without reading, as one that's deadlocked would. The test finishes once B has its result.
- **Right:** Either A stays connected and `w` stays held, since NOTES.md says that such a client waits until "it reads or closes", or A is cut off and the run fails, since `faults` says "why clients were cut off" (README.md). A test that `finish`es while a reply is stuck does get a fault, by NOTES.md.
- **Seen:** After 61 seconds the server resets A's connection, with 58 replies unsent. It records `disconnected` as if A had closed, and sends `w`'s reply. The report passes, with no fault. So a test that a client gives up and disconnects passes for one that hangs.

### 3. A hang-up overtakes a result that's due on its connection
- **Input:** `cut` is a `pay` of the key "cut" with the reply `"hang_up"`. `paid` is a `pay` of "paid" with the result "ok", held until the signal `go`. `log` is a `ping` with the reply `"none"` and `times` `{"min":0}`. The test sends a `wait` for `{"called":"cut"}` and the signal `go` together. In one write, the client calls `paid`, then `cut`, and then pings 1,000 times.
- **Right:** If the signal comes before the hang-up leaves, the client reads "ok" first: "any result or error that's due on its connection leaves before it" (the ticket, README.md and NOTES.md). NOTES.md only excepts a result that the client's own unread messages make due.
- **Seen:** The client reads just the end of the stream, although the timeline has `{"signal":"go"}` before `{"replied":"cut"}`. The run fails, and `unsent` lists `paid`, waiting for nothing. That was so in 20 runs of 20, and in none with 100 pings.

### 4. With over 16 MiB unread at a client's close, none of it counts
- **Input:** `big` is a `ping` with a result of 900,000 characters, and `up` is a `pay` with the reply `"none"`. Both have `times` `{"min":0}`. A client pings, and without reading, pays 17 times with a key of 1,000,000 characters. It waits until TCP has delivered all of that, and closes. Then the test finishes.
- **Right:** The run passes with 17 calls of `up`, as it does with 16. "The messages that arrived ahead of the close still count, even if it's a reset or it cuts an answer short" (NOTES.md), and no document gives this limit.
- **Seen:** `up` has 0 calls, and the run fails with the fault "a connection ended before its last message was read", in 3 runs of 3.

### For the owner to decide
README.md or NOTES.md names each of these gaps, and each could hurt a user.

- **A hang-up can hide a surprise.** A client makes the call that's hung up on, and at once a call of an unknown method, in a second write. The run passed 50 times of 50 with TCP's default settings, and 26 of 50 with TCP_NODELAY.
- **A correct client with two calls in flight can fail.** If it sends a `ping` in the same write as the `pay` that's hung up on, the `ping` uses up its expectation and gets no answer, so its retry is a surprise. Likewise, two calls in one write use up a hang-up with `times` of exactly 2, but only one hang-up leaves, and the run fails. This is the first open question in NOTES.md.
- **A client's own reset can still hide a surprise,** as you've confirmed. A client that left a reply unread, made a good call and a bad one and closed, passed 20 times of 20.

### Tried, with no bug found
- Hang-ups: the ticket's cases 2, 3 and 5, 2,400 runs of three hang-ups and a retry in 16 sessions at once, a chain of 1,000 that's released just before `finish`, and a cancel, a surprise, a bad line, part of a line or an open id right behind one.
- Input: the edges of `int` and `number`, escapes, bad UTF-8, keys used twice, misspelled members, 32 and 33 levels, a line of 1 MiB and one byte more, and a `timeout_ms` of 2^63 - 1.
- Time: silence for 130 seconds, a stall within a line, a stranger, a name that's taken, a test that disconnects, and SIGTERM.
- Size: 4,000 tests that finish together, 9,000 clients of one session, 25,000 named counts over 100,000 calls, and quick reports behind eight slow ones. The slowest report, for 1,000 surprises against 1 MiB of fractions, took 46 seconds on a busy machine.

## 2027-01-07, a second review, at b1df2fb
This one looked where the first didn't: `finish` with many live clients, slow readers, half-closes, the message format and pace. It found four more bugs in the built program, on real sockets, and only the first shows in a small run. The methods are as above, and the code is the same, so bugs 1 to 4 are still open.

### 5. `finish` fails correct clients that take turns to send
- **Input:** `beat` is a `ping` with the reply `"none"` and `times` `{"min":1}`. Twelve clients each ping once a second, evenly spread over the second. The test waits for 12 calls, and finishes while they carry on.
- **Right:** The run passes. `finish` waits until "that client has been silent for 100 ms", and the fault is for one that "isn't read to its end in two seconds" (README.md) or "never pauses" (NOTES.md). Each of these pauses for a whole second, and is read at once.
- **Seen:** After two seconds the run fails with "a connection still had messages to read when the test finished", in 10 runs of 10. The same report counts all 38 calls that were sent. With eight clients, or with a result for `beat`, all 10 pass.
- **Also:** Two clients that each ping every 150 ms fail 10 of 10, where one alone passes. So do 30 that ping every 2.5 seconds, and 50 that ping once a second from random starts fail 7 of 10. Twelve that each cancel a held long poll and make another once a second fail too.

### 6. A client that keeps reading, slowly, is cut off, and the run passes
- **Input:** `page` is a `ping` with a result of 1,000 characters and `times` `{"min":1}`. A client pings 1,000 times, and then reads 1 KB every second. It never closes. The test waits up to 200 seconds for `{"disconnected":"page"}`, and finishes.
- **Right:** It stays connected and gets every result, and the `wait` times out. No document gives a slowest pace for reading.
- **Seen:** In 1 run of 3, the server cut it off after 109 seconds. It had read about 109 results. The report passes, with `disconnected`, 435 replies and no fault. With 3,000 held results and a client that took one or two a second, it got 153 and 295 of them and then a reset, and both runs passed. At five a second it got them all.

This is close to bug 2, but here the client does nothing wrong, so making the cut a fault would fail a correct client.

### 7. Closing the sending side isn't a disconnect while a reply is stuck
- **Input:** `big` is a `ping` with a result of 900,000 characters and `times` `{"min":0}`. `bye` is a `pay` with the reply `"none"`. A client pings, and a moment later, without reading, pays and closes just its sending side. The test waits up to ten seconds for `{"disconnected":"big"}`, and finishes.
- **Right:** The `wait` is met and the run passes, as it does if the client closes both sides. "Closing just the sending side is a disconnect too. The messages that arrived ahead of the close still count, even if it's a reset or it cuts an answer short" (NOTES.md).
- **Seen:** The `wait` times out, `missing` lists `bye`, and the run fails with "a connection still had messages to read when the test finished", in 3 runs of 3. A longer `wait` is met after 61 seconds.

### 8. Calls get slower as they pass the counts that a script names
- **Input:** `beat` is a `ping` with a result and `times` `{"min":0}`. A `pay` is held until `{"called":"beat","count":n}`, for each n from 2 to 29,999. A client pings 30,000 times, in batches of 1,000.
- **Right:** "Calls don't get slower as they pile up" (NOTES.md, rule 8). Without the `pay`, each batch takes about 12 ms.
- **Seen:** A batch takes 16 ms at first, 89 ms halfway and 165 ms near the end. That's only 2.7 seconds in all, so it's minor. test/run.py has such a script, but only compares its first batches with those long after the last count.

### For the owner to decide
- **A surprise that's written before `finish` can pass, on an idle machine.** A client with TCP's default settings leaves a result of 200,000 characters unread. 100 ms later it makes a good call that has a result, and then a call of an unknown method in a second write. Then the test finishes. The run passed 20 times of 20, and never with TCP_NODELAY or a result of 100,000. The client's TCP was still keeping the surprise back, so it isn't a call of the run by NOTES.md. But that's the delay for which `finish` waits 100 ms in other cases.
- **One client that sends an unanswered message every 50 ms always fails,** as one that streams metrics would. It's the client that "never pauses" in NOTES.md, and `wait` doesn't help. The test has to stop it before `finish`.
- **A shutdown can pass for a client's close.** If a client calls just after SIGTERM, the server closes its connection with no `ended`, and records `disconnected` with no fault. A test's `wait` for that was met 5 times of 5, and a `finish` that was sent behind one got a passing report.

### Tried, with no bug found
- Format: 490 changes to one `load`, and the same kinds to each later message, such as a null, an extra or missing member or a wrong shape at every depth. `type` last or escaped, fields and names such as `type` and `hang_up`, null results, the extreme ids, and numbers that differ in the 24th digit.
- Order: a call on one connection right after a close or a cancel on another (1,200 runs), README.md's early retry (900 runs), and a surprise behind up to 60,000 answered calls at `finish`.
- Time: a `wait` of 70 seconds with 3,000 signals behind it, a stall within a line while replies leave, and a line that's split around 100 seconds of replies.
- Size: 20,000 sessions in a row with no growth in memory or files, 100,000 hang-ups in one session, 1,500 calls and results of about 1 MB on one connection, ids that differ only in their high bits, and 1,000 surprises of 256 fields against a full script (5 seconds for the report).
- Limits: with 256 files, the 160th client gets `full`, and the session goes on. With 128 MB, the 16th large `load` is stopped by the runtime and gets a reset in place of `full`, and earlier sessions go on.
