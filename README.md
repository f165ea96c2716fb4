# Scripted stand-in service
This server stands in for a service of typed remote calls, so that you can test how a client copes when replies come back in an unusual order, fail, or never come.

Your test connects over TCP and loads a script. The script declares the service's methods, the calls that you expect, and when each reply may leave. The client under test then connects and makes its calls, and the server plays out the script. At the end, the test gets a report of the calls that were missing and the calls that were surprises.

## A first test
Build the server with the Stet toolchain, and start it.

    stet build
    tmp/main --listen 127.0.0.1:9000

There's no sign-in, so listen only where your tests run. Nothing is saved, and Ctrl-C stops it.

Each message is one line of JSON, so a test can be in any language. This one makes the results of an old search arrive after those of a new one, and after its own cancel. It plays both the test and the client, on two connections. Save it as first_test.py, and run `python3 first_test.py` in a second terminal.

```python
import json
import socket


def connect():
    return socket.create_connection(("127.0.0.1", 9000)).makefile("rw")


def send(connection, **message):
    print(json.dumps(message), file=connection, flush=True)


def show_next(connection):
    print(connection.readline(), end="")


script = {
    "methods": {"search": {"params": {"query": "string"}, "result": {"list": "string"}}},
    "expectations": [
        {"name": "old", "method": "search", "args": {"query": "p"},
         "reply": {"result": ["pear", "plum"]},
         "hold_until": [{"canceled": "old"}, {"replied": "new"}]},
        {"name": "new", "method": "search", "args": {"query": "pl"}, "reply": {"result": ["plum"]}},
        {"name": "last", "method": "search", "args": {"query": "fig"}, "reply": {"result": []}},
    ],
}

test = connect()
send(test, type="load", session="demo", script=script)
show_next(test)

# In a real test, your own client does this part.
client = connect()
send(client, type="join", session="demo")
show_next(client)
send(client, type="call", id=1, method="search", args={"query": "p"})
send(client, type="cancel", id=1)
send(client, type="call", id=2, method="search", args={"query": "pl"})
show_next(client)
show_next(client)
send(client, type="call", id=3, method="search", args={"query": "fog"})
show_next(client)

send(test, type="finish")
show_next(test)
show_next(client)
```

It prints what the server sends:

```
{"type":"loaded"}
{"type":"joined"}
{"type":"result","id":2,"value":["plum"]}
{"type":"result","id":1,"value":["pear","plum"]}
{"type":"surprise","id":3,"reason":"no_match","message":"no unused expectation matches the call"}
{"type":"report","passed":false,"missing":[{"name":"last","method":"search","args":{"query":"fig"}}],"unsent":[],"surprise_count":1,"surprises":[{"id":3,"method":"search","args":{"query":"fog"},"reason":"no_match","message":"no unused expectation matches the call","closest":{"name":"last","method":"search","used":false,"difference_count":1,"differences":[{"path":"args.query","expected":"\"fig\"","actual":"\"fog\""}]}}],"fault_count":0,"faults":[],"timeline":[{"called":"old"},{"canceled":"old"},{"called":"new"},{"replied":"new"},{"replied":"old"}]}
{"type":"ended"}
```

The second call's result came before the first one's, as the script asked. The run fails because the client searched for "fog" where "fig" was expected, and the report names the closest expectation and the difference. Change "fog" to "fig" and run it again, and the report has `"passed":true`.

## Messages
A message ends with a newline, or with a carriage return and a newline. A connection begins with `load`, which makes it a test's, or `join`, which makes it a client's. A session lasts until its test finishes or disconnects, and then its clients get `ended`. Many sessions can run at once, and each can have many clients.

| From | `type` and members | Answer |
|-|-|-|
| test | `load`: `session`, `script` | `loaded` |
| test | `signal`: `name` | `signaled` |
| test | `wait`: `until` (a list of conditions), `timeout_ms` | `waited`, whose `waiting_for` lists those that weren't met in time |
| test | `finish` | `report` |
| client | `join`: `session` | `joined` |
| client | `call`: `id` (an integer), `method`, `args` | `result` with `value`, `error` with `code` and `message`, or `surprise` with `reason` and `message`. Each has the call's `id`. A hang-up has no message |
| client | `cancel`: `id` | none |

Anything that the server won't do gets `refused`, with a `code` and a `message`, and closes the connection. The codes are `bad_message`, `bad_script`, `circle`, `name_taken`, `no_such_session` and `full`.

## Scripts
A script has `methods`, `expectations` and, if it needs any, a list of names in `signals`.

**A method** has `params` and a `result`. A type is `"bool"`, `"int"`, `"number"`, `"string"`, `{"list":T}`, `{"record":{"field":T}}` or `{"optional":T}`. An optional field may be null or missing.

**An expectation** stands for one call, unless it says otherwise. It has a `name`, a `method`, a `reply`, and optionally `args`, `times`, `after` and `hold_until`. The reply is `{"result":value}`, `{"error":{"code":"…","message":"…"}}`, `"hang_up"` or `"none"`.

**`args`** is written like the call's arguments, but a field that's left out, at any depth, matches anything. A list has to have the same length and order. A call gets the matching expectation that pins the most values, of those that aren't used up and whose `after` is met. Each scalar, null, list length and optional record counts as one. In a tie, one that's short of its `min` wins, and then the first.

**`times`** is `{"min":m,"max":n}`, with 0 ≤ m ≤ n and n ≥ 1. Without `max` there's no upper bound, and without `times` both are 1. An expectation is used up after `max` calls. Each call gets its own reply, under the same `hold_until`.

**`after`** lists conditions, all of which have to be met before the expectation can take a call. To catch a client that doesn't wait for a reply, hold that reply too, or the server may send it before it reads the next call. Here, a retry is `too_early` until the test gives the signal `go`:

```
{"name":"first","method":"pay","reply":{"error":{"code":"busy"}},"hold_until":[{"signal":"go"}]}
{"name":"retry","method":"pay","reply":{"result":"ok"},"after":[{"replied":"first"}]}
```

**`hold_until`** lists conditions, all of which have to be met before the reply leaves.

| Condition | Met once |
|-|-|
| `{"called":"x"}` | the expectation x has taken a call |
| `{"replied":"x"}` | x's reply has been written to its connection, or its hang-up has closed it |
| `{"canceled":"x"}` | the client has canceled that call. This doesn't stop its reply |
| `{"disconnected":"x"}` | the connection that made that call has closed |
| `{"signal":"x"}` | the test has given the signal x |

All but `signal` may have a `count`, also in `wait`. `{"canceled":"x","count":3}` is met once three different calls of x have been canceled. A count is from 1 to x's `max`. The default is 1, which is never shown.

A call waits for its `after`, a reply for its call and its `hold_until`, and a cancel or a disconnect for its call. A script with a circle of such waits is refused, whatever its counts, with the circle's names.

## Hanging up
A reply of `"hang_up"` closes the caller's connection, with no message. That isn't a fault, and the client may join again. This test checks that a client reconnects and retries a payment. It's shown as a transcript, in which `>` marks a line that the test or the client sends, and `<` one that comes back.

```
test>   {"type":"load","session":"demo","script":{"methods":{"pay":{"params":{"key":"string"},"result":"string"}},"expectations":[{"name":"first","method":"pay","args":{"key":"k"},"reply":"hang_up"},{"name":"retry","method":"pay","args":{"key":"k"},"reply":{"result":"ok"},"after":[{"replied":"first"},{"disconnected":"first"}]}]}}
test<   {"type":"loaded"}
client> {"type":"join","session":"demo"}
client< {"type":"joined"}
client> {"type":"call","id":1,"method":"pay","args":{"key":"k"}}
        (the client reads the end of the stream, and opens a new connection)
client> {"type":"join","session":"demo"}
client< {"type":"joined"}
client> {"type":"call","id":1,"method":"pay","args":{"key":"k"}}
client< {"type":"result","id":1,"value":"ok"}
test>   {"type":"finish"}
test<   {"type":"report","passed":true,"missing":[],"unsent":[],"surprise_count":0,"surprises":[],"fault_count":0,"faults":[],"timeline":[{"called":"first"},{"replied":"first"},{"disconnected":"first"},{"called":"retry"},{"replied":"retry"}]}
client< {"type":"ended"}
```

A hang-up goes with `hold_until`, `times` and `after`, and counts in `counts` and `unsent`, as any reply does. It meets `replied`. Then each call made on that connection is `disconnected`, and the replies still owed there are never sent. A client that calls after seeing the close is never too early for any of those.

Any result or error that's due on the connection leaves first. Of two hang-ups that are due there together, only the first in the script leaves. If the client is seen to have closed first, none does.

The messages that have arrived when its turn comes still count, but get no answer, and later ones are discarded. So if a client makes other calls at the same time, hold the hang-up until they're `called`, or give them `times` that allow for a retry.

## The report
`passed` is true if there's nothing of these four kinds.

- `missing`: expectations with fewer than `min` calls.
- `unsent`: expectations with a reply that never left, if fewer than `min` did. Each has what it was `waiting_for`, and whether the client of any such reply `disconnected`.
- `surprises`: calls that no expectation took. The `reason` is `unknown_method`, `bad_arguments`, `no_match` or `too_early`. `closest` is the expectation with the nearest method name and then the fewest `differences`, and `used` says whether it's used up. It's left out if the script has no expectations. A call is `too_early` if only an `after` kept it from an expectation, which is then its `closest`, with the conditions that it was `waiting_for`. A difference between long values shows 100 bytes around the first place where they part.
- `faults`: why clients were cut off, such as for a line that wasn't a message, for not being read to their end, or for having no room for a reply at `finish`.

`counts` has the `name`, `calls` and `replies` of each expectation with `times`, and is left out if there's none. `timeline` lists the first of each event and each higher count that the script names, in order.

## Timing and TCP
These points matter once a client is slow, has several connections, or is still sending when its test finishes.

`finish` first reads all that the session's clients have sent, and writes the replies that are due. If a client's last message had no answer, as a cancel doesn't, or its answer is behind others that the client hasn't received, `finish` also waits until that client has been silent for 100 ms, since TCP may be keeping its next one back. A client that isn't read to its end in two seconds is a fault, and so is one whose reply can't be written. Once a client has been read to its end, it may carry on, and what's read from it before the report still counts.

While its session lasts, a client stays connected however slowly it reads, or if it never does. Closing just its sending side is a disconnect. After a hang-up or the session's end, it has 60 seconds to read all that was written to it, whatever it sends meanwhile. The report doesn't wait for that.

The server can't know in which order messages on different connections were sent. They count in the order that it reads them. A client that calls after reading a reply is never too early for that reply, on any connection.

Nor can the server count what hasn't reached it. So before `finish`, let each client get its `joined`, and on a slow or busy system `wait` for the last event that you expect. A client should read what it's been sent before it closes, or its system may discard its last messages. Give each run a session name of its own, so that a late client can't join the next one.

## Limits
A line has at most 1 MiB, apart from its ending, and 32 levels of nesting. A name has at most 128 bytes, a number 400 characters, and a record 256 fields. A script has at most 1,000 expectations and 1,000 signals, and a `min`, `max` or `count` is at most 100,000. A session's expectations take 100,000 calls in all. The next call that one would take is refused as `full`, which is a fault. A report counts everything, but lists at most 1,000 surprises (8 MiB in all, and fewer if memory is short), 10 differences for each, and 100 faults. Each listed surprise is compared with the whole script, which can take half a minute at these limits.

- The server may drop a client 60 seconds after a hang-up or its session's end, with whatever it hasn't received. One whose system has received everything is let go within seconds, and Linux keeps that for it to read.
- A result that falls due once a hang-up's turn has come isn't sent, whatever made it due.
- `finish` stays quick, so it doesn't wait for every last answer to be acknowledged. If a client's unread replies have just filled its window, so that all of them arrived but a last answer of up to 4 KB doesn't fit, the server can't tell it from a client that has read everything. A surprise that the client's TCP keeps back behind that call isn't counted, so the run can pass.
- Over 16 MiB unread at a client's close doesn't count, and is a fault.
- Calls slow down as they pass thousands of counts that a script names.
- A server that's being stopped may close a client, which counts as its disconnect.
- A call that the server hasn't seen by the time `finish` stops waiting isn't counted, nor is one that a client's reset discarded, or one that was still on its way at a hang-up.
- A reply counts as sent once it's written, even if a close or a reset keeps the client from reading it.

## What's proved and what's tested
The Stet compiler proves some of the server's rules for every input, and the rest are only tested. Each proof covers one step, such as matching a call or building the report. Reading and writing JSON are only tested. So is the code that joins the steps, which gets each call, cancel and signal to its session, and tells the session when a client leaves, and with what fault. The proofs don't rule out a panic, but one that ends a client's connection is a fault.

| About | What's proved | What's only tested |
|-|-|-|
| Loading | A script is accepted just if it's well formed and has no circle. It's refused with `circle` only if it has one. What's loaded has the patterns, replies, `times` and conditions that were written, and no others. | Only tests check a refusal's message and the limits on size. |
| Types | A call, a pattern or a result is accepted just if it's of its declared type. | Only tests check which numbers are an `int` or a `number`. |
| Matching | A call is taken by one expectation, counted as a surprise or refused as `full`. No expectation takes more calls than its `max`, or any before its `after` is met. A well-typed call gets the match that pins the most values, of those that can take it, with ties broken as above. So a pattern never takes a call from a narrower version of itself that could take it. A well-typed call is a surprise only if no expectation can take it, and is `too_early` just if one could without its `after`. It's `full` just if it would be a session's 100,001st. | Only tests check that equal numbers match and no others do, and that `full` is a fault. |
| Holding | A run begins with no condition met. A reply is chosen only for a client with an unanswered call of it, and only once all of its conditions are met. A client that has left is owed nothing. Of a client's replies that are due, the first result or error in the script is chosen, or else the first hang-up. So a hang-up comes last, but only among the replies that are due when it's chosen. When a reply is released, each connection that's owed it is alerted. A second cancel of a call isn't counted. | Only tests check that a reply which is due does get written, that one expectation's replies leave in call order, and that an id or a name stands for the right call or signal. |
| Writing | The server checks that the client hasn't closed before it writes each result or error. It counts the reply as sent only after the step that writes it. | Only tests check that the check finds a close, that what's written is the reply that was chosen, that a client which has read a reply is never too early for it, and that a slow reader is never cut off. |
| Closing | A client's close is a fault unless the step that takes its last messages reports nothing left over. When a client leaves, each of its calls is `disconnected`. After the close that follows a hang-up or `ended`, the server always runs the step that waits for the client to receive the rest. | Only tests check that the first step takes every message, that the last one waits long enough, and that a close is seen while a reply is stuck. |
| Hanging up | The server checks that the client hasn't closed. Then it records `replied`, then lets the client leave with no fault, and only then closes the connection. It closes only the caller's, and sends no answer or `ended` there afterward. | Only tests check that the messages which had arrived are all taken, that just the replies which ask for a hang-up get one, and that no other reply leaves between `replied` and the close. |
| Finishing | A client is unread, read, busy or stuck, and marking one changes no other. `finish` alerts each connection that still counts as unread. A client is marked as read only after its socket was found empty, and as busy before it takes another message or is sent a reply. Only joining marks a client as unread, and being busy counts no fault. Only the step that waits for room to write marks one as stuck. | Only tests check that each client is marked as it joins, that no message is left in the server's buffer, that `finish` waits for a busy client, that one stops being stuck at the right time, and that the right clients get the waits of 100 ms, 250 ms and two seconds. |
| The report | It passes exactly when every expectation took `min` calls and, if it has a reply, had `min` counted as sent, no client counts as unread or stuck, and no surprise or fault was counted. `missing`, `unsent` and `counts` list just what they should, with the right `waiting_for` and `disconnected`. `timeline` has just the first of each event and the named counts that were met, in the order that they were recorded. `surprise_count` and `fault_count` include all that were counted. | Only tests check that the right ends of a connection are faults, that `surprises` and `faults` list what they should, and that the right expectation is the closest. |
| Sessions | Opening, changing or closing one leaves every other as it was. | Only tests check that a session runs the script that its test loaded, and that a client is given the session that it named and is told when it ends. |

Some things are checked as the server runs. A reply has to be due as it's recorded, an expectation can't have more cancels than calls, and an id has to be free as a call takes it. A client only counts as read after `finish`, only becomes busy once it has been read, and only stops being stuck if it was.

## Running the checks
    stet prove --thorough
    stet test --thorough --scripts

The tests in src/scenes/ run the whole server on a simulated network and clock, with a file for each subject. They include races between clients, drawn messages just before a close or during `finish`, drawn clients that read slowly or carry on after `finish`, and generated runs that are compared with a plain model. The runs have two methods, nested arguments, hang-ups, `times`, `after`, counts and ids that are used again, and compare the replies and the report, down to the timeline and the closest expectation. They leave out a step in which one connection's reply races with another's hang-up.

The scripts in test/ run the built server on real sockets, for what a simulated network can't show. They try the largest sizes, a surprise or a close just before `finish`, 1,000 retries after a hang-up, late readers, half-closes, calls that TCP keeps back, and this page's first test. They check that calls keep their pace as they pile up, and regain it once they're past the counts that a script names. No check covers what TCP hasn't delivered.

The waits of a minute or more are tried on real sockets by a script that takes six minutes, and that `stet test` doesn't run:

    PROGRAM=tmp/main PORT=9000 slow/patience.py
