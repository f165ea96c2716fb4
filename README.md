# Scripted stand-in service
A stand-in server for testing clients of typed remote calls. A test loads a script of methods, expected calls and conditions on their replies. The client under test then makes its calls, the server plays out the script, and a final report explains how the calls departed from it.

    stet build
    tmp/main --listen 127.0.0.1:9000

There's no sign-in, so listen only where your tests run. Nothing is saved.

## An example
Each message is one line of JSON over TCP. This test makes the results of an old search arrive after those of a new one, and after its own cancel. `test>` and `client>` are sent on two connections, and `<` marks what comes back.

```
test>   {"type":"load","session":"demo","script":{"methods":{"search":{"params":{"query":"string"},"result":{"list":"string"}}},"expectations":[{"name":"old","method":"search","args":{"query":"p"},"reply":{"result":["pear","plum"]},"hold_until":[{"canceled":"old"},{"replied":"new"}]},{"name":"new","method":"search","args":{"query":"pl"},"reply":{"result":["plum"]}},{"name":"last","method":"search","args":{"query":"plum"},"reply":"none"}]}}
test<   {"type":"loaded"}
client> {"type":"join","session":"demo"}
client< {"type":"joined"}
client> {"type":"call","id":1,"method":"search","args":{"query":"p"}}
client> {"type":"cancel","id":1}
client> {"type":"call","id":2,"method":"search","args":{"query":"pl"}}
client< {"type":"result","id":2,"value":["plum"]}
client< {"type":"result","id":1,"value":["pear","plum"]}
client> {"type":"call","id":3,"method":"search","args":{"query":"plum "}}
client< {"type":"surprise","id":3,"reason":"no_match","message":"no unused expectation matches the call"}
test>   {"type":"finish"}
test<   {"type":"report","passed":false,"missing":[{"name":"last","method":"search","args":{"query":"plum"}}],"unsent":[],"surprise_count":1,"surprises":[{"id":3,"method":"search","args":{"query":"plum "},"reason":"no_match","message":"no unused expectation matches the call","closest":{"name":"last","method":"search","used":false,"difference_count":1,"differences":[{"path":"args.query","expected":"\"plum\"","actual":"\"plum \""}]}}],"fault_count":0,"faults":[],"timeline":[{"called":"old"},{"canceled":"old"},{"called":"new"},{"replied":"new"},{"replied":"old"}]}
client< {"type":"ended"}
```

## Messages
A connection begins with `load`, which makes it a test's, or `join`, which makes it a client's. A session lasts until its test finishes or disconnects, and then its clients get `ended`. Many sessions can run at once, and each can have many clients.

| From | `type` and members | Answer |
|-|-|-|
| test | `load`: `session`, `script` | `loaded` |
| test | `signal`: `name` | `signaled` |
| test | `wait`: `until` (a list of conditions), `timeout_ms` | `waited`, whose `waiting_for` lists those that weren't met in time |
| test | `finish` | `report` |
| client | `join`: `session` | `joined` |
| client | `call`: `id` (an integer), `method`, `args` | `result` with `value`, `error` with `code` and `message`, or `surprise` with `reason` and `message`. Each has the call's `id` |
| client | `cancel`: `id` | none |

Anything that the server won't do gets `refused`, with a `code` and a `message`, and closes the connection. The codes are `bad_message`, `bad_script`, `circle`, `name_taken`, `no_such_session` and `full`.

`finish` first reads all that the session's clients have sent, and writes the replies that are due. If a client's last message had no answer, as a cancel doesn't, it also waits until that client has been silent for 100 ms, since TCP may be keeping its next one back. A client that isn't read to its end in two seconds is a fault.

The server can't count what hasn't reached it. So before `finish`, let each client get its `joined`, and on a slow or busy system `wait` for the last event that you expect. A client should read what it's been sent before it closes, or its system may discard its last messages. Give each run a session name of its own, so that a late client can't join the next one.

## Scripts
A script has `methods`, `expectations` and, if it needs any, a list of names in `signals`.

**A method** has `params` and a `result`. A type is `"bool"`, `"int"`, `"number"`, `"string"`, `{"list":T}`, `{"record":{"field":T}}` or `{"optional":T}`. An optional field may be null or missing.

**An expectation** stands for one call. It has a `name`, a `method`, a `reply`, and optionally `args` and `hold_until`. The reply is `{"result":value}`, `{"error":{"code":"…","message":"…"}}` or `"none"`.

**`args`** is written like the call's arguments, but a field that's left out, at any depth, matches anything. A list has to have the same length and order. Of the unused expectations that match a call, it gets the one that pins the most values, or the first if there's a tie. Each scalar, null, list length and optional record counts as one.

**`hold_until`** lists conditions, all of which have to be met before the reply leaves. A script whose `replied` conditions form a circle is refused, with the circle's names.

| Condition | Met once |
|-|-|
| `{"called":"x"}` | a call has used the expectation x |
| `{"replied":"x"}` | x's reply has been written to its connection |
| `{"canceled":"x"}` | the client has canceled that call. This doesn't stop its reply |
| `{"disconnected":"x"}` | the connection that made that call has closed |
| `{"signal":"x"}` | the test has given the signal x |

## The report
`passed` is true if there's nothing of these four kinds. `timeline` lists the conditions that became true, in order.

- `missing`: expectations that no call used.
- `unsent`: replies that never left, with what they were `waiting_for`, and whether their client `disconnected`.
- `surprises`: calls that no expectation took. The `reason` is `unknown_method`, `bad_arguments` or `no_match`. `closest` is the expectation with the nearest method name and then the fewest `differences`, and `used` says whether another call took it. It's left out if the script has no expectations. A difference between long values shows 100 bytes around the first place where they part.
- `faults`: why clients were cut off, such as for a line that wasn't a message, or for not being read to their end.

## Limits
A line has at most 1 MiB and 32 levels of nesting, a name 128 bytes, a number 400 characters, and a record 256 fields. A script has at most 1,000 expectations and 1,000 signals. A report counts everything, but lists at most 1,000 surprises (8 MiB in all, and fewer if memory is short), 10 differences for each, and 100 faults. Each listed surprise is compared with the whole script, which can take half a minute at these limits.

## What's proved and what's tested
The proofs begin once a message has been read from JSON, and end before one is written. They're about calls that return, so they don't rule out a panic. One that ends a client's connection is a fault.

| About | Proved | Only tested |
|-|-|-|
| Loading | A script loads if it's well formed and has no circle as the test wrote it. Otherwise it's refused, with `circle` only if it has one. What's loaded has the patterns, the replies and just the conditions that were written. | A refusal's message, and the limits on size |
| Types | A call, a pattern or a result is accepted just if it's of its declared type. | Which numbers are an `int` or a `number` |
| Matching | A call uses up one expectation, or uses none and is counted as a surprise. No expectation is used twice. A well-typed call gets the unused one that matches it and pins the most values, or the first in a tie, and is a surprise only if there's none. It never goes to a pattern when an unused one also matches that has all the same values and adds one that rules some call out. | Whether two numbers are equal |
| Holding | A run begins with no condition met. A reply is chosen only for its own caller and only when all of its conditions are met, and never once it or its client's disconnect is recorded. Of a client's replies that are due, the first in the script is chosen. Each change to a session asks to wake every client that's owed a reply. | That a woken connection goes on to write, and which call an id or which signal a name stands for |
| Writing | A reply is written only after a look for a hang-up has found none, and is recorded only after a write. | That the look finds a hang-up, and that what's written is the reply that was chosen |
| Hanging up | A client that hangs up is a fault unless the step that takes its last messages found nothing left over. When it leaves, each of its calls is `disconnected`. | That the step takes every message |
| Finishing | `finish` asks to wake each client that isn't read to its end. One only counts as read after its socket was found empty, and stops counting when it wakes for a line or a reply. | That no line is left in its buffer, and the waits of 100 ms and two seconds |
| The report | It passes exactly when every expectation was used, every reply was recorded as sent, every client has left or counts as read, and no surprise or fault was counted. `missing` and `unsent` list just what they should, with the right `waiting_for` and `disconnected`. `timeline` is all that was recorded, in order, and the counts are those that were kept. | Which ends of a connection are faults, what `surprises` and `faults` list, and the closest expectation |
| Sessions | Opening, changing or closing one leaves every other as it was. | That a session runs the script that its test loaded, and that a client is given the session that it named and is told when it ends |

Three things are checked at run time: that a reply was due as it's recorded, that a canceled call had been made, and that a client only counts as read after `finish`.

The tests include races between clients, drawn messages just before a hang-up or during `finish`, and generated runs that are compared with a plain model. The runs have two methods, nested arguments and ids that are used again, and compare the replies and the report, down to the timeline and the closest expectation. test/run.py tries the largest sizes on real sockets, and a surprise or a hang-up just before `finish`.

No check covers what TCP hasn't delivered. A call that the server hasn't seen by the time `finish` stops waiting isn't counted, nor is one that a client's reset discarded. A reply that's written just before a hang-up arrives counts as sent.
