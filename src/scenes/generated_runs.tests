// Plays generated scripts and steps on the server, and compares it with the model in
// ../model.tests.
import json
import server/scenarios { write_bytes }
import ../model { Answer, Model, Request, Rule, Step }
import ../model_calls { Args, Bit }
import ../samples { tree }
import ../script { Times }
import ./harness {
  cancel, finish, give_signal, is_refusal, items_of, join, join_on_a_socket, lines_of, load_script,
  loaded, rejoin, send, wait_until, waited, with_server,
}

with scenarios

test "any script and any calls play out as in the model" (rules: [Rule; 4], steps: List<Step>) {
  expect_as_in_model(model.loosened(rules), steps)
}

test "any script is loaded or refused as in the model" (rules: [Rule; 4]) {
  expect_as_in_model(rules, [])
}

// Steps that are drawn freely seldom pass, or release replies on two connections at once.
test "a client that does all that its script asks fares as in the model" (
  rules: [Rule; 4],
  callers: [Bit; 4],
  rest: Args,
) {
  var steps = List<Step>()
  for slot in model.slots {
    for turn in 0..max(rules[slot].min(), 1) {
      caller = callers[(slot + turn) % 4]
      steps.append([:call(caller, :fresh, :fitting(slot, rest)), :cancel(caller, :recent(0))])
    }
  }

  steps.append([:signal(1), :signal(0), :reconnect(0)])
  signaled = rules.map(rule => Rule { ..rule, and_until: :signaled(0) })
  expect_as_in_model(model.loosened(signaled), steps)
}

// Each is a call, and whether it's canceled. The server reads this many at once. A simulated reset
// discards whatever is behind them, as Linux doesn't, so test/closes.py tries longer ones.
type Burst = List<(Request, Bool)> where it.size <= 16

test "all that a client sent before it closed counts" (
  rules: [Rule; 4],
  calls: Burst,
  only_stops_sending: Bool,
  is_mid_line: Bool,
) {
  unheld = rules.map(rule => Rule { ..rule, hold_until: none, and_until: none, after: none })

  // The calls have all arrived before a hang-up is due, so they count as they do behind a result.
  var world = Model.new(unheld.map(rule => Rule {
    ..rule,
    reply: if rule.reply is :hang_up { :result } else { rule.reply },
  }))

  var text = ""
  for id, (request, is_canceled) in calls {
    text.add(call_json(world, id, request) + "\n")
    _ = world.apply(:call(0, :fresh, request))
    if is_canceled {
      text.add(cancel(id) + "\n")
      _ = world.apply(:cancel(0, :recent(0)))
    }
  }

  if is_mid_line { text.add(`{"type":`) }
  _ = world.apply(:reconnect(0))

  with_server(() => {
    expect load_rules("test", "shop", unheld) == [loaded]
    socket = join_on_a_socket()
    _ = Net.write(socket, text)
    if only_stops_sending { Net.shutdown(socket) } else { Net.close(socket) }
    simulate(only: [], () => {
      report = finish()
      expect items_of(report.at("timeline")).filter(event => not event.contains("replied"))
        == world.facts.filter(fact => fact is not :about(:replied, _, _)).map(fact => fact.json())
      expect json.decode<List<model.Surprise>>(report.at("surprises").json()) == world.surprises()

      // A partial line isn't the client's fault if the server hung up first.
      was_hung_up = model.slots.any(
        slot => rules[slot].reply is :hang_up
          and items_of(report.at("timeline")).has(model.Fact.about(:replied, slot, 1).json())
      )
      expect report.at("fault_count").int() == if is_mid_line and not was_hung_up { 1 } else { 0 }
    })
  })
}

fn expect_as_in_model(rules: [Rule], steps: [Step]) {
  with_server(() => {
    reply = load_rules("test", "shop", rules)
    if model.refusal_code(rules) is some(code) {
      expect is_refusal(reply, code)
      return
    }

    expect reply == [loaded]
    expect load_rules("bystander", "other", rules) == [loaded]
    for client in 0..2 { join("client-{client}") }

    var world = Model.new(rules), races = List<(Int, Int)>()
    for step in steps {
      if world.is_undecided(step) { continue }
      answers = take_step(step, rules, world)
      start = world.facts.size
      expected = world.apply(step)
      if expected.all(each => each.client == expected[0].client) {
        expect answers == expected
      } else {
        expect answers.map(each => "{each}").sorted() == expected.map(each => "{each}").sorted()
        races.push((start, world.facts.size))
      }
    }

    report = finish()
    expect_report(report, world)
    expect_timeline(items_of(report.at("timeline")), rules, world, races)

    // Another session with the same script has seen none of it.
    untouched = tree(send("bystander", `{"type":"finish"}`)[0])
    expect_report(untouched, Model.new(rules))
    expect untouched.at("timeline").json() == "[]"
  })
}

fn load_rules(connection: Str, session: Str, rules: [Rule]) -> List<Text> {
  expectations = List.filled_by(rules.size, slot => tree(rule_json(rules, slot)))
  script = json.object()
    .put("methods", tree(model_calls.methods_json()))
    .put("signals", ["0", "1"])
    .put("expectations", expectations)
    .finish()
  load_script(connection, session, script)
}

fn rule_json(rules: [Rule], slot: Int) -> Text {
  rule = rules[slot]
  reply: Text = match rule.reply {
    :result => "\{\"result\":{slot}}"
    :silence => `"none"`
    :hang_up => `"hang_up"`
  }

  written = json.object()
    .put("name", "{slot}")
    .put("method", rule.method_name())
    .put("args", tree(rule.args.json()))
    .put("reply", tree(reply))
    .put("hold_until", tree(model.facts_json(model.conditions(rules, slot))))
    .put("after", tree(model.facts_json(model.after(rules, slot))))
  if rule.times is none { return written.finish() }
  written.put("times", Times { min: rule.min(), max: rule.max() }).finish()
}

// Returns what the two clients are sent as a result.
fn take_step(step: Step, rules: [Rule], world: Model) -> List<Answer> {
  var at_once = [List<Answer>(), List<Answer>()]
  match step {
    :call(client, id, request) =>
      at_once[client] = answers_to(client, call_json(world, world.id(id), request) + "\n")
    :cancel(client, id) => at_once[client] = answers_to(client, cancel(world.id(id)) + "\n")
    :signal(signal) => give_signal("{signal}")
    :wait(first, second) => {
      facts = [first, second].map(fact => model.within_max(rules, fact))
      waiting_for = world.waiting_for(facts).map(fact => fact.json()).join(",")
      expect wait_until(facts.map(fact => fact.json()).join(","), 0) == [waited(waiting_for)]
    }
    :reconnect(client) => rejoin("client-{client}")
  }

  answers = [0, 1].flat_map(client => at_once[client] + answers_to(client, ""))
  for answer in answers {
    if answer.message is :refusal | :hang_up { rejoin("client-{answer.client}") }
  }

  answers
}

fn call_json(world: Model, id: Int, request: Request) -> Text {
  (method, args) = world.spell_out(request)
  json.object()
    .put("type", "call")
    .put("id", id)
    .put("method", method.name)
    .put("args", tree(args.json()))
    .finish()
}

fn answers_to(client: Int, text: Str) -> List<Answer> {
  reply = write_bytes("client-{client}", text, 1s)
  var messages = lines_of(reply).map(line => heard(line))
  if reply.is_closed() and not messages.has(:refusal) { messages.push(:hang_up) }
  messages.map(message => Answer { client, message })
}

fn heard(line: Str) -> model.Message {
  reply = tree(line)
  match reply.at("type").text() {
    "result" => :result(reply.at("id").int(), reply.at("value").int())
    "surprise" => :surprise(reply.at("id").int())
    else => {
      expect is_refusal([line], "bad_message")
      :refusal
    }
  }
}

fn expect_report(report: json.Tree, world: Model) {
  surprises = world.surprises()
  expect items_of(report.at("missing")) == world.missing()
  expect items_of(report.at("unsent")) == world.unsent()
  expect json.decode<List<model.Surprise>>(report.at("surprises").json()) == surprises
  expect report.at("surprise_count").int() == surprises.size
  if world.counts().is_empty() {
    expect report.get("counts") is none
  } else {
    expect items_of(report.at("counts")) == world.counts()
  }

  expect report.at("fault_count").int() == world.fault_count
  expect report.at("passed").bool()
    == (world.missing().is_empty()
      and world.unsent().is_empty()
      and surprises.is_empty()
      and world.fault_count == 0)
}

// `races` are the parts of the timeline in which several connections were sent replies. Those may
// be in any order that keeps each reply behind its conditions.
fn expect_timeline(timeline: [Text], rules: [Rule], world: Model, races: [(Int, Int)]) {
  for at, fact in world.facts {
    (from, to) = races.first_where(((from, to)) => from <= at < to) else (at, at + 1)
    position = timeline.find(fact.json()) else panic("the timeline lacks {fact.json()}")
    expect from <= position < to
    if fact is :about(:called, slot, _) {
      expect model.after(rules, slot).all(condition => timeline[..position].has(condition.json()))
    }

    if fact is :about(:replied, slot, _) {
      conditions = model.conditions(rules, slot) + [:about(:called, slot, 1)]
      expect conditions.all(condition => timeline[..position].has(condition.json()))
    }
  }

  expect timeline.size == world.facts.size
}
