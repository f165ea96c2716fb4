// A plain model of the rules, which shares no code with the server. Its worlds are small, so that
// generated calls and conditions often meet.
import json { Json }
import ./model_calls { Args, Bit, Difference, Method, differences }
import ./samples { tree }

pub type Slot = Int where 0 <= it <= 3

pub const slots: List<Slot> = [0, 1, 2, 3]

pub type Kind = called | replied | canceled | disconnected
pub type Count = Int where 1 <= it <= 3
pub type Fact = about(Kind, Slot, Count) | signaled(Bit)

pub fn Fact.json(self) -> Text {
  match self {
    :about(kind, slot, 1) => "\{\"{kind}\":\"{slot}\"}"
    :about(kind, slot, count) => "\{\"{kind}\":\"{slot}\",\"count\":{count}}"
    :signaled(signal) => "\{\"signal\":\"{signal}\"}"
  }
}

pub fn facts_json(facts: [Fact]) -> Text { "[" + facts.map(fact => fact.json()).join(",") + "]" }

// Its `max` is `spare` above its `min`, or above 1 if that's 0.
pub data Times { min: Int where 0 <= it <= 2, spare: Bit? }

pub type Reply = result | silence | hang_up

// An expectation. Its name and its result are both its slot.
pub data Rule {
  method: Bit,
  args: Args,
  reply: Reply,
  hold_until: Fact?,
  and_until: Fact?,
  times: Times?,
  after: Fact?,
}

fn Rule.is_silent(self) -> Bool { @reply is :silence }

pub fn Rule.min(self) -> Int { @times?.min else 1 }

pub fn Rule.max(self) -> Int? {
  times = @times else return 1
  max(times.min, 1) + try times.spare
}

pub fn Rule.method_name(self) -> Text { Method.all[@method].name }

// A call is either made to fit a rule, or is anything at all.
pub type Request = fitting(Slot, rest: Args) | stray(Method, Args)

// An id that's new, or that of the latest call by any client, or of the one before.
pub type IdChoice = fresh | recent(age: Bit)

pub type Step =
  | call(client: Bit, id: IdChoice, request: Request)
  | cancel(client: Bit, id: IdChoice)
  | signal(Bit)
  | wait(Fact, Fact)
  | reconnect(client: Bit)

pub fn conditions(rules: [Rule], slot: Int) -> List<Fact> {
  if rules[slot].is_silent() { return [] }
  [rules[slot].hold_until, rules[slot].and_until].filter_map(fact => within_max(rules, try fact))
}

pub fn after(rules: [Rule], slot: Int) -> List<Fact> {
  [rules[slot].after].filter_map(fact => within_max(rules, try fact))
}

fn named_by(rules: [Rule], slot: Int) -> List<Fact> { conditions(rules, slot) + after(rules, slot) }

// Lowers a count that's too high, or few scripts would load. script.tests tries those.
pub fn within_max(rules: [Rule], fact: Fact) -> Fact {
  :about(kind, slot, count) = fact else return fact
  :about(kind, slot, min(count, rules[slot].max() else count))
}

// Whether every call could be taken and every reply could leave, if the client and the test did all
// that they can.
fn can_finish(rules: [Rule]) -> Bool {
  var called = Set<Int>(), sent = Set<Int>()
  for _round in 0..2 * rules.size {
    for slot in 0..rules.size {
      if could_be_met(after(rules, slot), called, sent) { called.add(slot) }
      if called.has(slot) and could_be_met(conditions(rules, slot), called, sent) { sent.add(slot) }
    }
  }

  sent.size == rules.size
}

fn could_be_met(facts: [Fact], called: Set<Int>, sent: Set<Int>) -> Bool {
  facts.all(fact => match fact {
    :about(:replied, slot, _) => sent.has(slot)
    :about(_, slot, _) => called.has(slot)
    :signaled(_) => true
  })
}

pub fn refusal_code(rules: [Rule]) -> Text? {
  if waits_for_silence(rules) { "bad_script" } else if can_finish(rules) { none } else { "circle" }
}

// Drops one `after` at a time until the script loads, since few do as they're drawn.
pub fn loosened(rules: [Rule]) -> List<Rule> {
  var loose = copy rules
  for slot in slots {
    if refusal_code(loose) is not none { loose[slot].after = none }
  }

  loose
}

// Whether anything waits for a reply that the script never sends.
fn waits_for_silence(rules: [Rule]) -> Bool {
  any slot in 0..rules.size {
    named_by(rules, slot)
      .any(fact => fact is :about(:replied, other, _) and rules[other].is_silent())
  }
}

data Call {
  client: Int,
  id: Int,
  method: Method,
  args: Args,
  slot: Slot?,
  too_early_for: (Slot, List<Fact>)?,
  is_connected: Bool = true,
  is_answered: Bool = false,
  is_canceled: Bool = false,
}

pub type Model {
  rules: List<Rule>,
  calls: List<Call> = [],
  pub readonly facts: List<Fact> = [],  // in the order that they became true
  pub readonly fault_count: Int = 0,
}

pub fn Model.new(rules: [Rule]) -> Model { Model { rules } }

pub fn Model.id(self, choice: IdChoice) -> Int {
  if choice is :recent(age) and @calls.get(@calls.size - 1 - age) is some(call) { return call.id }
  @calls.size
}

pub fn Model.spell_out(self, request: Request) -> (Method, Args) {
  match request {
    :fitting(slot, rest) => (Method.all[@rules[slot].method], @rules[slot].args.completed(rest))
    :stray(method, args) => (method, args)
  }
}

pub type Message = result(id: Int, slot: Int) | surprise(id: Int) | refusal | hang_up
pub data Answer { client: Int, message: Message }

// Whether what leaves depends on which connection is served first, which the rules leave open. One
// client's reply may release another's just as that one is hung up on.
pub fn Model.is_undecided(self, step: Step) -> Bool {
  var one = copy self, other = copy self
  _ = one.apply(step, first: 0)
  _ = other.apply(step, first: 1)
  one.calls != other.calls
}

// `first` is the client that's served while both have something due.
pub fn Model.apply(edit self, step: Step, first: Bit = 0) -> List<Answer> {
  var answers = List<Answer>()
  match step {
    :call(client, id, request) => if @call(client, @id(id), request) is some(message) {
      answers.push(Answer { client, message })
    }
    :cancel(client, id) => if @latest(client, @id(id)) is some(at) { @calls[at].is_canceled = true }
    :signal(signal) => @facts.push_unique(:signaled(signal))
    :wait(_, _) => {}
    :reconnect(client) => @disconnect(client)
  }

  @note_facts()
  while (@release_one(first) else @release_one(1 - first)) is some(answer) {
    answers.push(answer)
    @note_facts()
    if answer.message is :hang_up {
      @disconnect(answer.client)
      @note_facts()
    }
  }

  answers
}

// Returns what the client is told at once, apart from a scripted reply.
fn Model.call(edit self, client: Int, id: Int, request: Request) -> Message? {
  if @latest(client, id) is some(at) and @is_open(@calls[at]) {
    @fault_count += 1
    @disconnect(client)
    return :refusal
  }

  (method, args) = @spell_out(request)
  slot = @choose(slots.filter(each => after(@rules, each).all(fact => @is_met(fact))), method, args)
  wanted: Slot? = if slot is none { @choose(slots, method, args) } else { none }
  too_early_for = wanted.map(each => (each, @waiting_for(after(@rules, each))))
  @calls.push(Call { client, id, method, args, slot, too_early_for })
  if slot is none { :surprise(id) } else { none }
}

fn Model.latest(self, client: Int, id: Int) -> Int? {
  @calls.find_last_where(each => each.client == client and each.is_connected and each.id == id)
}

fn Model.is_open(self, call: Call) -> Bool {
  slot = call.slot else return false
  if @rules[slot].is_silent() { not call.is_canceled } else { not call.is_answered }
}

fn Model.disconnect(edit self, client: Int) {
  for edit call in @calls {
    if call.client == client { call.is_connected = false }
  }
}

fn Model.choose(self, among: [Slot], method: Method, args: Args) -> Slot? {
  if args.sku is none { return none }
  var best = among.filter(
    slot => @rules[slot].method == Int(method)
      and differences(@rules[slot].args, args).is_empty()
      and not @is_used_up(slot)
  )
  best = with_least(best, slot => -@rules[slot].args.pins().size)
  best = with_least(best, slot => if @count(:called, slot) < @rules[slot].min() { 0 } else { 1 })
  copy try best.first()
}

// Sends the first result in the script that's due, or else the first hang-up, to its oldest call.
fn Model.release_one(edit self, client: Int) -> Answer? {
  results = slots.filter(slot => @rules[slot].reply is :result)
  hang_ups = slots.filter(slot => @rules[slot].reply is :hang_up)
  for slot in results + hang_ups {
    if not @waiting_for(conditions(@rules, slot)).is_empty() { continue }
    for edit call in @calls {
      if call.client != client or not call.is_connected { continue }
      if call.slot != slot or call.is_answered { continue }
      call.is_answered = true
      return Answer {
        client,
        message: if hang_ups.has(slot) { :hang_up } else { :result(call.id, slot) },
      }
    }
  }

  none
}

fn Model.count(self, kind: Kind, slot: Slot) -> Int {
  @calls.count(
    call => call.slot == slot and match kind {
      :called => true
      :replied => call.is_answered
      :canceled => call.is_canceled
      :disconnected => not call.is_connected
    }
  )
}

fn Model.is_used_up(self, slot: Slot) -> Bool { @rules[slot].max() == @count(:called, slot) }

fn Model.is_met(self, fact: Fact) -> Bool {
  if fact is :about(kind, slot, count) { @count(kind, slot) >= count } else { @facts.has(fact) }
}

// Adds what has become true to the timeline.
fn Model.note_facts(edit self) {
  for slot in slots {
    for kind in Kind.all {
      for count in 1..=3 {
        fact = Fact.about(kind, slot, count)
        is_shown = count == 1 or slots.any(other => named_by(@rules, other).has(fact))
        if is_shown and @is_met(fact) { @facts.push_unique(fact) }
      }
    }
  }
}

pub fn Model.waiting_for(self, facts: [Fact]) -> List<Fact> {
  Set.of(facts).keys().filter(fact => not @is_met(fact))
}

// The JSON of each entry in a report's `missing`.
pub fn Model.missing(self) -> List<Text> {
  slots
    .filter(slot => @count(:called, slot) < @rules[slot].min())
    .map(
      slot => json.object()
        .put("name", "{slot}")
        .put("method", @rules[slot].method_name())
        .put("args", tree(@rules[slot].args.json()))
        .finish()
    )
}

// The JSON of each entry in a report's `unsent`.
pub fn Model.unsent(self) -> List<Text> {
  unsent = slots.filter(
    slot => not @rules[slot].is_silent()
      and @calls.any(call => call.slot == slot and not call.is_answered)
      and @count(:replied, slot) < @rules[slot].min()
  )
  unsent.map(
    slot => json.object()
      .put("name", "{slot}")
      .put("waiting_for", tree(facts_json(@waiting_for(conditions(@rules, slot)))))
      .put(
        "disconnected",
        @calls.any(call => call.slot == slot and not call.is_answered and not call.is_connected),
      )
      .finish()
  )
}

// The JSON of each entry in a report's `counts`.
pub fn Model.counts(self) -> List<Text> {
  slots
    .filter(slot => @rules[slot].times is not none)
    .map(
      slot => json.object()
        .put("name", "{slot}")
        .put("calls", @count(:called, slot))
        .put("replies", @count(:replied, slot))
        .finish()
    )
}

// The parts of a report's surprise that the model knows.
pub data Surprise { id: Int, method: Text, reason: Text, closest: Closest }
pub Surprise is Json

pub data Closest {
  name: Text,
  method: Text,
  used: Bool,
  difference_count: Int,
  differences: List<Difference>,
  waiting_for: json.Tree?,
}

pub fn Model.surprises(self) -> List<Surprise> {
  var surprises = List<Surprise>()
  for call in @calls {
    if call.slot is not none { continue }
    reason = if not call.method.is_declared {
      "unknown_method"
    } else if call.args.sku is none {
      "bad_arguments"
    } else if call.too_early_for is not none {
      "too_early"
    } else {
      "no_match"
    }

    surprises.push(Surprise {
      id: call.id,
      method: call.method.name,
      reason,
      closest: @closest(call),
    })
  }

  surprises
}

fn Model.closest(self, call: Call) -> Closest {
  // Each measure in turn narrows the field.
  var best = with_least(slots, slot => call.method.edits[@rules[slot].method])
  best = with_least(best, slot => differences(@rules[slot].args, call.args).size)
  best = with_least(best, slot => if @is_used_up(slot) { 1 } else { 0 })
  best = with_least(best, slot => -@rules[slot].args.pins().size)
  if call.too_early_for is some((wanted, _)) { best = [wanted] }

  found = differences(@rules[best[0]].args, call.args)
  Closest {
    name: "{best[0]}",
    method: @rules[best[0]].method_name(),
    used: @is_used_up(best[0]),
    difference_count: found.size,
    differences: found,
    waiting_for: call.too_early_for.map(((_, facts)) => tree(facts_json(facts))),
  }
}

fn with_least(among: [Slot], score: fn(Slot) -> Int) -> List<Slot> {
  among.filter(slot => among.all(other => score(slot) <= score(other)))
}
