// A plain model of the rules, which shares no code with the server. Its worlds are small, so that
// generated calls and conditions often meet.
import json { Json }
import ./model_calls { Args, Bit, Difference, Method, differences }

pub type Slot = Int where 0 <= it <= 3

pub type Kind = called | replied | canceled | disconnected
pub type Fact = about(Kind, Slot) | signaled

// An expectation. Its name and its result are both its slot.
pub data Rule { method: Bit, args: Args, is_silent: Bool, hold_until: Fact?, and_until: Fact? }

pub fn Rule.method_name(self) -> Text { Method.all[@method].name }

// A call is either made to fit a rule, or is anything at all.
pub type Request = fitting(Slot, rest: Args) | stray(Method, Args)

pub type Step =
  | call(client: Bit, request: Request)
  | cancel(client: Bit, age: Bit)
  | signal
  | reconnect(client: Bit)

pub fn conditions(rules: [Rule], slot: Int) -> List<Fact> {
  if rules[slot].is_silent { return [] }
  [rules[slot].hold_until, rules[slot].and_until].filter_map(fact => fact)
}

// Whether every held reply could leave, if the client and the test did all that they can.
pub fn can_finish(rules: [Rule]) -> Bool {
  var sent = Set<Int>()
  for _round in rules {
    for slot, rule in rules {
      is_stuck =
        conditions(rules, slot).any(fact => fact is :about(:replied, other) and not sent.has(other))
      if not rule.is_silent and not is_stuck { sent.add(slot) }
    }
  }

  every slot, rule in rules { rule.is_silent or sent.has(slot) }
}

data Call { client: Int, method: Method, args: Args, slot: Slot?, is_connected: Bool = true }

// A call's id is its index in `calls`.
pub type Model { rules: List<Rule>, calls: List<Call> = [], facts: Set<Fact> = Set() }

pub fn Model.new(rules: [Rule]) -> Model { Model { rules } }

pub fn Model.next_id(self) -> Int { @calls.size }

// The id of the latest call by any client, or of the one before.
pub fn Model.recent_id(self, age: Int) -> Int { @calls.size - 1 - age }

pub fn Model.spell_out(self, request: Request) -> (Method, Args) {
  match request {
    :fitting(slot, rest) => (Method.all[@rules[slot].method], @rules[slot].args.completed(rest))
    :stray(method, args) => (method, args)
  }
}

// An answer with no slot is a surprise.
pub data Answer { client: Int, id: Int, slot: Int? }

pub fn Model.apply(edit self, step: Step) -> List<Answer> {
  match step {
    :call(client, request) => {
      (method, args) = @spell_out(request)
      slot = @choose(method, args)
      @calls.push(Call { client, method, args, slot })
      @facts.add(:about(:called, slot
        else return [Answer { client, id: @calls.size - 1, slot: none }]))
    }
    :cancel(client, age) => {
      call = copy (@calls.get(@recent_id(age)) else return [])
      if call.client == client and call.is_connected and call.slot is some(slot) {
        @facts.add(:about(:canceled, slot))
      }
    }
    :signal => @facts.add(:signaled)
    :reconnect(client) => for edit call in @calls {
      if call.client != client { continue }
      call.is_connected = false
      if call.slot is some(slot) { @facts.add(:about(:disconnected, slot)) }
    }
  }

  @release()
}

fn Model.choose(self, method: Method, args: Args) -> Slot? {
  if args.sku is none { return none }
  for pins in reverse 0..=6 {
    for slot, rule in @rules {
      fits = rule.method == Int(method) and differences(rule.args, args).is_empty()
      if fits and rule.args.pins().size == pins and not @has(:called, slot) { return Slot.of(slot) }
    }
  }

  none
}

fn Model.release(edit self) -> List<Answer> {
  var answers = List<Answer>()
  for _round in 0..@rules.size {
    for id, call in @calls {
      slot = call.slot else continue
      if @rules[slot].is_silent or not call.is_connected or @has(:replied, slot) { continue }
      if conditions(@rules, slot).all(fact => @facts.has(fact)) {
        @facts.add(:about(:replied, slot))
        answers.push(Answer { client: call.client, id, slot })
      }
    }
  }

  answers
}

fn Model.has(self, kind: Kind, slot: Int) -> Bool { @facts.has(:about(kind, slot)) }

pub fn Model.missing(self) -> List<Int> { [0, 1, 2, 3].filter(slot => not @has(:called, slot)) }

pub fn Model.unsent(self) -> List<Int> {
  [0, 1, 2, 3].filter(
    slot => @has(:called, slot) and not @rules[slot].is_silent and not @has(:replied, slot)
  )
}

// The parts of a report's surprise that the model knows.
pub data Surprise { id: Int, method: Text, reason: Text, closest: Closest }
pub Surprise is Json

pub data Closest {
  name: Text,
  method: Text,
  used: Bool,
  difference_count: Int,
  differences: List<Difference>,
}

pub fn Model.surprises(self) -> List<Surprise> {
  var surprises = List<Surprise>()
  for id, call in @calls {
    if call.slot is not none { continue }
    reason = if not call.method.is_declared {
      "unknown_method"
    } else if call.args.sku is none {
      "bad_arguments"
    } else {
      "no_match"
    }

    surprises.push(Surprise { id, method: call.method.name, reason, closest: @closest(call) })
  }

  surprises
}

fn Model.closest(self, call: Call) -> Closest {
  // Each rule in turn narrows the field.
  var slots: List<Int> = [0, 1, 2, 3]
  slots = with_least(slots, slot => call.method.edits[@rules[slot].method])
  slots = with_least(slots, slot => differences(@rules[slot].args, call.args).size)
  slots = with_least(slots, slot => if @has(:called, slot) { 1 } else { 0 })
  slots = with_least(slots, slot => -@rules[slot].args.pins().size)

  found = differences(@rules[slots[0]].args, call.args)
  Closest {
    name: "{slots[0]}",
    method: @rules[slots[0]].method_name(),
    used: @has(:called, slots[0]),
    difference_count: found.size,
    differences: found,
  }
}

fn with_least(slots: [Int], score: fn(Int) -> Int) -> List<Int> {
  slots.filter(slot => slots.all(other => score(slot) <= score(other)))
}
