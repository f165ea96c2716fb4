// A plain model of the rules, which shares no code with the server. Its worlds are small, so that
// generated calls and conditions often meet.
pub type Slot = Int where 0 <= it <= 3
pub type Bit = Int where 0 <= it <= 1

pub type Kind = called | replied | canceled | disconnected
pub type Fact = about(Kind, Slot) | signaled

// An expectation, which may pin each of the two arguments.
pub data Rule { sku: Bit?, count: Bit?, is_silent: Bool, hold_until: Fact?, and_until: Fact? }

pub type Step =
  | call(client: Bit, sku: Bit, count: Bit)
  | cancel(client: Bit, age: Bit)
  | signal
  | reconnect(client: Bit)

pub fn conditions(rules: [Rule], slot: Int) -> List<Fact> {
  if rules[slot].is_silent { return [] }
  [rules[slot].hold_until, rules[slot].and_until].filter_map(fact => fact)
}

// Whether every held reply could leave, if the client and the test did all that they can.
pub fn can_finish(rules: [Rule]) -> Bool {
  var sent = Set<Int>()
  for _round in rules {
    for slot, rule in rules {
      is_stuck =
        conditions(rules, slot).any(fact => fact is :about(:replied, other) and not sent.has(other))
      if not rule.is_silent and not is_stuck { sent.add(slot) }
    }
  }

  every slot, rule in rules { rule.is_silent or sent.has(slot) }
}

data Call { client: Int, slot: Slot?, is_connected: Bool = true }

// A call's id is its index in `calls`.
pub type Model { rules: List<Rule>, calls: List<Call> = [], facts: Set<Fact> = Set() }

pub fn Model.new(rules: [Rule]) -> Model { Model { rules } }

pub fn Model.next_id(self) -> Int { @calls.size }

// The id of the latest call by any client, or of the one before.
pub fn Model.recent_id(self, age: Int) -> Int { @calls.size - 1 - age }

// An answer with no slot is a surprise.
pub data Answer { client: Int, id: Int, slot: Int? }

pub fn Model.apply(edit self, step: Step) -> List<Answer> {
  match step {
    :call(client, sku, count) => {
      slot = @choose(sku, count)
      @calls.push(Call { client, slot })
      @facts.add(:about(:called, slot
        else return [Answer { client, id: @calls.size - 1, slot: none }]))
    }
    :cancel(client, age) => {
      call = copy (@calls.get(@recent_id(age)) else return [])
      if call.client == client and call.is_connected and call.slot is some(slot) {
        @facts.add(:about(:canceled, slot))
      }
    }
    :signal => @facts.add(:signaled)
    :reconnect(client) => for edit call in @calls {
      if call.client != client { continue }
      call.is_connected = false
      if call.slot is some(slot) { @facts.add(:about(:disconnected, slot)) }
    }
  }

  @release()
}

fn Model.choose(self, sku: Bit, count: Bit) -> Slot? {
  for pins in [2, 1, 0] {
    for slot, rule in @rules {
      fits = (rule.sku is none or rule.sku == sku) and (rule.count is none or rule.count == count)
      if fits
          and [rule.sku, rule.count].count(pin => pin is not none) == pins
          and not @has(:called, slot) {
        return Slot.of(slot)
      }
    }
  }

  none
}

fn Model.release(edit self) -> List<Answer> {
  var answers = List<Answer>()
  for _round in 0..@rules.size {
    for id, call in @calls {
      slot = call.slot else continue
      if @rules[slot].is_silent or not call.is_connected or @has(:replied, slot) { continue }
      if conditions(@rules, slot).all(fact => @facts.has(fact)) {
        @facts.add(:about(:replied, slot))
        answers.push(Answer { client: call.client, id, slot })
      }
    }
  }

  answers
}

fn Model.has(self, kind: Kind, slot: Int) -> Bool { @facts.has(:about(kind, slot)) }

pub fn Model.missing(self) -> List<Int> { [0, 1, 2, 3].filter(slot => not @has(:called, slot)) }

pub fn Model.unsent(self) -> List<Int> {
  [0, 1, 2, 3].filter(
    slot => @has(:called, slot) and not @rules[slot].is_silent and not @has(:replied, slot)
  )
}

pub fn Model.surprise_count(self) -> Int { @calls.count(call => call.slot is none) }
