// One run of a script: which calls have used which expectations, and which replies are due.
import json { Tree }
import ./event { Event, NamedEvent }
import ./pattern
import ./schema
import ./script { Script }

// A client chooses its own ids, so a call is known by its connection too.
pub data Caller { client: Int, id: Int }

pub type Play {
  pub readonly script: Frozen<Script>,
  // For each expectation, the call that used it up.
  pub readonly callers: List<Caller?>,
  // What has happened so far, in order.
  pub readonly history: Set<Event> = Set(),
}
  claim @callers.size == @script.expectations.size

  // An expectation is used up just if its call is in the history.
  claim every index, caller in @callers { (caller is not none) == @history.has(:called(index)) }

  // Once a call has used an expectation, no other call ever gets it.
  claim every method {
    @callers.size == (old @callers).size
      and every index, caller in old @callers { caller is none or @callers[index] == caller }
  }

  // What has happened is never forgotten, so a reply can't become due again.
  claim every method {
    every event in old @history { @history.has(event) }
  }

  // No reply has left unless all of its conditions are met.
  claim every index, expectation in @script.expectations {
    if @history.has(:replied(index)) {
      every condition in expectation.hold_until { @history.has(condition) }
    }
  }

pub fn Play.new(take script: Script) -> Play {
  // A run begins with no expectation used and no condition met.
  claim identical(result.script.value, script) and result.history.is_empty()
  claim every caller in result.callers { caller is none }

  callers = List<Caller?>.filled(script.expectations.size, none)
  Play { script: Frozen.of(script), callers }
}

// Uses up the expectation that a call matches best, and returns its index.
pub fn Play.call(edit self, caller: Caller, method: Str, args: Tree) -> Int? {
  claim result == (old self).best_match(method, args)

  // The call uses up that expectation, and no other.
  claim every index, now in @callers {
    now == if result == index { caller } else { (old @callers)[index] }
  }

  claim if result is some(used) {
    adds_only(old @history, @history, :called(used))
  } else {
    @history == old @history
  }

  index = try @best_match(method, args)
  @callers[index] = caller
  @history.add(:called(index))
  index
}

pub fn Play.best_match(self, method: Str, args: Tree) -> Int? {
  // A call goes unmatched only if no unused expectation accepts it.
  claim if result is none {
    every index in 0..@callers.size { not @is_candidate(index, method, args) }
  }

  // Otherwise it gets the most specific one, and the first if there's a tie.
  claim if result is some(best) {
    0 <= best < @callers.size
      and @is_candidate(best, method, args)
      and every other in 0..@callers.size {
        if @is_candidate(other, method, args) {
          @pins(other) < @pins(best) or (@pins(other) == @pins(best) and best <= other)
        }
      }
  }

  var best: Int? = none
  for index, expectation in @script.expectations {
    if best is some(found) and expectation.specificity <= @specificity(found) { continue }
    if @callers[index] is none and expectation.accepts(method, args) { best = index }
  }

  best
}

spec fn Play.is_candidate(self, index: Int, method: Str, args: Tree) -> Bool {
  expectation = @script.expectations[index]
  @callers[index] is none and expectation.method == method and pattern.fits(expectation.args, args)
}

spec fn Play.pins(self, index: Int) -> Int {
  expectation = @script.expectations[index]
  method = @script.methods.get(expectation.method) else return 0
  pattern.record_pins(expectation.args, method.params)
}

// A catch-all never takes a call from a narrower expectation that's still unused, wherever they are
// in the script. `example` is any call that shows the other to be narrower.
pub proof fn wider_never_wins(
  play: Play,
  narrow: Int,
  wide: Int,
  method: Str,
  args: Tree,
  example: Tree,
) {
  require 0 <= narrow < play.callers.size, 0 <= wide < play.callers.size

  spec (narrow_args, wide_args) =
    (play.script.expectations[narrow].args, play.script.expectations[wide].args)

  require play.is_candidate(narrow, method, args), pattern.narrows(narrow_args, wide_args)
  require play.script.methods.get(method) is some(declared)
    and schema.has_fields(example, declared.params, :value)
  require pattern.fits(wide_args, example), not pattern.fits(narrow_args, example)

  claim if play.best_match(method, args) returns best { best != wide }

  if play.script.expectations[wide].method == method {
    pattern.narrower_ranks_higher(
      narrow_args,
      wide_args,
      play.script.methods[method].params,
      example,
    )
  }
}

fn Play.specificity(self, index: Int) -> Int { @script.expectations[index].specificity }

spec fn adds_only(before: Set<Event>, after: Set<Event>, added: Event) -> Bool {
  after.has(added) and every event in after { before.has(event) or event == added }
}

// A cancel doesn't stop the call's own reply, so that a script can send one that comes too late.
pub fn Play.cancel(edit self, index: Int) {
  require @history.has(:called(index))
  claim adds_only(old @history, @history, :canceled(index))

  @history.add(:canceled(index))
}

pub fn Play.signal(edit self, index: Int) {
  claim adds_only(old @history, @history, :signal(index))

  @history.add(:signal(index))
}

pub fn Play.disconnect(edit self, client: Int) {
  // A disconnect never passes for a cancel or a reply, or for another client's.
  claim every event in @history {
    (old @history).has(event)
      or (event is :disconnected(index)
        and 0 <= index < @callers.size
        and @callers[index]?.client == client)
  }

  // Nor is it missed for any of the client's calls.
  claim every index, caller in @callers {
    if caller?.client == client { @history.has(:disconnected(index)) }
  }

  for index, caller in @callers {
    if caller?.client == client { @history.add(:disconnected(index)) }
  }
}

// Whether the call that used this expectation still has its id in use.
pub fn Play.is_open(self, index: Int) -> Bool {
  ending: Event = if @script.expectations[index].reply is :no_reply {
    :canceled(index)
  } else {
    :replied(index)
  }

  not @history.has(ending)
}

// Whether the reply to the call that used this expectation should be sent now.
fn Play.is_due(self, index: Int) -> Bool {
  expectation = @script.expectations[index]
  expectation.reply is not :no_reply
    and not @history.has(:replied(index))
    and not @history.has(:disconnected(index))
    and expectation.hold_until.all(condition => @history.has(condition))
}

// The first of a client's replies that's due, in the script's order.
pub fn Play.next_due(self, client: Int) -> (Int, Caller)? {
  // A reply is never offered early, a second time, after a disconnect, or to anyone but its caller.
  claim if result is some((index, caller)) {
    0 <= index < @callers.size
      and @callers[index] == caller
      and caller.client == client
      and not @history.has(:replied(index))
      and not @history.has(:disconnected(index))
      and every condition in @script.expectations[index].hold_until { @history.has(condition) }
  }

  // Nor is one kept back once its conditions are met.
  claim if result is none {
    every index, caller in @callers { caller?.client != client or not @is_owed(index) }
  }

  // It's one that the script sends, and none that's earlier in the script is passed over.
  claim if result is some((index, _)) {
    @is_owed(index)
      and every earlier in 0..index { @callers[earlier]?.client != client or not @is_owed(earlier) }
  }

  for index, entry in @callers {
    if entry is some(caller) and caller.client == client and @is_due(index) {
      return (index, caller)
    }
  }

  none
}

spec fn Play.is_owed(self, index: Int) -> Bool {
  if @history.has(:replied(index)) or @history.has(:disconnected(index)) { return false }
  if @script.expectations[index].reply is :no_reply { return false }
  every condition in @script.expectations[index].hold_until { @history.has(condition) }
}

pub spec fn Play.owes_reply_to(self, client: Int) -> Bool {
  any index, caller in @callers { caller?.client == client and @is_owed(index) }
}

pub fn Play.clients_with_replies_due(self) -> Set<Int> {
  claim every client: Int { result.has(client) == @owes_reply_to(client) }

  var clients = Set<Int>()
  for index, entry in @callers {
    if entry is some(caller) and @is_due(index) { clients.add(caller.client) }
  }

  clients
}

// Call this only after the reply has been written. It may release a reply on another connection,
// which would otherwise be able to overtake this one.
pub fn Play.record_reply(edit self, index: Int) {
  require @history.has(:called(index)), @is_due(index)
  claim adds_only(old @history, @history, :replied(index))

  @history.add(:replied(index))
}

// The names are those of the events that haven't happened, in the same order.
pub spec fn Play.are_unmet(self, named: [NamedEvent], events: [Event]) -> Bool {
  @script.names.are_names_of(named, events.filter(event => not @history.has(event)))
}

pub fn Play.still_to_happen(self, events: [Event]) -> List<NamedEvent> {
  claim @are_unmet(result, events)

  events.filter(event => not @history.has(event)).map(event => @script.names.name(event))
}
