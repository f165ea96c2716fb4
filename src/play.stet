// One run of a script: which calls have used which expectations, and which replies are due.
import json { Tree }
import ./event { Event }
import ./script { Script }

// A client chooses its own ids, so a call is known by its connection too.
pub data Caller { client: Int, id: Int }

pub type Play {
  pub readonly script: Frozen<Script>,
  // For each expectation, the call that used it up.
  pub readonly callers: List<Caller?>,
  // What has happened so far, in order.
  pub readonly history: Set<Event> = Set(),
}
  claim @callers.size == @script.expectations.size

  // Once a call has used an expectation, no other call ever gets it.
  claim every method {
    @callers.size == (old @callers).size
      and every index, caller in old @callers { caller is none or @callers[index] == caller }
  }

pub fn Play.new(take script: Script) -> Play {
  claim every caller in result.callers { caller is none }

  callers = List<Caller?>.filled(script.expectations.size, none)
  Play { script: Frozen.of(script), callers }
}

// Uses up the expectation that a call matches best, and returns its index.
pub fn Play.call(edit self, caller: Caller, method: Str, args: Tree) -> Int? {
  claim result == (old self).best_match(method, args)

  // The call uses up that expectation, and no other.
  claim every index, now in @callers {
    now == if result == index { caller } else { (old @callers)[index] }
  }

  index = try @best_match(method, args)
  @callers[index] = caller
  @history.add(:called(index))
  index
}

fn Play.best_match(self, method: Str, args: Tree) -> Int? {
  // A call goes unmatched only if no unused expectation accepts it.
  claim if result is none {
    every index in 0..@callers.size { not @is_candidate(index, method, args) }
  }

  // Otherwise it gets the most specific one, and the first if there's a tie.
  claim if result is some(best) {
    0 <= best < @callers.size
      and @is_candidate(best, method, args)
      and every other in 0..@callers.size {
        if @is_candidate(other, method, args) {
          @specificity(other) < @specificity(best)
            or (@specificity(other) == @specificity(best) and best <= other)
        }
      }
  }

  var best: Int? = none
  for index, expectation in @script.expectations {
    if best is some(found) and expectation.specificity <= @specificity(found) { continue }
    if @callers[index] is none and expectation.accepts(method, args) { best = index }
  }

  best
}

spec fn Play.is_candidate(self, index: Int, method: Str, args: Tree) -> Bool {
  @callers[index] is none and @script.expectations[index].accepts(method, args)
}

fn Play.specificity(self, index: Int) -> Int { @script.expectations[index].specificity }

// Whether the call that used this expectation still has its id in use.
pub fn Play.is_open(self, index: Int) -> Bool { not @history.has(:replied(index)) }

// Whether this expectation's reply should be sent now.
fn Play.is_due(self, index: Int) -> Bool {
  @history.has(:called(index))
    and not @history.has(:replied(index))
    and @script.expectations[index].reply is not :no_reply
}

// The first of a client's replies that's due, in the script's order.
pub fn Play.next_due(self, client: Int) -> (Int, Caller)? {
  for index, entry in @callers {
    if entry is some(caller) and caller.client == client and @is_due(index) {
      return (index, caller)
    }
  }

  none
}

pub fn Play.clients_with_replies_due(self) -> Set<Int> {
  var clients = Set<Int>()
  for index, entry in @callers {
    if entry is some(caller) and @is_due(index) { clients.add(caller.client) }
  }

  clients
}

// Call this after the reply has been written.
pub fn Play.record_reply(edit self, index: Int) {
  require @is_due(index)

  @history.add(:replied(index))
}
