// One run of a script: which calls have used which expectations.
import json { Tree }
import ./script { Script }

// A client chooses its own ids, so a call is known by its connection too.
pub data Caller { client: Int, id: Int }

pub type Play {
  pub readonly script: Frozen<Script>,
  // For each expectation, the call that used it up.
  pub readonly callers: List<Caller?>,
}
  claim @callers.size == @script.expectations.size

  // Once a call has used an expectation, no other call ever gets it.
  claim every method {
    @callers.size == (old @callers).size
      and every index, caller in old @callers { caller is none or @callers[index] == caller }
  }

pub fn Play.new(take script: Script) -> Play {
  claim every caller in result.callers { caller is none }

  callers = List<Caller?>.filled(script.expectations.size, none)
  Play { script: Frozen.of(script), callers }
}

// Uses up the expectation that a call matches best, and returns its index.
pub fn Play.call(edit self, caller: Caller, method: Str, args: Tree) -> Int? {
  claim result == (old self).best_match(method, args)

  // The call uses up that expectation, and no other.
  claim every index, now in @callers {
    now == if result == index { caller } else { (old @callers)[index] }
  }

  index = try @best_match(method, args)
  @callers[index] = caller
  index
}

fn Play.best_match(self, method: Str, args: Tree) -> Int? {
  // A call goes unmatched only if no unused expectation accepts it.
  claim if result is none {
    every index in 0..@callers.size { not @is_candidate(index, method, args) }
  }

  // Otherwise it gets the most specific one, and the first if there's a tie.
  claim if result is some(best) {
    0 <= best < @callers.size
      and @is_candidate(best, method, args)
      and every other in 0..@callers.size {
        if @is_candidate(other, method, args) {
          @specificity(other) < @specificity(best)
            or (@specificity(other) == @specificity(best) and best <= other)
        }
      }
  }

  var best: Int? = none
  for index, expectation in @script.expectations {
    if best is some(found) and expectation.specificity <= @specificity(found) { continue }
    if @callers[index] is none and expectation.accepts(method, args) { best = index }
  }

  best
}

spec fn Play.is_candidate(self, index: Int, method: Str, args: Tree) -> Bool {
  @callers[index] is none and @script.expectations[index].accepts(method, args)
}

fn Play.specificity(self, index: Int) -> Int { @script.expectations[index].specificity }
