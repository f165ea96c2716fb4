// A call that no expectation takes.
import json { Tree }
import ./event { NamedCondition }
import ./play { Play }
import ./schema
import ./script { Script }

pub type Reason = unknown_method | bad_arguments | no_match | too_early

// The expectation that a call would have got but for its `after`, and what wasn't met then.
pub data Early { index: Int, waiting_for: List<NamedCondition> }

pub data Surprise { reason: Reason, message: Text, early: Early? = none }

pub fn type_error(script: Script, method: Str, args: Tree) -> Surprise? {
  // There's none just if the method is declared and the arguments are of its types.
  claim result?.reason
    == if script.methods.get(method) is some(found) {
      if schema.has_fields(args, found.params, :value) { none } else { some(Reason.bad_arguments) }
    } else {
      some(Reason.unknown_method)
    }

  declared = script.methods.get(method)
    else return Surprise { reason: :unknown_method, message: "the method {method} isn't declared" }

  schema.check_record(args, declared.params, :value) catch e {
    return Surprise { reason: :bad_arguments, message: e.describe("args") }
  }

  none
}

// Explains a well-typed call that no expectation can take now.
pub fn unmatched(play: Play, method: Str, args: Tree) -> Surprise {
  claim is_unmatched(result, play, method, args)

  index = play.best_match(method, args, :early)
    else return Surprise { reason: :no_match, message: "no unused expectation matches the call" }

  expectation = play.script.expectations[index]
  Surprise {
    reason: :too_early,
    message: "the expectation {expectation.name} can't take the call yet",
    early: Early { index, waiting_for: play.still_to_happen(expectation.after) },
  }
}

pub spec fn is_unmatched(surprise: Surprise, play: Play, method: Str, args: Tree) -> Bool {
  if surprise.early is some(Early { index, waiting_for }) {
    surprise.reason is :too_early
      and play.is_best(index, method, args, :early)
      and play.are_unmet(waiting_for, play.script.expectations[index].after)
  } else {
    surprise.reason is :no_match and play.has_no_match(method, args, :early)
  }
}
