// A call that no expectation takes.
import json { Tree }
import ./schema
import ./script { Script }

pub type Reason = unknown_method | bad_arguments | no_match

pub data Surprise { reason: Reason, message: Text }

pub fn type_error(script: Script, method: Str, args: Tree) -> Surprise? {
  // There's none just if the method is declared and the arguments are of its types.
  claim result?.reason
    == if script.methods.get(method) is some(found) {
      if schema.has_fields(args, found.params, :value) { none } else { some(Reason.bad_arguments) }
    } else {
      some(Reason.unknown_method)
    }

  declared = script.methods.get(method)
    else return Surprise { reason: :unknown_method, message: "the method {method} isn't declared" }

  schema.check_record(args, declared.params, :value) catch e {
    return Surprise { reason: :bad_arguments, message: e.describe("args") }
  }

  none
}

pub fn no_match() -> Surprise {
  Surprise { reason: :no_match, message: "no unused expectation matches the call" }
}
