// A call that no expectation takes.
import json { Tree }
import ./schema
import ./script { Script }

pub type Reason = unknown_method | bad_arguments | no_match

pub data Surprise { reason: Reason, message: Text }

// Fails unless the method is declared and the arguments are of its types.
pub fn check_call(script: Script, method: Str, args: Tree) fails Surprise {
  declared = script.methods.get(method)
    else fail Surprise { reason: :unknown_method, message: "the method {method} isn't declared" }

  schema.check_record(args, declared.params, :value) catch e {
    fail Surprise { reason: :bad_arguments, message: e.describe("args") }
  }
}

pub fn no_match() -> Surprise {
  Surprise { reason: :no_match, message: "no unused expectation matches the call" }
}
