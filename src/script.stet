// A test's script: how it's written, and the checks that it has to pass to be loaded.
import json { Json, Tree }
import ./name { Name }
import ./pattern
import ./refusal { Refusal }
import ./schema { Fields, Type }

const max_expectations = 1000

pub data Method { params: Fields, result: Type }

pub data CallError { code: Name, message: Text = "" }

pub type Reply = result(Tree) | error(CallError) | no_reply
pub Reply is Json { no_reply as "none" }

// A script as its test wrote it, which hasn't been checked yet.
pub data Source {
  methods: Map<Name, Method>,
  expectations: List<ExpectationSource> where it.size <= max_expectations,
}

pub Source is Json

pub data ExpectationSource { name: Name, method: Name, args: Tree? = none, reply: Reply }

// `args` is a pattern, which the arguments of a call have to match.
pub data Expectation { name: Name, method: Name, args: Tree, specificity: Int, reply: Reply }

pub fn Expectation.accepts(self, method: Str, args: Tree) -> Bool {
  @method == method and pattern.matches(@args, args)
}

// The rest of the program refers to an expectation by its index.
pub type Script {
  pub readonly methods: Map<Name, Method>,
  pub readonly expectations: List<Expectation>,
}

pub fn load(source: Source) -> Script fails Refusal {
  var names = Set<Text>()
  for expectation in source.expectations {
    if not names.add(expectation.name) { fail invalid(expectation, "the name is used twice") }
  }

  expectations = source.expectations.map(each => load_expectation(each, source.methods))
  Script { methods: source.methods, expectations }
}

fn load_expectation(source: ExpectationSource, methods: Map<Name, Method>) -> Expectation {
  method = methods.get(source.method)
    else fail invalid(source, "the method {source.method} isn't declared")

  args = source.args else json.from_members([])
  schema.check_record(args, method.params, :pattern) catch e {
    fail invalid(source, e.describe("args"))
  }

  if source.reply is :result(value) {
    schema.check(value, method.result, :value) catch e {
      fail invalid(source, e.describe("result"))
    }
  }

  Expectation {
    name: source.name,
    method: source.method,
    args,
    specificity: pattern.specificity(args, method.params),
    reply: source.reply,
  }
}

fn invalid(source: ExpectationSource, problem: Str) -> Refusal {
  Refusal { code: :bad_script, message: "expectation {source.name}: {problem}" }
}
