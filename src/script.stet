// A test's script: how it's written, and the checks that it has to pass to be loaded.
import json { Json, Tree }
import ./circle { Step }
import ./event { Condition, NameOrCountError, NamedCondition, Names }
import ./name { Name }
import ./pattern
import ./refusal { Refusal }
import ./schema { Fields, Type }
import ./soundness

const max_expectations = 1000
const max_signals = 1000
pub const max_calls = 100_000

pub data Method { params: Fields, result: Type }

pub data CallError { code: Name, message: Text = "" }

pub type Reply = result(Tree) | error(CallError) | hang_up | no_reply
pub Reply is Json { no_reply as "none" }

// How many calls an expectation takes. Without `max` there's no upper bound.
pub data Times { min: Int, max: Int? = none }
pub Times is Json { null_is_none = false }

const once = Times { min: 1, max: 1 }

fn Times.highest_count(self) -> Int { min(@max else max_calls, max_calls) }

// A script as its test wrote it, which hasn't been checked yet.
pub data Source {
  methods: Map<Name, Method>,
  expectations: List<ExpectationSource> where it.size <= max_expectations,
  signals: List<Name> where it.size <= max_signals = [],
}

pub Source is Json

pub data ExpectationSource {
  name: Name,
  method: Name,
  args: Tree? = none,
  reply: Reply,
  hold_until: List<NamedCondition> = [],
  times: Times? = none,
  after: List<NamedCondition> = [],
}

pub ExpectationSource is Json { null_is_none = false }

pub data Expectation {
  name: Name,
  method: Name,
  args: Tree,  // a pattern, which the arguments of a call have to match
  specificity: Int,
  reply: Reply,
  hold_until: List<Condition>,  // All of these have to be met before the reply leaves.
  after: List<Condition>,       // All of these have to be met before it takes a call.
  times: Times,
  is_counted: Bool,  // whether the script gave its `times`, so that the report has its counts
}

pub fn Expectation.accepts(self, method: Str, args: Tree) -> Bool {
  @method == method and pattern.matches(@args, args)
}

// The rest of the program refers to an expectation by its index.
pub type Script {
  pub readonly methods: Map<Name, Method>,
  pub readonly expectations: List<Expectation>,
  pub readonly names: Names,
  pub readonly conditions: Set<Condition>,  // all those that it names
}
  claim every condition: Condition {
    @conditions.has(condition) == any expectation in @expectations {
      expectation.hold_until.has(condition) or expectation.after.has(condition)
    }
  }

  claim every condition in @conditions { condition.count >= 1 }

  // No loaded script has calls or replies that wait on each other in a circle.
  claim every steps: List<Step> { not circle.is_circle(@expectations, steps) }

  // Every expectation can take a call.
  claim every expectation in @expectations { expectation.times.max is not some(most) or most >= 1 }

  // An expectation's rank is the number of values that its pattern pins.
  claim every expectation in @expectations { is_ranked(expectation, @methods) }

spec fn is_ranked(expectation: Expectation, methods: Map<Name, Method>) -> Bool {
  methods.get(expectation.method) is some(method)
    and schema.has_fields(expectation.args, method.params, :pattern)
    and expectation.specificity == pattern.record_pins(expectation.args, method.params)
}

spec fn are_names_of(names: Names, source: Source) -> Bool {
  event.has_keys(names.expectations, source.expectations.map(each => each.name))
    and event.has_keys(names.signals, source.signals)
}

pub fn load(source: Source) -> Script fails Refusal {
  // The loaded script is the one that the test wrote.
  claim if succeeds {
    identical(result.methods, source.methods)
      and are_names_of(result.names, source)
      and result.expectations.size == source.expectations.size
      and every index, written in source.expectations {
        soundness.is_loaded_from(result.expectations[index], written, source)
      }
  }

  // A sound script is accepted, and no other. One that's refused for a circle has one.
  claim if not soundness.is_well_formed(source) {
    fails Refusal { code: :bad_script, .. }
  } else if any steps: List<Step> { soundness.is_written_circle(source, steps) } {
    fails Refusal { code: :circle, .. }
  } else {
    succeeds
  }

  names = Names.new(source.expectations.map(each => each.name), source.signals) catch e {
    fail Refusal { code: :bad_script, message: e.problem }
  }

  expectations = source.expectations.map(each => load_expectation(each, source, names))
  prove every steps: List<Step> {
    circle.is_circle(expectations, steps) == soundness.is_written_circle(source, steps)
  } by {
    has_the_written_circles(expectations, source, steps)
  }

  if circle.find(expectations) is some(steps) {
    fail Refusal { code: :circle, message: circle.describe(expectations, steps) }
  }

  conditions =
    Set.of(expectations.flat_map(expectation => expectation.hold_until + expectation.after))
  Script { methods: source.methods, expectations, names, conditions }
}

// Reads a condition of a test's `wait`.
pub fn Script.resolve(self, named: NamedCondition) -> Condition fails NameOrCountError {
  claim if succeeds { @names.is_name_of(named, result) }

  // Its count is one that the expectation could reach.
  claim if succeeds {
    1 <= result.count <= 100_000
      and if result.event.expectation() is some(index)
          and @expectations[index].times.max is some(most) {
            result.count <= most
          }
  }

  condition = @names.resolve(named)
  check_count(named.count, condition.event.expectation().map(index => @expectations[index].times))
  condition
}

// A signal has no `times`.
fn check_count(count: Int, times: Times?) fails NameOrCountError {
  highest = (times else once).highest_count()
  if not (1 <= count <= highest) {
    fail NameOrCountError { problem: "the count {count} must be from 1 to {highest}" }
  }
}

proof fn has_the_written_circles(expectations: [Expectation], source: Source, steps: [Step]) {
  require expectations.size == source.expectations.size
  require event.are_distinct(source.expectations.map(each => each.name))
  require every index, written in source.expectations {
    soundness.has_same_conditions(source, written.hold_until, expectations[index].hold_until)
      and soundness.has_same_conditions(source, written.after, expectations[index].after)
  }

  claim circle.is_circle(expectations, steps) == soundness.is_written_circle(source, steps)

  prove every step: Step {
    every other: Step {
      if 0 <= step.index() < expectations.size and 0 <= other.index() < expectations.size {
        circle.waits_for(expectations, step, other)
          == soundness.is_written_wait(source, step, other)
      }
    }
  }
}

fn load_expectation(written: ExpectationSource, source: Source, names: Names) -> Expectation {
  proved require are_names_of(names, source)
  claim if soundness.is_sound(written, source) {
    succeeds
      and soundness.is_loaded_from(result, written, source)
      and is_ranked(result, source.methods)
      and every condition in result.hold_until + result.after { condition.count >= 1 }
  } else {
    fails Refusal { code: :bad_script, .. }
  }

  method = source.methods.get(written.method)
    else fail invalid(written, "the method {written.method} isn't declared")

  args = written.args else json.from_members([])
  schema.check_record(args, method.params, :pattern) catch e {
    fail invalid(written, e.describe("args"))
  }

  if written.reply is :result(value) {
    schema.check(value, method.result, :value) catch e {
      fail invalid(written, e.describe("result"))
    }
  }

  if written.reply is :no_reply and not written.hold_until.is_empty() {
    fail invalid(written, "there's no reply to hold")
  }

  times = written.times else once
  most = times.max else max_calls
  if not (0 <= times.min <= most and 1 <= most <= max_calls) {
    fail invalid(written, "times must have 0 <= min <= max and 1 <= max <= {max_calls}")
  }

  Expectation {
    name: written.name,
    method: written.method,
    args,
    specificity: pattern.specificity(args, method.params),
    reply: written.reply,
    hold_until: load_conditions(written.hold_until, written, source, names),
    after: load_conditions(written.after, written, source, names),
    times,
    is_counted: written.times is not none,
  }
}

// `owner` is the expectation that has them, which a refusal names.
fn load_conditions(
  named_conditions: [NamedCondition],
  owner: ExpectationSource,
  source: Source,
  names: Names,
) -> List<Condition> {
  proved require are_names_of(names, source)
  claim if soundness.can_all_be_met(named_conditions, source) {
    succeeds and soundness.has_same_conditions(source, named_conditions, result)
  } else {
    fails Refusal { code: :bad_script, .. }
  }

  var conditions = Set<Condition>()
  for at, named in named_conditions {
    invariant soundness.has_same_conditions(source, named_conditions[..at], conditions.keys())

    condition = names.resolve(named) catch e { fail invalid(owner, e.problem) }
    prove soundness.means(source, named, condition)
    times = condition.event.expectation().map(other => source.expectations[other].times else once)
    check_count(named.count, times) catch e { fail invalid(owner, e.problem) }
    if condition.event is :replied(other) and source.expectations[other].reply is :no_reply {
      fail invalid(owner, "it waits for {source.expectations[other].name}, which has no reply")
    }

    conditions.add(condition)
  }

  conditions.keys()
}

fn invalid(written: ExpectationSource, problem: Str) -> Refusal {
  Refusal { code: :bad_script, message: "expectation {written.name}: {problem}" }
}
