// Finds calls and replies that wait on each other. Counts play no part, so an expectation's calls
// are one step, and its replies are another.
import ./event { Condition, Event }
import ./script { Expectation }

pub type Step = call(Int) | reply(Int)

pub fn Step.index(self) -> Int {
  match self {
    :call(index) | :reply(index) => index
  }
}

// The step that has to come before an event can. A signal is up to the test.
fn step_behind(event: Event) -> Step? {
  match event {
    :called(index) | :canceled(index) | :disconnected(index) => :call(index)
    :replied(index) => :reply(index)
    :signal(_) => none
  }
}

pub spec fn names_step(conditions: [Condition], step: Step) -> Bool {
  any condition in conditions { step_behind(condition.event) == step }
}

pub spec fn waits_for(expectations: [Expectation], step: Step, other: Step) -> Bool {
  match step {
    :call(index) => names_step(expectations[index].after, other)
    :reply(index) => other == :call(index) or names_step(expectations[index].hold_until, other)
  }
}

// Each of these steps waits for the next.
spec fn is_chain(expectations: [Expectation], chain: [Step]) -> Bool {
  (every step in chain { 0 <= step.index() < expectations.size })
    and every at in 1..chain.size { waits_for(expectations, chain[at - 1], chain[at]) }
}

// The last one also waits for the first. A step that waits for itself is a circle of one.
pub spec fn is_circle(expectations: [Expectation], circle: [Step]) -> Bool {
  circle.size > 0
    and is_chain(expectations, circle)
    and waits_for(expectations, circle[circle.size - 1], circle[0])
}

// Searches depth first, and gives each step a turn once all that it waits for have theirs. It
// starts from each reply, which leads to its call.
pub fn find(expectations: [Expectation]) -> List<Step>? {
  claim if result is some(circle) { is_circle(expectations, circle) }
  claim if result is none {
    every circle: List<Step> { not is_circle(expectations, circle) }
  }

  var turns = Map<Step, Int>()
  for start in 0..expectations.size {
    if turns.has(:reply(start)) { continue }
    var path: List<Step> = [:reply(start)]
    while path.last() is some(current) {
      invariant is_schedule(expectations, turns)
        and every index in 0..start { turns.has(:reply(index)) }
      invariant is_chain(expectations, path) and every step in path { not turns.has(step) }
      invariant every i in 0..path.size {
        every j in 0..i { path[i] != path[j] }
      }

      invariant if path.is_empty() { turns.has(:reply(start)) } else { path[0] == :reply(start) }

      if first_awaited(expectations, current, turns) is some(next) {
        if path.find(next) is some(at) { return copy path[at..] }
        path.push(next)
      } else {
        turns.put(current, turns.size)
        _ = path.pop()
      }
    }
  }

  prove every circle: List<Step> { not is_circle(expectations, circle) } by {
    schedule_has_no_circle(expectations, turns, circle)
  }

  none
}

// The first step that this one waits for, and that has no turn yet.
fn first_awaited(expectations: [Expectation], step: Step, turns: Map<Step, Int>) -> Step? {
  claim if result is some(next) {
    0 <= next.index() < expectations.size
      and waits_for(expectations, step, next)
      and not turns.has(next)
  } else {
    every other: Step {
      if waits_for(expectations, step, other) { turns.has(other) }
    }
  }

  expectation = expectations[step.index()]
  if step is :reply(index) and not turns.has(:call(index)) { return :call(index) }
  conditions = if step is :call(_) { expectation.after[..] } else { expectation.hold_until[..] }
  for condition in conditions {
    if step_behind(condition.event) is some(next) and not turns.has(next) {
      if not (0 <= next.index() < expectations.size) { panic("a condition's name was resolved") }
      return next
    }
  }

  none
}

// Each step that has a turn comes after all those that it waits for.
spec fn is_schedule(expectations: [Expectation], turns: Map<Step, Int>) -> Bool {
  every step, turn in turns {
    0 <= step.index() < expectations.size and turn < turns.size and every other: Step {
      if waits_for(expectations, step, other) {
        turns.get(other) is some(earlier) and earlier < turn
      }
    }
  }
}

// Turns fall along a chain, so it can never come back to where it began.
proof fn schedule_has_no_circle(
  expectations: [Expectation],
  turns: Map<Step, Int>,
  circle: [Step],
) {
  require is_schedule(expectations, turns)
  require every index in 0..expectations.size { turns.has(:reply(index)) }
  claim not is_circle(expectations, circle)

  if is_circle(expectations, circle) {
    prove every step in circle { turns.has(step) } by {
      has_a_turn(expectations, turns, step, step.index())
    }

    turns_fall(expectations, turns, circle, circle.size - 1)
  }
}

proof fn has_a_turn(expectations: [Expectation], turns: Map<Step, Int>, step: Step, index: Int) {
  require is_schedule(expectations, turns), index == step.index(), 0 <= index < expectations.size
  require every each in 0..expectations.size { turns.has(:reply(each)) }
  claim turns.has(step)

  // Its reply has a turn, and waits for its call.
  prove turns.has(:reply(index))
}

proof fn turns_fall(expectations: [Expectation], turns: Map<Step, Int>, chain: [Step], at: Int) {
  require is_schedule(expectations, turns), is_chain(expectations, chain)
  require 0 <= at < chain.size, every step in chain { turns.has(step) }
  claim turns[chain[at]] <= turns[chain[0]]

  if at > 0 { turns_fall(expectations, turns, chain, at - 1) }
}

// Names a circle's expectations in order, and the first again.
pub fn describe(expectations: [Expectation], circle: [Step]) -> Text {
  var indexes = circle.map(step => step.index())
  indexes.dedup()
  if indexes.size == 1 or indexes.last() != indexes[0] { indexes.push(indexes[0]) }

  kinds = if circle.all(step => step is :reply(_)) {
    "replies"
  } else if circle.all(step => step is :call(_)) {
    "calls"
  } else {
    "calls and replies"
  }

  "{kinds} wait in a circle: {indexes.map(index => expectations[index].name).join(" -> ")}"
}
