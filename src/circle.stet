// Finds replies that wait on each other. Only a wait for another reply can be part of a circle,
// since the other events are up to the client and the test.
import ./event { Condition }
import ./script { Expectation }

// Each of these expectations waits for the reply of the next.
spec fn is_chain(expectations: [Expectation], chain: [Int]) -> Bool {
  (every index in chain { 0 <= index < expectations.size })
    and every at in 1..chain.size { waits_for(expectations[chain[at - 1]], chain[at]) }
}

// The last one also waits for the first. A reply that waits for itself is a circle of one.
pub spec fn is_circle(expectations: [Expectation], circle: [Int]) -> Bool {
  circle.size > 0
    and is_chain(expectations, circle)
    and waits_for(expectations[circle[circle.size - 1]], circle[0])
}

pub spec fn waits_for(expectation: Expectation, other: Int) -> Bool {
  any condition in expectation.hold_until { condition.event == :replied(other) }
}

// Searches depth first, and gives each reply a turn once all that it waits for have theirs.
pub fn find(expectations: [Expectation]) -> List<Int>? {
  claim if result is some(circle) { is_circle(expectations, circle) }
  claim if result is none {
    every circle: List<Int> { not is_circle(expectations, circle) }
  }

  var turns = List.filled(expectations.size, 0), last_turn = 0  // Turns count from 1.
  for start in 0..expectations.size {
    if turns[start] > 0 { continue }
    var path: List<Int> = [start]
    while path.last() is some(current) {
      invariant is_schedule(expectations, turns) and every turn in turns { 0 <= turn <= last_turn }
      invariant last_turn >= 0 and every index in 0..start { turns[index] > 0 }
      invariant is_chain(expectations, path) and every index in path { turns[index] == 0 }
      invariant if path.is_empty() { turns[start] > 0 } else { path[0] == start }

      if first_without_turn(expectations[current].hold_until, turns) is some(next) {
        if path.find(next) is some(at) { return copy path[at..] }
        path.push(next)
      } else {
        last_turn += 1
        turns[current] = last_turn
        _ = path.pop()
      }
    }
  }

  prove every circle: List<Int> { not is_circle(expectations, circle) } by {
    schedule_has_no_circle(expectations, turns, circle)
  }

  none
}

fn first_without_turn(conditions: [Condition], turns: [Int]) -> Int? {
  for condition in conditions {
    if condition.event is :replied(other) and turns[other] == 0 { return other }
  }

  none
}

// Each reply that has a turn comes after all those that it waits for.
spec fn is_schedule(expectations: [Expectation], turns: [Int]) -> Bool {
  turns.size == expectations.size and every index, expectation in expectations {
    every condition in expectation.hold_until {
      if turns[index] > 0 and condition.event is :replied(other) {
        0 <= other < turns.size and 0 < turns[other] < turns[index]
      }
    }
  }
}

// Turns fall along a chain, so it can never come back to where it began.
proof fn schedule_has_no_circle(expectations: [Expectation], turns: [Int], circle: [Int]) {
  require is_schedule(expectations, turns), every turn in turns { turn > 0 }
  claim not is_circle(expectations, circle)
}
