// Finds the expectation that a surprise was most likely meant for.
import json { Tree }
import ./event { NamedCondition }
import ./pattern { Difference }
import ./play { Play }
import ./surprise { Early }

// Method names that are more edits apart than this are all equally unrelated.
const max_typos = 3

pub data Closest {
  name: Text,
  method: Text,
  used: Bool,  // whether other calls used it up
  difference_count: Int,
  differences: List<Difference>,
  waiting_for: List<NamedCondition>? = none,  // only for a call that was too early
}

// Returns none if the script has no expectations.
pub fn find(play: Play, method: Str, args: Tree) -> Closest? {
  claim (result is none) == play.script.expectations.is_empty()

  distances =
    List.filled_by(play.script.expectations.size, index => distance(play, index, method, args))
  describe(play, try distances.find_min_by(each => each), args)
}

pub fn of_early_call(play: Play, early: Early, args: Tree) -> Closest {
  Closest { ..describe(play, early.index, args), waiting_for: early.waiting_for }
}

fn describe(play: Play, index: Int, args: Tree) -> Closest {
  expectation = play.script.expectations[index]
  Closest {
    name: expectation.name,
    method: expectation.method,
    used: play.is_used_up(index),
    difference_count: pattern.count_differences(expectation.args, args),
    differences: pattern.first_differences(expectation.args, args),
  }
}

// The method counts most, and then the arguments. In a tie, one that could still take a call is
// likelier to have been meant, and so is one that agrees on more.
fn distance(play: Play, index: Int, method: Str, args: Tree) -> (Int, Int, Bool, Int) {
  expectation = play.script.expectations[index]
  (
    edits(method, expectation.method, max_typos + 1),
    pattern.count_differences(expectation.args, args),
    play.is_used_up(index),
    -expectation.specificity,
  )
}

// How many characters have to be inserted, removed or replaced to turn `a` into `b`, or `limit` if
// that's less. The work triples with each step of the limit.
fn edits(a: Str, b: Str, limit: Size) -> Int {
  decreases limit
  claim terminates

  if limit == 0 { return 0 }

  same = a.common_prefix(b).size
  (a_rest, b_rest) = (a[same..], b[same..])
  if a_rest.is_empty() or b_rest.is_empty() {
    return min(a_rest.char_count() + b_rest.char_count(), limit)
  }

  // allow(deep-input): it goes no deeper than `limit`.
  inserted = edits(a_rest, without_first_char(b_rest), limit - 1)
  removed = edits(without_first_char(a_rest), b_rest, limit - 1)
  replaced = edits(without_first_char(a_rest), without_first_char(b_rest), limit - 1)
  1 + min(min(inserted, removed), replaced)
}

fn without_first_char(text: Str) -> Str {
  (_, size) = text.bytes.decode_char(0) else panic("the text isn't empty")
  text[size..]
}
