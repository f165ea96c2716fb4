// A pattern is the part of a call's arguments that an expectation cares about. It's written like
// the arguments, but at any depth it may leave out fields, which then match anything.
import json { Tree }
import ./schema { Fields, Type }

// A field that's missing from a call counts as null.
const absent = Tree.null

pub fn matches(pattern: Tree, value: Tree) -> Bool {
  match pattern {
    :object(members) => value is :object(_) and every index, name in members.names {
      matches(members.values[index], value.get(name) else absent)
    }
    :list(patterns) => value is :list(items)
      and items.size == patterns.size
      and every index, item in items { matches(patterns[index], item) }
    :number(number) => value is :number(other) and number.compare(other) == 0
    :null | :bool(_) | :text(_) => pattern == value
  }
}

// Counts what a well-typed pattern pins: each scalar, each null, each list's length, and that an
// optional record is there. A required record is always there, so naming it pins nothing. That
// keeps a pattern from outranking a narrower one.
pub fn specificity(pattern: Tree, fields: Fields) -> Int {
  :object(members) = pattern else panic("the pattern was checked against its type")
  var count = 0
  for index, name in members.names {
    field = fields.get(name) else panic("the pattern was checked against its type")
    count += count_pins(members.values[index], field)
  }

  count
}

fn count_pins(pattern: Tree, declared: Type) -> Int {
  match declared {
    :bool | :int | :number | :string => 1
    :list(item_type) => {
      :list(items) = pattern else panic("the pattern was checked against its type")
      1 + items.sum(item => count_pins(item, item_type))
    }
    :record(fields) => specificity(pattern, fields)
    :optional(_) if pattern is :null => 1
    :optional(:record(fields)) => 1 + specificity(pattern, fields)
    :optional(inner) => count_pins(pattern, inner)
  }
}
