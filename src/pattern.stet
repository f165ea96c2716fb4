// A pattern is the part of a call's arguments that an expectation cares about. It's written like
// the arguments, but at any depth it may leave out fields, which then match anything.

part proofs/pattern

import json { Tree }
import ./name { Name }
import ./schema { Fields, Type }

const max_listed_differences = 10
const max_shown_size = 100
const max_lead_size = 40  // how much of a long value is shown ahead of where it differs

// A field that's missing from a call counts as null.
const absent = Tree.null

pub spec fn fits(pattern: Tree, value: Tree) -> Bool {
  match (pattern, value) {
    (:null, :null) => true
    (:bool(wanted), :bool(given)) => wanted == given
    (:number(wanted), :number(given)) => is_same_number(wanted, given)
    (:text(wanted), :text(given)) => wanted == given
    (:list(wanted), :list(given)) => wanted.size == given.size
      and every index, item in wanted { fits(item, given[index]) }
    (:object(wanted), :object(_)) => every index, name in wanted.names {
      fits(wanted.values[index], value.member_named(name) else :null)
    }
    else => false
  }
}

pub fn matches(pattern: Tree, value: Tree) -> Bool {
  claim result == fits(pattern, value)

  match pattern {
    :object(members) => value is :object(_) and every index, name in members.names {
      matches(members.values[index], value.get(name) else absent)
    }
    :list(patterns) => value is :list(items)
      and items.size == patterns.size
      and every index, item in items { matches(patterns[index], item) }
    :number(number) => value is :number(other) and is_same_number(number, other)
    :null | :bool(_) | :text(_) => pattern == value
  }
}

// An exact comparison is slow, and a report may make hundreds of millions.
fn is_same_number(a: json.Number, b: json.Number) -> Bool {
  if a.source == b.source { return true }
  if a.int() is some(first) and b.int() is some(second) { return first == second }
  a.compare(b) == 0
}

// How many values a well-typed pattern pins: each scalar, each null, each list's length, and that
// an optional record is there. A required record is always there, so naming it pins nothing.
spec fn pins(pattern: Tree, declared: Type) -> Int {
  match pattern {
    :list(items) => if required(declared) is :list(item_type) {
      1 + items.sum(item => pins(item, item_type))
    } else {
      0
    }
    :object(members) => if required(declared) is :record(fields) {
      presence_pins(declared) + first_pins(members.value, fields, members.names.size)
    } else {
      0
    }
    :null | :bool(_) | :number(_) | :text(_) => 1
  }
}

spec fn presence_pins(declared: Type) -> Int {
  if declared is :optional(_) { 1 } else { 0 }
}

// The pins in a record's first `count` members.
spec fn first_pins(members: json.Fields, fields: Map<Name, Type>, count: Int) -> Int {
  if not (0 < count <= members.names.size) { return 0 }
  first_pins(members, fields, count - 1)
    + pins(members.values[count - 1], field_type(fields, members.names[count - 1]))
}

// A well-typed pattern only names fields that are declared, so the default never counts.
spec fn field_type(fields: Map<Name, Type>, name: Str) -> Type { fields.get(name) else :bool }

pub spec fn record_pins(pattern: Tree, fields: Map<Name, Type>) -> Int {
  if pattern is :object(members) {
    first_pins(members.value, fields, members.names.size)
  } else {
    0
  }
}

spec fn required(declared: Type) -> Type {
  if declared is :optional(inner) { required(inner) } else { declared }
}

pub fn specificity(pattern: Tree, fields: Fields) -> Int {
  claim if schema.has_fields(pattern, fields, :pattern) { result == record_pins(pattern, fields) }

  :object(members) = pattern else panic("the pattern was checked against its type")
  var count = 0
  for index, name in members.names {
    field = fields.get(name) else panic("the pattern was checked against its type")
    count += count_pins(members.values[index], field)
  }

  count
}

fn count_pins(pattern: Tree, declared: Type) -> Int {
  claim if schema.has_type(pattern, declared, :pattern) { result == pins(pattern, declared) }

  match declared {
    :bool | :int | :number | :string => 1
    :list(item_type) => {
      :list(items) = pattern else panic("the pattern was checked against its type")
      1 + items.sum(item => count_pins(item, item_type))
    }
    :record(fields) => specificity(pattern, fields)
    :optional(_) if pattern is :null => 1
    :optional(:record(fields)) => 1 + specificity(pattern, fields)
    :optional(inner) => count_pins(pattern, inner)
  }
}

// `narrow` writes all that `wide` does, in any order, and may add fields at any depth.
pub spec fn narrows(narrow: Tree, wide: Tree) -> Bool {
  match wide {
    :list(items) => narrow is :list(others)
      and others.size == items.size
      and every index, item in items { narrows(others[index], item) }
    :object(members) => narrow is :object(_) and every index, name in members.names {
      narrow.member_named(name) is some(other) and narrows(other, members.values[index])
    }
    :null | :bool(_) | :number(_) | :text(_) => identical(narrow, wide)
  }
}

// Adding to a pattern never lowers its rank, and raises it if that rules out even one call.
pub proof fn narrower_ranks_higher(narrow: Tree, wide: Tree, fields: Map<Name, Type>, args: Tree) {
  require schema.has_fields(narrow, fields, :pattern), schema.has_fields(wide, fields, :pattern)
  require narrows(narrow, wide)
  claim record_pins(narrow, fields) >= record_pins(wide, fields)
  claim if schema.has_fields(args, fields, :value) and fits(wide, args) and not fits(narrow, args) {
    record_pins(narrow, fields) > record_pins(wide, fields)
  }

  narrowing_adds_record_pins(narrow, wide, fields, args)
}

// The value needn't be well typed.
pub fn count_differences(pattern: Tree, value: Tree) -> Int {
  claim result >= 0 and (result == 0) == fits(pattern, value)

  var count = 0
  if pattern is :object(members) and value is :object(_) {
    for index, name in members.names {
      count += count_differences(members.values[index], value.get(name) else absent)
    }
  } else if pattern is :list(patterns) and value is :list(items) {
    if items.size != patterns.size { count += 1 }
    for index, item in items.first_items(patterns.size) {
      count += count_differences(patterns[index], item)
    }
  } else if not matches(pattern, value) {
    count += 1
  }

  count
}

// `expected` and `actual` are for people, and long ones are cut down to the part that differs.
pub data Difference { path: Text, expected: Text, actual: Text }

// Lists the first few of what `count_differences` counts.
pub fn first_differences(pattern: Tree, value: Tree) -> List<Difference> {
  var found = List<Difference>()
  add_differences(edit found, "args", pattern, value)
  found
}

fn add_differences(edit found: List<Difference>, path: Str, pattern: Tree, value: Tree) {
  if found.size >= max_listed_differences or matches(pattern, value) { return }
  if pattern is :object(members) and value is :object(_) {
    for index, name in members.names {
      add_differences(
        edit found,
        "{path}.{name}",
        members.values[index],
        value.get(name) else absent,
      )
    }
  } else if pattern is :list(patterns) and value is :list(items) {
    if items.size != patterns.size { found.push(difference(path, pattern, value)) }
    for index, item in items.first_items(patterns.size) {
      add_differences(edit found, "{path}[{index}]", patterns[index], item)
    }
  } else {
    found.push(difference(path, pattern, value))
  }
}

fn difference(path: Str, pattern: Tree, value: Tree) -> Difference {
  (expected, actual) = (show(pattern), show(value))
  if max(expected.size, actual.size) <= max_shown_size {
    return Difference { path, expected, actual }
  }

  same = expected.common_prefix(actual)
  start = same.size - same.last_bytes(max_lead_size).size
  Difference { path, expected: excerpt(expected, start), actual: excerpt(actual, start) }
}

fn show(value: Tree) -> Text {
  match value {
    :object(_) => "a record"
    :list(items) => "a list of {items.size}"
    :null | :bool(_) | :number(_) | :text(_) => value.json()
  }
}

fn excerpt(text: Str, start: Int) -> Text {
  shown = text[start..].first_bytes(max_shown_size)
  before = if start > 0 { "..." } else { "" }
  after = if start + shown.size < text.size { "..." } else { "" }
  "{before}{shown}{after}"
}
