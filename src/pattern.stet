// A pattern is the part of a call's arguments that an expectation cares about. It's written like
// the arguments, but at any depth it may leave out fields, which then match anything.
import json { Tree }
import ./schema { Fields, Type }

const max_listed_differences = 10
const max_shown_size = 100

// A field that's missing from a call counts as null.
const absent = Tree.null

pub fn matches(pattern: Tree, value: Tree) -> Bool {
  match pattern {
    :object(members) => value is :object(_) and every index, name in members.names {
      matches(members.values[index], value.get(name) else absent)
    }
    :list(patterns) => value is :list(items)
      and items.size == patterns.size
      and every index, item in items { matches(patterns[index], item) }
    :number(number) => value is :number(other) and is_same_number(number, other)
    :null | :bool(_) | :text(_) => pattern == value
  }
}

// An exact comparison is slow, and a report may make hundreds of millions.
fn is_same_number(a: json.Number, b: json.Number) -> Bool {
  if a.source == b.source { return true }
  if a.int() is some(first) and b.int() is some(second) { return first == second }
  a.compare(b) == 0
}

// Counts what a well-typed pattern pins: each scalar, each null, each list's length, and that an
// optional record is there. A required record is always there, so naming it pins nothing. That
// keeps a pattern from outranking a narrower one.
pub fn specificity(pattern: Tree, fields: Fields) -> Int {
  :object(members) = pattern else panic("the pattern was checked against its type")
  var count = 0
  for index, name in members.names {
    field = fields.get(name) else panic("the pattern was checked against its type")
    count += count_pins(members.values[index], field)
  }

  count
}

fn count_pins(pattern: Tree, declared: Type) -> Int {
  match declared {
    :bool | :int | :number | :string => 1
    :list(item_type) => {
      :list(items) = pattern else panic("the pattern was checked against its type")
      1 + items.sum(item => count_pins(item, item_type))
    }
    :record(fields) => specificity(pattern, fields)
    :optional(_) if pattern is :null => 1
    :optional(:record(fields)) => 1 + specificity(pattern, fields)
    :optional(inner) => count_pins(pattern, inner)
  }
}

// Returns 0 exactly when the pattern matches. The value needn't be well typed.
pub fn count_differences(pattern: Tree, value: Tree) -> Int {
  var count = 0
  if pattern is :object(members) and value is :object(_) {
    for index, name in members.names {
      count += count_differences(members.values[index], value.get(name) else absent)
    }
  } else if pattern is :list(patterns) and value is :list(items) {
    if items.size != patterns.size { count += 1 }
    for index, item in items.first_items(patterns.size) {
      count += count_differences(patterns[index], item)
    }
  } else if not matches(pattern, value) {
    count += 1
  }

  count
}

// `expected` and `actual` are for people, and may be cut short.
pub data Difference { path: Text, expected: Text, actual: Text }

// Lists the first few of what `count_differences` counts.
pub fn first_differences(pattern: Tree, value: Tree) -> List<Difference> {
  var found = List<Difference>()
  add_differences(edit found, "args", pattern, value)
  found
}

fn add_differences(edit found: List<Difference>, path: Str, pattern: Tree, value: Tree) {
  if found.size >= max_listed_differences or matches(pattern, value) { return }
  if pattern is :object(members) and value is :object(_) {
    for index, name in members.names {
      add_differences(
        edit found,
        "{path}.{name}",
        members.values[index],
        value.get(name) else absent,
      )
    }
  } else if pattern is :list(patterns) and value is :list(items) {
    if items.size != patterns.size { found.push(difference(path, pattern, value)) }
    for index, item in items.first_items(patterns.size) {
      add_differences(edit found, "{path}[{index}]", patterns[index], item)
    }
  } else {
    found.push(difference(path, pattern, value))
  }
}

fn difference(path: Str, pattern: Tree, value: Tree) -> Difference {
  Difference { path, expected: show(pattern), actual: show(value) }
}

fn show(value: Tree) -> Text {
  match value {
    :object(_) => "a record"
    :list(items) => "a list of {items.size}"
    :null | :bool(_) | :number(_) | :text(_) => {
      text = value.json()
      if text.size <= max_shown_size { text } else { "{text.first_bytes(max_shown_size)}..." }
    }
  }
}
