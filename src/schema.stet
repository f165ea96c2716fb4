// The types that a script declares for its methods, and the check of a value against one.
import json { Json, Tree }
import ./name { Name }

const max_fields = 256
const max_number_size = 400  // enough to write any 64-bit float without an exponent

pub type Type = bool | int | number | string | list(Type) | record(Fields) | optional(Type)
pub Type is Json

pub type Fields = Map<Name, Type> where it.size <= max_fields

// A pattern may leave out any field of a record, and a value only those that are optional.
pub type Role = value | pattern

// `path` leads from the value that was checked to its wrong part, as in ".items[2].count".
pub data TypeError { path: Text = "", problem: Text }

pub fn TypeError.describe(self, root: Str) -> Text { "{root}{@path} {@problem}" }

pub spec fn has_type(value: Tree, expected: Type, role: Role) -> Bool {
  match expected {
    :bool => value is :bool(_)
    :int => value is :number(number) and number.int() is not none
    :number => value is :number(number) and is_comparable(number)
    :string => value is :text(_)
    :list(item_type) => value is :list(items)
      and every item in items { has_type(item, item_type, role) }
    :record(fields) => has_fields(value, fields, role)
    :optional(inner) => value is :null or has_type(value, inner, role)
  }
}

pub spec fn has_fields(value: Tree, fields: Map<Name, Type>, role: Role) -> Bool {
  :object(members) = value else return false
  are_declared = every index, name in members.names {
    fields.get(name) is some(field) and has_type(members.values[index], field, role)
  }

  are_declared and every name, field in fields {
    role is :pattern or field is :optional(_) or value.member_named(name) is not none
  }
}

pub fn check(value: Tree, expected: Type, role: Role) fails TypeError {
  claim succeeds == has_type(value, expected, role)

  match expected {
    :bool => if value is not :bool(_) { fail TypeError { problem: "must be a bool" } }
    :int => if not (value is :number(number) and number.int() is not none) {
      fail TypeError { problem: "must be an int" }
    }
    :number => if not (value is :number(number) and is_comparable(number)) {
      fail TypeError { problem: "must be a number" }
    }
    :string => if value is not :text(_) { fail TypeError { problem: "must be a string" } }
    :list(item_type) => {
      :list(items) = value else fail TypeError { problem: "must be a list" }
      for index, item in items {
        check(item, item_type, role) catch e { fail TypeError { ..e, path: "[{index}]{e.path}" } }
      }
    }
    :record(fields) => check_record(value, fields, role)
    :optional(inner) => if value is not :null { check(value, inner, role) }
  }
}

pub fn check_record(value: Tree, fields: Fields, role: Role) fails TypeError {
  claim succeeds == has_fields(value, fields, role)

  :object(members) = value else fail TypeError { problem: "must be a record" }
  for index, name in members.names {
    field = fields.get(name) else fail TypeError { path: ".{name}", problem: "isn't declared" }
    check(members.values[index], field, role) catch e {
      fail TypeError { ..e, path: ".{name}{e.path}" }
    }
  }

  if role is :pattern { return }
  for name, field in fields {
    if field is not :optional(_) and value.get(name) is none {
      fail TypeError { path: ".{name}", problem: "is missing" }
    }
  }
}

// A number with a huge exponent can't be compared with any other. One with a million digits would
// hold up every connection while it was compared with each expectation.
fn is_comparable(number: json.Number) -> Bool {
  number.source.size <= max_number_size and number.compare(number) == 0
}
