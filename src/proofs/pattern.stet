// The lemmas behind `narrower_ranks_higher`.
part of pattern

proof fn pins_are_a_count(pattern: Tree, declared: Type) {
  claim pins(pattern, declared) >= 0
  decreases (pattern.weight(), 1)

  if pattern is :list(items) and required(declared) is :list(item_type) {
    prove every item in items { pins(item, item_type) >= 0 } by {
      pins_are_a_count(item, item_type)
    }
  } else if pattern is :object(members) and required(declared) is :record(fields) {
    prove every index, name in members.names {
      if fields.get(name) is some(field) { pins(members.values[index], field) >= 0 }
    } by {
      pins_are_a_count(members.values[index], fields[name])
    }

    prove every count in 0..=members.names.size { first_pins(members.value, fields, count) >= 0 }
  }
}

proof fn has_required_type(tree: Tree, declared: Type, role: schema.Role) {
  require schema.has_type(tree, declared, role), tree is not :null
  claim schema.has_type(tree, required(declared), role) and required(declared) is not :optional(_)
}

spec fn member_pins(pattern: Tree, field: MapEntry<Name, Type>) -> Int {
  if pattern.member_named(field.key) is some(member) { pins(member, field.value) } else { 0 }
}

spec fn pins_if_among(names: [Text], pattern: Tree, field: MapEntry<Name, Type>) -> Int {
  if names.has(field.key) { member_pins(pattern, field) } else { 0 }
}

proof fn first_pins_by_field(pattern: Tree, fields: Map<Name, Type>, count: Int) {
  require schema.has_fields(pattern, fields, :pattern)
  claim if pattern is :object(members) and 0 <= count <= members.names.size {
    first_pins(members.value, fields, count)
      == fields.entry_list().sum(field => pins_if_among(members.names[..count], pattern, field))
  }

  decreases count

  if pattern is :object(members) and 0 < count <= members.names.size {
    first_pins_by_field(pattern, fields, count - 1)
    if fields.position(members.names[count - 1]) is some(at) {
      sum_differs_at(
        fields.entry_list(),
        at,
        field => pins_if_among(members.names[..count], pattern, field),
        field => pins_if_among(members.names[..count - 1], pattern, field),
      )
    }
  }
}

// Two patterns may have their members in different orders, so they're compared field by field.
proof fn record_pins_by_field(pattern: Tree, fields: Map<Name, Type>) {
  require schema.has_fields(pattern, fields, :pattern)
  claim record_pins(pattern, fields)
    == fields.entry_list().sum(field => member_pins(pattern, field))

  if pattern is :object(members) { first_pins_by_field(pattern, fields, members.names.size) }
}

proof fn totals_compare(more: [Int], less: [Int]) {
  require more.size == less.size, every index, each in more { each >= less[index] }
  claim more.sum() >= less.sum()
  claim every index, each in more {
    if each > less[index] { more.sum() > less.sum() }
  }

  if more.size > 0 { totals_compare(more[..more.size - 1], less[..less.size - 1]) }
}

spec fn member(tree: Tree, name: Str) -> Tree { tree.member_named(name) else :null }

proof fn no_pins_fit_anything(pattern: Tree, declared: Type, value: Tree) {
  require schema.has_type(pattern, declared, :pattern), schema.has_type(value, declared, :value)
  claim fits(pattern, value) or pins(pattern, declared) > 0
  decreases pattern.weight()

  if pattern is not :null { has_required_type(pattern, declared, :pattern) }
  if pattern is :object(members) and required(declared) is :record(fields) {
    pins_are_a_count(pattern, required(declared))
    if declared is not :optional(_) {
      record_pins_by_field(pattern, fields)
      prove every field in fields.entry_list() { member_pins(pattern, field) >= 0 }

      prove every index, name in members.names {
        fits(members.values[index], member(value, name)) or record_pins(pattern, fields) > 0
      } by {
        no_pins_fit_anything(members.values[index], fields[name], member(value, name))
        if fields.position(name) is some(at) {
          prove member_pins(pattern, fields.entry_list()[at])
            == pins(members.values[index], fields[name])
        }
      }
    }
  }
}

// `wide` takes this value, and `narrow` doesn't.
spec fn tells_apart(value: Tree, narrow: Tree, wide: Tree, declared: Type) -> Bool {
  schema.has_type(value, declared, :value) and fits(wide, value) and not fits(narrow, value)
}

spec fn item_at(tree: Tree, index: Int) -> Tree {
  if tree is :list(items) { items.get(index) else :null } else { :null }
}

proof fn narrowing_adds_pins(narrow: Tree, wide: Tree, declared: Type, value: Tree) {
  require schema.has_type(narrow, declared, :pattern), schema.has_type(wide, declared, :pattern)
  require narrows(narrow, wide)
  claim pins(narrow, declared) >= pins(wide, declared)
  claim if tells_apart(value, narrow, wide, declared) {
    pins(narrow, declared) > pins(wide, declared)
  }

  decreases (wide.weight(), 1)

  if wide is :list(_) | :object(_) {
    has_required_type(narrow, declared, :pattern)
    has_required_type(wide, declared, :pattern)
    if tells_apart(value, narrow, wide, declared) { has_required_type(value, declared, :value) }
  }

  if wide is :list(wides) and narrow is :list(narrower) and required(declared) is :list(item_type) {
    more = narrower.map(item => pins(item, item_type))
    less = wides.map(item => pins(item, item_type))
    prove every index, item in wides {
      more[index] >= less[index]
        and (more[index] > less[index]
          or not tells_apart(item_at(value, index), narrower[index], item, item_type))
    } by {
      narrowing_adds_pins(narrower[index], item, item_type, item_at(value, index))
    }

    totals_compare(more, less)
  } else if wide is :object(_) and required(declared) is :record(fields) {
    narrowing_adds_record_pins(narrow, wide, fields, value)
  }
}

proof fn narrowing_adds_record_pins(
  narrow: Tree,
  wide: Tree,
  fields: Map<Name, Type>,
  value: Tree,
) {
  require schema.has_fields(narrow, fields, :pattern), schema.has_fields(wide, fields, :pattern)
  require narrows(narrow, wide)
  claim record_pins(narrow, fields) >= record_pins(wide, fields)
  claim if schema.has_fields(value, fields, :value)
      and fits(wide, value)
      and not fits(narrow, value) {
    record_pins(narrow, fields) > record_pins(wide, fields)
  }

  decreases (wide.weight(), 0)

  more = fields.entry_list().map(field => member_pins(narrow, field))
  less = fields.entry_list().map(field => member_pins(wide, field))
  is_taken = schema.has_fields(value, fields, :value) and fits(wide, value)
  prove every at, field in fields.entry_list() {
    more[at] >= less[at]
      and if is_taken
          and narrow.member_named(field.key) is some(part)
          and not fits(part, member(value, field.key)) {
            more[at] > less[at]
          }
  } by {
    if narrow.member_named(field.key) is some(part) {
      if wide.member_named(field.key) is some(wide_part) {
        narrowing_adds_pins(part, wide_part, field.value, member(value, field.key))
      } else {
        pins_are_a_count(part, field.value)
        if is_taken {
          no_pins_fit_anything(part, field.value, member(value, field.key))
        }
      }
    }
  }

  totals_compare(more, less)

  // Those two totals are the patterns' ranks.
  record_pins_by_field(narrow, fields)
  record_pins_by_field(wide, fields)
  if is_taken and narrow is :object(members) {
    prove every index, name in members.names {
      fits(members.values[index], member(value, name)) or more.sum() > less.sum()
    }
  }
}
