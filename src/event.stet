// The things that happen in a run, which a reply can be held for. None is ever undone, so a
// condition that's met stays met.
import json { Json }
import ./name { Name }

// A signal is known by its index in the script, and the rest by their expectation's.
pub type Event = called(Int) | replied(Int) | canceled(Int) | disconnected(Int) | signal(Int)

// An event as it's written on the wire, such as {"canceled":"search"}.
pub type NamedEvent =
  | called(Name)
  | replied(Name)
  | canceled(Name)
  | disconnected(Name)
  | signal(Name)

pub NamedEvent is Json

// The names that a script gives to its expectations and its signals.
pub type Names { pub readonly expectations: Map<Text, Int>, pub readonly signals: Map<Text, Int> }
  claim is_numbered(@expectations) and is_numbered(@signals)

spec fn is_numbered(indexes: Map<Text, Int>) -> Bool {
  every at, name in indexes.keys() { indexes.get(name) == at }
}

pub spec fn has_keys(indexes: Map<Text, Int>, names: [Name]) -> Bool {
  indexes.size == names.size and every at, name in names { indexes.keys()[at] == name }
}

pub spec fn are_distinct(names: [Name]) -> Bool {
  every i in 0..names.size {
    every j in 0..i { names[i] != names[j] }
  }
}

pub data NameError { problem: Text }

pub fn Names.new(expectations: [Name], signals: [Name]) -> Names fails NameError {
  claim succeeds == (are_distinct(expectations) and are_distinct(signals))
  claim if succeeds {
    has_keys(result.expectations, expectations) and has_keys(result.signals, signals)
  }

  Names { expectations: number(expectations), signals: number(signals) }
}

fn number(names: [Name]) -> Map<Text, Int> {
  claim succeeds == are_distinct(names)
  claim if succeeds { has_keys(result, names) and is_numbered(result) }

  var indexes = Map<Text, Int>()
  for index, name in names {
    invariant has_keys(indexes, names[..index])
      and is_numbered(indexes)
      and are_distinct(names[..index])

    if indexes.has(name) { fail NameError { problem: "the name {name} is used twice" } }
    indexes[name] = index
  }

  indexes
}

pub spec fn Names.is_name_of(self, named: NamedEvent, event: Event) -> Bool {
  match (named, event) {
    (:called(name), :called(index))
      | (:replied(name), :replied(index))
      | (:canceled(name), :canceled(index))
      | (:disconnected(name), :disconnected(index)) => @expectations.get(name) == index
    (:signal(name), :signal(index)) => @signals.get(name) == index
    else => false
  }
}

pub spec fn Names.are_names_of(self, named: [NamedEvent], events: [Event]) -> Bool {
  named.size == events.size and every at, event in events { @is_name_of(named[at], event) }
}

pub fn Names.resolve(self, event: NamedEvent) -> Event fails NameError {
  claim if succeeds { @is_name_of(event, result) }

  match event {
    :called(name) => :called(@expectation(name))
    :replied(name) => :replied(@expectation(name))
    :canceled(name) => :canceled(@expectation(name))
    :disconnected(name) => :disconnected(@expectation(name))
    :signal(name) => :signal(@signal(name))
  }
}

fn Names.expectation(self, name: Str) -> Int {
  @expectations.get(name) else fail NameError { problem: "no expectation is named {name}" }
}

pub fn Names.signal(self, name: Str) -> Int fails NameError {
  @signals.get(name) else fail NameError { problem: "no signal is named {name}" }
}

pub fn Names.name(self, event: Event) -> NamedEvent {
  claim @is_name_of(result, event)

  match event {
    :called(index) => :called(@expectations.key_at(index))
    :replied(index) => :replied(@expectations.key_at(index))
    :canceled(index) => :canceled(@expectations.key_at(index))
    :disconnected(index) => :disconnected(@expectations.key_at(index))
    :signal(index) => :signal(@signals.key_at(index))
  }
}
