// The things that happen in a run, which a reply can be held for. None is ever undone, so a
// condition that's met stays met.
import json { Json }
import ./name { Name }

// A signal is known by its index in the script, and the rest by their expectation's.
pub type Event = called(Int) | replied(Int) | canceled(Int) | disconnected(Int) | signal(Int)

pub fn Event.expectation(self) -> Int? {
  match self {
    :called(index) | :replied(index) | :canceled(index) | :disconnected(index) => index
    :signal(_) => none
  }
}

// It's met once the event has happened to this many calls.
pub data Condition { event: Event, count: Int = 1 }

pub type NamedEvent =
  | called(Name)
  | replied(Name)
  | canceled(Name)
  | disconnected(Name)
  | signal(Name)

// A condition as it's written on the wire, such as {"canceled":"search","count":2}.
pub data NamedCondition { event: NamedEvent, count: Int = 1 }

pub data ConditionMembers {
  called: Name? = none,
  replied: Name? = none,
  canceled: Name? = none,
  disconnected: Name? = none,
  signal: Name? = none,
  count: Int? = none,
}

pub ConditionMembers is Json { null_is_none = false }

pub NamedCondition is StandIn {
  As = ConditionMembers
  rejection = "must have one of called, replied, canceled and disconnected, or just a signal"

  fn stand_in(self) -> ConditionMembers {
    count: Int? = if @count == 1 { none } else { @count }
    match @event {
      :called(name) => ConditionMembers { called: name, count }
      :replied(name) => ConditionMembers { replied: name, count }
      :canceled(name) => ConditionMembers { canceled: name, count }
      :disconnected(name) => ConditionMembers { disconnected: name, count }
      :signal(name) => ConditionMembers { signal: name, count }
    }
  }

  fn from_stand_in(take members: ConditionMembers) -> NamedCondition? {
    if members.signal is not none and members.count is not none { return none }
    events: List<NamedEvent?> = [
      members.called.map(name => NamedEvent.called(name)),
      members.replied.map(name => NamedEvent.replied(name)),
      members.canceled.map(name => NamedEvent.canceled(name)),
      members.disconnected.map(name => NamedEvent.disconnected(name)),
      members.signal.map(name => NamedEvent.signal(name)),
    ]
    [event] = events.filter_map(each => each) else return none
    NamedCondition { event, count: members.count else 1 }
  }
}

// The names that a script gives to its expectations and its signals.
pub type Names { pub readonly expectations: Map<Text, Int>, pub readonly signals: Map<Text, Int> }
  claim is_numbered(@expectations) and is_numbered(@signals)

spec fn is_numbered(indexes: Map<Text, Int>) -> Bool {
  every at, name in indexes.keys() { indexes.get(name) == at }
}

pub spec fn has_keys(indexes: Map<Text, Int>, names: [Name]) -> Bool {
  indexes.size == names.size and every at, name in names { indexes.keys()[at] == name }
}

pub spec fn are_distinct(names: [Name]) -> Bool {
  every i in 0..names.size {
    every j in 0..i { names[i] != names[j] }
  }
}

// A name or a count that the script has no place for.
pub data NameOrCountError { problem: Text }

pub fn Names.new(expectations: [Name], signals: [Name]) -> Names fails NameOrCountError {
  claim succeeds == (are_distinct(expectations) and are_distinct(signals))
  claim if succeeds {
    has_keys(result.expectations, expectations) and has_keys(result.signals, signals)
  }

  Names { expectations: number(expectations), signals: number(signals) }
}

fn number(names: [Name]) -> Map<Text, Int> {
  claim succeeds == are_distinct(names)
  claim if succeeds { has_keys(result, names) and is_numbered(result) }

  var indexes = Map<Text, Int>()
  for index, name in names {
    invariant has_keys(indexes, names[..index])
      and is_numbered(indexes)
      and are_distinct(names[..index])

    if indexes.has(name) {
      fail NameOrCountError { problem: "the name {name} is used twice" }
    }

    indexes[name] = index
  }

  indexes
}

pub spec fn Names.is_name_of(self, named: NamedCondition, condition: Condition) -> Bool {
  named.count == condition.count and match (named.event, condition.event) {
    (:called(name), :called(index))
      | (:replied(name), :replied(index))
      | (:canceled(name), :canceled(index))
      | (:disconnected(name), :disconnected(index)) => @expectations.get(name) == index
    (:signal(name), :signal(index)) => @signals.get(name) == index
    else => false
  }
}

pub spec fn Names.are_names_of(self, named: [NamedCondition], conditions: [Condition]) -> Bool {
  named.size == conditions.size
    and every at, condition in conditions { @is_name_of(named[at], condition) }
}

pub fn Names.resolve(self, named: NamedCondition) -> Condition fails NameOrCountError {
  claim if succeeds { @is_name_of(named, result) }

  event: Event = match named.event {
    :called(name) => :called(@expectation(name))
    :replied(name) => :replied(@expectation(name))
    :canceled(name) => :canceled(@expectation(name))
    :disconnected(name) => :disconnected(@expectation(name))
    :signal(name) => :signal(@signal(name))
  }

  Condition { event, count: named.count }
}

fn Names.expectation(self, name: Str) -> Int {
  @expectations.get(name) else fail NameOrCountError { problem: "no expectation is named {name}" }
}

pub fn Names.signal(self, name: Str) -> Int fails NameOrCountError {
  @signals.get(name) else fail NameOrCountError { problem: "no signal is named {name}" }
}

pub fn Names.name(self, condition: Condition) -> NamedCondition {
  claim @is_name_of(result, condition)

  event: NamedEvent = match condition.event {
    :called(index) => :called(@expectations.key_at(index))
    :replied(index) => :replied(@expectations.key_at(index))
    :canceled(index) => :canceled(@expectations.key_at(index))
    :disconnected(index) => :disconnected(@expectations.key_at(index))
    :signal(index) => :signal(@signals.key_at(index))
  }

  NamedCondition { event, count: condition.count }
}
