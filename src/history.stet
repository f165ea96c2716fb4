// How often each event has happened in a run. Every change to a session copies this, so it keeps
// nothing for each call.
import ./event { Condition, Event }

// How many of an expectation's calls each thing has happened to.
data Tally { called: Size = 0, replied: Size = 0, canceled: Size = 0, disconnected: Size = 0 }

pub type History {
  tallies: List<Tally>,
  signals: List<Size>,
  pub readonly call_count: Size = 0,
  // The first of each event and each higher count that the script names, in order.
  pub readonly timeline: Frozen<List<Condition>> = Frozen.of(List<Condition>()),
}
  claim @call_count == @tallies.sum(tally => tally.called)

pub fn History.new(expectation_count: Size, signal_count: Size) -> History {
  claim result.timeline.is_empty() and result.call_count == 0
  claim every event: Event { result.count(event) == 0 }

  History {
    tallies: List.filled(expectation_count, Tally {}),
    signals: List<Size>.filled(signal_count, 0),
  }
}

// An event that the script doesn't have has never happened.
pub fn History.count(self, event: Event) -> Size {
  match event {
    :called(index) => @tallies.get(index)?.called else 0
    :replied(index) => @tallies.get(index)?.replied else 0
    :canceled(index) => @tallies.get(index)?.canceled else 0
    :disconnected(index) => @tallies.get(index)?.disconnected else 0
    :signal(index) => @signals.get(index) else 0
  }
}

pub fn History.meets(self, condition: Condition) -> Bool {
  @count(condition.event) >= condition.count
}

pub fn History.meets_all(self, conditions: [Condition]) -> Bool {
  claim result == every condition in conditions { @count(condition.event) >= condition.count }

  conditions.all(condition => @meets(condition))
}

fn History.reached(self, event: Event) -> Condition { Condition { event, count: @count(event) } }

pub spec fn adds_only(before: History, after: History, added: Event) -> Bool {
  after.call_count == before.call_count + Int(added is :called(_)) and every event: Event {
    after.count(event) == before.count(event) + Int(event == added)
  }
}

// Returns whether the timeline grew. `named` is the script's conditions.
pub fn History.add(edit self, event: Event, named: Set<Condition>) -> Bool {
  claim adds_only(old self, self, event)
  claim result == (@count(event) == 1 or named.has(@reached(event)))
  claim @timeline.value
    == if result { old @timeline.value + [@reached(event)] } else { old @timeline.value }

  match event {
    :called(index) => @tallies[index].called += 1
    :replied(index) => @tallies[index].replied += 1
    :canceled(index) => @tallies[index].canceled += 1
    :disconnected(index) => @tallies[index].disconnected += 1
    :signal(index) => @signals[index] += 1
  }

  if event is :called(_) { @call_count += 1 }
  reached = @reached(event)
  if reached.count > 1 and not named.has(reached) { return false }
  @timeline.edit_value(timeline => timeline.push(reached))
  true
}
