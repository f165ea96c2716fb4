// One run of a script: which expectations have taken calls, and which replies are due.
import json { Tree }
import shared_state { Table, Visitor }
import ./event { Condition, Event, NamedCondition }
import ./history { History, adds_only }
import ./pattern
import ./refusal { Refusal }
import ./schema
import ./script { Script, max_calls }

// The calls that one client has made of one expectation, and how many of them have been answered.
pub data Share { calls: Size = 0, replies: Size = 0 }

// Every change to a session copies this, so all that grows with its calls is in a Table or Frozen.
pub type Play {
  pub readonly script: Frozen<Script>,
  pub readonly history: History,
  // For each expectation, whether its `after` is met, and whether its `hold_until` is.
  is_ready: List<Bool>,
  pub readonly is_released: List<Bool>,
  // For each expectation, whether a client has disconnected with a call of it unanswered.
  pub readonly is_abandoned: List<Bool>,
  // For each connected client that has made an expected call, its share of each expectation.
  shares: Table<Int, Map<Int, Share>> = Table(),
  // The keys of `shares`, since a proof can't follow a Table's own.
  callers: Frozen<Set<Int>> = Frozen.of(Set<Int>()),
}
  claim @is_ready.size == @script.expectations.size
    and every index, expectation in @script.expectations {
      @is_ready[index] == @history.meets_all(expectation.after)
    }

  claim @is_released.size == @script.expectations.size
    and every index, expectation in @script.expectations {
      @is_released[index] == @history.meets_all(expectation.hold_until)
    }

  claim @is_abandoned.size == @script.expectations.size
  claim every client: Int { @callers.has(client) == @shares.has(client) }

  // The timeline has each event's first count, and the others that the script names, once they're
  // met.
  claim every condition: Condition {
    @history.timeline.has(condition)
      == (@history.meets(condition) and (condition.count == 1 or @script.conditions.has(condition)))
  }

  // No expectation takes more calls than its `max`.
  claim every index, expectation in @script.expectations {
    if expectation.times.max is some(most) { @history.count(:called(index)) <= most }
  }

  // Nor has any taken a call unless its `after` is met.
  claim every index, expectation in @script.expectations {
    if @history.count(:called(index)) > 0 { @history.meets_all(expectation.after) }
  }

  // Between them, they take at most 100,000.
  claim @history.call_count <= 100_000

  // No reply has left unless all of its conditions are met.
  claim every index, expectation in @script.expectations {
    if @history.count(:replied(index)) > 0 { @history.meets_all(expectation.hold_until) }
  }

  // What has happened is never forgotten, so a condition that's met stays met.
  claim every method {
    every event: Event { @history.count(event) >= (old @history).count(event) }
  }

  // A reply is only ever abandoned by a disconnect.
  claim every method {
    every index, is_abandoned in @is_abandoned {
      (old @is_abandoned).get(index) == is_abandoned
        or @history.count(:disconnected(index)) > (old @history).count(:disconnected(index))
    }
  }

pub fn Play.new(take script: Script) -> Play {
  // A run begins with no call taken and no condition met.
  claim identical(result.script.value, script) and result.history.timeline.is_empty()
  claim every event: Event { result.history.count(event) == 0 }
  claim not result.is_abandoned.has(true)
  claim every client: Int {
    every index: Int { result.share(client, index) == Share {} }
  }

  Play {
    history: History.new(script.expectations.size, script.names.signals.size),
    is_ready: script.expectations.map(expectation => expectation.after.is_empty()),
    is_released: script.expectations.map(expectation => expectation.hold_until.is_empty()),
    is_abandoned: List.filled(script.expectations.size, false),
    script: Frozen.of(script),
  }
}

pub fn Play.visit_tables(edit self, edit visitor: Visitor) { @shares.visit(edit visitor) }

pub fn Play.share(self, client: Int, index: Int) -> Share {
  shares = @shares.get(client) else return Share {}
  shares.get(index) else Share {}
}

pub spec fn Play.changes_only(self, before: Play, client: Int, index: Int, added: Share) -> Bool {
  every anyone: Int {
    every other: Int {
      (now, was) = (@share(anyone, other), before.share(anyone, other))
      if anyone == client and other == index {
        now.calls == was.calls + added.calls and now.replies == was.replies + added.replies
      } else {
        now == was
      }
    }
  }
}

// Every event goes through here. The conditions are only looked at when one may have been met, so a
// call doesn't pay for those that are waiting.
fn Play.record(edit self, event: Event) {
  proved require if event is :called(index) {
    @is_ready.get(index) == true and not @is_used_up(index) and @history.call_count < max_calls
  }

  proved require if event is :replied(index) { @is_released.get(index) == true }
  claim adds_only(old @history, @history, event)

  if not @history.add(event, @script.conditions) { return }
  for index, expectation in @script.expectations {
    if not @is_ready[index] { @is_ready[index] = @history.meets_all(expectation.after) }
    if not @is_released[index] {
      @is_released[index] = @history.meets_all(expectation.hold_until)
    }
  }
}

// Gives a call to the expectation that it matches best, and returns that one's index.
pub fn Play.call(edit self, client: Int, method: Str, args: Tree) -> Int? fails Refusal {
  // Only a call that an expectation would take is refused, and only after 100,000 others.
  claim if (old self).is_full_for(method, args) {
    fails Refusal { code: :full, .. }
  } else {
    succeeds
      and if result is some(taker) {
        (old self).is_best(taker, method, args, :on_time)
      } else {
        (old self).has_no_match(method, args, :on_time)
      }
  }

  // The call counts once, for that expectation and that client.
  claim if succeeds and result is some(taker) {
    adds_only(old @history, @history, :called(taker))
      and @changes_only(old self, client, taker, Share { calls: 1 })
  } else {
    identical(self, old self)
  }

  index = try @best_match(method, args, :on_time)
  if @history.call_count >= max_calls {
    fail Refusal { code: :full, message: "the session's expectations have taken {max_calls} calls" }
  }

  @record(:called(index))
  if not @callers.has(client) { _ = @callers.edit_value(callers => callers.add(client)) }
  @shares.get_or_insert(client, Map()).get_or_insert(index, Share {}).calls += 1
  index
}

pub spec fn Play.is_full_for(self, method: Str, args: Tree) -> Bool {
  @history.call_count == 100_000 and not @has_no_match(method, args, :on_time)
}

pub fn Play.is_used_up(self, index: Int) -> Bool {
  @script.expectations[index].times.max is some(most) and @history.count(:called(index)) >= most
}

pub fn Play.is_short(self, index: Int) -> Bool {
  @history.count(:called(index)) < @script.expectations[index].times.min
}

// Whether an expectation's `after` is met.
pub type Timing = on_time | early

// Looks only at the expectations for which a call would now have this timing.
pub fn Play.best_match(self, method: Str, args: Tree, timing: Timing) -> Int? {
  claim if result is some(best) {
    @is_best(best, method, args, timing)
  } else {
    @has_no_match(method, args, timing)
  }

  var best: Int? = none
  for index, expectation in @script.expectations {
    invariant if best is some(found) {
      0 <= found < index and @is_candidate(found, method, args, timing)
    }

    invariant every other in 0..index {
      if @is_candidate(other, method, args, timing) {
        best is some(found) and not @is_preferred(other, found)
      }
    }

    if @is_ready[index] != (timing is :on_time) { continue }
    if best is some(found) and not @outranks(index, found) { continue }
    if not @is_used_up(index) and expectation.accepts(method, args) { best = index }
  }

  best
}

// A call goes unmatched only if every expectation that accepts it is used up, or has the other
// timing. For `:on_time`, that's one whose `after` isn't met.
pub spec fn Play.has_no_match(self, method: Str, args: Tree, timing: Timing) -> Bool {
  every index in 0..@script.expectations.size { not @is_candidate(index, method, args, timing) }
}

// Otherwise it gets the most specific one. In a tie, that's one that's short of its `min`, and then
// the first.
pub spec fn Play.is_best(self, best: Int, method: Str, args: Tree, timing: Timing) -> Bool {
  0 <= best < @script.expectations.size
    and @is_candidate(best, method, args, timing)
    and every other in 0..@script.expectations.size {
      if @is_candidate(other, method, args, timing) { not @is_preferred(other, best) }
    }
}

spec fn Play.is_candidate(self, index: Int, method: Str, args: Tree, timing: Timing) -> Bool {
  expectation = @script.expectations[index]
  @history.meets_all(expectation.after) == (timing is :on_time)
    and (expectation.times.max is not some(most) or @history.count(:called(index)) < most)
    and expectation.method == method
    and pattern.fits(expectation.args, args)
}

spec fn Play.is_preferred(self, index: Int, other: Int) -> Bool {
  if @pins(index) != @pins(other) { return @pins(index) > @pins(other) }
  lacks_calls = @history.count(:called(index)) < @script.expectations[index].times.min
  other_lacks_calls = @history.count(:called(other)) < @script.expectations[other].times.min
  if lacks_calls != other_lacks_calls { lacks_calls } else { index < other }
}

spec fn Play.pins(self, index: Int) -> Int {
  expectation = @script.expectations[index]
  method = @script.methods.get(expectation.method) else return 0
  pattern.record_pins(expectation.args, method.params)
}

// A catch-all never takes a call from a narrower expectation that could take it, wherever they are
// in the script. `example` is any call that shows the other to be narrower.
pub proof fn wider_never_wins(
  play: Play,
  narrow: Int,
  wide: Int,
  method: Str,
  args: Tree,
  example: Tree,
) {
  require 0 <= narrow < play.script.expectations.size, 0 <= wide < play.script.expectations.size

  spec (narrow_args, wide_args) =
    (play.script.expectations[narrow].args, play.script.expectations[wide].args)

  require play.is_candidate(narrow, method, args, :on_time), pattern.narrows(narrow_args, wide_args)
  require play.script.methods.get(method) is some(declared)
    and schema.has_fields(example, declared.params, :value)
  require pattern.fits(wide_args, example), not pattern.fits(narrow_args, example)

  claim if play.best_match(method, args, :on_time) returns best { best != wide }

  if play.script.expectations[wide].method == method {
    pattern.narrower_ranks_higher(
      narrow_args,
      wide_args,
      play.script.methods[method].params,
      example,
    )
  }
}

fn Play.outranks(self, index: Int, other: Int) -> Bool {
  (own, others) = (@script.expectations[index].specificity, @script.expectations[other].specificity)
  own > others or (own == others and @is_short(index) and not @is_short(other))
}

// A cancel doesn't stop the call's own reply, so that a script can send one that comes too late.
pub fn Play.cancel(edit self, index: Int) {
  require @history.count(:canceled(index)) < @history.count(:called(index))
  claim adds_only(old @history, @history, :canceled(index)) and identical(@shares, old @shares)

  @record(:canceled(index))
}

pub fn Play.signal(edit self, index: Int) {
  claim adds_only(old @history, @history, :signal(index)) and identical(@shares, old @shares)

  @record(:signal(index))
}

// Each of the client's calls counts as disconnected, for the expectations below `end`. That never
// passes for a cancel or a reply.
pub spec fn Play.has_disconnected(self, before: Play, client: Int, end: Int) -> Bool {
  every event: Event {
    @history.count(event)
      == before.history.count(event) + match event {
        :disconnected(index) if 0 <= index < end => before.share(client, index).calls
        else => 0
      }
  }
}

spec fn Play.has_abandoned(self, before: Play, client: Int, end: Int) -> Bool {
  every index, was_abandoned in before.is_abandoned {
    share = before.share(client, index)
    @is_abandoned.get(index) == (was_abandoned or (index < end and share.replies < share.calls))
  }
}

pub fn Play.disconnect(edit self, client: Int) {
  claim @has_disconnected(old self, client, @script.expectations.size)
  claim @has_abandoned(old self, client, @script.expectations.size)

  // It's owed nothing from now on, and the other clients are owed what they were.
  claim every anyone: Int {
    every index: Int {
      @share(anyone, index)
        == if anyone == client { Share {} } else { (old self).share(anyone, index) }
    }
  }

  for index in 0..@script.expectations.size {
    invariant @has_disconnected(old self, client, index) and @has_abandoned(old self, client, index)

    share = @share(client, index)
    @record_disconnects(index, share.calls)
    if share.replies < share.calls { @is_abandoned[index] = true }
  }

  @shares.remove(client)
  _ = @callers.edit_value(callers => callers.swap_remove(client))
}

// They're recorded one at a time, so that the timeline gets each count that the script names.
fn Play.record_disconnects(edit self, index: Int, calls: Size) {
  claim every event: Event {
    @history.count(event)
      == (old @history).count(event) + if event == :disconnected(index) { calls } else { 0 }
  }

  for done in 0..calls {
    invariant every event: Event {
      @history.count(event)
        == (old @history).count(event) + if event == :disconnected(index) { done } else { 0 }
    }

    @record(:disconnected(index))
  }
}

pub spec fn Play.owes(self, client: Int, index: Int) -> Bool {
  expectation = @script.expectations.get(index) else return false
  @share(client, index).replies < @share(client, index).calls
    and expectation.reply is not :no_reply
    and @history.meets_all(expectation.hold_until)
}

// Whether a client with this share should be sent the expectation's reply now.
fn Play.is_due(self, index: Int, share: Share) -> Bool {
  share.replies < share.calls
    and @is_released[index]
    and @script.expectations[index].reply is not :no_reply
}

// Replies leave in the script's order, except that hang-ups come after all the rest.
fn Play.turn(self, index: Int) -> (Bool, Int) {
  (@script.expectations[index].reply is :hang_up, index)
}

spec fn Play.may_precede(self, index: Int, other: Int) -> Bool {
  match (@script.expectations[index].reply, @script.expectations[other].reply) {
    (:hang_up, :result(_) | :error(_)) => false
    (:result(_) | :error(_), :hang_up) => true
    else => index <= other
  }
}

// The expectation whose reply is the next that's due to a client.
pub fn Play.next_due(self, client: Int) -> Int? {
  // A reply is never offered early, a second time, after a disconnect, or to anyone but its caller.
  claim if result is some(index) { @owes(client, index) }

  // Nor is one kept back once its conditions are met, or passed over for one whose turn is later.
  claim every other: Int {
    if @owes(client, other) { result is some(index) and @may_precede(index, other) }
  }

  var first: Int? = none
  shares = try @shares.get(client)
  for index, share in shares {
    invariant if first is some(found) { @owes(client, found) }
    invariant every other: Int {
      if @owes(client, other) and not _rest.has(other) {
        first is some(found) and @may_precede(found, other)
      }
    }

    if not @is_due(index, share) { continue }
    if first is not some(found) or @turn(index) < @turn(found) { first = index }
  }

  first
}

pub fn Play.clients_with_replies_due(self) -> Set<Int> {
  claim every client: Int {
    result.has(client) == any index: Int { @owes(client, index) }
  }

  var clients = Set<Int>()
  for client in @callers.value {
    if @next_due(client) is not none { clients.add(client) }
  }

  clients
}

// Whether the client is owed a reply that was still held when `is_released` was `before`.
pub spec fn Play.has_released_for(self, client: Int, before: [Bool]) -> Bool {
  any index: Int { @owes(client, index) and before.get(index) != true }
}

// This may release a reply on another connection, which mustn't overtake this one. So record a
// result or an error only once it's written. Record a hang-up just before its close, with no wait
// between them, since a client that sees the close may retry at once.
pub fn Play.record_reply(edit self, client: Int, index: Int) {
  require @is_due(index, @share(client, index))
  claim adds_only(old @history, @history, :replied(index))
  claim @changes_only(old self, client, index, Share { replies: 1 })

  @record(:replied(index))
  @shares.at_to_edit(client)[index].replies += 1
}

// The names are those of the conditions that aren't met, in the same order.
pub spec fn Play.are_unmet(self, named: [NamedCondition], conditions: [Condition]) -> Bool {
  @script.names.are_names_of(named, conditions.filter(condition => not @history.meets(condition)))
}

pub fn Play.still_to_happen(self, conditions: [Condition]) -> List<NamedCondition> {
  claim @are_unmet(result, conditions)

  conditions.filter(each => not @history.meets(each)).map(each => @script.names.name(each))
}
