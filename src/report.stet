// The final report, which says how a run departed from its script.
import json { RawJson, Tree }
import ./closest { Closest }
import ./event { NamedCondition }
import ./play { Play }
import ./script { Expectation }
import ./session { Session, SurpriseCall }
import ./surprise { Reason }

pub data Report {
  passed: Bool,
  missing: List<MissingCall>,
  unsent: List<UnsentReply>,
  surprise_count: Int,
  surprises: List<ExplainedSurprise>,
  fault_count: Int,
  faults: List<Text>,
  counts: List<Count>?,  // none if no expectation has `times`
  timeline: List<NamedCondition>,
}

pub data MissingCall { name: Text, method: Text, args: Tree }
pub data UnsentReply { name: Text, waiting_for: List<NamedCondition>, disconnected: Bool }
pub data Count { name: Text, calls: Int, replies: Int }

pub data ExplainedSurprise {
  id: Int,
  method: Text,
  args: RawJson,
  reason: Reason,
  message: Text,
  closest: Closest?,
}

pub fn build(session: Session) -> Report {
  // A run passes exactly when all of its script was played, every client was read to its end, none
  // was stuck, and nothing else came.
  claim result.passed
    == (is_played_out(session.play)
      and (every client: Int { session.roster.awaited.get(client) is none | some(:busy) })
      and session.surprise_count == 0
      and session.fault_count == 0)

  claim result.surprise_count == session.surprise_count
    and result.fault_count
      == session.fault_count
        + session.roster.awaited.count((_, standing) => standing is :unread | :stuck)

  // It lists each expectation with fewer than `min` calls, and no other, in the script's order.
  spec uncalled = range_list(0, session.play.script.expectations.size)
    .filter(index => lacks_calls(session.play, index))
  claim result.missing.size == uncalled.size and every at, index in uncalled {
    describes_call(result.missing[at], session.play.script.expectations[index])
  }

  // The same goes for those with a reply that didn't leave, if fewer than `min` did.
  spec unanswered = range_list(0, session.play.script.expectations.size)
    .filter(index => lacks_reply(session.play, index))
  claim result.unsent.size == unanswered.size
    and every at, index in unanswered { describes_reply(result.unsent[at], session.play, index) }

  claim are_counts_of(result.counts, session.play)
  claim session.play.script.names.are_names_of(result.timeline, session.play.history.timeline.value)

  play = session.play
  missing = missing_calls(play)
  unsent = unsent_replies(play)
  prove missing == uncalled
  prove unsent == unanswered
  (fault_count, faults) = session.final_faults()
  Report {
    passed: missing.is_empty()
      and unsent.is_empty()
      and session.surprise_count == 0
      and fault_count == 0,
    missing: missing.map(index => describe_missing(play, index)),
    unsent: unsent.map(index => describe_unsent(play, index)),
    surprise_count: session.surprise_count,
    surprises: session.surprises.map(call => explain(play, call.value)),
    fault_count,
    faults,
    counts: counts(play),
    timeline: play.history.timeline.map(condition => play.script.names.name(condition)),
  }
}

spec fn is_played_out(play: Play) -> Bool {
  every index, expectation in play.script.expectations {
    play.history.count(:called(index)) >= expectation.times.min
      and (expectation.reply is :no_reply
        or play.history.count(:replied(index)) >= expectation.times.min)
  }
}

spec fn lacks_calls(play: Play, index: Int) -> Bool {
  play.history.count(:called(index)) < play.script.expectations[index].times.min
}

spec fn lacks_reply(play: Play, index: Int) -> Bool {
  sent = play.history.count(:replied(index))
  if sent >= play.history.count(:called(index)) { return false }
  if sent >= play.script.expectations[index].times.min { return false }
  play.script.expectations[index].reply is :result(_) | :error(_) | :hang_up
}

spec fn are_counts_of(listed: List<Count>?, play: Play) -> Bool {
  expectations = play.script.expectations
  counted = range_list(0, expectations.size).filter(index => expectations[index].is_counted)
  entries = listed else return counted.is_empty()
  not counted.is_empty() and entries.size == counted.size and every at, index in counted {
    entries[at].name == expectations[index].name
      and entries[at].calls == play.history.count(:called(index))
      and entries[at].replies == play.history.count(:replied(index))
  }
}

spec fn describes_call(entry: MissingCall, expectation: Expectation) -> Bool {
  entry.name == expectation.name
    and entry.method == expectation.method
    and identical(entry.args, expectation.args)
}

spec fn describes_reply(entry: UnsentReply, play: Play, index: Int) -> Bool {
  entry.name == play.script.expectations[index].name
    and play.are_unmet(entry.waiting_for, play.script.expectations[index].hold_until)
    and entry.disconnected == play.is_abandoned[index]
}

fn missing_calls(play: Play) -> List<Int> { indexes(play).filter(index => play.is_short(index)) }

fn unsent_replies(play: Play) -> List<Int> { indexes(play).filter(index => is_unsent(play, index)) }

// Replies beyond `min` are spare, so a close may cut them off.
fn is_unsent(play: Play, index: Int) -> Bool {
  expectation = play.script.expectations[index]
  needed = min(play.history.count(:called(index)), expectation.times.min)
  expectation.reply is not :no_reply and play.history.count(:replied(index)) < needed
}

fn counts(play: Play) -> List<Count>? {
  claim are_counts_of(result, play)

  counted = indexes(play).filter(index => play.script.expectations[index].is_counted)
  prove counted == range_list(0, play.script.expectations.size)
    .filter(index => play.script.expectations[index].is_counted)
  if counted.is_empty() { return none }
  counted.map(index => Count {
    name: play.script.expectations[index].name,
    calls: play.history.count(:called(index)),
    replies: play.history.count(:replied(index)),
  })
}

fn indexes(play: Play) -> List<Int> {
  List.filled_by(play.script.expectations.size, index => index)
}

fn describe_missing(play: Play, index: Int) -> MissingCall {
  claim describes_call(result, play.script.expectations[index])

  expectation = play.script.expectations[index]
  MissingCall { name: expectation.name, method: expectation.method, args: expectation.args }
}

fn describe_unsent(play: Play, index: Int) -> UnsentReply {
  claim describes_reply(result, play, index)

  expectation = play.script.expectations[index]
  UnsentReply {
    name: expectation.name,
    waiting_for: play.still_to_happen(expectation.hold_until),
    disconnected: play.is_abandoned[index],
  }
}

fn explain(play: Play, call: SurpriseCall) -> ExplainedSurprise {
  args = Tree.read_json(call.args.text()) else panic("the arguments were written from a Tree")
  ExplainedSurprise {
    id: call.id,
    method: call.method,
    args: call.args,
    reason: call.surprise.reason,
    message: call.surprise.message,
    closest: if call.surprise.early is some(early) {
      closest.of_early_call(play, early, args)
    } else {
      closest.find(play, call.method, args)
    },
  }
}
