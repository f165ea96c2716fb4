// The final report, which says how a run departed from its script.
import json { RawJson, Tree }
import ./closest { Closest }
import ./event { NamedEvent }
import ./play { Play }
import ./script { Expectation }
import ./session { Session, SurpriseCall }
import ./surprise { Reason }

pub data Report {
  passed: Bool,
  missing: List<MissingCall>,
  unsent: List<UnsentReply>,
  surprise_count: Int,
  surprises: List<ExplainedSurprise>,
  fault_count: Int,
  faults: List<Text>,
  timeline: List<NamedEvent>,
}

pub data MissingCall { name: Text, method: Text, args: Tree }
pub data UnsentReply { name: Text, waiting_for: List<NamedEvent>, disconnected: Bool }

pub data ExplainedSurprise {
  id: Int,
  method: Text,
  args: RawJson,
  reason: Reason,
  message: Text,
  closest: Closest?,
}

pub fn build(session: Session) -> Report {
  // A run passes exactly when all of its script was played, every client was read to its end, and
  // nothing else came.
  claim result.passed
    == (is_played_out(session.play)
      and session.unread_clients.is_empty()
      and session.surprise_count == 0
      and session.fault_count == 0)

  claim result.surprise_count == session.surprise_count
    and result.fault_count == session.fault_count + session.unread_clients.size

  // It lists each expectation that no call used, and no other, in the script's order.
  spec uncalled = range_list(0, session.play.script.expectations.size)
    .filter(index => not session.play.history.has(:called(index)))
  claim result.missing.size == uncalled.size and every at, index in uncalled {
    describes_call(result.missing[at], session.play.script.expectations[index])
  }

  // The same goes for replies that didn't leave.
  spec unanswered = range_list(0, session.play.script.expectations.size)
    .filter(index => lacks_reply(session.play, index))
  claim result.unsent.size == unanswered.size
    and every at, index in unanswered { describes_reply(result.unsent[at], session.play, index) }

  claim session.play.script.names.are_names_of(result.timeline, session.play.history.timeline.value)

  play = session.play
  missing = missing_calls(play)
  unsent = unsent_replies(play)
  prove missing == uncalled
  prove unsent == unanswered
  fault_count = session.fault_count + session.unread_clients.size
  Report {
    passed: missing.is_empty()
      and unsent.is_empty()
      and session.surprise_count == 0
      and fault_count == 0,
    missing: missing.map(index => describe_missing(play, index)),
    unsent: unsent.map(index => describe_unsent(play, index)),
    surprise_count: session.surprise_count,
    surprises: session.surprises.map(call => explain(play, call.value)),
    fault_count,
    faults: session.final_faults(),
    timeline: play.history.timeline.map(event => play.script.names.name(event)),
  }
}

spec fn is_played_out(play: Play) -> Bool {
  every index, expectation in play.script.expectations {
    play.history.has(:called(index))
      and (expectation.reply is :no_reply or play.history.has(:replied(index)))
  }
}

spec fn lacks_reply(play: Play, index: Int) -> Bool {
  if not play.history.has(:called(index)) or play.history.has(:replied(index)) { return false }
  play.script.expectations[index].reply is :result(_) | :error(_)
}

spec fn describes_call(entry: MissingCall, expectation: Expectation) -> Bool {
  entry.name == expectation.name
    and entry.method == expectation.method
    and identical(entry.args, expectation.args)
}

spec fn describes_reply(entry: UnsentReply, play: Play, index: Int) -> Bool {
  entry.name == play.script.expectations[index].name
    and play.are_unmet(entry.waiting_for, play.script.expectations[index].hold_until)
    and entry.disconnected == play.is_abandoned[index]
}

fn missing_calls(play: Play) -> List<Int> {
  indexes(play).filter(index => not play.history.has(:called(index)))
}

fn unsent_replies(play: Play) -> List<Int> {
  indexes(play).filter(
    index => play.history.has(:called(index))
      and play.script.expectations[index].reply is not :no_reply
      and not play.history.has(:replied(index))
  )
}

fn indexes(play: Play) -> List<Int> {
  List.filled_by(play.script.expectations.size, index => index)
}

fn describe_missing(play: Play, index: Int) -> MissingCall {
  claim describes_call(result, play.script.expectations[index])

  expectation = play.script.expectations[index]
  MissingCall { name: expectation.name, method: expectation.method, args: expectation.args }
}

fn describe_unsent(play: Play, index: Int) -> UnsentReply {
  claim describes_reply(result, play, index)

  expectation = play.script.expectations[index]
  UnsentReply {
    name: expectation.name,
    waiting_for: play.still_to_happen(expectation.hold_until),
    disconnected: play.is_abandoned[index],
  }
}

fn explain(play: Play, call: SurpriseCall) -> ExplainedSurprise {
  args = Tree.read_json(call.args.text()) else panic("the arguments were written from a Tree")
  ExplainedSurprise {
    id: call.id,
    method: call.method,
    args: call.args,
    reason: call.surprise.reason,
    message: call.surprise.message,
    closest: closest.find(play, call.method, args),
  }
}
