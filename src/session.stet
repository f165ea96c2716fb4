// A test's session: the run of its script, and a record of where its clients departed from it.
import json { RawJson, Tree }
import shared_state { Visitor }
import ./history { adds_only }
import ./play { Play }
import ./refusal { Refusal }
import ./roster { Roster }
import ./script { Script }
import ./surprise { Surprise }

// Beyond these, surprises and faults are still counted, but their details aren't kept.
const max_surprises = 1000
const max_surprise_bytes = 8 << 20
const max_faults = 100
const max_fault_size = 500

// The arguments are kept as text, which is many times smaller than a Tree.
pub data SurpriseCall { id: Int, method: Text, args: RawJson, surprise: Surprise }

pub type Session {
  pub readonly name: Text,
  pub play: Play,
  pub roster: Roster = Roster.new(),
  pub readonly surprises: List<Frozen<SurpriseCall>> = [],
  pub readonly surprise_count: Int = 0,
  surprise_bytes: Int = 0,
  // Why connections were cut off, such as for a line that wasn't a message.
  pub readonly faults: List<Text> = [],
  pub readonly fault_count: Int where it >= 0 = 0,
}
  // A surprise or a fault is never forgotten.
  claim every method {
    @surprise_count >= old @surprise_count and @fault_count >= old @fault_count
  }

pub fn Session.new(name: Str, take script: Script) -> Session {
  Session { name, play: Play.new(script) }
}

pub fn Session.visit_tables(edit self, edit visitor: Visitor) { @play.visit_tables(edit visitor) }

// A client chooses its own ids, so a call is known by its connection too.
pub data Caller { client: Int, id: Int }

pub type Outcome = expected(index: Int) | surprising(Surprise) | refused(Refusal)

// `has_room` says whether the process has the memory to keep another surprise.
pub fn Session.take_call(
  edit self,
  caller: Caller,
  method: Str,
  args: Tree,
  has_room: Bool,
) -> Outcome {
  // Every call is taken by one expectation, or by none and is counted as a surprise or refused.
  claim match result {
    :expected(used) => @surprise_count == old @surprise_count
      and adds_only(old @play.history, @play.history, :called(used))
      and @play.changes_only(old @play, caller.client, used, play.Share { calls: 1 })
    :surprising(_) => @surprise_count == old @surprise_count + 1 and identical(@play, old @play)
    :refused(_) => identical(self, old self)
  }

  // A well-typed call is a surprise only if there's no match for it, and is too early if there
  // would be one without `after`.
  claim if surprise.type_error(@play.script.value, method, args) is none {
    match result {
      :expected(used) => (old @play).is_best(used, method, args, :on_time)
      :surprising(found) => @play.has_no_match(method, args, :on_time)
        and surprise.is_unmatched(found, @play, method, args)
      :refused(refusal) => refusal.code is :full and @play.is_full_for(method, args)
    }
  } else {
    result is :surprising(_)
  }

  type_error = surprise.type_error(@play.script.value, method, args)
  if type_error is none {
    taker = @play.call(caller.client, method, args) catch refusal { return :refused(refusal) }
    if taker is some(index) { return :expected(index) }
  }

  found = type_error else surprise.unmatched(@play, method, args)
  @surprise_count += 1
  if has_room {
    @keep_surprise(SurpriseCall {
      id: caller.id,
      method,
      args: json.encode_raw(args),
      surprise: found,
    })
  }

  :surprising(found)
}

fn Session.keep_surprise(edit self, take call: SurpriseCall) {
  var size = call.args.text().size + call.surprise.message.size
  if call.surprise.early is some(early) { size += json.encode(early.waiting_for).size }
  if @surprises.size >= max_surprises or @surprise_bytes + size > max_surprise_bytes { return }
  @surprise_bytes += size
  @surprises.push(Frozen.of(call))
}

fn Session.record_fault(edit self, message: Str) {
  @fault_count += 1
  if @faults.size < max_faults { @faults.push(message.first_bytes(max_fault_size)) }
}

// A report's `fault_count` and `faults`. They include the clients that `finish` gave up on.
pub fn Session.final_faults(self) -> (Int, List<Text>) {
  unfinished = @roster.fault_count()
  message: Text = "a connection still had messages to read when the test finished"
  listed = @faults + List.filled(min(unfinished, max_faults - @faults.size), message)
  (@fault_count + unfinished, listed)
}

pub fn Session.leave(edit self, client: Int, fault: Str?) {
  claim @roster.moves_only(old @roster, client, :read)
  claim @fault_count == old @fault_count + if fault is none { 0 } else { 1 }
  claim @play.has_disconnected(old @play, client, @play.script.expectations.size)

  @play.disconnect(client)
  @roster.leave(client)
  if fault is some(message) { @record_fault(message) }
}

// Whether nothing is left to read or to write.
pub fn Session.is_settled(self) -> Bool {
  @roster.awaited.is_empty() and @play.clients_with_replies_due().is_empty()
}
