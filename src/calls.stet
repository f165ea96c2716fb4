// The ids of one connection's expected calls. Its task keeps them, and the session only counts.

data Call { expectation: Int, has_reply: Bool, is_open: Bool = true, is_canceled: Bool = false }

pub type Calls {
  // For each id, its latest call, if that was expected.
  latest: Map<Int, Call> = Map(),
  // For each expectation, the ids that are still to get its reply, oldest first.
  unanswered: Map<Int, Deque<Int>> = Map(),
}

pub fn Calls.new() -> Calls { Calls {} }

// Forgets the latest call with this id, to make way for another. Returns false if it's still open.
pub fn Calls.try_forget(edit self, id: Int) -> Bool {
  if @latest.get(id)?.is_open == true { return false }
  _ = @latest.swap_remove(id)
  true
}

pub fn Calls.add(edit self, id: Int, expectation: Int, has_reply: Bool) {
  require not @latest.has(id)

  @latest[id] = Call { expectation, has_reply }
  if has_reply {
    @unanswered.get_or_insert(expectation, Deque<Int>()).push_back(id)
  }
}

// Returns the call's expectation, or none if this cancel changes nothing.
pub fn Calls.cancel(edit self, id: Int) -> Int? {
  // Each call counts once, however often it's canceled.
  claim result
    == if (old @latest).get(id) is some(call) and not call.is_canceled {
      some(call.expectation)
    } else {
      none
    }

  claim if @latest.get(id) is some(call) { call.is_canceled }

  edit call = @latest.get(id) else return none
  if call.is_canceled { return none }
  call.is_canceled = true
  if not call.has_reply { call.is_open = false }
  call.expectation
}

// Closes the oldest call that's waiting for this expectation's reply, and returns its id.
pub fn Calls.answer(edit self, expectation: Int) -> Int {
  id = @unanswered[expectation].pop_front() else panic("a reply is only due for an unanswered call")
  @latest[id].is_open = false
  id
}
