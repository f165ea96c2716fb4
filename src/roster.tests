// Client 1 has been read, and has carried on.
fn with_busy_client() -> Roster {
  var roster = Roster.new()
  roster.join(1)
  roster.begin_finish()
  roster.mark_read(1)
  roster.mark_busy(1)
  roster
}

test "an unread client is one fault, even if it has no room for an answer" {
  var roster = Roster.new()
  roster.join(1)
  if each(false, true) { roster.begin_finish() }
  roster.mark_stuck(1)
  expect roster.fault_count() == 1 and not roster.has_stuck_client()
}

test "a client that has been read is a fault just while it's stuck" {
  var roster = with_busy_client()
  expect roster.fault_count() == 0 and not roster.awaited.is_empty()
  roster.mark_stuck(1)
  expect roster.fault_count() == 1 and roster.has_stuck_client()

  if each(false, true) { roster.run_out_of_time() }
  if each(false, true) { roster.mark_unstuck(1) } else { roster.leave(1) }
  expect roster.fault_count() == 0 and not roster.has_stuck_client()
}

test "no client becomes stuck once `finish` is out of time" {
  var roster = with_busy_client()
  roster.run_out_of_time()
  roster.mark_stuck(1)
  expect roster.standing(1) is :busy
}
