test "an expectation's calls are answered oldest first" {
  var calls = Calls.new()
  for (id, expectation) in [(7, 0), (9, 1), (5, 0), (6, 0)] { calls.add(id, expectation, true) }
  for id in [7, 5, 6] { expect calls.answer(0) == id }
}

test "an id is free once its call is answered, or is canceled if it has no reply" {
  var calls = Calls.new()
  calls.add(1, 0, true)
  calls.add(2, 1, false)
  expect not calls.try_forget(1) and not calls.try_forget(2)

  expect calls.cancel(1) == 0 and calls.cancel(2) == 1
  expect not calls.try_forget(1) and calls.try_forget(2)
  expect calls.answer(0) == 1 and calls.try_forget(1)
}

test "a cancel counts once for each call, even if they share an id" {
  var calls = Calls.new()
  for _ in 0..2 {
    calls.add(1, 0, false)
    expect calls.cancel(1) == 0 and calls.cancel(1) is none
    expect calls.try_forget(1) and calls.cancel(1) is none
  }
}
