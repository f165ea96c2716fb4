import ./samples { held, hung_up, priced_with, shop_script, unanswered }

fn problem(expectations: [Str]) -> Text {
  _ = shop_script(expectations) catch e { return "{e.code}: {e.message}" }
  "ok"
}

test "a script may reply with a result, with an error or not at all" {
  expect problem([]) == "ok"
  expect problem([
    `{"name":"a","method":"price","args":{"sku":"fig"},"reply":{"result":5}}`,
    `{"name":"b","method":"price","reply":{"error":{"code":"down"}}}`,
    `{"name":"c","method":"stock","reply":"none"}`,
  ]) == "ok"
}

test "an expectation has to agree with its method" {
  expect problem([`{"name":"a","method":"cost","reply":"none"}`])
    == "bad_script: expectation a: the method cost isn't declared"
  expect problem([`{"name":"a","method":"price","args":{"sku":1},"reply":"none"}`])
    == "bad_script: expectation a: args.sku must be a string"
  expect problem([`{"name":"a","method":"price","args":null,"reply":"none"}`])
    == "bad_script: expectation a: args must be a record"
  expect problem([`{"name":"a","method":"price","reply":{"result":"5"}}`])
    == "bad_script: expectation a: result must be an int"
}

test "two expectations can't share a name" {
  expectation = `{"name":"a","method":"price","reply":"none"}`
  expect problem([expectation, expectation]) == "bad_script: the name a is used twice"
}

test "a condition has to be one that could be met" {
  expect problem([held("a", `{"canceled":"a"},{"called":"b"},{"signal":"go"}`), held("b", "")])
    == "ok"
  expect problem([held("a", `{"canceled":"b"}`)])
    == "bad_script: expectation a: no expectation is named b"
  expect problem([held("a", `{"signal":"a"}`)]) == "bad_script: expectation a: no signal is named a"
  expect problem([held("a", `{"replied":"b"}`), unanswered("b")])
    == "bad_script: expectation a: it waits for b, which has no reply"
  expect problem([`{"name":"a","method":"price","reply":"none","hold_until":[{"called":"a"}]}`])
    == "bad_script: expectation a: there's no reply to hold"
}

test "`times` has to allow a call, and to be within the limit" {
  for times in [`{"min":0}`, `{"min":0,"max":1}`, `{"min":100000}`, `{"min":100000,"max":100000}`] {
    expect problem([priced_with("a", `"times":` + times)]) == "ok"
  }

  times = each(
    `{"min":2,"max":1}`,
    `{"min":0,"max":0}`,
    `{"min":-1}`,
    `{"min":100001}`,
    `{"min":1,"max":100001}`,
  )
  expect problem([priced_with("a", `"times":` + times)])
    == "bad_script: expectation a: times must have 0 <= min <= max and 1 <= max <= 100000"
}

fn problem_with_count(count: Int, times: Str) -> Text {
  other = if times.is_empty() { held("b", "") } else { priced_with("b", `"times":` + times) }
  kind = each("called", "replied", "canceled", "disconnected")
  problem([held("a", "\{\"{kind}\":\"b\",\"count\":{count}}"), other])
}

test "a count is from 1 to its expectation's `max`" {
  (times, highest) = each(("", 1), (`{"min":0,"max":3}`, 3), (`{"min":0}`, 100_000))
  count = each(-1, 0, 1, highest, highest + 1)
  expect problem_with_count(count, times)
    == if 1 <= count <= highest {
      "ok"
    } else {
      "bad_script: expectation a: the count {count} must be from 1 to {highest}"
    }
}

test "`after` is checked as `hold_until` is, but needs no reply" {
  expect problem([`{"name":"a","method":"price","reply":"none","after":[{"signal":"go"}]}`]) == "ok"
  condition =
    each(`{"called":"c"}`, `{"signal":"b"}`, `{"replied":"b"}`, `{"called":"b","count":2}`)
  refusal = problem([priced_with("a", `"after":[` + condition + "]"), unanswered("b")])
  expect refusal.starts_with("bad_script")
    and refusal == problem([held("a", condition), unanswered("b")])
}

// Its reply is held until the others have been sent.
fn held_for(name: Str, others: [Str]) -> Text {
  held(name, others.map(other => `{"replied":"` + other + `"}`).join(","))
}

test "a circle is refused, and named without what leads into it" {
  expect problem([held_for("a", ["a"])]) == "circle: replies wait in a circle: a -> a"
  expect problem([
    held_for("a", ["b"]),
    held_for("b", ["e", "c"]),
    held_for("c", ["d"]),
    held_for("d", ["b"]),
    held_for("e", []),
  ]) == "circle: replies wait in a circle: b -> c -> d -> b"
}

test "replies may wait for the same reply, or for each other's calls and cancels" {
  expect problem([
    held_for("a", ["b", "c"]),
    held_for("b", ["d"]),
    held_for("c", ["d"]),
    held_for("d", []),
  ]) == "ok"
  expect problem([held("a", `{"called":"b"},{"canceled":"b"}`), held_for("b", ["a"])]) == "ok"
}

test "of all scripts with three replies, just those that could never finish are refused" {
  names = ["a", "b", "c"]
  for edges in 0..512 {
    waits =
      List.filled_by(3, i => List.filled_by(3, j => j).filter(j => (edges >> (3 * i + j)) & 1 == 1))
    var sent = Set<Int>()
    for _round in 0..3 {
      for i in 0..3 {
        if waits[i].all(j => sent.has(j)) { sent.add(i) }
      }
    }

    script = List.filled_by(3, i => held_for(names[i], waits[i].map(j => names[j])))
    verdict = problem(script.map(expectation => expectation[..]))
    expect if sent.size == 3 { verdict == "ok" } else { verdict.starts_with("circle:") }
  }
}

// It takes any number of calls, so a circle is never excused by its counts.
fn waiting(name: Str, after_these: Str, hold_until: Str = "") -> Text {
  priced_with(
    name,
    `"times":{"min":0},"after":[` + after_these + `],"hold_until":[` + hold_until + "]",
  )
}

test "a circle may pass through calls, cancels and disconnects" {
  expect problem([waiting("a", `{"called":"b"}`), waiting("b", `{"called":"a"}`)])
    == "circle: calls wait in a circle: a -> b -> a"
  expect problem([waiting("a", each(`{"called":"a"}`, `{"disconnected":"a","count":2}`))])
    == "circle: calls wait in a circle: a -> a"
  expect problem([waiting("a", "", `{"canceled":"b"}`), waiting("b", `{"replied":"a"}`)])
    == "circle: calls and replies wait in a circle: a -> b -> a"
  expect problem([waiting("a", `{"replied":"b"}`), waiting("b", `{"called":"a"}`)])
    == "circle: calls and replies wait in a circle: a -> b -> a"
  expect problem([waiting("a", `{"replied":"a"}`)])
    == "circle: calls and replies wait in a circle: a -> a"
}

test "a reply may wait for a call that waits for its own call" {
  expect problem([waiting("a", "", `{"called":"b"}`), waiting("b", `{"called":"a"}`)]) == "ok"
}

test "a hang-up is a reply, which may be held and waited for, but not in a circle" {
  expect problem([hung_up("a", `{"replied":"b"}`), hung_up("b")]) == "ok"
  expect problem([hung_up("a", `{"replied":"b"}`), hung_up("b", `{"replied":"a"}`)])
    == "circle: replies wait in a circle: a -> b -> a"
}
