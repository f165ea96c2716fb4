import ./report
import ./samples { priced_with, shop_script }

fn Session.surprise_with(edit self, sku: Str, has_room: Bool = true) {
  args = json.from_members([("sku", Tree.text(sku))])
  expect @take_call(Caller { client: 1, id: 1 }, "price", args, has_room) is :surprising(_)
}

test "surprises and faults beyond the quotas are counted but not kept" {
  var many = Session.new("many", shop_script([]))
  for _ in 0..1001 { many.surprise_with("fig") }
  for _ in 0..101 { many.record_fault("x".repeat(600)) }
  expect many.surprise_count == 1001 and many.surprises.size == 1000
  expect many.fault_count == 101 and many.faults.size == 100 and many.faults[0].size == 500
  many.roster.join(1)
  expect report.build(many).fault_count == 102 and report.build(many).faults.size == 100

  var large = Session.new("large", shop_script([]))
  for _ in 0..9 { large.surprise_with("x".repeat(1_000_000)) }
  expect large.surprise_count == 9 and large.surprises.size == 8
}

test "a surprise that there's no memory to keep still fails the run" {
  var session = Session.new("shop", shop_script([]))
  session.surprise_with("fig", has_room: false)
  expect session.surprises.is_empty() and not report.build(session).passed
}

test "what early calls were waiting for counts toward the quota" {
  beats = List.filled_by(10_000, at => `{"called":"beat","count":` + "{at + 1}}").join(",")
  var session = Session.new("shop", shop_script([
    priced_with("beat", `"times":{"min":0}`),
    priced_with("late", `"after":[` + beats + "]"),
  ]))

  // Each waits for about 309 KB of conditions.
  for _ in 0..30 { session.surprise_with("late") }
  expect session.surprise_count == 30 and session.surprises.size == 27
}
