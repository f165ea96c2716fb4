import ./samples { held, shop_script, unanswered }

fn problem(expectations: [Str]) -> Text {
  _ = shop_script(expectations) catch e { return "{e.code}: {e.message}" }
  "ok"
}

test "a script may reply with a result, with an error or not at all" {
  expect problem([]) == "ok"
  expect problem([
    `{"name":"a","method":"price","args":{"sku":"fig"},"reply":{"result":5}}`,
    `{"name":"b","method":"price","reply":{"error":{"code":"down"}}}`,
    `{"name":"c","method":"stock","reply":"none"}`,
  ]) == "ok"
}

test "an expectation has to agree with its method" {
  expect problem([`{"name":"a","method":"cost","reply":"none"}`])
    == "bad_script: expectation a: the method cost isn't declared"
  expect problem([`{"name":"a","method":"price","args":{"sku":1},"reply":"none"}`])
    == "bad_script: expectation a: args.sku must be a string"
  expect problem([`{"name":"a","method":"price","args":null,"reply":"none"}`])
    == "bad_script: expectation a: args must be a record"
  expect problem([`{"name":"a","method":"price","reply":{"result":"5"}}`])
    == "bad_script: expectation a: result must be an int"
}

test "two expectations can't share a name" {
  expectation = `{"name":"a","method":"price","reply":"none"}`
  expect problem([expectation, expectation]) == "bad_script: the name a is used twice"
}

test "a condition has to be one that could be met" {
  expect problem([held("a", `{"canceled":"a"},{"called":"b"},{"signal":"go"}`), held("b", "")])
    == "ok"
  expect problem([held("a", `{"canceled":"b"}`)])
    == "bad_script: expectation a: no expectation is named b"
  expect problem([held("a", `{"signal":"a"}`)]) == "bad_script: expectation a: no signal is named a"
  expect problem([held("a", `{"replied":"b"}`), unanswered("b")])
    == "bad_script: expectation a: it waits for b, which has no reply"
  expect problem([`{"name":"a","method":"price","reply":"none","hold_until":[{"called":"a"}]}`])
    == "bad_script: expectation a: there's no reply to hold"
}
