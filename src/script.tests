import ./samples { shop_script }

fn problem(expectations: [Str]) -> Text {
  _ = shop_script(expectations) catch e { return "{e.code}: {e.message}" }
  "ok"
}

test "a script may reply with a result, with an error or not at all" {
  expect problem([]) == "ok"
  expect problem([
    `{"name":"a","method":"price","args":{"sku":"fig"},"reply":{"result":5}}`,
    `{"name":"b","method":"price","reply":{"error":{"code":"down"}}}`,
    `{"name":"c","method":"stock","reply":"none"}`,
  ]) == "ok"
}

test "an expectation has to agree with its method" {
  expect problem([`{"name":"a","method":"cost","reply":"none"}`])
    == "bad_script: expectation a: the method cost isn't declared"
  expect problem([`{"name":"a","method":"price","args":{"sku":1},"reply":"none"}`])
    == "bad_script: expectation a: args.sku must be a string"
  expect problem([`{"name":"a","method":"price","args":null,"reply":"none"}`])
    == "bad_script: expectation a: args must be a record"
  expect problem([`{"name":"a","method":"price","reply":{"result":"5"}}`])
    == "bad_script: expectation a: result must be an int"
}

test "two expectations can't share a name" {
  expectation = `{"name":"a","method":"price","reply":"none"}`
  expect problem([expectation, expectation]) == "bad_script: expectation a: the name is used twice"
}
