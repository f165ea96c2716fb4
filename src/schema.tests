fn problem(value: Str, expected: Str, role: Role = :value) -> Text {
  tree = Tree.read_json(value) else panic("the value isn't JSON")
  declared = json.try_decode<Type>(expected) else panic("the type isn't valid")
  check(tree, declared, role) catch e { return e.describe("x") }
  "ok"
}

const order = `{"record":{"id":"int","note":{"optional":"string"},"tags":{"list":"string"}}}`

test "a scalar has to be of its declared type" {
  expect problem("true", `"bool"`) == "ok"
  expect problem("1", `"bool"`) == "x must be a bool"
  expect problem(`"1"`, `"string"`) == "ok"
  expect problem("null", `"string"`) == "x must be a string"
  expect problem(each("1", "-2.5", "1e400"), `"number"`) == "ok"
  expect problem(each(`"1"`, "1e9999999999999999"), `"number"`) == "x must be a number"
  expect problem("1".repeat(400), `"number"`) == "ok"
  expect problem("1".repeat(401), `"number"`) == "x must be a number"
}

test "an int is written without a fraction, and fits in 64 bits" {
  expect problem(each("0", "9223372036854775807", "-9223372036854775808"), `"int"`) == "ok"
  expect problem(each("1.0", "1e2", "9223372036854775808", `"1"`), `"int"`) == "x must be an int"
}

test "an optional field may be missing or null" {
  expect problem(`{"id":1,"tags":[]}`, order) == "ok"
  expect problem(`{"id":1,"note":null,"tags":["a"]}`, order) == "ok"
  expect problem(`{"id":1,"note":2,"tags":[]}`, order) == "x.note must be a string"
}

test "an error says which part is wrong" {
  expect problem("[]", order) == "x must be a record"
  expect problem(`{"tags":[]}`, order) == "x.id is missing"
  expect problem(`{"id":1,"tags":{}}`, order) == "x.tags must be a list"
  expect problem(`{"id":1,"tags":["a",2]}`, order) == "x.tags[1] must be a string"
  expect problem(`{"id":1,"tags":[],"size":2}`, order) == "x.size isn't declared"
}

test "a pattern may leave fields out, but not get them wrong" {
  expect problem("[\{}]", `{"list":` + order + "}", :pattern) == "ok"
  expect problem(`{"id":null}`, order, :pattern) == "x.id must be an int"
  expect problem(`{"di":1}`, order, :pattern) == "x.di isn't declared"
}
