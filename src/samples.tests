// Helpers that the tests of several modules share.
import json { Tree }
import ./script { Script, Source }

pub fn tree(text: Str) -> Tree { Tree.read_json(text) else panic("that isn't JSON") }

const shop_methods = `
  {
    "price": {"params": {"sku": "string", "count": {"optional": "int"}}, "result": "int"},
    "stock": {"params": {"sku": "string"}, "result": "int"}
  }
  `

// The JSON of a script for a shop's service.
pub fn shop_json(expectations: [Str]) -> Text {
  `{"methods":`
    + shop_methods
    + `,"signals":["go","halt"],"expectations":[`
    + expectations.join(",")
    + "]}"
}

pub fn shop_script(expectations: [Str]) -> Script {
  script.load(json.try_decode<Source>(shop_json(expectations)) else panic("that isn't a script"))
}

// Expects a call for the price of `name`, which is also what the expectation is called.
fn price_call(name: Str, rest: Str) -> Text {
  `{"name":"` + name + `","method":"price","args":{"sku":"` + name + `"},` + rest + "}"
}

pub fn priced(name: Str, price: Int) -> Text { price_call(name, `"reply":{"result":` + "{price}}") }

// Its price is 0.
pub fn priced_with(name: Str, members: Str) -> Text {
  price_call(name, `"reply":{"result":0},` + members)
}

pub fn held(name: Str, conditions: Str) -> Text {
  priced_with(name, `"hold_until":[` + conditions + "]")
}

pub fn unanswered(name: Str) -> Text { price_call(name, `"reply":"none"`) }

pub fn hung_up(name: Str, hold_until: Str = "") -> Text {
  price_call(name, `"reply":"hang_up","hold_until":[` + hold_until + "]")
}
