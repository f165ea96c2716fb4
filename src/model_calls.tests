// The model's calls and patterns. It takes a pattern for a flat list of the values that it pins, so
// it shares no recursion with the server.
import json

pub type Bit = Int where 0 <= it <= 1

// `edits` is how far each name is from "price" and from "prize", counted by hand and at most 4.
pub table Method | is_declared: Bool | edits: [Int; 2] {
  price          | true              | [0, 1]
  prize          | true              | [1, 0]
  prices         | false             | [1, 2]
  quotation      | false             | [4, 4]
}

const signature = `
  {
    "params": {
      "sku": "int",
      "gift": {"optional": {"record": {"color": {"optional": "int"}}}},
      "sizes": {"optional": {"list": "int"}}
    },
    "result": "int"
  }
  `

pub fn methods_json() -> Text { `{"price":` + signature + `,"prize":` + signature + "}" }

pub type Gift = null | wrapped(color: Bit?)
pub type Sizes = List<Bit> where it.size <= 2

// A pattern, or the arguments of a call. A field that's none is left out.
pub data Args { sku: Bit?, gift: Gift?, sizes: Sizes? }

pub fn Args.json(self) -> Text {
  gift = @gift.map(gift => match gift {
    :null => "null"
    :wrapped(color) => object([color.map(bit => "\"color\":{bit}")])
  })

  object([
    @sku.map(sku => "\"sku\":{sku}"),
    gift.map(text => "\"gift\":{text}"),
    @sizes.map(sizes => "\"sizes\":{json.encode(sizes)}"),
  ])
}

fn object(members: [Text?]) -> Text { "\{" + members.filter_map(member => member).join(",") + "}" }

// A call that matches this pattern, with `rest` for what it leaves out.
pub fn Args.completed(self, rest: Args) -> Args {
  Args {
    sku: @sku else rest.sku else 0,
    gift: if @gift == Gift.wrapped(none) and rest.gift is some(:wrapped(_)) {
      rest.gift
    } else {
      @gift else rest.gift
    },
    sizes: @sizes else rest.sizes,
  }
}

// Each path that's written, and its value as a report shows it.
pub fn Args.pins(self) -> List<(Text, Text)> {
  var pins = List<(Text, Text)>()
  if @sku is some(sku) { pins.push(("args.sku", "{sku}")) }
  if @gift is some(gift) {
    pins.push(("args.gift", if gift is :null { "null" } else { "a record" }))
  }

  if @gift is some(:wrapped(some(color))) { pins.push(("args.gift.color", "{color}")) }
  if @sizes is some(sizes) {
    pins.push(("args.sizes", "a list of {sizes.size}"))
    for index, size in sizes { pins.push(("args.sizes[{index}]", "{size}")) }
  }

  pins
}

pub data Difference { path: Text, expected: Text, actual: Text }

pub fn differences(pattern: Args, call: Args) -> List<Difference> {
  var values = Map<Text, Text>()
  for path in ["args.sku", "args.gift", "args.sizes"] { values[path] = "null" }
  if call.gift is some(:wrapped(_)) { values["args.gift.color"] = "null" }
  for (path, value) in call.pins() { values[path] = value }

  // If a path isn't in the call, its record or list already differs.
  pattern.pins().filter_map(((path, expected)) => {
    actual = try values.get(path)
    if actual == expected { none } else { Difference { path, expected, actual } }
  })
}
