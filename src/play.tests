import ./samples { shop_script, tree }

fn Play.call_price(edit self, args: Str) -> Int? { @call(1, "price", tree(args)) }

test "the most specific match wins, and then the next, until all are used up" {
  var play = Play.new(shop_script([
    `{"name":"any","method":"price","reply":"none"}`,
    `{"name":"two_figs","method":"price","args":{"sku":"fig","count":2},"reply":"none"}`,
    `{"name":"figs","method":"price","args":{"sku":"fig"},"reply":"none"}`,
  ]))

  for expected in [1, 2, 0] {
    expect play.call_price(`{"sku":"fig","count":2}`) == expected
  }

  expect play.call_price(`{"sku":"fig","count":2}`) is none
}

test "a tie goes to the first in the script" {
  var play = Play.new(shop_script([
    `{"name":"two","method":"price","args":{"count":2},"reply":"none"}`,
    `{"name":"figs","method":"price","args":{"sku":"fig"},"reply":"none"}`,
  ]))

  for expected in [0, 1] {
    expect play.call_price(`{"sku":"fig","count":2}`) == expected
  }
}

test "a call doesn't match another method, or other arguments" {
  var play = Play.new(shop_script([
    `{"name":"stock","method":"stock","reply":"none"}`,
    `{"name":"figs","method":"price","args":{"sku":"fig"},"reply":"none"}`,
  ]))

  expect play.call_price(`{"sku":"plum"}`) is none
  expect play.history.timeline.is_empty()
}

test "a tie goes to one that's short of its `min`, but the more specific still wins" {
  var play = Play.new(shop_script([
    `{"name":"spare","method":"price","reply":"none","times":{"min":0}}`,
    `{"name":"needed","method":"price","reply":"none","times":{"min":2}}`,
    `{"name":"figs","method":"price","args":{"sku":"fig"},"reply":"none","times":{"min":0,"max":1}}`,
  ]))

  for expected in [2, 1, 1, 0, 0] { expect play.call_price(`{"sku":"fig"}`) == expected }
}

test "the expectations take 100,000 calls between them, and then only a surprise isn't refused" {
  var play = Play.new(shop_script([
    `{"name":"figs","method":"price","args":{"sku":"fig"},"reply":"none","times":{"min":0}}`,
    `{"name":"plum","method":"price","args":{"sku":"plum"},"reply":"none"}`,
  ]))

  fig = tree(`{"sku":"fig"}`)
  expect play.call_price(`{"sku":"plum"}`) == 1
  for _ in 1..100_000 { expect play.call(1, "price", fig) == 0 }
  expect play.call(2, "price", fig) fails Refusal { code: :full, .. }
  expect play.call_price(`{"sku":"plum"}`) is none
}
