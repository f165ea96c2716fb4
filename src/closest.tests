import ./samples { priced, shop_script, tree }

fn closest_name(play: Play, method: Str, args: Str) -> Text? {
  find(play, method, tree(args))?.name
}

const two_figs =
  `{"name":"two_figs","method":"price","args":{"sku":"fig","count":2},"reply":"none"}`

const six_plums =
  `{"name":"six_plums","method":"price","args":{"sku":"plum","count":6},"reply":"none"}`

const stock = `{"name":"stock","method":"stock","args":{"sku":"pear"},"reply":"none"}`

test "the closest has the same method and the fewest differences" {
  play = Play.new(shop_script([stock, two_figs, six_plums]))
  expect closest_name(play, "price", `{"sku":"plum","count":7}`) == "six_plums"
  expect closest_name(play, "price", `{"sku":"pear"}`) == "two_figs"
}

test "an unknown method goes by its spelling, or else by its arguments" {
  play = Play.new(shop_script([two_figs, six_plums, stock]))
  expect closest_name(play, "Stocks", `{"sku":"fig","count":2}`) == "stock"
  expect closest_name(play, "get_quotation", `{"sku":"plum","count":6}`) == "six_plums"
}

test "a typo is one edit in any alphabet" {
  expect edits("取得", "取得する", 4) == 2
  expect edits("größe", "grösse", 4) == 2
}

test "a tie goes to a call that never came, and then to the more specific" {
  var play = Play.new(shop_script([priced("a", 1), priced("b", 2), two_figs]))
  expect closest_name(play, "price", `{"sku":"c","count":2}`) == "two_figs"
  expect closest_name(play, "price", `{"sku":"c"}`) == "a"
  _ = play.call(1, "price", tree(`{"sku":"a"}`))
  expect closest_name(play, "price", `{"sku":"c"}`) == "b"

  // A call that's repeated has no differences, and is explained by `used`.
  expect find(play, "price", tree(`{"sku":"a"}`))
    == Closest { name: "a", method: "price", used: true, difference_count: 0, differences: [] }
}

test "an empty script has nothing close" {
  expect closest_name(Play.new(shop_script([])), "price", `{}`) is none
}

test "edits are counted up to a limit" {
  expect edits("price", "price", 4) == 0
  expect edits("price", each("prices", "rice", "prize"), 4) == 1
  expect edits("kitten", "sitting", 4) == 3
  expect edits(each("", "price"), "get_quotation", 4) == 4
}

// They take from one to four bytes, and two of them share their first.
const letters: List<Text> = ["a", "é", "è", "取", "𝑥"]

type Letter = Int where 0 <= it <= 4
type Word = List<Letter> where it.size <= 6

fn spelled(word: Word) -> Text { word.map(letter => letters[letter]).join("") }

fn fewest_edits(a: [Letter], b: [Letter]) -> Int {
  if a.is_empty() or b.is_empty() { return a.size + b.size }
  replaced = fewest_edits(a[1..], b[1..]) + if a[0] == b[0] { 0 } else { 1 }
  min(replaced, 1 + min(fewest_edits(a[1..], b), fewest_edits(a, b[1..])))
}

test "any two names are as far apart as the fewest edits of their letters" (a: Word, b: Word) {
  expect edits(spelled(a), spelled(b), 4) == min(fewest_edits(a, b), 4)
}
