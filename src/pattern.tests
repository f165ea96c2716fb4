import ./samples { tree }
import ./schema

fn is_match(pattern: Str, value: Str) -> Bool { matches(tree(pattern), tree(value)) }

test "a field that's left out matches anything, at any depth" {
  value = `{"user":{"id":1,"name":"Ann"},"lines":[{"sku":"fig","count":2}]}`
  expect is_match(each(`{}`, `{"user":{"id":1}}`, `{"lines":[{"count":2}]}`), value)
  expect not is_match(each(`{"user":{"id":2}}`, `{"lines":[{"count":3}]}`, `{"gift":true}`), value)
}

test "a list has to have the same length and order" {
  expect is_match("[1,2]", "[1,2]")
  expect not is_match("[1,2]", each("[2,1]", "[1]", "[1,2,3]", "null"))
}

test "null matches a field that's null or missing, and a record matches neither" {
  expect is_match(`{"a":null}`, each(`{}`, `{"a":null}`))
  expect not is_match(`{"a":null}`, each(`{"a":0}`, `{"a":""}`, `{"a":{}}`))
  expect not is_match(`{"a":{}}`, each(`{}`, `{"a":null}`))
}

test "numbers and strings match by their exact value, however they're written" {
  expect is_match("100", each("100.0", "1e2"))
  expect is_match("0", "-0")
  expect is_match(`"é"`, `"\u00e9"`)
  expect not is_match("9007199254740993", "9007199254740992")
  expect not is_match("1", `"1"`)
}

// The proofs take the comparison of two numbers as given.
test "two numbers match just if they're equal" (a: i8, b: i8) {
  other = each(a, b)
  for first in ["{a}", "{a}.0", "{Int(a) * 10}e-1"] {
    for second in ["{other}", "{other}.00", "{other}E+0"] {
      expect is_match(first, second) == (a == other)
    }
  }
}

const params = `
  {
    "flag": "bool",
    "required": {"record": {"n": {"optional": "int"}}},
    "optional": {"optional": {"record": {"n": "int"}}},
    "items": {"list": {"record": {"n": "int"}}}
  }
  `

fn rank(pattern: Tree) -> Int {
  specificity(pattern, json.try_decode<Fields>(params) else panic("the fields aren't valid"))
}

test "specificity counts the values that are pinned" {
  expect rank(tree(each(`{}`, `{"required":{}}`))) == 0
  expect rank(tree(each(`{"flag":true}`, `{"optional":null}`, `{"optional":{}}`))) == 1
  expect rank(tree(each(`{"optional":{"n":1}}`, `{"items":[{},{"n":1}]}`))) == 2
}

// Every object that takes at most one member from each group. "" leaves the member out.
fn objects(groups: [List<Text>]) -> List<Tree> {
  var member_lists: List<List<Text>> = [[]]
  for group in groups {
    member_lists = member_lists.flat_map(members => group.map(member => members + [member]))
  }

  member_lists.map(members => tree("\{" + members.filter(member => member != "").join(",") + "}"))
}

test "a pattern that matches only some of what another matches is more specific" {
  patterns = objects([
    ["", `"flag":true`, `"flag":false`],
    ["", `"required":{}`, `"required":{"n":null}`, `"required":{"n":1}`],
    ["", `"optional":null`, `"optional":{}`, `"optional":{"n":1}`],
    ["", `"items":[]`, `"items":[{}]`, `"items":[{"n":1}]`],
  ])
  values = objects([
    [`"flag":true`, `"flag":false`],
    [`"required":{}`, `"required":{"n":1}`, `"required":{"n":2}`],
    ["", `"optional":{"n":1}`, `"optional":{"n":2}`],
    [`"items":[]`, `"items":[{"n":1}]`, `"items":[{"n":2}]`],
  ])

  ranks = patterns.map(pattern => rank(pattern))
  matched = patterns.map(pattern => Set.of(values.filter_map(value => {
    if matches(pattern, value) { value.json() } else { none }
  })))

  for i, wide in matched {
    for j, narrow in matched {
      if wide.has_all(narrow) and wide != narrow { expect ranks[j] > ranks[i] }
    }
  }
}

fn explained(pattern: Str, value: Str) -> List<Text> {
  first_differences(tree(pattern), tree(value))
    .map(each => "{each.path}: {each.expected}, not {each.actual}")
}

test "a difference says where it is, what was expected and what came" {
  expect explained(`{"a":{"b":1,"c":"x"},"d":{},"e":true}`, `{"a":{"b":"1","c":"x"},"d":[]}`)
    == [`args.a.b: 1, not "1"`, "args.d: a record, not a list of 0", "args.e: true, not null"]
  expect explained(`{"a":[{"n":1},{"n":2}]}`, `{"a":[{"n":1},{"n":3},{"n":4}]}`)
    == ["args.a: a list of 2, not a list of 3", "args.a[1].n: 2, not 3"]
}

test "long values are cut short, and many differences are only counted" {
  expect explained("1", json.quote("é".repeat(60))) == [`args: 1, not "` + "é".repeat(49) + "..."]
  (ones, twos) = (tree("[" + "1,".repeat(11) + "1]"), tree("[" + "2,".repeat(11) + "2]"))
  expect first_differences(ones, twos).size == 10 and count_differences(ones, twos) == 12
}

test "a difference late in a long value is shown with what leads up to it" {
  folder = "reports/".repeat(20)
  lead = "..." + "reports/".repeat(5)
  expect explained(json.quote("{folder}may.csv"), json.quote("{folder}june.csv"))
    == ["args: {lead}may.csv\", not {lead}june.csv\""]
}

test "wherever two strings differ, both are shown there, in a bounded space" (
  filler: Char,
  before: u8,
  after: u8,
) {
  (start, end) = ("{filler}".repeat(before), "{filler}".repeat(after))
  [found] = first_differences(:text("{start}<wanted>{end}"), :text("{start}<given>{end}"))
    else panic("two strings have one difference")
  expect found.expected.contains("<w") and found.actual.contains("<g")
  expect max(found.expected.size, found.actual.size) <= "...".size + 100 + "...".size
}

// There are so few of these that two generated ones often agree in part.
type Shape = null | one | two | list(List<Shape>) | record(a: Shape?, b: Shape?)

fn Shape.tree(self) -> Tree {
  match self {
    :null => :null
    :one => tree("1")
    :two => tree("2")
    :list(items) => :list(items.map(item => item.tree()))
    :record(a, b) => {
      var record = json.from_members([])
      if a is some(field) { _ = record.put("a", field.tree()) }
      if b is some(field) { _ = record.put("b", field.tree()) }
      record
    }
  }
}

test "there's a difference exactly when there's no match" (first: Shape, second: Shape) {
  (pattern, value) = (first.tree(), second.tree())
  count = count_differences(pattern, value)
  expect matches(pattern, value) == (count == 0)
  expect first_differences(pattern, value).size == min(count, 10)
  expect matches(value, value)
}
