// The expectations that scenes in several files load, with their calls and answers.
import ../samples { priced_with }
import ./harness { call }

// A call of `stock` gets an error with a message of this size.
fn page_with(size: Int, members: Str) -> Text {
  reply = `{"error":{"code":"x","message":"` + "x".repeat(size) + `"}}`
  `{"name":"page","method":"stock","reply":` + reply + "," + members + "}"
}

pub fn page(size: Int, least: Int = 1) -> Text { page_with(size, `"times":{"min":` + "{least}}") }

// Once `go` releases it, it's stuck until its client reads.
pub fn held_page() -> Text { page_with(500_000, `"hold_until":[{"signal":"go"}]`) }

pub fn page_call(id: Int) -> Text { call(id, "page", method: "stock") }

// Their ids count up from 0, and each ends its line.
pub fn page_calls(count: Int, method: Str = "stock") -> Text {
  List.filled_by(count, id => call(id, "page", method) + "\n").join("")
}

pub fn pages(count: Int, size: Int) -> Text {
  List
    .filled_by(count, id => {
      `{"type":"error","id":` + "{id}" + `,"code":"x","message":"` + "x".repeat(size) + `"}` + "\n"
    })
    .join("")
}

// More calls than a connection has room for the answers to, which are pages or else surprises.
pub data Backlog { are_surprises: Bool, size: Int where 0 <= it <= 3 }

pub fn Backlog.page_size(self) -> Int { [700, 10_000, 65_500, 300_000][@size] }

pub fn Backlog.count(self) -> Int {
  if @are_surprises { 700 } else { 70_000 / @page_size() + 1 }
}

pub fn Backlog.calls(self) -> Text {
  page_calls(@count(), if @are_surprises { "price" } else { "stock" })
}

pub fn Backlog.answers(self) -> Text {
  if not @are_surprises { return pages(@count(), @page_size()) }
  rest = `,"reason":"no_match","message":"no unused expectation matches the call"}`
  List.filled_by(@count(), id => `{"type":"surprise","id":` + "{id}{rest}\n").join("")
}

// A payment is a call for the price of "k". Its first attempt gets this reply.
pub fn first_payment(reply: Str, hold_until: Str = "") -> Text {
  payment("first", `"reply":` + reply + `,"hold_until":[` + hold_until + "]")
}

// The second attempt has to wait for these conditions.
pub fn retry_after(conditions: Str) -> Text {
  payment("retry", `"reply":{"result":1},"after":[` + conditions + "]")
}

fn payment(name: Str, members: Str) -> Text {
  `{"name":"` + name + `","method":"price","args":{"sku":"k"},` + members + "}"
}

pub fn batch() -> Text {
  priced_with("batch", `"times":{"min":3,"max":3},"hold_until":[{"called":"batch","count":3}]`)
}
