// What a report says of a run.
import server/scenarios { close, wait }
import ../samples { held, priced, priced_with, tree, unanswered }
import ./fixtures { batch }
import ./harness {
  answer, call, cancel, ended, finish, is_surprise, load, loaded, receive, send, with_shop,
}

with scenarios

test "a run that follows its script passes, and its session ends" {
  with_shop([held("a", `{"canceled":"b"}`), unanswered("b")], () => {
    expect send("client", call(1, "a")) == []
    expect send("client", call(2, "b")) == []
    expect send("client", cancel(2)) == [answer(1, 0)]
    expect finish() == tree(`
      {
        "type": "report", "passed": true, "missing": [], "unsent": [],
        "surprise_count": 0, "surprises": [], "fault_count": 0, "faults": [],
        "timeline": [{"called": "a"}, {"called": "b"}, {"canceled": "b"}, {"replied": "a"}]
      }
      `)
    expect receive("client") == [ended]
    expect load("next", "shop") == [loaded]
  })
}

test "a report lists missing calls, unsent replies and surprises" {
  with_shop([held("a", `{"called":"a"},{"replied":"b"},{"signal":"go"}`), priced("b", 2)], () => {
    expect send("client", call(1, "a")) == []
    expect is_surprise(send("client", call(2, "c")), "no_match")
    close("client")
    wait(1s)

    report = finish()
    expect report.at("passed").json() == "false"
    expect report.at("missing").json() == `[{"name":"b","method":"price","args":{"sku":"b"}}]`
    expect report.at("unsent").json()
      == `[{"name":"a","waiting_for":[{"replied":"b"},{"signal":"go"}],"disconnected":true}]`
    expect report.at("surprises").tree() == tree(`
      [{
        "id": 2, "method": "price", "args": {"sku": "c"},
        "reason": "no_match", "message": "no unused expectation matches the call",
        "closest": {
          "name": "b", "method": "price", "used": false, "difference_count": 1,
          "differences": [{"path": "args.sku", "expected": "\"b\"", "actual": "\"c\""}]
        }
      }]
      `)
    expect report.at("faults").json() == "[]"
  })
}

test "an expectation with fewer calls than its `min` is missing" {
  with_shop([priced_with("beat", `"times":{"min":2}`)], () => {
    expect send("client", call(1, "beat")) == [answer(1, 0)]
    report = finish()
    expect not report.at("passed").bool() and report.at("unsent").json() == "[]"
    expect report.at("missing").json() == `[{"name":"beat","method":"price","args":{"sku":"beat"}}]`
  })
}

test "a batch that's short is missing, and is unsent once" {
  with_shop([batch()], () => {
    for id in [7, 5] { expect send("client", call(id, "batch")) == [] }
    report = finish()
    expect report.at("missing").items().map(each => each.at("name").text()) == ["batch"]
    expect report.at("unsent").json()
      == `[{"name":"batch","waiting_for":[{"called":"batch","count":3}],"disconnected":false}]`
  })
}
