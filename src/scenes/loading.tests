// Which scripts a `load` accepts. ../script.tests has the rules that need no server.
import server/scenarios
import ../samples { held }
import ./harness {
  answer, call, finish, give_signal, is_refusal, load_script, loaded, receive, send, wait_until,
  waited, with_server, with_shop,
}

with scenarios

fn numbered(count: Int, item: fn(Int) -> Text) -> Text { List.filled_by(count, item).join(",") }

fn script_with(params: Str = "", signals: Str = "", expectations: Str = "") -> Text {
  `{"methods":{"price":{"params":{`
    + params
    + `},"result":"int"}},`
    + `"signals":[`
    + signals
    + `],"expectations":[`
    + expectations
    + "]}"
}

type Limit = name_size | params | signals | expectations

test "a script loads at each of its limits, and is refused one beyond it" {
  extra = each(0, 1)
  limit = each(Limit.all)
  session: Text = if limit is :name_size { "é".repeat(64) + "x".repeat(extra) } else { "shop" }
  script = match limit {
    :name_size => script_with()
    :params => script_with(params: numbered(256 + extra, at => "\"{at}\":\"int\""))
    :signals => script_with(signals: numbered(1000 + extra, at => "\"{at}\""))
    :expectations => script_with(expectations: numbered(1000 + extra, at => {
      `{"name":"` + "{at}" + `","method":"price","reply":"none"}`
    }))
  }

  with_server(() => {
    reply = load_script("test", session, script)
    if extra == 0 { expect reply == [loaded] } else { expect is_refusal(reply, "bad_message") }
  })
}

test "two signals can't share a name" {
  with_server(() => {
    expect is_refusal(load_script("test", "shop", script_with(signals: `"go","go"`)), "bad_script")
  })
}

test "an expectation may share a signal's name" {
  with_shop([held("go", `{"signal":"go"}`)], () => {
    expect send("client", call(1, "go")) == []
    expect wait_until(`{"called":"go"}`, 60_000) == [waited()]
    give_signal("go")
    expect receive("client") == [answer(1, 0)]

    report = finish()
    expect report.at("passed").bool()
    expect report.at("timeline").json() == `[{"called":"go"},{"signal":"go"},{"replied":"go"}]`
  })
}
