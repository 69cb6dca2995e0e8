// Scenes about developers' rules, and previews of them.
import json
import tasks
import server/scenarios { write_bytes, write_bytes_until }
import ../queries { Preview }
import ./helpers {
  ask, confirmed, counts, crash, crash_in, details, frame_in, land, land_all, listing, owners,
  pattern, refused, restart_after_power_loss, rule, send, status_of, token, with_server,
}

with scenarios

// Returns the numbers of variants, reports and groups, and the top groups.
fn preview(calls: Str) -> (Int, Int, Int, List<Int>) {
  found = json.decode<Preview>(ask("PREVIEW {pattern(calls)}"))
  (found.variants, found.reports, found.groups, found.top.map(it => it.group))
}

fn send_price_crashes() {
  expect land_all(["price total cart", "price total cart", "price total search", "price quote"])
    == [1, 1, 2, 3]
  expect land(crash("price total cart", error: "KeyError")) == 4
}

fn bundled(function: Str, hash: Str, version: Str = "1.0", error: Str = "TypeError") -> Text {
  crash_in(frame_in(function, "main.{hash}.js"), version, error)
}

test "a preview counts what a pattern matches, and changes nothing" {
  with_server(() => {
    send_price_crashes()
    before = ask("LIST")
    expect preview("price total") == (2, 3, 2, [1, 2])
    expect ask("PREVIEW {pattern("total")}") == `{"variants":0,"reports":0,"groups":0,"top":[]}`
    expect ask("LIST") == before
  })
}

test "a preview's groups are as LIST has them, with the reports that don't match too" {
  with_server(() => {
    _ = land_all(["a x", "a x", "a y", "b", "b"])
    _ = ask("MERGE 2 3")
    expect preview("a") == (2, 3, 2, [3, 1])
    expect json.decode<Preview>(ask("PREVIEW {pattern("a")}")).top == listing().groups
  })
}

test "a preview counts every group, and lists the first 100" {
  with_server(() => {
    requests = List.filled_by(102, i => crash("a call{i}")).join("")
    _ = write_bytes_until("app", requests, 10s, reply => reply.contains(confirmed(102)))
    _ = land_all(["std::stoi a call101", "std::stoi a call1", "a call101"])
    expect preview("a") == (104, 105, 102, [102, 2, 1] + List.filled_by(97, i => i + 3))
  })
}

test "a pattern sees calls as SHOW gives them, and keeps its own spaces" {
  with_server(() => {
    _ = land(crash("std::stoi {"a".repeat(300)}z walk visit walk+0x1f main"))
    expect preview("{"a".repeat(300)} walk main").0 == 1
    expect preview("a*z").0 == 0 and preview("std::stoi").0 == 0

    _ = land(crash_in(`{"function":"operator  new"}`))
    expect ask(` PREVIEW  { "error": "*", "calls": ["operator  new"] }` + "\r")
      .starts_with(`{"variants":1,`)
  })
}

test "a rule gathers its crashes in one group, even after a power failure" {
  with_server(() => {
    send_price_crashes()
    expect rule(2, "price total") == (1, 1)
    expect counts() == [(2, 3), (3, 1), (4, 1)]
    expect ask("SHOW 1") == refused("no_such_group")

    restart_after_power_loss()
    expect ask("RULES")
      == `{"rules":[{"rule":1,"group":2,"error":"TypeError","calls":["price","total"]}]}`
    expect land_all(["std::stoi price total total admin", "price"]) == [2, 5]
    expect listing().total_reports == 7
  })
}

test "a rule finds a fixed bug in a renamed bundle, which reopens it only from a new release" {
  with_server(() => {
    _ = land(bundled("total", "3fa1"))
    reply = ask(`RULE 1 {"error": "*", "calls": ["total (main.*.js)"]}`)
    expect reply.starts_with(`{"rule":1,"moved":0,"summary":{"group":1,`)
    _ = ask("FIX 1 1.2")
    expect land(bundled("total", "77b0", "1.1")) == 1 and status_of(1) == "fixed 1.2"
    expect land(bundled("total", "c9d2", "1.2")) == 1 and status_of(1) == "reopened 1.2"

    expect land(bundled("subtotal", "c9d2")) == 2
    expect land(bundled("Total", "c9d2")) == 3
    expect land(bundled("total", "c9d2", error: "RecursionError")) == 4
  })
}

test "a rule comes before the guesses, and its crashes use the quota" {
  has_rule = each(true, false)
  with_server("--quota 3", () => {
    _ = land_all(["leaf walk walk walk", "z"])
    if has_rule { expect rule(2, "leaf walk render") == (1, 0) }
    expect land(crash("leaf walk render main")) == if has_rule { 2 } else { 1 }
    expect send("app", crash("leaf walk render job")) == refused("over_quota")
  })
}

test "crashes that race two rules end up in the newer rule's group" {
  with_server(() => {
    _ = land_all(["b", "c", "a x"])
    _ = simulate(
      only: [],
      () => tasks.all(
        () => ask("RULE 1 {pattern("a")}", "ann"),
        () => ask("RULE 2 {pattern("a")}", "bob"),
        () => send("one", crash("a x")),
        () => send("another", crash("a y")),
      ),
    )
    expect counts() == [(owners()[1].1, 4), (owners()[0].1, 1)]
  })
}

test "a variant that a rule moves keeps its fix, and both groups' statuses follow" {
  with_server(() => {
    _ = land_all(["a x", "b"])
    _ = land(crash("c", "1.3"))
    for command in ["FIX 1 1.1", "MERGE 1 2"] { _ = ask(command) }
    expect status_of(2) == "fixed 1.1"
    variant = details("SHOW 2").variants[0]

    expect rule(3, "a") == (1, 1)
    expect status_of(3) == "reopened 1.1" and status_of(2) == "open"
    expect counts() == [(3, 2), (2, 1)]
    expect details("SHOW 3").variants[0] == variant
  })
}

test "the newest rule wins, and removing it moves nothing" {
  with_server(() => {
    _ = land_all(["a b x", "a c", "z"])
    expect rule(2, "a") == (1, 1) and rule(3, "a b") == (2, 1)
    expect land_all(["a b y", "a d"]) == [3, 2]

    expect owners("UNRULE 2") == [(1, 2)]
    restart_after_power_loss()
    expect ask("UNRULE 2") == refused("no_such_rule")
    expect land_all(["a b w", "a b y", "std::f a b y"]) == [2, 3, 3]

    expect rule(3, "a") == (3, 3)
    expect ask("SHOW 2") == refused("no_such_group")
    expect owners() == [(1, 3), (3, 3)]
  })
}

test "a rule takes back a variant that was split off" {
  with_server(() => {
    _ = land_all(["a", "std::f a"])
    _ = ask("SPLIT 1 2")
    expect rule(1, "a") == (1, 1) and counts() == [(1, 2)]
  })
}

test "a group's rules go along when a merge or another rule empties it" {
  command = each("MERGE 1 2", "RULE 2 {pattern("a")}")
  with_server(() => {
    _ = land_all(["a", "b"])
    _ = rule(1, "c")
    _ = ask(command)
    expect owners()[0] == (1, 2)
  })
}

test "a split takes a rule along only if it takes all that the rule matches in the group" {
  with_server(() => {
    _ = land_all(["a x", "a y", "b"])
    _ = rule(1, "a")
    _ = rule(1, "unseen")
    _ = ask("MERGE 1 3")
    expect land(crash("a z")) == 3

    expect ask("SPLIT 3 1 2 4").starts_with(`{"group":4,`)
    expect owners() == [(1, 4), (2, 3)]
    expect ask("SPLIT 4 2").starts_with(`{"group":5,`)
    expect owners() == [(1, 4), (2, 3)]
    expect land_all(["a y", "std::f a y", "a w"]) == [5, 5, 4]
  })
}

test "a rule that's refused changes nothing, and the connection carries on" {
  with_server(() => {
    _ = land(crash("a"))
    _ = send("ann", "AUTH {token}\n")
    nine = "a ".repeat(9)
    for bad in [
      pattern(""),
      pattern("** a"),
      pattern(nine),
      pattern("a", ""),
      `{"calls":["a"]}`,
      `{`,
      "",
    ] {
      for command in ["RULE 9", "PREVIEW"] {
        expect send("ann", "{command} {bad}\n") == refused("bad_rule")
      }
    }

    not_utf8 = concat([`RULE 1 {"error":"`, [0xff], `","calls":["a"]}`, "\n"])
    expect write_bytes("ann", not_utf8, 1s).bytes() == "{refused("bad_rule")}\n"
    expect send("ann", "RULE 9 {pattern("a")}\n") == refused("no_such_group")
    expect send("ann", "UNRULE 1\n") == refused("no_such_rule")
    expect send("ann", "RULES\n") == `{"rules":[]}`
    expect rule(1, "a") == (1, 0)
  })
}

test "there can be 500 rules" {
  with_server(() => {
    _ = land_all(["a", "b"])
    requests = "AUTH {token}\n" + "RULE 1 {pattern("a")}\n".repeat(500)
    _ = write_bytes_until("ann", requests, 60s, reply => reply.contains(`{"rule":500,`))
    expect send("ann", "RULE 2 {pattern("a")}\n") == refused("too_many_rules")
    expect send("ann", "RULE 9 {pattern("a")}\n") == refused("no_such_group")
    expect owners() == List.filled_by(500, i => (i + 1, 1)) and counts() == [(1, 1), (2, 1)]

    _ = ask("UNRULE 7")
    expect rule(1, "a") == (501, 0)
  })
}

test "whatever fails, a rule is saved whole or not at all" {
  set_time_limit(120s)
  with_server(() => {
    _ = land_all(["a x", "a y", "b", "c"])
    _ = ask("MERGE 2 3")
    _ = rule(1, "d")
    reply = simulate(() => ask("RULE 4 {pattern("a")}"))

    was_saved = counts() == [(4, 3), (3, 1)] and owners() == [(1, 4), (2, 4)]
    was_dropped = counts() == [(3, 2), (1, 1), (4, 1)] and owners() == [(1, 1)]
    expect was_saved or was_dropped
    if reply.starts_with(`{"rule"`) { expect was_saved }
    if reply == refused("try_later") { expect was_dropped }
  })
}
