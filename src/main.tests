// These tests run the real main on a simulated network, disk and clock.
import json
import net
import tasks
import server/scenarios {
  close, host, power_loss, send_sigterm, set_disk_fault, start, wait, write_bytes,
  write_bytes_until,
}
import ./model { Model, Ruling, Step }
import ./protocol { Change }
import ./queries { Preview }
import ./scenes/helpers {
  ask, confirmed, counts, crash, crash_in, details, frame, frame_in, framed, land, land_all,
  listing, owners, pattern, places, refused, restart_after_power_loss, rule, send, status_of, token,
  with_server,
}

with scenarios

test "reports of one crash land in one group, even after a power failure" {
  with_server(() => {
    expect land_all(["total main", "save main"]) == [1, 2]

    restart_after_power_loss()
    expect land_all(["save main", "load main"]) == [2, 3]
  })
}

test "a report may arrive in pieces, or together with the next" {
  with_server(() => {
    request = crash("total main")
    expect send("app", request[..20]) == ""
    expect send("app", "{request[20..]}\r\n{crash("save main")}").lines()
      == [confirmed(1), confirmed(2)]
  })
}

test "a bad report is refused with a reason, and the connection carries on" {
  with_server(() => {
    expect send("app", framed(`{"stack":[]}`))
      == `{"refused":"bad_report","why":"\"error\": is needed"}`
    expect send("app", crash("total main", "latest")).contains("must be a version")
    expect send("app", framed("")).starts_with(`{"refused":"bad_report"`)
    expect land(crash("total main")) == 1
  })
}

test "a large report is grouped or refused as a small one is" {
  with_server(() => {
    for depth in [1, 2_000] { expect land(crash("walk ".repeat(depth))) == 1 }

    expect send("app", crash("walk ".repeat(2_000), "latest")).contains("must be a version")
  })
}

test "a bad line closes the connection, and what follows it isn't run" {
  (line, reason) = each(
    ("HELLO", "unknown_command"),
    ("REPORT", "bad_request"),
    ("LIST broken", "bad_request"),
    ("FIX 1 soon", "bad_request"),
    ("SPLIT 1", "bad_request"),
    ("RULE", "bad_request"),
    ("RULE {pattern("a")}", "bad_request"),
    ("RULES 1", "bad_request"),
    ("UNRULE", "bad_request"),
    ("REPORT -1", "bad_request"),
    ("REPORT 1048577", "too_large"),
    ("x".repeat(5_000), "too_large"),
  )
  with_server(() => {
    reply = write_bytes("stranger", "{line}\n{crash("total main")}", 1s)
    expect reply.bytes() == "{refused(reason)}\n"
    expect reply.is_closed()
    expect land(crash("save main")) == 1
  })
}

test "a report that can't be saved isn't confirmed" {
  with_server(() => {
    set_disk_fault(:full)
    expect send("app", crash("total main")) == refused("try_later")
    set_disk_fault(:ok)
    expect land(crash("save main")) == 1
  })
}

test "crashes that differ only in line numbers and addresses land together" {
  with_server(() => {
    for frames in [
      `{"function":"total","file":"cart.c","line":12,"address":"0x4005d0"}`,
      `{"function":"total+0x2f","file":"/build/7/cart.c","line":97}`,
    ] {
      expect land(crash_in(frames, error: "SIGSEGV")) == 1
    }
  })
}

test "crashes land together if their positions are written as by Apple's, .NET's or MSVC's tools" {
  (one, another) = each(
    (`{"function":"total + 28"}`, `{"function":"total + 44"}`),
    (
      `{"function":"Total","file":"Cart.cs:line 42"}`,
      `{"function":"Total","file":"Cart.cs:line 57"}`,
    ),
    (`{"function":"total","file":"cart.cpp(42)"}`, `{"function":"total","file":"cart.cpp(57)"}`),
  )
  with_server(() => {
    for frames in [one, another] { expect land(crash_in(frames)) == 1 }
  })
}

test "bare addresses neither part one crash nor join two" {
  with_server(() => {
    expect land(crash("[0x4005d0] total [0x400700] main")) == 1
    expect land(crash("[0x4005d0] save [0x400700] main")) == 2
    expect land(crash("00007ff6a1b2c3d4 total main")) == 1
  })
}

test "an address with an offset, or beside a name, doesn't pass for the application's call" {
  with_server(() => {
    for first in [
      "7ff6a1b2c3d4+0x1c",
      "7ff7c2b2c3d4+0x1c",
      "<unknown> [0x4005d0]",
      "?? [0x4005d0]",
      "[0x7f3a] std::abort",
      "00007ff6a1b2c3d4 std::terminate",
    ] {
      expect land(crash_in("{frame(first)},{frame("total")}")) == 1
    }

    expect places() == ["total"] and details("SHOW 1").summary.variants == 3
    _ = ask("FIX 1 1.1")
    expect land(crash_in("{frame("[0x7f4b] std::abort")},{frame("total")}", "1.1")) == 1
    expect status_of(1) == "reopened 1.1" and details("SHOW 1").summary.variants == 3
  })
}

test "a name is the same with an address before it or after" {
  with_server(() => {
    functions = ["price [0x4005d0]", "00007ff6a1b2c3d4 price", "price", "operator[]", "b6f3a1c4"]
    expect functions.map(function => land(crash_in(frame(function)))) == [1, 1, 1, 2, 3]
    expect places() == ["price", "operator[]", "b6f3a1c4"]
    expect details("SHOW 1").summary.variants == 1
  })
}

test "a ? in a folder doesn't hide the file's name" {
  with_server(() => {
    expect land(crash_in(frame_in("run", `\\?\C:\shop\cart.py`))) == 1
    _ = ask("FIX 1 1.0")
    expect land(crash_in(frame_in("run", `\\?\C:\shop\login.py`))) == 2
      and status_of(1) == "fixed 1.0"
    for file in [`C:\shop\cart.py`, "/srv/what?/cart.py"] {
      expect land(crash_in(frame_in("run", file))) == 1
    }

    expect land(crash_in(frame_in(none, `\\?\C:\shop\a.js`))) == 3
    expect places() == ["run (cart.py)", "run (login.py)", "<anonymous> (a.js)"]
  })
}

test "a ? that doesn't end a folder begins a query" {
  with_server(() => {
    for file in [
      "app.js",
      "app.js?v=3",
      "https://shop.example/app.js?/v3",
      "./app.js?./loader/index.js",
      `\\?\C:\shop\app.js?v=3`,
    ] {
      expect land(crash_in(frame_in("run", file))) == 1
    }

    expect places() == ["run (app.js)"] and details("SHOW 1").summary.variants == 1
  })
}

test "crashes that differ only in library frames land together" {
  with_server("--library okhttp3.", () => {
    expect land_all(["fetch main", "java.net.URL.open okhttp3.Call.run fetch main"]) == [1, 1]
  })
}

test "crashes that differ only in recursion depth land together" {
  with_server(() => {
    for depth in [1, 2, 500] {
      expect land(crash("leaf {"visit list ".repeat(depth)} main")) == 1
    }
  })
}

// As `crash`, from a runtime that keeps only the innermost ten frames.
fn cut_crash(calls: Str, version: Str = "1.0") -> Text {
  crash(calls.words().list().first_items(10).join(" "), version)
}

fn walk_crash(depth: Size, version: Str = "1.0") -> Text {
  cut_crash("leaf {"walk ".repeat(depth)} render page main start", version)
}

test "a recursive crash is one bug wherever its stack is cut, whichever depth comes first" {
  depths = each(List.filled_by(12, i => i + 1), List.filled_by(12, i => 12 - i))
  with_server(() => {
    for depth in depths { expect land(walk_crash(depth)) == 1 }
    expect counts() == [(1, 12)]
  })
}

test "a crash that recurses through two functions is one bug wherever its stack is cut" {
  depths = each(List.filled_by(7, i => i), List.filled_by(7, i => 6 - i))
  with_server(() => {
    for depth in depths {
      _ = land(cut_crash("leaf walk {"visit walk ".repeat(depth)} render page main"))
    }

    expect counts() == [(1, 7)]
  })
}

test "a fix covers its bug's cut stacks, which reopen it only from a new enough release" {
  with_server(() => {
    _ = land(walk_crash(1))
    _ = ask("FIX 1 1.1")
    _ = land(walk_crash(12))
    expect counts() == [(1, 2)] and status_of(1) == "fixed 1.1"

    _ = land(walk_crash(7, "1.2"))
    expect counts() == [(1, 3)] and status_of(1) == "reopened 1.1"
  })
}

test "a cut stack can be split from a whole one, and later reports follow the split" {
  with_server(() => {
    for depth in [1, 12] { _ = land(walk_crash(depth)) }
    expect details("SHOW 1").variants.map(it => it.variant) == [1, 2]
    expect ask("SPLIT 1 2").starts_with(`{"group":2,`)
    expect land(walk_crash(11)) == 2
    expect land(walk_crash(2)) == 1
    expect listing().total_reports == 4
  })
}

// A stack that ran out, from a runtime that keeps the innermost 1,024 frames.
fn overflow(helpers: Str, cycle: Str, turns: Size = 512, outer: Str = "") -> Text {
  calls = "{helpers} {"{cycle} ".repeat(turns)} {outer}"
  crash(calls.words().list().first_items(1_024).join(" "), error: "StackOverflowError")
}

test "a runaway recursion is one bug, whichever helper ran out, with or without its outer frames" {
  reports = [
    overflow("key size", "walk visit"),
    overflow("label weigh", "visit walk"),
    overflow("", "visit walk"),
    overflow("", "walk visit", 400, "main"),
  ]
  first = each(0..4)
  with_server(() => {
    for i in 0..4 { _ = land(reports[(first + i) % 4]) }
    expect counts() == [(1, 4)]

    expect ask("SPLIT 1 2").starts_with(`{"group":2,`)
    expect land(reports[(first + 1) % 4]) == 2
    expect land(reports[first]) == 1
  })
}

test "Python's overflows are listed at their cycles" {
  with_server(() => {
    for cycle in ["walk visit ", "parse expr "] {
      _ = land(crash("key {cycle.repeat(50)} app <module>", error: "RecursionError"))
    }

    expect listing().groups.map(it => "{it.group} {it.at else ""}") == ["1 visit", "2 expr"]
  })
}

test "different crash sites, callers and runaway cycles are different bugs" {
  reports = [
    crash("leaf walk walk render main"),
    crash("twig walk walk render main"),
    crash("total checkout main"),
    crash("total refund main"),
    overflow("key size", "walk visit"),
    overflow("key size", "parse expr"),
  ]
  with_server(() => {
    for report in reports { _ = land(report) }
    expect counts() == List.filled_by(6, i => (i + 1, 1))
  })
}

test "crashes in anonymous functions are told apart by their files, and shown with them" {
  router = `{"function":"next","file":"node_modules/router/route.js"}`
  with_server(() => {
    for i, file in ["cart.js", "login.js", "search.js"] {
      own = json.object().put("file", file).put("line", 3).finish()
      expect land(crash_in("{own},{router}")) == i + 1
    }

    for frames in [
      `{"file":"cart.js","line":40}`,
      `{"file":"libfoo.so","address":"0x1f"},{"function":"??"},{"file":"cart.js","line":3}`,
    ] {
      expect land(crash_in("{frames},{router}")) == 1
    }

    expect places()
      == ["<anonymous> (cart.js)", "<anonymous> (login.js)", "<anonymous> (search.js)"]
  })
}

test "placeholders for a name neither join different crashes nor part one" {
  with_server(() => {
    for site in ["total", "login", "search"] { _ = land(crash("<unknown> {site} <unknown> main")) }

    expect counts() == [(1, 1), (2, 1), (3, 1)]
    expect land(crash("total main")) == 1

    for function in ["", "<anonymous>", "(anonymous)", "?", "<unknown>"] {
      expect land(crash_in(frame_in(function, "cart.js"))) == 4
    }

    summary = details("SHOW 4").summary
    expect summary.variants == 1 and summary.at == "<anonymous> (cart.js)"
    expect land(crash_in(`{"function":"??","file":"cart.js"}`)) == 5
  })
}

test "groups are listed with the most reports first, and the releases that they were seen in" {
  with_server(() => {
    _ = land(crash("save main"))
    for version in ["1.9", "1.10", "1.2"] { _ = land(crash("total main", version)) }

    expect counts() == [(2, 3), (1, 1)]
    expect ask("LIST").starts_with(
      `{"total_reports":4,"groups":[{"group":2,"status":"open","reports":3,"error":"TypeError",`
        + `"at":"total","variants":1,"oldest":"1.2","newest":"1.10","last_seen":"2027-03-01T09:`
    )
  })
}

test "a long list comes in pages" {
  with_server(() => {
    requests = List.filled_by(101, i => crash("call{i}")).join("")
    _ = write_bytes_until("app", requests, 10s, reply => reply.contains(confirmed(101)))
    expect counts() == List.filled_by(100, i => (i + 1, 1))
    next = "LIST all {listing().next else ""}"
    expect counts(next) == [(101, 1)]
    expect listing(next).next is none
  })
}

test "only a developer can run commands" {
  command = each(
    "LIST",
    "SHOW 1",
    "FIX 1 1.0",
    "UNFIX 1",
    "MERGE 1 2",
    "SPLIT 1 2",
    "PREVIEW {pattern("a")}",
    `PREVIEW {`,
    "RULE 1 {pattern("a")}",
    `RULE 1 {`,
    "RULES",
    "UNRULE 1",
  )
  (greeting, reason) = each(("", "not_signed_in"), ("AUTH {token}x\n", "bad_token"))
  with_server(() => {
    expect send("ann", "AUTH {token}\n") == `{"developer":"ann"}`
    reply = write_bytes("stranger", "{greeting}{command}\n", 1s)
    expect reply.bytes() == "{refused(reason)}\n"
    expect reply.is_closed()
  })
}

test "a stranger gets the same replies whatever a bug's examples, count and fix are" {
  total = json.object().put("function", "total").put("address", each("0xcafe", "0xf00d")).finish()
  (version, count) = each(("1.0", 1), ("3.0", 4))
  command = each("UNFIX 1", "FIX 1 1.5", "FIX 1 9.0")
  with_server("--quota 2", () => {
    for _ in 0..count { _ = land(crash_in(total, version)) }
    _ = ask(command)

    requests = [
      crash("total", "2.0"),
      crash("save"),
      crash("load"),
      framed("\{}"),
      "SHOW {each(1, 9)}\n",
    ]
    expect requests.map(request => send("stranger", request)) == [
      confirmed(1),
      confirmed(2),
      refused("over_quota"),
      `{"refused":"bad_report","why":"\"error\": is needed"}`,
      refused("not_signed_in"),
    ]
  })
}

test "a stranger's command changes nothing" {
  command = each("FIX 1 1.0", "UNFIX 2", "MERGE 1 2", "SPLIT 1 2", "RULE 1 {pattern("save")}")
  with_server(() => {
    _ = land_all(["parse", "std::stoi parse", "save"])
    _ = ask("FIX 2 1.5")
    before = ask("LIST")
    _ = send("stranger", "{each("", "AUTH {token}x\n")}{command}\n")
    expect ask("LIST") == before

    _ = ask(command)
    expect ask("LIST") != before
  })
}

test "applications that report a new crash at once make one group" {
  with_server(() => {
    replies = simulate(only: [], () => tasks.map_index(3, i => send("app-{i}", crash("total"))))
    expect replies.all(reply => reply == confirmed(1))
    expect counts() == [(1, 3)]
  })
}

test "a deep, a middling and a shallow report that arrive at once make one group" {
  with_server(() => {
    _ = simulate(only: [], () => tasks.map([1, 7, 12], it => send("app-{it}", walk_crash(it))))
    expect counts() == [(1, 3)]
  })
}

test "a group shows its variants, each with its own count" {
  with_server(() => {
    for call in ["std::stoi", "std::stod", "std::stoi"] { _ = land(crash("{call} parse")) }

    shown = details("SHOW 1")
    expect shown.summary.reports == 3
    expect shown.variants.map(it => "{it.variant}: {it.reports} {it.calls[0]} {it.via[0]}")
      == ["1: 2 parse std::stoi", "2: 1 parse std::stod"]
    expect ask("SHOW 2") == refused("no_such_group")
  })
}

test "a group's variants come in pages" {
  with_server(() => {
    for i in 0..21 { _ = land(crash("std::call{i} parse")) }

    first = details("SHOW 1")
    expect first.variants.size == 20 and first.summary.variants == 21
    expect details("SHOW 1 {first.next else ""}").variants.map(it => it.variant) == [21]
  })
}

test "stacks that differ only beyond what's shown are different bugs" {
  with_server(() => {
    common = List.filled_by(60, i => "call{i}").join(" ")
    expect land(crash("{common} import")) == 1
    expect land(crash("{common} export")) == 2
    expect details("SHOW 2").variants[0].calls.size == 50
  })
}

test "a stack with very many different calls is saved, and found by a cut one" {
  with_server(() => {
    expect land(crash(List.filled_by(1_100, i => "call{i}").join(" "))) == 1
    expect land(crash("call0 call1 call1")) == 1
  })
}

test "a few examples are kept as they were sent" {
  with_server(() => {
    for line in 1..=5 {
      _ = land(crash_in(json.object().put("function", "total+0x1f").put("line", line).finish()))
    }

    examples = details("SHOW 1").variants[0].examples
    expect examples.map(example => example.stack[0].line else 0) == [1, 2, 3]
    expect json.encode(examples[0])
      == `{"version":"1.0","depth":1,"stack":[{"function":"total+0x1f","line":1}]}`
  })
}

test "one mistaken version doesn't stop later releases from giving examples" {
  with_server(() => {
    _ = report_from("1.0 1.0 999")
    _ = ask("FIX 1 1.1")
    first = details("SHOW 1").variants[0].examples[0]
    for (versions, kept) in [("1.2", "999 1.2"), ("1.3", "999 1.3"), ("1.1 1.3.0 999", "999 1.3")] {
      _ = report_from(versions)
      examples = details("SHOW 1").variants[0].examples
      expect status_of(1) == "reopened 1.1" and examples[0] == first
      expect examples[1..].map(it => "{it.version}").join(" ") == kept
    }
  })
}

test "a report from a release older than the fix is counted, and doesn't reopen the bug" {
  with_server(() => {
    _ = land(crash("total main", "1.2"))
    expect ask("FIX 1 1.10").starts_with(`{"group":1,"status":"fixed","fix":"1.10",`)
    for version in ["1.2", "1.9.9", "1.10.0-rc2"] { _ = land(crash("total main", version)) }
    _ = land(crash("std::stoi total main", "1.9"))

    expect status_of(1) == "fixed 1.10"
    expect counts("LIST fixed") == [(1, 5)]
    expect counts("LIST reopened") == []
  })
}

test "a report from the fix's release or a newer one reopens the bug, until it's fixed again" {
  version = each("1.10", "1.10.0+linux", "1.11-rc1", "2")
  calls = each("total main", "std::stoi total main")
  with_server(() => {
    _ = land_all(["total main", "save main", "load main"])
    for command in ["FIX 1 1.10", "FIX 2 1.10"] { _ = ask(command) }
    _ = land(crash(calls, version))
    _ = land(crash(calls, "1.0"))

    expect status_of(1) == "reopened 1.10"
    expect counts("LIST reopened") == [(1, 3)]
    expect counts("LIST fixed") == [(2, 1)]
    expect counts("LIST open") == [(3, 1)]

    _ = ask("FIX 1 3.0")
    _ = land(crash(calls, version))
    expect status_of(1) == "fixed 3.0"
  })
}

test "an earlier report with a far higher version doesn't undo a fix" {
  with_server(() => {
    _ = land(crash("total main", "999"))
    _ = ask("FIX 1 1.5")
    _ = land(crash("total main", "1.4"))
    expect status_of(1) == "fixed 1.5"
  })
}

// Reports one crash from each of the versions, and returns its group's oldest and newest.
fn report_from(versions: Str) -> (Text, Text) {
  for version in versions.words() { expect land(crash("total", version)) == 1 }
  summary = details("SHOW 1").summary
  ("{summary.oldest}", "{summary.newest}")
}

test "prereleases land together, with a hyphen or without" {
  with_server(() => {
    expect report_from("1.0rc1 1.0-rc2 1.0a2 1.0B10") == ("1.0a2", "1.0-rc2")
    expect counts() == [(1, 4)] and details("SHOW 1").summary.variants == 1
  })
}

test "a fix in a prerelease is reopened from any spelling of it" {
  with_server(() => {
    _ = report_from("1.0")
    for (fix, version) in [("2.0-rc1", "2.0.0.RC1"), ("2.0rc2", "2.0-rc.2")] {
      _ = ask("FIX 1 {fix}")
      expect status_of(1) == "fixed {fix}"
      _ = report_from(version)
      expect status_of(1) == "reopened {fix}"
    }
  })
}

test "RELEASE, Final and GA name the release itself, and are shown as they were spelled" {
  with_server(() => {
    _ = report_from("5.3.1.RELEASE")
    expect ask("FIX 1 5.3.2.Final").starts_with(`{"group":1,"status":"fixed","fix":"5.3.2.Final",`)

    close("app")
    scenarios.kill()
    start([])
    expect status_of(1) == "fixed 5.3.2.Final"
    _ = report_from("5.3.2")
    expect status_of(1) == "reopened 5.3.2.Final"

    _ = ask("FIX 1 5.3.3")
    expect report_from("v5.3.3.ga+linux") == ("5.3.1.RELEASE", "v5.3.3.ga+linux")
    expect status_of(1) == "reopened 5.3.3"
  })
}

test "development builds come before their release, and repairs before the next" {
  (versions, oldest, newest) = each(
    ("1.4.2.dev10 1.4.2.dev9 1.4.2", "1.4.2.dev9", "1.4.2"),
    ("1.4.post10 1.4.0.1 1.4.post9", "1.4.post9", "1.4.0.1"),
  )
  with_server(() => { expect report_from(versions) == (oldest, newest) })
}

test "nothing that a project shipped before the fix reopens a bug, and everything since does" {
  shipped = ["2.0.dev3", "2.0a1", "2.0b1", "2.0rc1", "2.0", "2.0.post1"]
  with_server(() => {
    _ = report_from("1.0")
    for i, fix in shipped {
      for j, version in shipped {
        _ = ask("FIX 1 {fix}")
        _ = report_from(version)
        expect status_of(1) == if j < i { "fixed {fix}" } else { "reopened {fix}" }
      }
    }
  })
}

test "a version with an unknown ending, two endings or a missing number is refused" {
  versions = [
    "1.0rc", "1.1.1a", "1.0dev3", "1.0.post", "1.0rc1.dev2", "1.0rc1-2", "1.0.RELEASE2",
    "1.0.latest", "rc1", "1.4 (203)",
  ]
  with_server(() => {
    _ = report_from("1.0")
    for version in versions {
      expect send("app", crash("total", version)).starts_with(`{"refused":"bad_report"`)
    }

    expect listing().total_reports == 1
    expect ask("FIX 1 1.0rc") == refused("bad_request")
  })
}

test "a fix can be taken back" {
  with_server(() => {
    _ = land(crash("total main"))
    for command in ["FIX 1 1.5", "UNFIX 1"] { _ = ask(command) }
    expect status_of(1) == "open"
    for command in ["FIX 2 1.5", "UNFIX 2"] { expect ask(command) == refused("no_such_group") }
  })
}

test "a merged group has both groups' reports, and gets their later ones" {
  with_server(() => {
    _ = land_all(["total", "save", "save", "load"])
    expect ask("MERGE 2 1").starts_with(`{"group":1,"status":"open","reports":3,`)
    expect counts() == [(1, 3), (3, 1)]
    expect listing().total_reports == 4

    expect land_all(["save", "std::stoi save"]) == [1, 1]
    expect land(crash("print")) == 4
    expect ask("SHOW 2") == refused("no_such_group")
  })
}

test "a merge needs two groups" {
  with_server(() => {
    _ = land(crash("total"))
    expect ask("MERGE 1 1") == refused("same_group")
    for command in ["MERGE 1 2", "MERGE 2 1"] { expect ask(command) == refused("no_such_group") }
    expect counts() == [(1, 1)]
  })
}

test "a merge keeps the later fix, so a release between the two doesn't reopen the bug" {
  merge = each("MERGE 1 2", "MERGE 2 1")
  with_server(() => {
    _ = land_all(["total", "save"])
    for command in ["FIX 1 1.5", "FIX 2 2.0", merge] { _ = ask(command) }
    _ = land(crash("total", "1.7"))
    expect counts("LIST fixed").map(it => it.1) == [3]
  })
}

test "a duplicate that's merged with a fixed bug reopens it only if it was seen since the fix" {
  (version, status) = each(("1.4", "fixed 1.5"), ("1.5", "reopened 1.5"))
  (merge, merged) = each(("MERGE 1 2", 2), ("MERGE 2 1", 1))
  with_server(() => {
    _ = land(crash("total"))
    _ = land(crash("save", version))
    for command in ["FIX 1 1.5", merge] { _ = ask(command) }
    expect status_of(merged) == status
  })
}

test "when two developers merge two groups into each other at once, only one succeeds" {
  with_server(() => {
    _ = land_all(["total", "save"])
    replies = simulate(only: [], () => tasks.map(["MERGE 1 2", "MERGE 2 1"], it => ask(it, it)))
    expect replies.count(reply => reply == refused("no_such_group")) == 1
    expect counts().map(it => it.1) == [2]
  })
}

test "a split takes a variant's reports and examples to a new group, and its later reports follow" {
  with_server(() => {
    for call in ["stoi", "stod", "stod", "stol"] { _ = land(crash("std::{call} parse")) }
    expect ask("SPLIT 1 2 3 2").starts_with(`{"group":2,"status":"open","reports":3,`)
    expect counts() == [(2, 3), (1, 1)]
    expect listing().total_reports == 4
    expect details("SHOW 2").variants.map(it => it.examples.size) == [2, 1]

    expect land(crash("std::stod parse parse parse")) == 2
    expect land(crash("std::stof parse")) == 1
  })
}

test "a split undoes a merge" {
  with_server(() => {
    _ = land_all(["total", "save", "save"])
    for command in ["MERGE 2 1", "SPLIT 1 2"] { _ = ask(command) }
    expect counts() == [(3, 2), (1, 1)]
    expect land(crash("std::stoi save")) == 3
  })
}

test "a split that's refused changes nothing" {
  with_server(() => {
    _ = land_all(["parse", "std::stoi parse", "save"])
    expect ask("SPLIT 1 1 2") == refused("empty_part")
    for command in ["SPLIT 1 2 3", "SPLIT 1 9"] { expect ask(command) == refused("not_in_group") }
    expect ask("SPLIT 9 1") == refused("no_such_group")
    expect counts() == [(1, 2), (2, 1)]
  })
}

test "when a reopened group is split, only the part that came back stays reopened" {
  with_server(() => {
    _ = land_all(["parse", "std::stoi parse"])
    _ = ask("FIX 1 1.5")
    _ = land(crash("std::stoi parse", "1.6"))
    _ = ask("SPLIT 1 2")
    expect status_of(1) == "fixed 1.5" and status_of(2) == "reopened 1.5"
  })
}

test "an open bug that's merged into a fixed one is open again once it's split off" {
  with_server(() => {
    _ = land_all(["a", "b"])
    for command in ["FIX 2 1.5", "MERGE 1 2"] { _ = ask(command) }
    expect status_of(2) == "fixed 1.5"

    _ = ask("SPLIT 2 1")
    expect status_of(3) == "open" and status_of(2) == "fixed 1.5"
    expect listing().total_reports == 2
  })
}

test "in a split, a report from before a FIX reopens nothing, and a later variant has no fix" {
  with_server(() => {
    _ = land(crash("std::a f", "999"))
    _ = ask("FIX 1 1.1")
    _ = land(crash("std::b f", "1.2"))
    expect status_of(1) == "reopened 1.1"

    send_sigterm()
    start([])
    _ = ask("SPLIT 1 2")
    expect status_of(1) == "fixed 1.1" and status_of(2) == "open"
  })
}

test "a variant keeps its own fix through a merge, until its group gets a FIX or an UNFIX" {
  (command, part, rest) = each(
    ("LIST", "reopened 1.1", "fixed 1.5"),
    ("FIX 2 2.0", "fixed 2.0", "fixed 2.0"),
    ("UNFIX 2", "open", "open"),
  )
  with_server(() => {
    _ = land_all(["a", "b"])
    for earlier in ["FIX 1 1.1", "FIX 2 1.5", "MERGE 1 2"] { _ = ask(earlier) }
    _ = land(crash("a", "1.2"))
    expect status_of(2) == "fixed 1.5"

    for later in [command, "SPLIT 2 1"] { _ = ask(later) }
    expect status_of(3) == part and status_of(2) == rest
  })
}

test "reports that arrive during a merge and a split are all counted" {
  with_server(() => {
    _ = land_all(["parse", "std::stoi parse", "save"])
    _ = simulate(
      only: [],
      () => tasks.all(
        () => ask("MERGE 2 1", "merger"),
        () => ask("SPLIT 1 2", "splitter"),
        () => send("one", crash("save")),
        () => send("another", crash("std::stoi parse")),
      ),
    )
    expect counts() == [(1, 3), (3, 2)]
  })
}

test "a report that races a fix is counted, and reopens the bug only from a new enough release" {
  version = each("1.4", "1.5")
  with_server(() => {
    _ = land(crash("total"))
    (fixed, _) = simulate(
      only: [],
      () => tasks.all(() => ask("FIX 1 1.5"), () => send("app", crash("total", version))),
    )

    came_later = fixed.contains(`"reports":1,`)
    expect counts() == [(1, 2)]
    expect status_of(1)
      == if came_later and version == "1.5" { "reopened 1.5" } else { "fixed 1.5" }
  })
}

// Returns the numbers of variants, reports and groups, and the top groups.
fn preview(calls: Str) -> (Int, Int, Int, List<Int>) {
  found = json.decode<Preview>(ask("PREVIEW {pattern(calls)}"))
  (found.variants, found.reports, found.groups, found.top.map(it => it.group))
}

fn send_price_crashes() {
  expect land_all(["price total cart", "price total cart", "price total search", "price quote"])
    == [1, 1, 2, 3]
  expect land(crash("price total cart", error: "KeyError")) == 4
}

test "a preview counts what a pattern matches, and changes nothing" {
  with_server(() => {
    send_price_crashes()
    before = ask("LIST")
    expect preview("price total") == (2, 3, 2, [1, 2])
    expect ask("PREVIEW {pattern("total")}") == `{"variants":0,"reports":0,"groups":0,"top":[]}`
    expect ask("LIST") == before
  })
}

test "a preview's groups are as LIST has them, with the reports that don't match too" {
  with_server(() => {
    _ = land_all(["a x", "a x", "a y", "b", "b"])
    _ = ask("MERGE 2 3")
    expect preview("a") == (2, 3, 2, [3, 1])
    expect json.decode<Preview>(ask("PREVIEW {pattern("a")}")).top == listing().groups
  })
}

test "a preview counts every group, and lists the first 100" {
  with_server(() => {
    requests = List.filled_by(102, i => crash("a call{i}")).join("")
    _ = write_bytes_until("app", requests, 10s, reply => reply.contains(confirmed(102)))
    _ = land_all(["std::stoi a call101", "std::stoi a call1", "a call101"])
    expect preview("a") == (104, 105, 102, [102, 2, 1] + List.filled_by(97, i => i + 3))
  })
}

test "a pattern sees calls as SHOW gives them, and keeps its own spaces" {
  with_server(() => {
    _ = land(crash("std::stoi {"a".repeat(300)}z walk visit walk+0x1f main"))
    expect preview("{"a".repeat(300)} walk main").0 == 1
    expect preview("a*z").0 == 0 and preview("std::stoi").0 == 0

    _ = land(crash_in(`{"function":"operator  new"}`))
    expect ask(` PREVIEW  { "error": "*", "calls": ["operator  new"] }` + "\r")
      .starts_with(`{"variants":1,`)
  })
}

test "a rule gathers its crashes in one group, even after a power failure" {
  with_server(() => {
    send_price_crashes()
    expect rule(2, "price total") == (1, 1)
    expect counts() == [(2, 3), (3, 1), (4, 1)]
    expect ask("SHOW 1") == refused("no_such_group")

    restart_after_power_loss()
    expect ask("RULES")
      == `{"rules":[{"rule":1,"group":2,"error":"TypeError","calls":["price","total"]}]}`
    expect land_all(["std::stoi price total total admin", "price"]) == [2, 5]
    expect listing().total_reports == 7
  })
}

fn bundled(function: Str, hash: Str, version: Str = "1.0", error: Str = "TypeError") -> Text {
  crash_in(frame_in(function, "main.{hash}.js"), version, error)
}

test "a rule finds a fixed bug in a renamed bundle, which reopens it only from a new release" {
  with_server(() => {
    _ = land(bundled("total", "3fa1"))
    reply = ask(`RULE 1 {"error": "*", "calls": ["total (main.*.js)"]}`)
    expect reply.starts_with(`{"rule":1,"moved":0,"summary":{"group":1,`)
    _ = ask("FIX 1 1.2")
    expect land(bundled("total", "77b0", "1.1")) == 1 and status_of(1) == "fixed 1.2"
    expect land(bundled("total", "c9d2", "1.2")) == 1 and status_of(1) == "reopened 1.2"

    expect land(bundled("subtotal", "c9d2")) == 2
    expect land(bundled("Total", "c9d2")) == 3
    expect land(bundled("total", "c9d2", error: "RecursionError")) == 4
  })
}

test "a rule comes before the guesses, and its crashes use the quota" {
  has_rule = each(true, false)
  with_server("--quota 3", () => {
    _ = land_all(["leaf walk walk walk", "z"])
    if has_rule { expect rule(2, "leaf walk render") == (1, 0) }
    expect land(crash("leaf walk render main")) == if has_rule { 2 } else { 1 }
    expect send("app", crash("leaf walk render job")) == refused("over_quota")
  })
}

test "crashes that race two rules end up in the newer rule's group" {
  with_server(() => {
    _ = land_all(["b", "c", "a x"])
    _ = simulate(
      only: [],
      () => tasks.all(
        () => ask("RULE 1 {pattern("a")}", "ann"),
        () => ask("RULE 2 {pattern("a")}", "bob"),
        () => send("one", crash("a x")),
        () => send("another", crash("a y")),
      ),
    )
    expect counts() == [(owners()[1].1, 4), (owners()[0].1, 1)]
  })
}

test "a variant that a rule moves keeps its fix, and both groups' statuses follow" {
  with_server(() => {
    _ = land_all(["a x", "b"])
    _ = land(crash("c", "1.3"))
    for command in ["FIX 1 1.1", "MERGE 1 2"] { _ = ask(command) }
    expect status_of(2) == "fixed 1.1"
    variant = details("SHOW 2").variants[0]

    expect rule(3, "a") == (1, 1)
    expect status_of(3) == "reopened 1.1" and status_of(2) == "open"
    expect counts() == [(3, 2), (2, 1)]
    expect details("SHOW 3").variants[0] == variant
  })
}

test "the newest rule wins, and removing it moves nothing" {
  with_server(() => {
    _ = land_all(["a b x", "a c", "z"])
    expect rule(2, "a") == (1, 1) and rule(3, "a b") == (2, 1)
    expect land_all(["a b y", "a d"]) == [3, 2]

    expect owners("UNRULE 2") == [(1, 2)]
    restart_after_power_loss()
    expect ask("UNRULE 2") == refused("no_such_rule")
    expect land_all(["a b w", "a b y", "std::f a b y"]) == [2, 3, 3]

    expect rule(3, "a") == (3, 3)
    expect ask("SHOW 2") == refused("no_such_group")
    expect owners() == [(1, 3), (3, 3)]
  })
}

test "a rule takes back a variant that was split off" {
  with_server(() => {
    _ = land_all(["a", "std::f a"])
    _ = ask("SPLIT 1 2")
    expect rule(1, "a") == (1, 1) and counts() == [(1, 2)]
  })
}

test "a group's rules go along when a merge or another rule empties it" {
  command = each("MERGE 1 2", "RULE 2 {pattern("a")}")
  with_server(() => {
    _ = land_all(["a", "b"])
    _ = rule(1, "c")
    _ = ask(command)
    expect owners()[0] == (1, 2)
  })
}

test "a split takes a rule along only if it takes all that the rule matches in the group" {
  with_server(() => {
    _ = land_all(["a x", "a y", "b"])
    _ = rule(1, "a")
    _ = rule(1, "unseen")
    _ = ask("MERGE 1 3")
    expect land(crash("a z")) == 3

    expect ask("SPLIT 3 1 2 4").starts_with(`{"group":4,`)
    expect owners() == [(1, 4), (2, 3)]
    expect ask("SPLIT 4 2").starts_with(`{"group":5,`)
    expect owners() == [(1, 4), (2, 3)]
    expect land_all(["a y", "std::f a y", "a w"]) == [5, 5, 4]
  })
}

test "a rule that's refused changes nothing, and the connection carries on" {
  with_server(() => {
    _ = land(crash("a"))
    _ = send("ann", "AUTH {token}\n")
    nine = "a ".repeat(9)
    for bad in [
      pattern(""),
      pattern("** a"),
      pattern(nine),
      pattern("a", ""),
      `{"calls":["a"]}`,
      `{`,
      "",
    ] {
      for command in ["RULE 9", "PREVIEW"] {
        expect send("ann", "{command} {bad}\n") == refused("bad_rule")
      }
    }

    not_utf8 = concat([`RULE 1 {"error":"`, [0xff], `","calls":["a"]}`, "\n"])
    expect write_bytes("ann", not_utf8, 1s).bytes() == "{refused("bad_rule")}\n"
    expect send("ann", "RULE 9 {pattern("a")}\n") == refused("no_such_group")
    expect send("ann", "UNRULE 1\n") == refused("no_such_rule")
    expect send("ann", "RULES\n") == `{"rules":[]}`
    expect rule(1, "a") == (1, 0)
  })
}

test "there can be 500 rules" {
  with_server(() => {
    _ = land_all(["a", "b"])
    requests = "AUTH {token}\n" + "RULE 1 {pattern("a")}\n".repeat(500)
    _ = write_bytes_until("ann", requests, 60s, reply => reply.contains(`{"rule":500,`))
    expect send("ann", "RULE 2 {pattern("a")}\n") == refused("too_many_rules")
    expect send("ann", "RULE 9 {pattern("a")}\n") == refused("no_such_group")
    expect owners() == List.filled_by(500, i => (i + 1, 1)) and counts() == [(1, 1), (2, 1)]

    _ = ask("UNRULE 7")
    expect rule(1, "a") == (501, 0)
  })
}

test "whatever fails, a rule is saved whole or not at all" {
  set_time_limit(120s)
  with_server(() => {
    _ = land_all(["a x", "a y", "b", "c"])
    _ = ask("MERGE 2 3")
    _ = rule(1, "d")
    reply = simulate(() => ask("RULE 4 {pattern("a")}"))

    was_saved = counts() == [(4, 3), (3, 1)] and owners() == [(1, 4), (2, 4)]
    was_dropped = counts() == [(3, 2), (1, 1), (4, 1)] and owners() == [(1, 1)]
    expect was_saved or was_dropped
    if reply.starts_with(`{"rule"`) { expect was_saved }
    if reply == refused("try_later") { expect was_dropped }
  })
}

fn command_for(change: Change) -> Text {
  match change {
    :fix(group, release) => "FIX {Int(group)} {release}"
    :unfix(group) => "UNFIX {Int(group)}"
    :merge(from, into) => "MERGE {Int(from)} {Int(into)}"
    :split(group, variants) => "SPLIT {Int(group)} {variants.map(it => "{Int(it)}").join(" ")}"
  }
}

test "the server agrees with the model, across a power failure" (seed: u64) {
  set_time_limit(120s)
  compare_with_model(model.long_history(seed, 32), Int(seed % 32))
}

test "the server agrees with the model when there are rules, across a power failure" (seed: u64) {
  set_time_limit(120s)
  compare_with_model(model.ruled_history(seed, 32), Int(seed % 32))
}

fn compare_ruling(edit expected: Model, ruling: Ruling) {
  id = expected.id_for(ruling)
  reply = ask(if ruling is :add(_, look) { "RULE {id} {look.pattern()}" } else { "UNRULE {id}" })
  match expected.obey(ruling) {
    :rule(made, moved) => expect reply.starts_with(`{"rule":` + "{made},\"moved\":{moved},")
    :removed => expect reply == ask("RULES")
    :refused(reason) => expect reply == refused(reason.name)
  }
}

fn compare_with_model(steps: [Step], power_fails_after: Int) {
  with_server(() => {
    var expected = Model {}
    for i, step in steps {
      match step {
        :report(sent) => {
          group = land(framed(json.encode(sent.report())), "app-{i}")
          expect group == expected.receive(sent)
        }
        :order(order) => {
          change = expected.change_for(order)
          reply = ask(command_for(change))
          match expected.apply(change) {
            :group(id) => expect reply.starts_with(`{"group":` + "{id},")
            :refused(reason) => expect reply == refused(reason.name)
          }
        }
        :ruling(ruling) => compare_ruling(edit expected, ruling)
      }

      if i == power_fails_after {
        power_loss()
        start([])
      }
    }

    expect owners() == expected.rules.map(it => (it.id, it.group))
    for stage in ["open", "fixed", "reopened"] {
      listed = listing("LIST {stage}").groups.sorted_by(it => it.group)
      expect listed.map(it => it.group)
        == expected.groups().filter(id => expected.bug(id).stage() == stage)
      for summary in listed {
        expect summary.reports == expected.reports_in(summary.group).size
        expect summary.fix.map(fix => model.rank_of(fix)) == expected.bug(summary.group).fix
      }
    }
  })
}

test "one address can add only so many new crashes in an hour, but known ones are still counted" {
  with_server("--quota 2", () => {
    _ = land_all(["total", "total", "save"])
    expect send("another", crash("load")) == refused("over_quota")
    expect land(crash("total"), "another") == 1

    wait(61m)
    expect land(crash("load"), "later") == 3
    expect counts() == [(1, 3), (2, 1), (3, 1)]
  })
}

test "a new crash takes one from the quota, however many send it while it's being saved" {
  with_server("--quota 2", () => {
    set_disk_fault(:slow(1s))
    expect tasks.map_index(4, i => send("app-{i}", crash("total"))).all(it => it == confirmed(1))
    expect land(crash("save")) == 2
  })
}

test "a new crash takes one from the quota, however often it's sent again after try_later" {
  with_server("--quota 2", () => {
    set_disk_fault(:full)
    for _ in 0..3 { expect send("app", crash("total")) == refused("try_later") }
    set_disk_fault(:ok)
    expect land(crash("total")) == 1
    expect land(crash("save")) == 2
  })
}

type Site = total | save | load | print
type DiskState = healthy | slow | full

// Some reports that arrive at once.
data Burst { disk: DiskState, sites: List<Site> } where sites.size <= 4
type Bursts = List<Burst> where it.size <= 4

test "a quota of two lets in two crashes and no others, whatever the timing or the disk" (
  bursts: Bursts,
) {
  set_time_limit(120s)
  with_server("--quota 2", () => {
    var let_in = Set<Site>(), kept_out = Set<Site>()
    for Burst { disk, sites } in bursts {
      set_disk_fault(
        match disk {
          :healthy => :ok
          :slow => :slow(1s)
          :full => :full
        },
        optional: true,
      )
      replies = tasks.map_index(sites.size, i => send("app-{i}", crash(sites[i].name)))
      for i, site in sites {
        if replies[i] == refused("over_quota") { kept_out.add(site) } else { let_in.add(site) }
      }

      expect let_in.size == min(let_in.union(kept_out).size, 2) and not let_in.has_any(kept_out)
    }
  })
}

type Machine = desk | laptop | phone

// Sends a request from that machine's address, and returns the reply, or "" if there's none.
fn send_from(machine: Machine, request: Str) -> Text {
  host(machine.name).run_function(() => {
    reply = {
      socket = net.connect("server", 8090)
      socket.add(request)
      tasks.limit_waits(1s, () => socket.next())
    } catch _ {
      none
    }

    copy (reply else []).utf8_lossy().trim_end()
  })
}

type Visits = List<(Machine, Site)> where it.size <= 12

test "over TLS, whether a new crash is let in depends only on what its own address has sent" (
  visits: Visits,
) {
  set_time_limit(120s)
  with_server("--quota 2 --cert cert.pem --key key.pem", () => {
    var first_senders = Map<Site, Machine>()
    for (machine, site) in visits {
      reply = send_from(machine, crash(site.name))
      if first_senders.count((_, sender) => sender == machine) < 2 {
        _ = first_senders.get_or_insert(site, machine)
      }

      expect reply == match first_senders.keys().find(site) {
        some(at) => confirmed(at + 1)
        none => refused("over_quota")
      }
    }
  })
}

// These run many times, each with a different fault inside `simulate`: a crash, a power loss, a
// full disk or a failed sync, at each write and sync in turn.
test "whatever fails, a confirmed report is counted once, and reopens its bug" {
  with_server(() => {
    _ = land(crash("total"))
    _ = ask("FIX 1 1.5")
    reply = simulate(() => send("app", crash("total", "1.6")))

    was_saved = counts() == [(1, 2)] and status_of(1) == "reopened 1.5"
    was_dropped = counts() == [(1, 1)] and status_of(1) == "fixed 1.5"
    expect was_saved or was_dropped
    if reply == confirmed(1) { expect was_saved }
    if reply == refused("try_later") { expect was_dropped }
  })
}

test "whatever fails, reports that are saved together are each counted once if confirmed" {
  set_time_limit(120s)
  sites = ["total", "save", "load"]
  with_server(() => {
    replies = simulate(() => tasks.map(sites, site => send(site, crash(site))))

    saved = listing()
    expect saved.total_reports == saved.groups.size and saved.groups.all(it => it.reports == 1)
    for i, site in sites {
      group = saved.groups.first_where(it => it.at == site)?.group
      if replies[i] == refused("try_later") { expect group is none }
      if replies[i].starts_with(`{"group"`) {
        expect group is some(id) and replies[i] == confirmed(id)
      }
    }
  })
}

test "whatever fails, a merge or a split happens whole or not at all" {
  (command, expected) = each(("MERGE 2 1", "[(1, 3)]"), ("SPLIT 1 2", "[(1, 1), (2, 1), (3, 1)]"))
  with_server(() => {
    _ = land_all(["parse", "std::stoi parse", "save"])
    reply = simulate(() => ask(command))

    was_dropped = counts() == [(1, 2), (2, 1)]
    expect "{counts()}" == expected or (was_dropped and not reply.starts_with(`{"group"`))
    expect listing().total_reports == 3
  })
}

test "a shutdown answers a report that's being saved, and drops one that's half sent" {
  with_server(() => {
    expect send("slow", crash("save")[..20]) == ""
    set_disk_fault(:slow(1s))
    (reply, _) = tasks.all(
      () => send("app", crash("total")),
      () => {
        wait(100ms)
        send_sigterm()
      },
    )
    expect reply == confirmed(1)

    set_disk_fault(:ok)
    start([])
    expect counts() == [(1, 1)]
  })
}
