// Scenes about recursion, cut stacks and stack overflows.
import tasks
import server/scenarios
import ./helpers {
  ask, counts, crash, details, land, listing, refused, send, status_of, with_server,
}

with scenarios

// As `crash`, from a runtime that keeps only the innermost ten frames.
fn cut_crash(calls: Str, version: Str = "1.0") -> Text {
  crash(calls.words().list().first_items(10).join(" "), version)
}

fn walk_crash(depth: Size, version: Str = "1.0") -> Text {
  cut_crash("leaf {"walk ".repeat(depth)} render page main start", version)
}

// A stack that ran out, from a runtime that keeps the innermost 1,024 frames.
fn overflow(helpers: Str, cycle: Str, turns: Size = 512, outer: Str = "") -> Text {
  calls = "{helpers} {"{cycle} ".repeat(turns)} {outer}"
  crash(calls.words().list().first_items(1_024).join(" "), error: "StackOverflowError")
}

test "crashes that differ only in recursion depth land together" {
  with_server(() => {
    for depth in [1, 2, 500] {
      expect land(crash("leaf {"visit list ".repeat(depth)} main")) == 1
    }
  })
}

test "a recursive crash is one bug wherever its stack is cut, whichever depth comes first" {
  depths = each(List.filled_by(12, i => i + 1), List.filled_by(12, i => 12 - i))
  with_server(() => {
    for depth in depths { expect land(walk_crash(depth)) == 1 }
    expect counts() == [(1, 12)]
  })
}

test "a crash that recurses through two functions is one bug wherever its stack is cut" {
  depths = each(List.filled_by(7, i => i), List.filled_by(7, i => 6 - i))
  with_server(() => {
    for depth in depths {
      _ = land(cut_crash("leaf walk {"visit walk ".repeat(depth)} render page main"))
    }

    expect counts() == [(1, 7)]
  })
}

test "a fix covers its bug's cut stacks, which reopen it only from a new enough release" {
  with_server(() => {
    _ = land(walk_crash(1))
    _ = ask("FIX 1 1.1")
    _ = land(walk_crash(12))
    expect counts() == [(1, 2)] and status_of(1) == "fixed 1.1"

    _ = land(walk_crash(7, "1.2"))
    expect counts() == [(1, 3)] and status_of(1) == "reopened 1.1"
  })
}

test "a cut stack can be split from a whole one, and later reports follow the split" {
  with_server(() => {
    for depth in [1, 12] { _ = land(walk_crash(depth)) }
    expect details("SHOW 1").variants.map(it => it.variant) == [1, 2]
    expect ask("SPLIT 1 2").starts_with(`{"group":2,`)
    expect land(walk_crash(11)) == 2
    expect land(walk_crash(2)) == 1
    expect listing().total_reports == 4
  })
}

test "a runaway recursion is one bug, whichever helper ran out, with or without its outer frames" {
  reports = [
    overflow("key size", "walk visit"),
    overflow("label weigh", "visit walk"),
    overflow("", "visit walk"),
    overflow("", "walk visit", 400, "main"),
  ]
  first = each(0..4)
  with_server(() => {
    for i in 0..4 { _ = land(reports[(first + i) % 4]) }
    expect counts() == [(1, 4)]

    expect ask("SPLIT 1 2").starts_with(`{"group":2,`)
    expect land(reports[(first + 1) % 4]) == 2
    expect land(reports[first]) == 1
  })
}

test "Python's overflows are listed at their cycles" {
  with_server(() => {
    for cycle in ["walk visit ", "parse expr "] {
      _ = land(crash("key {cycle.repeat(50)} app <module>", error: "RecursionError"))
    }

    expect listing().groups.map(it => "{it.group} {it.at else ""}") == ["1 visit", "2 expr"]
  })
}

test "different crash sites, callers and runaway cycles are different bugs" {
  reports = [
    crash("leaf walk walk render main"),
    crash("twig walk walk render main"),
    crash("total checkout main"),
    crash("total refund main"),
    overflow("key size", "walk visit"),
    overflow("key size", "parse expr"),
  ]
  with_server(() => {
    for report in reports { _ = land(report) }
    expect counts() == List.filled_by(6, i => (i + 1, 1))
  })
}

test "a deep, a middling and a shallow report that arrive at once make one group" {
  with_server(() => {
    _ = simulate(only: [], () => tasks.map([1, 7, 12], it => send("app-{it}", walk_crash(it))))
    expect counts() == [(1, 3)]
  })
}

test "a stack with very many different calls is saved, and found by a cut one" {
  with_server(() => {
    expect land(crash(List.filled_by(1_100, i => "call{i}").join(" "))) == 1
    expect land(crash("call0 call1 call1")) == 1
  })
}

test "overflows with the same functions are one variant, even if their cycles differ" {
  with_server(() => {
    expect land(crash("{"lookup ".repeat(990)} render main", error: "RecursionError")) == 1
    expect land(crash("{"render ".repeat(990)} main", error: "RecursionError")) == 2
    _ = ask("FIX 1 1.1")
    expect land(crash("lookup {"render ".repeat(990)} main", "1.1", "RecursionError")) == 1

    summary = details("SHOW 1").summary
    expect status_of(1) == "reopened 1.1" and summary.at == "lookup" and summary.variants == 1
    expect ask("SPLIT 1 1") == refused("empty_part")
  })
}
