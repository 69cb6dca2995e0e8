// Scenes about merging and splitting groups.
import tasks
import server/scenarios { send_sigterm, start }
import ./helpers {
  ask, counts, crash, details, land, land_all, listing, refused, send, status_of, with_server,
}

with scenarios

test "a merged group has both groups' reports, and gets their later ones" {
  with_server(() => {
    _ = land_all(["total", "save", "save", "load"])
    expect ask("MERGE 2 1").starts_with(`{"group":1,"status":"open","reports":3,`)
    expect counts() == [(1, 3), (3, 1)]
    expect listing().total_reports == 4

    expect land_all(["save", "std::stoi save"]) == [1, 1]
    expect land(crash("print")) == 4
    expect ask("SHOW 2") == refused("no_such_group")
  })
}

test "a merge needs two groups" {
  with_server(() => {
    _ = land(crash("total"))
    expect ask("MERGE 1 1") == refused("same_group")
    for command in ["MERGE 1 2", "MERGE 2 1"] { expect ask(command) == refused("no_such_group") }
    expect counts() == [(1, 1)]
  })
}

test "a merge keeps the later fix, so a release between the two doesn't reopen the bug" {
  merge = each("MERGE 1 2", "MERGE 2 1")
  with_server(() => {
    _ = land_all(["total", "save"])
    for command in ["FIX 1 1.5", "FIX 2 2.0", merge] { _ = ask(command) }
    _ = land(crash("total", "1.7"))
    expect counts("LIST fixed").map(it => it.1) == [3]
  })
}

test "a duplicate that's merged with a fixed bug reopens it only if it was seen since the fix" {
  (version, status) = each(("1.4", "fixed 1.5"), ("1.5", "reopened 1.5"))
  (merge, merged) = each(("MERGE 1 2", 2), ("MERGE 2 1", 1))
  with_server(() => {
    _ = land(crash("total"))
    _ = land(crash("save", version))
    for command in ["FIX 1 1.5", merge] { _ = ask(command) }
    expect status_of(merged) == status
  })
}

test "when two developers merge two groups into each other at once, only one succeeds" {
  with_server(() => {
    _ = land_all(["total", "save"])
    replies = simulate(only: [], () => tasks.map(["MERGE 1 2", "MERGE 2 1"], it => ask(it, it)))
    expect replies.count(reply => reply == refused("no_such_group")) == 1
    expect counts().map(it => it.1) == [2]
  })
}

test "a split takes a variant's reports and examples to a new group, and its later reports follow" {
  with_server(() => {
    for call in ["stoi", "stod", "stod", "stol"] { _ = land(crash("std::{call} parse")) }
    expect ask("SPLIT 1 2 3 2").starts_with(`{"group":2,"status":"open","reports":3,`)
    expect counts() == [(2, 3), (1, 1)]
    expect listing().total_reports == 4
    expect details("SHOW 2").variants.map(it => it.examples.size) == [2, 1]

    expect land(crash("std::stod parse parse parse")) == 2
    expect land(crash("std::stof parse")) == 1
  })
}

test "a split undoes a merge" {
  with_server(() => {
    _ = land_all(["total", "save", "save"])
    for command in ["MERGE 2 1", "SPLIT 1 2"] { _ = ask(command) }
    expect counts() == [(3, 2), (1, 1)]
    expect land(crash("std::stoi save")) == 3
  })
}

test "a split that's refused changes nothing" {
  with_server(() => {
    _ = land_all(["parse", "std::stoi parse", "save"])
    expect ask("SPLIT 1 1 2") == refused("empty_part")
    for command in ["SPLIT 1 2 3", "SPLIT 1 9"] { expect ask(command) == refused("not_in_group") }
    expect ask("SPLIT 9 1") == refused("no_such_group")
    expect counts() == [(1, 2), (2, 1)]
  })
}

test "when a reopened group is split, only the part that came back stays reopened" {
  with_server(() => {
    _ = land_all(["parse", "std::stoi parse"])
    _ = ask("FIX 1 1.5")
    _ = land(crash("std::stoi parse", "1.6"))
    _ = ask("SPLIT 1 2")
    expect status_of(1) == "fixed 1.5" and status_of(2) == "reopened 1.5"
  })
}

test "an open bug that's merged into a fixed one is open again once it's split off" {
  with_server(() => {
    _ = land_all(["a", "b"])
    for command in ["FIX 2 1.5", "MERGE 1 2"] { _ = ask(command) }
    expect status_of(2) == "fixed 1.5"

    _ = ask("SPLIT 2 1")
    expect status_of(3) == "open" and status_of(2) == "fixed 1.5"
    expect listing().total_reports == 2
  })
}

test "in a split, a report from before a FIX reopens nothing, and a later variant has no fix" {
  with_server(() => {
    _ = land(crash("std::a f", "999"))
    _ = ask("FIX 1 1.1")
    _ = land(crash("std::b f", "1.2"))
    expect status_of(1) == "reopened 1.1"

    send_sigterm()
    start([])
    _ = ask("SPLIT 1 2")
    expect status_of(1) == "fixed 1.1" and status_of(2) == "open"
  })
}

test "a variant keeps its own fix through a merge, until its group gets a FIX or an UNFIX" {
  (command, part, rest) = each(
    ("LIST", "reopened 1.1", "fixed 1.5"),
    ("FIX 2 2.0", "fixed 2.0", "fixed 2.0"),
    ("UNFIX 2", "open", "open"),
  )
  with_server(() => {
    _ = land_all(["a", "b"])
    for earlier in ["FIX 1 1.1", "FIX 2 1.5", "MERGE 1 2"] { _ = ask(earlier) }
    _ = land(crash("a", "1.2"))
    expect status_of(2) == "fixed 1.5"

    for later in [command, "SPLIT 2 1"] { _ = ask(later) }
    expect status_of(3) == part and status_of(2) == rest
  })
}

test "reports that arrive during a merge and a split are all counted" {
  with_server(() => {
    _ = land_all(["parse", "std::stoi parse", "save"])
    _ = simulate(
      only: [],
      () => tasks.all(
        () => ask("MERGE 2 1", "merger"),
        () => ask("SPLIT 1 2", "splitter"),
        () => send("one", crash("save")),
        () => send("another", crash("std::stoi parse")),
      ),
    )
    expect counts() == [(1, 3), (3, 2)]
  })
}
