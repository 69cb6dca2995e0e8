// Scenes about fixing a bug, and reopening it.
import tasks
import server/scenarios
import ./helpers { ask, counts, crash, land, land_all, refused, send, status_of, with_server }

with scenarios

test "a report from a release older than the fix is counted, and doesn't reopen the bug" {
  with_server(() => {
    _ = land(crash("total main", "1.2"))
    expect ask("FIX 1 1.10").starts_with(`{"group":1,"status":"fixed","fix":"1.10",`)
    for version in ["1.2", "1.9.9", "1.10.0-rc2"] { _ = land(crash("total main", version)) }
    _ = land(crash("std::stoi total main", "1.9"))

    expect status_of(1) == "fixed 1.10"
    expect counts("LIST fixed") == [(1, 5)]
    expect counts("LIST reopened") == []
  })
}

test "a report from the fix's release or a newer one reopens the bug, until it's fixed again" {
  version = each("1.10", "1.10.0+linux", "1.11-rc1", "2")
  calls = each("total main", "std::stoi total main")
  with_server(() => {
    _ = land_all(["total main", "save main", "load main"])
    for command in ["FIX 1 1.10", "FIX 2 1.10"] { _ = ask(command) }
    _ = land(crash(calls, version))
    _ = land(crash(calls, "1.0"))

    expect status_of(1) == "reopened 1.10"
    expect counts("LIST reopened") == [(1, 3)]
    expect counts("LIST fixed") == [(2, 1)]
    expect counts("LIST open") == [(3, 1)]

    _ = ask("FIX 1 3.0")
    _ = land(crash(calls, version))
    expect status_of(1) == "fixed 3.0"
  })
}

test "an earlier report with a far higher version doesn't undo a fix" {
  with_server(() => {
    _ = land(crash("total main", "999"))
    _ = ask("FIX 1 1.5")
    _ = land(crash("total main", "1.4"))
    expect status_of(1) == "fixed 1.5"
  })
}

test "a fix can be taken back" {
  with_server(() => {
    _ = land(crash("total main"))
    for command in ["FIX 1 1.5", "UNFIX 1"] { _ = ask(command) }
    expect status_of(1) == "open"
    for command in ["FIX 2 1.5", "UNFIX 2"] { expect ask(command) == refused("no_such_group") }
  })
}

test "a report that races a fix is counted, and reopens the bug only from a new enough release" {
  version = each("1.4", "1.5")
  with_server(() => {
    _ = land(crash("total"))
    (fixed, _) = simulate(
      only: [],
      () => tasks.all(() => ask("FIX 1 1.5"), () => send("app", crash("total", version))),
    )

    came_later = fixed.contains(`"reports":1,`)
    expect counts() == [(1, 2)]
    expect status_of(1)
      == if came_later and version == "1.5" { "reopened 1.5" } else { "fixed 1.5" }
  })
}
