// Scenes about a connection, failures and shutting down. Those about each feature are in scenes/.
import tasks
import server/scenarios { send_sigterm, set_disk_fault, start, wait, write_bytes }
import ./scenes/helpers {
  ask, confirmed, counts, crash, framed, land, land_all, listing, pattern, refused,
  restart_after_power_loss, send, status_of, token, with_server,
}

with scenarios

test "reports of one crash land in one group, even after a power failure" {
  with_server(() => {
    expect land_all(["total main", "save main"]) == [1, 2]

    restart_after_power_loss()
    expect land_all(["save main", "load main"]) == [2, 3]
  })
}

test "a report may arrive in pieces, or together with the next" {
  with_server(() => {
    request = crash("total main")
    expect send("app", request[..20]) == ""
    expect send("app", "{request[20..]}\r\n{crash("save main")}").lines()
      == [confirmed(1), confirmed(2)]
  })
}

test "a bad report is refused with a reason, and the connection carries on" {
  with_server(() => {
    expect send("app", framed(`{"stack":[]}`))
      == `{"refused":"bad_report","why":"\"error\": is needed"}`
    expect send("app", crash("total main", "latest")).contains("must be a version")
    expect send("app", framed("")).starts_with(`{"refused":"bad_report"`)
    expect land(crash("total main")) == 1
  })
}

test "a large report is grouped or refused as a small one is" {
  with_server(() => {
    for depth in [1, 2_000] { expect land(crash("walk ".repeat(depth))) == 1 }

    expect send("app", crash("walk ".repeat(2_000), "latest")).contains("must be a version")
  })
}

test "a bad line closes the connection, and what follows it isn't run" {
  (line, reason) = each(
    ("HELLO", "unknown_command"),
    ("REPORT", "bad_request"),
    ("LIST broken", "bad_request"),
    ("FIX 1 soon", "bad_request"),
    ("SPLIT 1", "bad_request"),
    ("RULE", "bad_request"),
    ("RULE {pattern("a")}", "bad_request"),
    ("RULES 1", "bad_request"),
    ("UNRULE", "bad_request"),
    ("REPORT -1", "bad_request"),
    ("REPORT 1048577", "too_large"),
    ("x".repeat(5_000), "too_large"),
  )
  with_server(() => {
    reply = write_bytes("stranger", "{line}\n{crash("total main")}", 1s)
    expect reply.bytes() == "{refused(reason)}\n"
    expect reply.is_closed()
    expect land(crash("save main")) == 1
  })
}

test "a sender that stops partway through a report is closed after a minute, with no reply" {
  with_server(() => {
    early = write_bytes("slow", crash("total")[..20], 55s)
    expect early.bytes().is_empty() and not early.is_closed()
    late = write_bytes("slow", "", 10s)
    expect late.bytes().is_empty() and late.is_closed()
    expect listing().total_reports == 0
  })
}

test "a silent developer is still answered after four minutes, and is closed within six" {
  with_server(() => {
    _ = send("ann", "AUTH {token}\n")
    wait(4m)
    expect send("ann", "RULES\n") == `{"rules":[]}`
    silence = write_bytes("ann", "", 6m)
    expect silence.bytes().is_empty() and silence.is_closed()
  })
}

test "a report that can't be saved isn't confirmed" {
  with_server(() => {
    set_disk_fault(:full)
    expect send("app", crash("total main")) == refused("try_later")
    set_disk_fault(:ok)
    expect land(crash("save main")) == 1
  })
}

test "applications that report a new crash at once make one group" {
  with_server(() => {
    replies = simulate(only: [], () => tasks.map_index(3, i => send("app-{i}", crash("total"))))
    expect replies.all(reply => reply == confirmed(1))
    expect counts() == [(1, 3)]
  })
}

// These run many times, each with a different fault inside `simulate`: a crash, a power loss, a
// full disk or a failed sync, at each write and sync in turn.
test "whatever fails, a confirmed report is counted once, and reopens its bug" {
  with_server(() => {
    _ = land(crash("total"))
    _ = ask("FIX 1 1.5")
    reply = simulate(() => send("app", crash("total", "1.6")))

    was_saved = counts() == [(1, 2)] and status_of(1) == "reopened 1.5"
    was_dropped = counts() == [(1, 1)] and status_of(1) == "fixed 1.5"
    expect was_saved or was_dropped
    if reply == confirmed(1) { expect was_saved }
    if reply == refused("try_later") { expect was_dropped }
  })
}

test "whatever fails, reports that are saved together are each counted once if confirmed" {
  set_time_limit(120s)
  sites = ["total", "save", "load"]
  with_server(() => {
    replies = simulate(() => tasks.map(sites, site => send(site, crash(site))))

    saved = listing()
    expect saved.total_reports == saved.groups.size and saved.groups.all(it => it.reports == 1)
    for i, site in sites {
      group = saved.groups.first_where(it => it.at == site)?.group
      if replies[i] == refused("try_later") { expect group is none }
      if replies[i].starts_with(`{"group"`) {
        expect group is some(id) and replies[i] == confirmed(id)
      }
    }
  })
}

test "whatever fails, a merge or a split happens whole or not at all" {
  (command, expected) = each(("MERGE 2 1", "[(1, 3)]"), ("SPLIT 1 2", "[(1, 1), (2, 1), (3, 1)]"))
  with_server(() => {
    _ = land_all(["parse", "std::stoi parse", "save"])
    reply = simulate(() => ask(command))

    was_dropped = counts() == [(1, 2), (2, 1)]
    expect "{counts()}" == expected or (was_dropped and not reply.starts_with(`{"group"`))
    expect listing().total_reports == 3
  })
}

test "a shutdown answers a report that's being saved, and drops one that's half sent" {
  with_server(() => {
    expect send("slow", crash("save")[..20]) == ""
    set_disk_fault(:slow(1s))
    (reply, _) = tasks.all(
      () => send("app", crash("total")),
      () => {
        wait(100ms)
        send_sigterm()
      },
    )
    expect reply == confirmed(1)

    set_disk_fault(:ok)
    start([])
    expect counts() == [(1, 1)]
  })
}
