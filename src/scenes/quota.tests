// Scenes about how many new variants one address may report.
import net
import tasks
import server/scenarios { host, set_disk_fault, wait }
import ./helpers {
  confirmed, counts, crash, land, land_all, refused, restart_after_power_loss, send, with_server,
}

with scenarios

type Site = total | save | load | print
type DiskState = healthy | slow | full

// Some reports that arrive at once.
data Burst { disk: DiskState, sites: List<Site> } where sites.size <= 4
type Bursts = List<Burst> where it.size <= 4

type Machine = desk | laptop | phone

// Sends a request from that machine's address, and returns the reply, or "" if there's none.
fn send_from(machine: Machine, request: Str) -> Text {
  host(machine.name).run_function(() => {
    reply = {
      socket = net.connect("server", 8090)
      socket.add(request)
      tasks.limit_waits(1s, () => socket.next())
    } catch _ {
      none
    }

    copy (reply else []).utf8_lossy().trim_end()
  })
}

type Visits = List<(Machine, Site)> where it.size <= 12

test "one address can add only so many new crashes in an hour, but known ones are still counted" {
  with_server("--quota 2", () => {
    _ = land_all(["total", "total", "save"])
    expect send("another", crash("load")) == refused("over_quota")
    expect land(crash("total"), "another") == 1

    wait(61m)
    expect land(crash("load"), "later") == 3
    expect counts() == [(1, 3), (2, 1), (3, 1)]
  })
}

test "a restart resets the quotas, and known crashes still take nothing from them" {
  with_server("--quota 1", () => {
    expect land(crash("a")) == 1
    expect send("app", crash("b")) == refused("over_quota")

    restart_after_power_loss()
    expect land(crash("b")) == 2
    expect send("app", crash("c")) == refused("over_quota")
    expect land(crash("a")) == 1
  })
}

test "a new crash takes one from the quota, however many send it while it's being saved" {
  with_server("--quota 2", () => {
    set_disk_fault(:slow(1s))
    expect tasks.map_index(4, i => send("app-{i}", crash("total"))).all(it => it == confirmed(1))
    expect land(crash("save")) == 2
  })
}

test "a new crash takes one from the quota, however often it's sent again after try_later" {
  with_server("--quota 2", () => {
    set_disk_fault(:full)
    for _ in 0..3 { expect send("app", crash("total")) == refused("try_later") }
    set_disk_fault(:ok)
    expect land(crash("total")) == 1
    expect land(crash("save")) == 2
  })
}

test "a quota of two lets in two crashes and no others, whatever the timing or the disk" (
  bursts: Bursts,
) {
  set_time_limit(120s)
  with_server("--quota 2", () => {
    var let_in = Set<Site>(), kept_out = Set<Site>()
    for Burst { disk, sites } in bursts {
      set_disk_fault(
        match disk {
          :healthy => :ok
          :slow => :slow(1s)
          :full => :full
        },
        optional: true,
      )
      replies = tasks.map_index(sites.size, i => send("app-{i}", crash(sites[i].name)))
      for i, site in sites {
        if replies[i] == refused("over_quota") { kept_out.add(site) } else { let_in.add(site) }
      }

      expect let_in.size == min(let_in.union(kept_out).size, 2) and not let_in.has_any(kept_out)
    }
  })
}

test "over TLS, whether a new crash is let in depends only on what its own address has sent" (
  visits: Visits,
) {
  set_time_limit(120s)
  with_server("--quota 2 --cert cert.pem --key key.pem", () => {
    var first_senders = Map<Site, Machine>()
    for (machine, site) in visits {
      reply = send_from(machine, crash(site.name))
      if first_senders.count((_, sender) => sender == machine) < 2 {
        _ = first_senders.get_or_insert(site, machine)
      }

      expect reply == match first_senders.keys().find(site) {
        some(at) => confirmed(at + 1)
        none => refused("over_quota")
      }
    }
  })
}
