// Scenes about the forms of a version, and the order of releases.
import server/scenarios { close, start }
import ./helpers {
  ask, counts, crash, details, land, listing, refused, send, status_of, with_server,
}

with scenarios

// Reports one crash from each of the versions, and returns its group's oldest and newest.
fn report_from(versions: Str) -> (Text, Text) {
  for version in versions.words() { expect land(crash("total", version)) == 1 }
  summary = details("SHOW 1").summary
  ("{summary.oldest}", "{summary.newest}")
}

test "one mistaken version doesn't stop later releases from giving examples" {
  with_server(() => {
    _ = report_from("1.0 1.0 999")
    _ = ask("FIX 1 1.1")
    first = details("SHOW 1").variants[0].examples[0]
    for (versions, kept) in [("1.2", "999 1.2"), ("1.3", "999 1.3"), ("1.1 1.3.0 999", "999 1.3")] {
      _ = report_from(versions)
      examples = details("SHOW 1").variants[0].examples
      expect status_of(1) == "reopened 1.1" and examples[0] == first
      expect examples[1..].map(it => "{it.version}").join(" ") == kept
    }
  })
}

test "prereleases land together, with a hyphen or without" {
  with_server(() => {
    expect report_from("1.0rc1 1.0-rc2 1.0a2 1.0B10") == ("1.0a2", "1.0-rc2")
    expect counts() == [(1, 4)] and details("SHOW 1").summary.variants == 1
  })
}

test "a fix in a prerelease is reopened from any spelling of it" {
  with_server(() => {
    _ = report_from("1.0")
    for (fix, version) in [("2.0-rc1", "2.0.0.RC1"), ("2.0rc2", "2.0-rc.2")] {
      _ = ask("FIX 1 {fix}")
      expect status_of(1) == "fixed {fix}"
      _ = report_from(version)
      expect status_of(1) == "reopened {fix}"
    }
  })
}

test "RELEASE, Final and GA name the release itself, and are shown as they were spelled" {
  with_server(() => {
    _ = report_from("5.3.1.RELEASE")
    expect ask("FIX 1 5.3.2.Final").starts_with(`{"group":1,"status":"fixed","fix":"5.3.2.Final",`)

    close("app")
    scenarios.kill()
    start([])
    expect status_of(1) == "fixed 5.3.2.Final"
    _ = report_from("5.3.2")
    expect status_of(1) == "reopened 5.3.2.Final"

    _ = ask("FIX 1 5.3.3")
    expect report_from("v5.3.3.ga+linux") == ("5.3.1.RELEASE", "v5.3.3.ga+linux")
    expect status_of(1) == "reopened 5.3.3"
  })
}

test "development builds come before their release, and repairs before the next" {
  (versions, oldest, newest) = each(
    ("1.4.2.dev10 1.4.2.dev9 1.4.2", "1.4.2.dev9", "1.4.2"),
    ("1.4.post10 1.4.0.1 1.4.post9", "1.4.post9", "1.4.0.1"),
  )
  with_server(() => { expect report_from(versions) == (oldest, newest) })
}

test "nothing that a project shipped before the fix reopens a bug, and everything since does" {
  shipped = ["2.0.dev3", "2.0a1", "2.0b1", "2.0rc1", "2.0", "2.0.post1"]
  with_server(() => {
    _ = report_from("1.0")
    for i, fix in shipped {
      for j, version in shipped {
        _ = ask("FIX 1 {fix}")
        _ = report_from(version)
        expect status_of(1) == if j < i { "fixed {fix}" } else { "reopened {fix}" }
      }
    }
  })
}

test "a version with an unknown ending, two endings or a missing number is refused" {
  versions = [
    "1.0rc", "1.1.1a", "1.0dev3", "1.0.post", "1.0rc1.dev2", "1.0rc1-2", "1.0.RELEASE2",
    "1.0.latest", "rc1", "1.4 (203)",
  ]
  with_server(() => {
    _ = report_from("1.0")
    for version in versions {
      expect send("app", crash("total", version)).starts_with(`{"refused":"bad_report"`)
    }

    expect listing().total_reports == 1
    expect ask("FIX 1 1.0rc") == refused("bad_request")
  })
}

test "a flavor after a hyphen makes a prerelease, and a build's number has no place in the order" {
  with_server(() => {
    _ = report_from("1.0")
    _ = ask("FIX 1 1.4.0+204")
    _ = report_from("1.4.0-prod")
    expect status_of(1) == "fixed 1.4.0+204"
    _ = report_from("1.4.0+203")
    expect status_of(1) == "reopened 1.4.0+204"
  })
}
