// Scenes about what LIST and SHOW give.
import json
import server/scenarios { write_bytes_until }
import ./helpers {
  ask, confirmed, counts, crash, crash_in, details, land, listing, refused, with_server,
}

with scenarios

test "groups are listed with the most reports first, and the releases that they were seen in" {
  with_server(() => {
    _ = land(crash("save main"))
    for version in ["1.9", "1.10", "1.2"] { _ = land(crash("total main", version)) }

    expect counts() == [(2, 3), (1, 1)]
    expect ask("LIST").starts_with(
      `{"total_reports":4,"groups":[{"group":2,"status":"open","reports":3,"error":"TypeError",`
        + `"at":"total","variants":1,"oldest":"1.2","newest":"1.10","last_seen":"2027-03-01T09:`
    )
  })
}

test "a long list comes in pages, and a cursor that isn't that list's gets the first" {
  with_server(() => {
    requests = List.filled_by(101, i => crash("call{i}")).join("")
    _ = write_bytes_until("app", requests, 10s, reply => reply.contains(confirmed(101)))
    first_page = List.filled_by(100, i => (i + 1, 1))
    expect counts() == first_page

    next = listing().next else ""
    expect counts("LIST all {next}") == [(101, 1)] and listing("LIST all {next}").next is none
    expect counts("LIST open {next}") == first_page and counts("LIST all zzz") == first_page
  })
}

test "a group shows its variants, each with its own count" {
  with_server(() => {
    for call in ["std::stoi", "std::stod", "std::stoi"] { _ = land(crash("{call} parse")) }

    shown = details("SHOW 1")
    expect shown.summary.reports == 3
    expect shown.variants.map(it => "{it.variant}: {it.reports} {it.calls[0]} {it.via[0]}")
      == ["1: 2 parse std::stoi", "2: 1 parse std::stod"]
    expect ask("SHOW 2") == refused("no_such_group")
  })
}

test "a group's variants come in pages" {
  with_server(() => {
    for i in 0..21 { _ = land(crash("std::call{i} parse")) }

    first = details("SHOW 1")
    expect first.variants.size == 20 and first.summary.variants == 21
    expect details("SHOW 1 {first.next else ""}").variants.map(it => it.variant) == [21]
  })
}

test "stacks that differ only beyond what's shown are different bugs" {
  with_server(() => {
    common = List.filled_by(60, i => "call{i}").join(" ")
    expect land(crash("{common} import")) == 1
    expect land(crash("{common} export")) == 2
    expect details("SHOW 2").variants[0].calls.size == 50
  })
}

test "a few examples are kept as they were sent" {
  with_server(() => {
    for line in 1..=5 {
      _ = land(crash_in(json.object().put("function", "total+0x1f").put("line", line).finish()))
    }

    examples = details("SHOW 1").variants[0].examples
    expect examples.map(example => example.stack[0].line else 0) == [1, 2, 3]
    expect json.encode(examples[0])
      == `{"version":"1.0","depth":1,"stack":[{"function":"total+0x1f","line":1}]}`
  })
}
