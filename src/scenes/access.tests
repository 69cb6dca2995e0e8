// Scenes about what a stranger can do and learn.
import json
import server/scenarios { write_bytes }
import ./helpers {
  ask, confirmed, crash, crash_in, framed, land, land_all, pattern, refused, send, token,
  with_server,
}

with scenarios

test "only a developer can run commands" {
  command = each(
    "LIST",
    "SHOW 1",
    "FIX 1 1.0",
    "UNFIX 1",
    "MERGE 1 2",
    "SPLIT 1 2",
    "PREVIEW {pattern("a")}",
    `PREVIEW {`,
    "RULE 1 {pattern("a")}",
    `RULE 1 {`,
    "RULES",
    "UNRULE 1",
  )
  (greeting, reason) = each(("", "not_signed_in"), ("AUTH {token}x\n", "bad_token"))
  with_server(() => {
    expect send("ann", "AUTH {token}\n") == `{"developer":"ann"}`
    reply = write_bytes("stranger", "{greeting}{command}\n", 1s)
    expect reply.bytes() == "{refused(reason)}\n"
    expect reply.is_closed()
  })
}

test "a stranger gets the same replies whatever a bug's examples, count and fix are" {
  total = json.object().put("function", "total").put("address", each("0xcafe", "0xf00d")).finish()
  (version, count) = each(("1.0", 1), ("3.0", 4))
  command = each("UNFIX 1", "FIX 1 1.5", "FIX 1 9.0")
  with_server("--quota 2", () => {
    for _ in 0..count { _ = land(crash_in(total, version)) }
    _ = ask(command)

    requests = [
      crash("total", "2.0"),
      crash("save"),
      crash("load"),
      framed("\{}"),
      "SHOW {each(1, 9)}\n",
    ]
    expect requests.map(request => send("stranger", request)) == [
      confirmed(1),
      confirmed(2),
      refused("over_quota"),
      `{"refused":"bad_report","why":"\"error\": is needed"}`,
      refused("not_signed_in"),
    ]
  })
}

test "a stranger's command changes nothing" {
  command = each("FIX 1 1.0", "UNFIX 2", "MERGE 1 2", "SPLIT 1 2", "RULE 1 {pattern("save")}")
  with_server(() => {
    _ = land_all(["parse", "std::stoi parse", "save"])
    _ = ask("FIX 2 1.5")
    before = ask("LIST")
    _ = send("stranger", "{each("", "AUTH {token}x\n")}{command}\n")
    expect ask("LIST") == before

    _ = ask(command)
    expect ask("LIST") != before
  })
}
