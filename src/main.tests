// These tests run the real main on a simulated network, disk and clock.
import json
import server/scenarios { power_loss, set_disk_fault, start, write_bytes }

with scenarios

fn with_server(scenario: fn()) {
  scenarios.run(main, settings: ["--listen", "127.0.0.1:8090", "--library", "okhttp3."], scenario)
}

// Sends text on the named connection, which stays open. Returns the reply, or "" if there's none.
fn send(connection: Str, text: Str) -> Text {
  write_bytes(connection, text, 10s).bytes().utf8_lossy().trim_end()
}

fn framed(body: Str) -> Text { "REPORT {body.size}\n{body}" }

// `calls` has the functions' names, innermost first.
fn crash(calls: Str, version: Str = "1.0") -> Text {
  frames = calls.words().map(name => json.object().put("function", name).finish())
  framed(
    `{"error":"TypeError","version":` + json.quote(version) + `,"stack":[` + frames.join(",") + "]}"
  )
}

fn refused(reason: Str) -> Text { json.object().put("refused", reason).finish() }

test "reports of one crash land in one group, even after a power failure" {
  with_server(() => {
    expect send("app", crash("total main")) == `{"group":1}`
    expect send("app", crash("save main")) == `{"group":2}`

    power_loss()
    start([])
    expect send("later", crash("save main")) == `{"group":2}`
    expect send("later", crash("load main")) == `{"group":3}`
  })
}

test "a report may arrive in pieces, or together with the next" {
  with_server(() => {
    request = crash("total main")
    expect send("app", request[..20]) == ""
    expect send("app", "{request[20..]}\r\n{crash("save main")}").lines()
      == [`{"group":1}`, `{"group":2}`]
  })
}

test "a bad report is refused with a reason, and the connection carries on" {
  with_server(() => {
    expect send("app", framed(`{"stack":[]}`))
      == `{"refused":"bad_report","why":"\"error\": is needed"}`
    expect send("app", crash("total main", "latest")).contains("must be a version")
    expect send("app", framed("")).starts_with(`{"refused":"bad_report"`)
    expect send("app", crash("total main")) == `{"group":1}`
  })
}

test "a bad line closes the connection, and what follows it isn't run" {
  (line, reason) = each(
    ("HELLO", "unknown_command"),
    ("REPORT", "bad_request"),
    ("REPORT -1", "bad_request"),
    ("REPORT 1048577", "too_large"),
    ("x".repeat(5_000), "too_large"),
  )
  with_server(() => {
    reply = write_bytes("stranger", "{line}\n{crash("total main")}", 1s)
    expect reply.bytes() == "{refused(reason)}\n"
    expect reply.is_closed()
    expect send("app", crash("save main")) == `{"group":1}`
  })
}

test "a report that can't be saved isn't confirmed" {
  with_server(() => {
    set_disk_fault(:full)
    expect send("app", crash("total main")) == refused("try_later")
    set_disk_fault(:ok)
    expect send("app", crash("save main")) == `{"group":1}`
  })
}

test "crashes that differ only in line numbers and addresses land together" {
  with_server(() => {
    for frame in [
      `{"function":"total","file":"cart.c","line":12,"address":"0x4005d0"}`,
      `{"function":"total+0x2f","file":"/build/7/cart.c","line":97}`,
    ] {
      body = `{"error":"SIGSEGV","version":"1.0","stack":[` + frame + "]}"
      expect send("app", framed(body)) == `{"group":1}`
    }
  })
}

test "crashes that differ only in library frames land together" {
  with_server(() => {
    for calls in ["fetch main", "java.net.URL.open okhttp3.Call.run fetch main"] {
      expect send("app", crash(calls)) == `{"group":1}`
    }
  })
}

test "crashes that differ only in recursion depth land together" {
  with_server(() => {
    for depth in [1, 2, 500] {
      expect send("app", crash("leaf {"visit list ".repeat(depth)} main")) == `{"group":1}`
    }
  })
}
