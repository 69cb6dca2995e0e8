// What the scenes share. A scene runs the real main on a simulated network, disk and clock.
import json
import server/scenarios { close, power_loss, start, write_bytes }
import ../main
import ../queries { GroupDetails, Listing, NewRule }
import ../replies { RuleDetails }

// ## The server

pub const address = "0.0.0.0:8090"
pub const token = "a-token-that-is-only-for-tests"

// `options` has more of the server's arguments, with spaces between.
pub fn with_server(options: Str = "", scene: fn()) {
  settings = "TOKENS=ann:{token} --listen {address} {options}"
  scenarios.run(main.main, settings: settings.words().list(), scene)
}

pub fn restart_after_power_loss() {
  close("app")
  power_loss()
  start([])
}

// ## Requests and replies, as text

pub fn framed(body: Str) -> Text { "REPORT {body.size}\n{body}" }

// `frames` has the stack's frames in JSON, with commas between.
pub fn crash_in(frames: Str, version: Str = "1.0", error: Str = "TypeError") -> Text {
  head = `{"error":` + json.quote(error) + `,"version":` + json.quote(version)
  framed(head + `,"stack":[` + frames + "]}")
}

// `calls` has the functions' names, innermost first, with spaces between.
pub fn crash(calls: Str, version: Str = "1.0", error: Str = "TypeError") -> Text {
  crash_in(calls.words().map(function => frame(function)).join(","), version, error)
}

pub fn frame(function: Str) -> Text { json.object().put("function", function).finish() }

pub fn frame_in(function: Text?, file: Str) -> Text {
  json.object().put("function", function).put("file", file).finish()
}

// `calls` has the pattern's calls, with spaces between.
pub fn pattern(calls: Str, error: Str = "TypeError") -> Text {
  json.object().put("error", error).put("calls", calls.words().map(call => "{call}")).finish()
}

pub fn confirmed(group: Int) -> Text { json.object().put("group", group).finish() }

pub fn refused(reason: Str) -> Text { json.object().put("refused", reason).finish() }

// ## Sending

// Sends text on the named connection, which stays open. Returns the reply, or "" if there's none.
pub fn send(connection: Str, text: Str) -> Text {
  write_bytes(connection, text, 10s).bytes().utf8_lossy().trim_end()
}

// Sends a report, which has to be confirmed, and returns the group that it landed in.
pub fn land(request: Str, connection: Str = "app") -> Int {
  reply = send(connection, request)
  group = reply.trim_prefix(`{"group":`).trim_suffix("}").to_int()
  expect group.map(id => confirmed(id)) == reply
  group else panic("it was confirmed")
}

pub fn land_all(stacks: [Str]) -> List<Int> { stacks.map(calls => land(crash(calls))) }

// Runs a command as a developer, on a new connection.
pub fn ask(command: Str, connection: Str = "developer") -> Text {
  replies = send(connection, "AUTH {token}\n{command}\n")
  close(connection)
  replies.lines().get(1) else ""
}

// Makes a rule, and returns its id and how many variants it moved.
pub fn rule(group: Int, calls: Str) -> (Int, Int) {
  made = json.decode<NewRule>(ask("RULE {group} {pattern(calls)}"))
  expect made.summary == details("SHOW {group}").summary
  (made.rule, made.moved)
}

// ## Reading

pub fn listing(command: Str = "LIST") -> Listing {
  json.decode<Listing>(ask(command)) catch e { panic("that isn't a listing: {e}") }
}

pub fn details(command: Str) -> GroupDetails {
  json.decode<GroupDetails>(ask(command)) catch e { panic("those aren't details: {e}") }
}

// Returns a group's status, as in "open" or "fixed 1.2".
pub fn status_of(group: Int) -> Text {
  summary = details("SHOW {group}").summary
  if summary.fix is some(fix) { "{summary.status.name} {fix}" } else { summary.status.name }
}

// Returns each listed group's id and count.
pub fn counts(command: Str = "LIST") -> List<(Int, Int)> {
  listing(command).groups.map(summary => (summary.group, summary.reports))
}

// Returns the call that each listed group is at.
pub fn places() -> List<Text> { listing().groups.map(it => it.at else "") }

data RuleListing is json.Json { rules: List<RuleDetails> }

// Returns each listed rule's id and group.
pub fn owners(command: Str = "RULES") -> List<(Int, Int)> {
  json.decode<RuleListing>(ask(command)).rules.map(it => (it.rule, it.group))
}
