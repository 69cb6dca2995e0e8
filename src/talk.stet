// Handles one connection. Each request gets one line of JSON, and a write gets it only once it's
// safely on disk.
import cores
import error
import json
import net
import tls
import server/config
import server/listener
import server/rate
import server/rules
import server/saved_state
import ./access { Developer }
import ./commands
import ./crash { Crash }
import ./libraries { Libraries }
import ./protocol
import ./quota
import ./rejection { Rejection }
import ./replies { Reply }
import ./report { Report }
import ./room
import ./state { database, GroupId, State }

const max_quick_report_size = 16 << 10
const discard_size = 16 << 10

// While the store is full, a storm of reports would otherwise flood the log.
const failure_lines = rate.Rate { name: "failed saves", n: 10, per: 1m }

// What the operator chose.
pub data Settings {
  tokens: config.Tokens,
  libraries: Libraries,
  new_variants: rate.Rate,
  identity: tls.Identity?,  // With one, the port speaks only TLS.
}

pub fn Settings.listener_options(self) -> listener.Options {
  listener.Options {
    idle_timeout: 5m,
    request_read_timeout: 60s,
    shutdown_timeout: 4s,
    files_per_connection: 0,
    memory_per_connection: if @identity is none { 20 << 10 } else { 40 << 10 },

    // Anyone may report, so those who hold a connection open mustn't be able to shut out the rest.
    evict_when_full: :any_idle,
  }
}

pub fn handle_connection(edit connection: listener.Connection, settings: Settings) {
  // **Developers only.** A command runs only after a sign-in on this same connection.
  claim before commands.run(_, _) { access.sign_in(tokens: settings.tokens) returned _ }
  claim never uses saved_state.Store except [commands.run, is_known, save]

  if settings.identity is some(identity) {
    connection.start_tls(socket => Tls.accept(socket, identity, [], none) is :secured)
  }

  var signed_in: Developer? = none
  loop {
    connection.mark_idle()  // A shutdown doesn't wait for a connection that is between requests.
    line = connection.read_line(protocol.max_line_size)
    if line.trim().is_empty() { continue }

    // After a bad line there's no telling where the next request begins, so the connection ends.
    request = protocol.parse(line) catch reason { return refuse(edit connection, reason) }
    reply: Reply = match request {
      :report(size) if not room.has_room_to_read(size) => {
        discard(edit connection, size)
        :text(refusal(:try_later))
      }
      :report(size) => {
        body = connection.read_exact(size)
        :text(receive_report(body, connection.source(), settings) catch e { refusal_for(e) })
      }
      :sign_in(token) => {
        developer = access.sign_in(connection.socket, token, settings.tokens) catch reason {
          return refuse(edit connection, reason)
        }

        greeting = json.object().put("developer", developer.name).finish()
        signed_in = developer
        connection.evict_when_full = :never
        :text(greeting)
      }
      :command(command) => {
        developer = signed_in else return refuse(edit connection, :not_signed_in)
        commands.run(developer, command) catch e {
          match e {
            Rejection(reason) => :text(refusal(reason))
            error.Error(failure) => :text(refusal_for(failure))
          }
        }
      }
    }

    reply.send(edit connection)
  }
}

pub fn send_goodbye(socket: net.Conn, reason: listener.EndReason, settings: Settings) {
  // A client that's turned away before its handshake mustn't be sent plain text.
  if settings.identity is not none and Tls.agreed(socket) is none { return }

  match reason {
    :full => _ = Net.write(socket, "{refusal(:try_later)}\n")
    :too_long => _ = Net.write(socket, "{refusal(:too_large)}\n")
    :draining | :idle | :stopped(_) | :closed | :aborted => {}
  }
}

fn refuse(edit connection: listener.Connection, reason: Rejection) {
  Reply.text(refusal(reason)).send(edit connection)
}

fn discard(edit connection: listener.Connection, size: Size) {
  var left = size
  while left > 0 { left -= connection.read_some(min(left, discard_size)).size }
}

fn receive_report(body: [u8], source: u64, settings: Settings) -> Text {
  // **Once.** A request makes one change at most, which records the crash that its body describes.
  claim saved_state.Database.change.calls.size <= 1
  claim before State.record(_, recorded, _, _) { is_crash_in(body, settings.libraries, recorded) }
  claim before State.replace_recovered_cycle(_, shown, _) {
    is_crash_in(body, settings.libraries, shown)
  }

  // **The reply.** It names a group only if the store has saved the report there. Otherwise it's a
  // bare refusal, or says what's wrong with the body, so it never quotes what's stored.
  claim if succeeds {
    (any saved_state.Database<State>.change<GroupId>(_, _, _) returned saved {
      result == confirmation(saved)
    })
      or (any reason: Rejection { result == refusal(reason) })
      or any decode_crash(_, _) failed fault { result == bad_report(fault) }
  }

  claim before confirmation(group) {
    any State.record(_, _, _, _) returned landed { landed == group }
  }

  decoded = decode_crash(body, settings.libraries) catch e { return bad_report(e) }
  crash = decoded else return refusal(:try_later)

  // New variants and examples stop before the store is full. That leaves the memory that a known
  // crash may need, so one is still counted, and still reopens its bug.
  has_room = room.has_room_to_grow()
  if not is_known(crash) {
    if not has_room {
      log_failure("memory is short, so new crashes are being refused")
      return refusal(:try_later)
    }

    if not quota.admits(settings.new_variants, source, crash.shape) { return refusal(:over_quota) }
  }

  confirmation(save(crash, settings.libraries, has_room))
}

// A stranger reaches the store only through these two. state.hides_details says what they hide.
fn is_known(crash: Crash) -> Bool { database.state().has_variant(crash) }

fn save(crash: Crash, libraries: Libraries, has_room: Bool) -> GroupId {
  database.change(rules.no_caller(), (state, tx) => {
    group = state.record(crash, tx.now, has_room)
    state.replace_recovered_cycle(crash, libraries)  // Only older data needs this.
    group
  })
}

// A large report takes tens of milliseconds, so it's read on another thread. Returns none if that
// was canceled, or if memory ran out.
fn decode_crash(body: [u8], libraries: Libraries) -> Crash? {
  claim if succeeds and result is some(decoded) { is_crash_in(body, libraries, decoded) }

  try room.attempt(() => {
    if body.size <= max_quick_report_size { return Crash.of(json.decode<Report>(body), libraries) }
    cores.compute(() => Crash.of(json.decode<Report>(body), libraries))
  })
}

spec fn is_crash_in(body: [u8], libraries: Libraries, decoded: Crash) -> Bool {
  json.decode<Report>(body) returns report and Crash.of(report, libraries) == decoded
}

fn confirmation(group: GroupId) -> Text { json.object().put("group", Int(group)).finish() }

fn bad_report(fault: json.Error) -> Text {
  json.object().put("refused", Rejection.bad_report.name).put("why", "{fault}").finish()
}

fn refusal(reason: Rejection) -> Text { json.object().put("refused", reason.name).finish() }

fn refusal_for(failure: error.Error) -> Text {
  log_failure("can't save a change: {failure}")
  refusal(if failure.had_no_effect() { :try_later } else { :maybe_saved })
}

fn log_failure(line: LogLine) {
  if rate.spend(failure_lines, "", 1) { Log.line(line) }
}
