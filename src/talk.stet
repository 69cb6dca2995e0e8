// Handles one connection. Each request gets one line of JSON, and a write gets it only once it's
// safely on disk.
import error
import json
import net
import server/listener
import server/rules
import ./libraries { Libraries }
import ./protocol
import ./rejection { Rejection }
import ./report { Report }
import ./signature { Signature }
import ./state { database }

pub const options: listener.Options = listener.Options {
  idle_timeout: 5m,
  request_read_timeout: 60s,
  shutdown_timeout: 4s,
  files_per_connection: 0,
}

pub fn handle_connection(edit connection: listener.Connection, libraries: Libraries) {
  loop {
    connection.mark_idle()  // A shutdown doesn't wait for a connection that is between requests.
    line = connection.read_line(protocol.max_line_size)
    if line.trim().is_empty() { continue }

    // After a bad line there's no telling where the next request begins, so the connection ends.
    request = protocol.parse(line) catch reason { return connection.send("{refusal(reason)}\n") }
    reply = match request {
      :report(size) => {
        body = connection.read_exact(size)
        receive_report(body, libraries) catch e { refusal_for(e) }
      }
    }

    connection.send("{reply}\n")
  }
}

pub fn send_goodbye(socket: net.Conn, reason: listener.EndReason) {
  match reason {
    :full => _ = Net.write(socket, "{refusal(:try_later)}\n")
    :too_long => _ = Net.write(socket, "{refusal(:too_large)}\n")
    :draining | :idle | :stopped(_) | :closed | :aborted => {}
  }
}

fn receive_report(body: [u8], libraries: Libraries) -> Text {
  report = json.decode<Report>(body) catch e {
    return json.object().put("refused", Rejection.bad_report.name).put("why", "{e}").finish()
  }

  signature = Signature.of(report, libraries).digest()
  group = database.change(rules.no_caller(), (state, _) => state.record(signature))
  json.object().put("group", Int(group)).finish()
}

fn refusal(reason: Rejection) -> Text { json.object().put("refused", reason.name).finish() }

fn refusal_for(failure: error.Error) -> Text {
  Log.line("can't save a change: {failure}")
  refusal(if failure.had_no_effect() { :try_later } else { :maybe_saved })
}
