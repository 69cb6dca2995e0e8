// TOKENS=NAME:TOKEN,... crashd --listen HOST:PORT [--data DIR] [--library TEXT]... [--quota N]
//   [--cert FILE --key FILE]
//
// Collects crash reports, and sorts them into bugs. README.md describes the protocol.
import cli
import net
import system
import tasks
import tls
import server/config
import server/listener
import server/rate
import server/saved_state
import ./libraries { Libraries, Marker }
import ./state { database }
import ./talk

type Quota = Int where 1 <= it <= 1_000_000_000

data Options is cli.Cli {
  listen: net.Address,    // where applications and developers connect
  data: cli.File?,        // the folder that holds the groups (data by default)
  library: List<Marker>,  // how a library's functions begin, or a part of its files' paths
  quota: Quota = 1_000,   // how many new variants one address may report in an hour
  cert: cli.File?,        // a certificate chain in PEM, with which the port speaks only TLS
  key: cli.File?,         // the certificate's private key, in PEM
}

fn Options.load_identity(self) -> tls.Identity? {
  match (@cert, @key) {
    (some(cert), some(key)) => config.load_identity(cert.path(), key.path())
    (none, none) => none
    else => fail cli.invalid("crashd", "--cert and --key have to be given together")
  }
}

fn run_listener(address: net.Address, settings: talk.Settings) {
  has_listened = listener.serve(
    address.host,
    address.port,
    settings.listener_options(),
    port => Console.line("listening on {address.line_with_port(port)}"),
    connection => talk.handle_connection(edit connection, settings),
    (socket, reason) => talk.send_goodbye(socket, reason, settings),
  )
  if not has_listened { tasks.quit(1) }
}

// The exit code is 2 for a bad setting, 3 if the data is in use, 4 if it's damaged, and 1 for any
// other failure.
fn main() {
  system.private_file_modes()  // so that this machine's other users can't read the stacks
  options = cli.read<Options>("crashd")
  settings = talk.Settings {
    tokens: config.tokens_from_env("TOKENS"),
    libraries: Libraries { extra: options.library },
    new_variants: rate.Rate { name: "new variants", n: options.quota, per: 1h },
    identity: options.load_identity(),
  }

  data: Path = options.data?.path() else "data"
  with saved_state.Store = database.open_in(data, saved_state.Options {}) {
    state.prepare_older_data(settings.libraries)
    database.upkeep().run(() => run_listener(options.listen, settings))
  }
}
