// ENGINEERS=NAME:TOKEN,… broker --listen HOST:PORT [--data DIR] [--allowance STEPS]
//
// Sends a changed passage to the editors whose machines could include it. README.md describes the
// protocol.
import cli
import net
import system
import tasks
import server/listener
import server/saved_state
import ./access
import ./broker
import ./hub
import ./storage { SavedData, database }
import ./talk

// Once the rules are loaded, they change only through the function that takes an Engineer. The
// one for passages reaches only the shelf.
claim never uses saved_state.Database.change except [
  storage.change_rules,
  storage.change_shelf,
  storage.load,
]

// Notices are queued only by these two, which have the claims about who gets them.
claim never uses hub.Hub.deliver except [broker.deliver, broker.change_rules]

type Allowance = Int where 0 <= it <= 100_000_000

data Options is cli.Cli {
  listen: net.Address,  // where clients connect
  data: cli.File?,  // the folder that holds the rules and passages (data by default)
  allowance: Allowance = 1_000_000,  // how many steps the solver may take for each match
}

data Setup { address: net.Address, folder: Path, settings: talk.Settings }

// README.md explains the exit codes.
fn main() {
  system.private_file_modes()
  setup = read_setup()
  with saved_state.Store = setup.open_data() { setup.load_and_serve() }
}

fn read_setup() -> Setup {
  options = cli.read<Options>("broker")
  Setup {
    address: options.listen,
    folder: options.data?.path() else "data",
    settings: talk.Settings { allowance: options.allowance, engineers: access.read_tokens() },
  }
}

fn Setup.open_data(self) -> saved_state.OpenStore<SavedData> {
  database.open_in(@folder, saved_state.Options {})
}

fn Setup.load_and_serve(self) {
  storage.load()
  database.upkeep().run(() => serve(@address, @settings))
}

fn serve(address: net.Address, settings: talk.Settings) {
  with hub.Shared = hub.new(database.state()) {
    has_listened = listener.serve(
      address.host,
      address.port,
      talk.options,
      port => Console.line("listening on {address.line_with_port(port)}"),
      connection => talk.handle_connection(edit connection, settings),
      talk.send_goodbye,
      background: broker.watch_for_lost_notices,
    )
    if not has_listened { tasks.quit(1) }
  }
}
