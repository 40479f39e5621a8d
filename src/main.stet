// broker --listen HOST:PORT [--allowance STEPS]
//
// Sends a changed passage to the editors whose machines could include it. README.md describes the
// protocol.
import cli
import net
import tasks
import server/listener
import ./hub
import ./talk

type Allowance = Int where 0 <= it <= 100_000_000

data Options is cli.Cli {
  listen: net.Address,               // where clients connect
  allowance: Allowance = 1_000_000,  // how many steps the solver may take for each match
}

// The exit code is 2 for a bad option, and 1 for any other failure.
fn main() {
  options = cli.read<Options>("broker")
  with hub.Shared = hub.new() {
    has_listened = listener.serve(
      options.listen.host,
      options.listen.port,
      talk.options,
      port => Console.line("listening on {options.listen.line_with_port(port)}"),
      connection => talk.handle_connection(edit connection, options.allowance),
      talk.send_goodbye,
    )
    if not has_listened { tasks.quit(1) }
  }
}
