// folded-town --listen HOST:PORT [--seed N]
//
// Serves The Folded Town to line-by-line clients.

import cli
import net
import tasks
import server/listener
import ./connections
import ./lobby { Shared }
import ./planner
import ./ticks
import ./town

// The town is only made along with its lobby, so nothing in a game can swap it for a new one.
claim never uses town.new except [lobby.new]

data Options is cli.Cli {
  listen: net.Address,  // where players connect
  seed: Int?,           // makes the same parcels appear on each run
}

// The exit code is 2 for a bad option, and 1 for any other failure.
fn main() {
  Options { listen: address, seed } = cli.read<Options>("folded-town")
  with Shared = lobby.new(seed else Random.below(1 << 32)) {
    has_listened = listener.serve(
      address.host,
      address.port,
      connections.options,
      port => Console.line("listening on {address.line_with_port(port)}"),
      connection => connections.handle_connection(edit connection),
      connections.send_goodbye,
      background: () => { _ = tasks.all(ticks.keep_time, planner.answer_plans) },
    )
    if not has_listened { tasks.quit(1) }
  }
}
