// next-arm --listen HOST:PORT [--turn-time 3m]
//
// Serves Build Your Next Arm to players who connect with a line-by-line client, such as nc.

import cli
import net
import tasks
import server/listener
import ./capacity
import ./connection
import ./workshop { Shared }

data Options is cli.Cli {
  listen: net.Address,       // where players connect
  turn_time: Duration = 3m,  // how long a player may think before their robot passes
}

// The exit code is 2 for a bad option, and 1 for any other failure.
fn main() {
  Options { listen: address, turn_time } = cli.read<Options>("next-arm")
  if turn_time < 1s {
    fail cli.invalid("next-arm", "--turn-time has to be at least 1s")
  }

  options = connection.options(turn_time)
  limit = capacity.limit(options.effective_max_connections())
  with Shared = workshop.new(turn_time) {
    has_listened = listener.serve(
      address.host,
      address.port,
      options,
      port => Console.line("listening on {address.line_with_port(port)}"),
      accepted => connection.handle(edit accepted, limit),
      connection.send_goodbye,
      background: workshop.keep_games_going,
    )
    if not has_listened { tasks.quit(1) }
  }
}
