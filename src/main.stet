// back-in-five --listen HOST:PORT [--countdown SECONDS]
//
// Serves Back in Five Minutes, a game of vans and trams, to line-by-line TCP clients.

import cli
import net
import semaphore { Semaphore }
import tasks
import server/listener
import ./game
import ./lobby { Shared }
import ./session { ActionQueue }
import ./timekeeper

data Options is cli.Cli {
  listen: net.Address,              // where players connect
  countdown: game.Countdown = 120,  // how many seconds the others have, once one driver is done
}

// The exit code is 2 for a bad option, and 1 for any other failure.
fn main() {
  Options { listen: address, countdown } = cli.read<Options>("back-in-five")
  with Shared = lobby.new(countdown), ActionQueue = Semaphore(1) {
    has_listened = listener.serve(
      address.host,
      address.port,
      session.options,
      port => Console.line("listening on {address.line_with_port(port)}"),
      connection => session.handle_connection(edit connection),
      session.send_goodbye,
      background: timekeeper.keep_time,
    )
    if not has_listened { tasks.quit(1) }
  }
}
