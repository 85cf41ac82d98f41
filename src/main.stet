// spectacles --listen HOST:PORT [--data DIR] [--tick 5s]
//
// The Giant's Spectacles, a game for a plain line-by-line client. README.md says how to play.

import cli
import net
import system
import tasks
import server/listener
import server/rate
import server/rules
import server/saved_state
import ./promises/secrecy
import ./session { Session }
import ./state { database, State }
import ./talk
import ./town { Town }

// `respond` proves who is asking, so nothing else may act in a player's name.
claim never uses State.say except [Session.respond]
claim never uses State.handle_lens except [Session.respond]
claim never uses State.undo except [Session.respond]
claim never uses Town.handle_lens except [State.handle_lens, State.undo]

// It also proves whose quota is spent, so nothing else may spend one.
claim never uses rate.spend except [Session.respond]

// Nothing that a player sends can hurry the sun, and so use up the time to act on a warning.
claim never uses State.advance except [move_sun]

data Options is cli.Cli {
  listen: net.Address,  // where players connect
  data: cli.File?,      // the folder that holds the town (data by default)
  tick: Duration = 5s,  // how long ten minutes of the valley's day take
}

// The sun never hurries to make up for a delay or a restart, since players need time to act on a
// warning. So it also stands still while nothing can be saved.
fn move_sun(tick: Duration) {
  while tasks.sleep(tick) is :woke {
    database.change(rules.no_caller(), (state, _) => state.advance()) catch e {
      if not tasks.is_canceled() { Log.line("can't save the sun's move: {e}") }
    }
  }
}

fn serve(address: net.Address, tick: Duration) {
  state.update_town_from_before_weather()

  has_listened = listener.serve(
    address.host,
    address.port,
    talk.options,
    port => Console.line("listening on {address.line_with_port(port)}"),
    connection => talk.handle_connection(edit connection),
    talk.send_goodbye,
    background: () => move_sun(tick),
  )
  if not has_listened { tasks.quit(1) }
}

// The exit code is 2 for a bad option, 3 if the data is in use, 4 if it's damaged, and 1 for any
// other failure.
fn main() {
  system.private_file_modes()  // so that this machine's other users can't read what it saves
  options = cli.read<Options>("spectacles")
  if options.tick < 1ms {
    fail cli.invalid("spectacles", "--tick has to be at least 1ms")
  }

  data: Path = options.data?.path() else "data"
  with saved_state.Store = database.open_in(data) {
    database.upkeep().run(() => serve(options.listen, options.tick))
  }
}
