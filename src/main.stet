// terraces --listen HOST:PORT [--data DIR] [--day DURATION]
//
// The Overflowing Terraces, a territory game that's played a line at a time over TCP.
import cli
import net
import system
import tasks
import server/listener
import server/saved_state
import ./crowd { Crowd, Headcount }
import ./days
import ./state { database }
import ./talk

type DayLength = Duration where it >= 1ms

data Options is cli.Cli {
  listen: net.Address,   // where players connect
  data: cli.File?,       // the folder that holds the game (data by default)
  day: DayLength = 20s,  // how long a day on the hillside takes
}

fn serve(options: Options, limits: listener.Options) {
  has_listened = listener.serve(
    options.listen.host,
    options.listen.port,
    limits,
    port => Console.line("listening on {options.listen.line_with_port(port)}"),
    connection => talk.handle_connection(edit connection),
    talk.send_goodbye,
    background: () => {
      _ = tasks.all(() => days.keep_passing(options.day), crowd.keep_patrolling)
    },
  )
  if not has_listened { tasks.quit(1) }
}

fn run(limits: listener.Options) {
  system.private_file_modes()  // so that this machine's other users can't read what it saves
  options = cli.read<Options>("terraces")
  folder: Path = options.data?.path() else "data"
  with saved_state.Store = database.open_in(folder, saved_state.Options {}) {
    with Crowd = Headcount(limits.effective_max_connections()) {
      database.upkeep().run(() => serve(options, limits))
    }
  }
}

// The exit code is 2 for a bad option, 3 if the data is in use, 4 if it's damaged, and 1 for any
// other failure.
fn main() { run(talk.options) }
