// batches --listen HOST:PORT [--data DIR]
//
// A job server with nested batches and follow-up messages. README.md describes its protocol.
import cli
import net
import semaphore
import system
import tasks
import server/listener
import server/saved_state
import ./background
import ./holds
import ./overfull
import ./state { database }
import ./talk
import ./waiting

data Options is cli.Cli {
  listen: net.Address,  // where clients connect
  data: cli.File?,      // the folder that holds the jobs and batches (data by default)
}

fn run_listener(address: net.Address) {
  has_listened = listener.serve(
    address.host,
    address.port,
    talk.options,
    port => Console.line("listening on {address.line_with_port(port)}"),
    connection => talk.handle_connection(edit connection),
    talk.send_goodbye,
    background: background.run,
  )
  if not has_listened { tasks.quit(1) }
}

// The exit code is 2 for a bad option, 3 if the data is in use, 4 if it's damaged, and 1 for any
// other failure.
fn main() {
  system.private_file_modes()  // so that this machine's other users can't read what it saves
  options = cli.read<Options>("batches")
  folder: Path = options.data?.path() else "data"
  with saved_state.Store = database.open_in(folder),
      waiting.Workers = waiting.Lines.new(),
      talk.Droppers = semaphore.Semaphore.new(1),
      holds.Holds = holds.Ledger.new(),
      holds.Gate = semaphore.Semaphore.new(1) {
    with overfull.Opened = overfull.Folder.measure(database.state()) {
      database.upkeep().run(() => run_listener(options.listen))
    }
  }
}
