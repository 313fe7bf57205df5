// captions --listen HOST:PORT [--data DIR]
//
// Turns airport weather reports into on-air captions. README.md describes the protocol.
import cli
import net
import system
import tasks
import server/listener
import server/saved_state
import ./state { database }
import ./talk

// Only handle_connection sends on a connection, so its claim covers each reply.
claim never uses listener.Connection.send except [talk.handle_connection]
claim never uses listener.Connection.send_while_reading

data Options is cli.Cli {
  listen: net.Address,  // where clients connect
  data: cli.File?,      // the folder that holds each station's reports (data by default)
}

fn run_listener(address: net.Address) {
  has_listened = listener.serve(
    address.host,
    address.port,
    talk.options,
    port => Console.line("listening on {address.line_with_port(port)}"),
    connection => talk.handle_connection(edit connection),
    talk.send_goodbye,
  )
  if not has_listened { tasks.quit(1) }
}

fn main() {
  system.private_file_modes()
  options = cli.read<Options>("captions")
  folder: Path = options.data?.path() else "data"
  with saved_state.Store = database.open_in(folder, saved_state.Options {}) {
    database.upkeep().run(() => run_listener(options.listen))
  }
}
