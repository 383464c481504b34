// A coordinator that finds each day's most requested files across many edge sites.
import cli
import net
import system
import tasks
import server/config
import server/listener
import server/saved_state
import ./archive { database }
import ./talk { Access }

// Finds each day's most requested files across many edge sites.
// READER_TOKENS lists who may read the lists, as name:token,name:token.
data Options is cli.Cli {
  listen: net.Address,  // where sites and readers connect
  data: cli.File?,      // the folder for the published lists (data by default)
}

fn run_listener(address: net.Address, access: Access) {
  has_listened = listener.serve(
    address.host,
    address.port,
    talk.options,
    port => Console.line("listening on {address.line_with_port(port)}"),
    connection => talk.handle_connection(edit connection, access),
    talk.send_goodbye,
  )
  if not has_listened { tasks.quit(1) }
}

// The exit code is 2 for a bad setting, 3 if the data is in use, 4 if it's damaged, and 1 for any
// other failure.
fn main() {
  system.private_file_modes()
  options = cli.read<Options>("toplist")
  access = Access { readers: config.tokens_from_env("READER_TOKENS") }
  data: Path = options.data?.path() else "data"
  with saved_state.Store = database.open_in(data, saved_state.Options {}) {
    database.upkeep().run(() => run_listener(options.listen, access))
  }
}
