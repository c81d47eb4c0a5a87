// herd --listen HOST:PORT [--data FOLDER]
//
// Follows a family's horses by their collars. README.md describes the protocol.
import cli
import net
import system
import tasks
import server/config
import server/listener
import server/saved_state
import ./family
import ./state { database }

data Options is cli.Cli {
  listen: net.Address,  // where the family connects
  data: cli.File?,      // the folder that holds the herd (data by default)
}

fn serve(address: net.Address, family_token: config.Tokens) {
  has_listened = listener.serve(
    address.host,
    address.port,
    family.options,
    port => Console.line("listening on {address.line_with_port(port)}"),
    connection => family.handle_connection(edit connection, family_token),
    family.send_goodbye,
  )
  if not has_listened { tasks.quit(1) }
}

// The exit code is 2 for a bad setting, 3 if the data is in use, 4 if it's damaged, and 1 for any
// other failure.
fn main() {
  system.private_file_modes()
  options = cli.read<Options>("herd")
  family_token = config.token_from_env("FAMILY_TOKEN", "family")
  data: Path = options.data?.path() else "data"
  with saved_state.Store = database.open_in(data, saved_state.Options {}) {
    database.upkeep().run(() => serve(options.listen, family_token))
  }
}
