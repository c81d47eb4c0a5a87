// herd --listen HOST:PORT [--data FOLDER]
//
// Follows a family's horses by their collars. README.md describes the protocol.
import cli
import keys
import net
import settings
import system
import tasks
import server/config
import server/listener
import server/saved_state
import ./family
import ./gateway
import ./state { database }
import ./survey

// Every way in is one that checks the caller, and positions come only from the gateway.
claim never uses family.run_command except [family.handle_connection]
claim never uses gateway.respond except [gateway.handle_datagram]
claim never uses state.State.add_fix except [gateway.respond]
claim never uses saved_state.Database.state except [family.run_command]
claim never uses Udp.reply except [gateway.handle_datagram]
claim never uses Udp.send

data Options is cli.Cli {
  listen: net.Address,  // for the family over TCP, and the gateway over UDP
  data: cli.File?,      // the folder that holds the herd (data by default)
}

// Nothing limits wrong guesses from a private network, which is where the server is meant to be.
fn read_family_token() -> config.Tokens {
  if settings.secret("FAMILY_TOKEN") is some(token)
      and not (16 <= token.expose().size <= family.max_token_size) {
    fail config.exit_error(2, "set FAMILY_TOKEN to a secret of 16 to {family.max_token_size} bytes")
  }

  config.token_from_env("FAMILY_TOKEN", "family")
}

fn read_gateway_key() -> keys.Key {
  if Keys.get("GATEWAY_KEY") is some(key) and keys.has_min_size(key, 16) { return key }
  fail config.exit_error(2, "set GATEWAY_KEY to a secret of at least 16 bytes")
}

fn serve(address: net.Address, family_token: config.Tokens, gateway_key: keys.Key) {
  claim never uses saved_state.Store except [family.run_command, gateway.respond, survey.repeat]

  socket = net.listen_udp(address.host, address.port)
  has_listened = listener.serve(
    address.host,
    address.port,
    family.options,
    port => Console.line("listening on {address.line_with_port(port)}"),
    connection => family.handle_connection(edit connection, family_token),
    family.send_goodbye,
    background: () => {
      _ = tasks.all(() => gateway.serve(socket, gateway_key), survey.repeat)
    },
  )
  if not has_listened { tasks.quit(1) }
}

// The exit code is 2 for a bad setting, 3 if the data is in use, 4 if it's damaged, and 1 for any
// other failure.
fn main() {
  system.private_file_modes()
  options = cli.read<Options>("herd")
  family_token = read_family_token()
  gateway_key = read_gateway_key()
  data: Path = options.data?.path() else "data"
  with saved_state.Store = database.open_in(data, saved_state.Options {}) {
    database.upkeep().run(() => serve(options.listen, family_token, gateway_key))
  }
}
