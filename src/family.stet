// The family's side of the server: lines of text over TCP. An empty line ends each reply.
import cores
import net
import server/auth_throttle
import server/config
import server/listener
import ./geo { Place }
import ./horse { Collar, Name }
import ./messages
import ./pasture { Kilometers, Pasture }
import ./refusal { Refusal }
import ./state { database }
import ./survey

const max_line_size = 256
pub const max_token_size = max_line_size - "HELLO ".size

// KEEP and FREE also have room for the whole herd's collars, each with a space before it.
const max_list_size = max_line_size + state.max_horses * (32 + 1)

pub const options: listener.Options = listener.Options { shutdown_timeout: 4s }

type Command =
  | add(Collar, Name)
  | remove(Collar)
  | replace(worn: Collar, spare: Collar)
  | camp(Place)
  | pasture(Pasture)
  | keep(Name, List<Collar>)
  | free(List<Collar>)
  | drop(Name)
  | pastures
  | report
  | bands
  | history

fn parse_command(line: [u8]) -> Command? {
  words = (try line.utf8()).words().list()
  if line.size > max_line_size and words is not ["KEEP" | "FREE", ..] { return none }
  match words {
    ["ADD", collar, ..] => :add(try Collar.of(collar), try Name.of(words[2..].join(" ")))
    ["REMOVE", collar] => :remove(try Collar.of(collar))
    ["REPLACE", worn, spare] => :replace(try Collar.of(worn), try Collar.of(spare))
    ["CAMP", latitude, longitude] => :camp(try geo.parse_place(latitude, longitude))
    ["PASTURE", name, latitude, longitude, radius] => :pasture(Pasture {
      name: try Name.of(name),
      middle: try geo.parse_place(latitude, longitude),
      radius: try Kilometers.of(try radius.to_int()),
    })
    ["KEEP", name, _, ..] => :keep(try Name.of(name), try parse_collars(words[2..]))
    ["FREE", _, ..] => :free(try parse_collars(words[1..]))
    ["DROP", name] => :drop(try Name.of(name))
    ["PASTURES"] => :pastures
    ["REPORT"] => :report
    ["BANDS"] => :bands
    ["HISTORY"] => :history
    else => none
  }
}

fn parse_collars(words: [Str]) -> List<Collar>? {
  collars = words.filter_map(word => Collar.of(word))
  if collars.size == words.size { collars } else { none }
}

fn run_command(command: Command) -> Text fails Refusal {
  match command {
    :add(collar, name) => {
      now = Clock.now()
      state.change(herd => herd.add_horse(collar, name, now))
    }
    :remove(collar) => state.change(herd => herd.remove_horse(collar))
    :replace(worn, spare) => {
      now = Clock.now()
      state.change(herd => herd.replace_collar(worn, spare, now))
    }
    :camp(place) => state.change(herd => { herd.camp = place })
    :pasture(circle) => state.change(herd => herd.set_pasture(circle))
    :keep(name, collars) => state.change(herd => herd.keep(name, collars))
    :free(collars) => state.change(herd => herd.free(collars))
    :drop(name) => state.change(herd => herd.drop_pasture(name))
    :pastures => return messages.pastures(database.state().list_pastures())
    :report => return write_report()
    :bands => return messages.bands(survey.take_census())
    :history => {
      survey.follow_bands()
      return messages.history(database.state().history(), Clock.now())
    }
  }

  "OK"
}

// A large herd's report takes a while, so it's written on another thread while fixes keep arriving.
fn write_report() -> Text fails Refusal {
  // Nothing waits between these, so the keeping is of the same horses as the census.
  census = survey.take_census()
  (camp, keeping) = (database.state().camp, database.state().keeping())
  cores.compute(() => messages.short_report(census, camp, keeping)) else fail :try_again
}

fn sign_in(socket: net.Conn, line: [u8], family_token: config.Tokens) fails Refusal {
  claim before auth_throttle.verify_token_text(_, token, _) { line == "HELLO {token}" }

  token = line.utf8()?.strip_prefix("HELLO ") else fail :bad_token
  match auth_throttle.verify_token_text(socket, token, family_token) {
    :valid(_) => {}
    :invalid => fail :bad_token
    :try_later => fail :try_again
  }
}

spec fn has_signed_in(family_token: config.Tokens) -> Bool {
  any auth_throttle.verify_token_text(_, _, tokens) returned outcome {
    identical(tokens, family_token) and outcome is :valid(_)
  }
}

fn reply(edit connection: listener.Connection, message: Str) { connection.send("{message}\n\n") }

pub fn handle_connection(edit connection: listener.Connection, family_token: config.Tokens) {
  // Until this connection has given the family's token, it can do nothing, and is only told no.
  claim before run_command(_) { has_signed_in(family_token) }
  claim before listener.Connection.send(_, bytes) {
    has_signed_in(family_token) or bytes == "ERR bad_token\n\n" or bytes == "ERR try_again\n\n"
  }

  greeting = connection.read_line(max_line_size)
  sign_in(connection.socket, greeting, family_token) catch refusal {
    return reply(edit connection, refusal.reply())
  }

  reply(edit connection, "OK")
  loop {
    connection.mark_idle()  // A shutdown doesn't wait for a connection that is between requests.
    line = connection.read_line(max_list_size)

    // A bad line closes the connection, since the client may be speaking some other protocol.
    command = parse_command(line) else return reply(edit connection, Refusal.bad_request.reply())
    message = run_command(command) catch refusal { refusal.reply() }
    reply(edit connection, message)
  }
}

pub fn send_goodbye(socket: net.Conn, reason: listener.EndReason) {
  match reason {
    :full => _ = Net.write(socket, "{Refusal.try_again.reply()}\n\n")
    :too_long => _ = Net.write(socket, "{Refusal.bad_request.reply()}\n\n")
    :draining | :idle | :stopped(_) | :closed | :aborted => {}
  }
}
