// The gateway's side of the server: one signed position in each UDP datagram.
//
// A sender's address can be forged. So a datagram without a good signature gets no reply, and every
// reply is shorter than its request. Replaying a signed one changes nothing, unless its horse has
// since been removed and added again.
import codec
import keys
import net
import tasks
import ./geo
import ./horse { Collar }
import ./refusal { Refusal }
import ./state
import ./track { Fix }

const max_datagram_size = 256

// When this many are waiting for the disk, the rest stay in the socket or are sent again.
const max_datagrams_in_progress = 256

data Datagram { sender: net.Peer, bytes: List<u8> }

// The last word is the HMAC-SHA-256 of what comes before its space, in hex.
fn signed_message(bytes: [u8], key: keys.Key) -> Text? {
  (message, last_word) = bytes.trim_end().cut_last(' ')
  signature = try codec.from_hex(try last_word)
  verified = keys.verify(key, message, signature) catch e {
    Log.line("can't check a signature: {e}")
    return none
  }

  if verified is none { none } else { try message.utf8() }
}

fn parse_fix(message: Str) -> (Collar, Fix)? {
  ["FIX", collar, seconds, latitude, longitude] = message.words().list() else return none
  at = try Moment.checked_from_seconds(try seconds.parse_digits(10))
  (try Collar.of(collar), Fix { at, place: try geo.parse_place(latitude, longitude) })
}

// A reply names its fix, since replies may be lost or arrive out of order.
fn respond(message: Str) -> Text {
  // A fix is acknowledged only once it's saved. Anyone may replay a datagram, so a reply tells
  // nothing else.
  claim if result.starts_with("OK") { state.change returned _ and state.State.add_fix returned _ }
  claim before state.State.add_fix(_, collar, fix, _) { parse_fix(message) == (collar, fix) }
  claim if parse_fix(message) is some((collar, fix)) {
    result == "OK {collar} {fix.at.seconds()}"
      or any refusal: Refusal { result == "ERR {refusal.name} {collar} {fix.at.seconds()}" }
  } else {
    result == "ERR bad_request"
  }

  (collar, fix) = parse_fix(message) else return Refusal.bad_request.reply()
  now = Clock.now()
  state.change(herd => herd.add_fix(collar, fix, now)) catch refusal {
    return "{refusal.reply()} {collar} {fix.at.seconds()}"
  }

  "OK {collar} {fix.at.seconds()}"
}

spec fn is_signed(message: [u8], key: keys.Key) -> Bool {
  any keys.verify(used, checked, _) returned verified {
    identical(used, key) and checked == message and verified is not none
  }
}

fn handle_datagram(socket: net.Socket, key: keys.Key, datagram: Datagram) {
  // Only what the gateway signed is acted on, and nothing else gets a reply.
  claim before respond(message) { is_signed(message, key) }
  claim before Udp.reply(_, _, _) { respond returned _ }

  message = signed_message(datagram.bytes, key) else return

  // If the reply is lost, the gateway sends the fix again.
  _ = Udp.reply(socket, datagram.sender, "{respond(message)}\n")
}

fn next_datagram(socket: net.Socket) -> tasks.Next<Datagram> {
  var bytes = List<u8>()
  match Udp.receive(socket, edit bytes, max_datagram_size) {
    :ok(_, sender) => :ok(Datagram { sender, bytes })
    :refused | :timed_out => :not_yet
    :closed | :canceled | :malformed => :done
  }
}

// Runs until it's canceled.
pub fn serve(socket: net.Socket, key: keys.Key) {
  tasks.workers<Datagram>(
    max_tasks: max_datagrams_in_progress,
    limits: tasks.request_limits,
    () => next_datagram(socket),
    datagram => handle_datagram(socket, key, datagram),
  )

  // Carrying on without the gateway would make every horse look unheard.
  if not tasks.is_canceled() { panic("the gateway's socket failed") }
}
