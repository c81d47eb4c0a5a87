// What the family and the gateway send in a scene, and how to crash the server.
import codec
import sha256
import server/scenarios { power_loss, start, write_bytes }
import ../main { test_key, test_token }
import ../steppe

// Signs in on a new connection, and returns the reply to one command.
pub fn ask(command: Str, client: Str = "phone") -> Text {
  reply = scenarios.write_bytes_until(
    client,
    "HELLO {test_token}\n{command}\n",
    10s,
    so_far => so_far.bytes().utf8_lossy().count("\n\n") == 2,
  )
  scenarios.close(client)
  reply.bytes().utf8_lossy().trim_prefix("OK\n\n").trim_end()
}

pub fn tell(change: Str) { expect ask(change) == "OK" }

pub fn report_lines() -> List<Text> { ask("REPORT").lines().map(line => copy line) }

pub fn signed(message: Str, key: Str = test_key) -> Text {
  "{message} {codec.hex(sha256.hmac(key, message).to_send())}"
}

// Returns the reply, which is empty if there wasn't one.
pub fn send_datagram(datagram: Str, client: Str = "gateway") -> Text {
  scenarios.udp_connect_to(client, 8090)
  write_bytes(client, datagram, 5s).bytes().utf8_lossy().trim_end()
}

pub fn seconds_ago(age: Duration) -> Int { (Clock.now() - age).seconds() }

// Reports that a collar is this many kilometers east of 47,106.
pub fn report_fix(collar: Str, east: F64, age: Duration = 0s) {
  at = seconds_ago(age)
  place = steppe.place(east).coordinates().replace(",", " ")
  expect send_datagram(signed("FIX {collar} {at} {place}")) == "OK {collar} {at}"
}

// Sends a position that's timed a minute from now, and returns the reply up to its collar.
pub fn send_fresh(collar: Str, place: Str = "47.0000 106.1000") -> Text {
  fix = "{collar} {seconds_ago(-1m)}"
  send_datagram(signed("FIX {fix} {place}")).trim_suffix(" {fix}")
}

// The power fails, so whatever wasn't synced is lost.
pub fn crash_and_restart(down_for: Duration = 0s) {
  power_loss()
  if down_for > 0s { scenarios.move_clock(down_for) }
  start([])
}
