// Runs the real main on a simulated network, disk and clock. These scenes are about starting and
// stopping it, and scenes/ has a file for each other subject.
import server/scenarios { checkpoint, send_sigterm, start, write_bytes }

with scenarios

pub const test_token = "family-token-for-tests"
pub const test_key = "gateway-key-for-tests"

pub fn with_server(scenario: fn()) {
  scenarios.run(
    main,
    settings: ["--listen", "127.0.0.1:8090", "FAMILY_TOKEN={test_token}", "GATEWAY_KEY={test_key}"],
    scenario,
  )
}

// Returns the new server's exit code, or no code if it's running.
fn restart_with(setting: Text) -> List<Int> {
  send_sigterm()
  since = checkpoint()
  start([setting])
  since.exit_codes()
}

test "the server doesn't start with a key that could be guessed" {
  with_server(() => { expect restart_with("GATEWAY_KEY=short") == [2] })
}

test "the server doesn't start without a token, or with one that could be guessed" {
  with_server(() => {
    expect restart_with("FAMILY_TOKEN={each("", "fifteen-letters")}") == [2]
  })
}

test "the server doesn't start with a token that's too long to send" {
  with_server(() => {
    expect restart_with("FAMILY_TOKEN={"ab".repeat(128)}") == [2]
  })
}

test "the family can sign in with any token that the server starts with" {
  token = "x".repeat(each(16, 200, 248, 249, 250, 251, 256, 4_000))
  with_server(() => {
    exit_codes = restart_with("FAMILY_TOKEN={token}")
    if token.size > 200 and exit_codes == [2] { return }
    expect write_bytes("phone", "HELLO {token}{each("\n", "\r\n")}", 1s).bytes() == "OK\n\n"
  })
}

test "a shutdown doesn't wait for an idle client" {
  with_server(() => {
    expect write_bytes("phone", "HELLO {test_token}\n", 1s).bytes() == "OK\n\n"
    since = checkpoint()
    send_sigterm()
    expect since.exit_codes() == [0] and checkpoint().at - since.at < 1000
  })
}
