// These tests run the real main on a simulated network, disk and clock.
import server/scenarios { checkpoint, power_loss, send_sigterm, start, write_bytes }

with scenarios

const test_token = "family-token-for-tests"

fn with_server(scenario: fn()) {
  scenarios.run(
    main,
    settings: ["--listen", "127.0.0.1:8090", "FAMILY_TOKEN={test_token}"],
    scenario,
  )
}

// Signs in on a new connection, and returns the reply to one command.
fn ask(command: Str, client: Str = "phone") -> Text {
  reply = scenarios.write_bytes_until(
    client,
    "HELLO {test_token}\n{command}\n",
    10s,
    so_far => so_far.bytes().utf8_lossy().count("\n\n") == 2,
  )
  scenarios.close(client)
  reply.bytes().utf8_lossy().trim_prefix("OK\n\n").trim_end()
}

test "each horse has its own collar and its own name" {
  with_server(() => {
    expect ask("ADD c1 Хүрэн халзан") == "OK"
    expect ask("ADD c1 Хүрэн халзан") == "OK"
    expect ask("ADD c1 Bor") == "ERR collar_in_use"
    expect ask("ADD c2 хүрэн  ХАЛЗАН") == "ERR name_in_use"

    power_loss()
    start([])
    expect ask("REMOVE c1") == "OK"
    expect ask("REMOVE c1") == "ERR unknown_collar"
    expect ask("ADD c1 Bor") == "OK"
  })
}

test "a client without the token can do nothing" {
  with_server(() => {
    reply = write_bytes("thief", "{each("HELLO guess", "HELLO ", "ADD c1 Bor")}\nADD c1 Bor\n", 5s)
    expect reply.bytes() == "ERR bad_token\n\n" and reply.is_closed()
    expect ask("REMOVE c1") == "ERR unknown_collar"
  })
}

test "a line that isn't a command is refused, and the lines after it aren't run" {
  with_server(() => {
    line = each("GALLOP", "ADD c1", "ADD c/1 Bor", "ADD c1 Bor, Khar", "ADD c1 B\u{1b}r")
    expect ask("{line}\nADD c1 Bor") == "ERR bad_request"
    expect ask("REMOVE c1") == "ERR unknown_collar"
  })
}

test "when two phones give out one name at once, only one succeeds" {
  with_server(() => {
    replies = simulate(only: [], () => tasks.map_index(2, i => ask("ADD c{i} Bor", "phone-{i}")))
    expect replies.sorted() == ["ERR name_in_use", "OK"]
  })
}

test "a shutdown doesn't wait for an idle client" {
  with_server(() => {
    expect write_bytes("phone", "HELLO {test_token}\n", 1s).bytes() == "OK\n\n"
    since = checkpoint()
    send_sigterm()
    expect since.exit_codes() == [0] and checkpoint().at - since.at < 1000
  })
}
