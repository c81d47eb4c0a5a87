// Who gets in, and what a stranger or a bad line gets.
import server/scenarios { write_bytes }
import ../main { test_key, test_token, with_server }
import ./clients { ask, seconds_ago, send_datagram, signed, tell }
import ./herd { add_herd, report_herd }

with scenarios

test "a client without the token can do nothing" {
  with_server(() => {
    reply = write_bytes("thief", "{each("HELLO guess", "HELLO ", "ADD c1 Bor")}\nADD c1 Bor\n", 5s)
    expect reply.bytes() == "ERR bad_token\n\n" and reply.is_closed()
    expect ask("REMOVE c1") == "ERR unknown_collar"
  })
}

const greetings_of_strangers: List<Text> = [
  "",
  "HELLO",
  test_token,
  "HELLO {test_key}",
  "HELLO {test_token}s",
  "HELLO {test_token.first_bytes(test_token.size - 1)}",
  "HELLO {test_token.upper_ascii()}",
  "HELLO guess {test_token}",
  "REPORT",
  "BANDS",
  "HISTORY",
]

test "a stranger learns nothing and changes nothing, even while the family is signed in" {
  with_server(() => {
    add_herd()
    report_herd([0.0, 0.0, 0.0, 9.0, 9.0])
    bands = ask("BANDS")
    expect write_bytes("tablet", "HELLO {test_token}\n", 1s).bytes() == "OK\n\n"

    greeting = greetings_of_strangers[each(0..greetings_of_strangers.size)]
    reply = write_bytes("thief", "{greeting}\nREPORT\nBANDS\nHISTORY\nREMOVE c1\n", 5s)
    expect reply.bytes() == "ERR bad_token\n\n" and reply.is_closed()
    expect ask("BANDS") == bands
  })
}

test "a stranger who keeps guessing doesn't lock the family out" {
  with_server(() => {
    for guess in 0..100 {
      reply = write_bytes("thief-{guess}", "HELLO {guess}\nBANDS\n", 5s)
      expect reply.bytes() == "ERR bad_token\n\n" and reply.is_closed()
    }

    expect ask("BANDS") == "No horses have been added."
  })
}

test "the gateway's key shows no horses, and the family's token reports no positions" {
  with_server(() => {
    tell("ADD c1 Bor")
    for command in ["REPORT", "BANDS", "HISTORY", "REMOVE c1"] {
      expect send_datagram(signed(command)) == "ERR bad_request"
      expect send_datagram("HELLO {test_token}\n{command}\n") == ""
    }

    expect ask(signed("FIX c1 {seconds_ago(1h)} 47 106")) == "ERR bad_request"
    expect ask("BANDS") == "Unheard: Bor, no position yet."
  })
}

test "a datagram that the gateway didn't sign is ignored" {
  with_server(() => {
    tell("ADD c1 Bor")
    at = seconds_ago(1h)
    forged = "FIX c1 {at} 48 106"
    real = signed("FIX c1 {at} 47 106")
    for datagram in [
      forged,
      "{forged} ",
      signed(forged, key: test_token),
      real.replace(" 47 ", " 48 "),
      signed(forged).first_bytes(forged.size + 33),
    ] {
      expect send_datagram(datagram) == ""
    }

    expect send_datagram(real) == "OK c1 {at}"
  })
}

test "a signed datagram is ignored if any one byte is changed, or if it's cut short anywhere" {
  with_server(() => {
    tell("ADD c1 Bor")
    real = signed("FIX c1 {seconds_ago(1h)} 47 106")
    for at in 0..real.size {
      other = if real[at] == '1' { "2" } else { "1" }
      expect send_datagram("{real[..at]}{other}{real[at + 1..]}") == ""
      expect send_datagram("{real[..at]}\n") == ""
    }

    expect ask("BANDS") == "Unheard: Bor, no position yet."
  })
}

test "a line that isn't a command is refused, and the lines after it aren't run" {
  with_server(() => {
    line = each("GALLOP", "ADD c1", "ADD c/1 Bor", "ADD c1 Bor, Khar", "ADD c1 B\u{1b}r")
    expect ask("{line}\nADD c1 Bor") == "ERR bad_request"
    expect ask("REMOVE c1") == "ERR unknown_collar"
  })
}

test "a line that's too long is refused, even as a greeting" {
  with_server(() => {
    reply = write_bytes("thief", "HELLO {"x".repeat(300)}\nBANDS\n", 5s)
    expect reply.bytes() == "ERR bad_request\n\n" and reply.is_closed()
  })
}
