// Runs the real main on a simulated network, disk and clock. These scenes are about starting and
// stopping it, and scenes/ has a file for each other subject.
import tasks
import server/scenarios { checkpoint, send_sigterm, start, write_bytes }
import ./scenes/clients { ask, crash_and_restart, report_fix, report_lines, tell }
import ./scenes/herd {
  Exception, Grazer, add_herd, at_nuur, go, graze_by_nuur, graze_near_camp, kheer_breaks,
  line_of_five, names, report_herd, with_new_collars,
}

with scenarios

pub const test_token = "family-token-for-tests"
pub const test_key = "gateway-key-for-tests"

pub fn with_server(scenario: fn()) {
  scenarios.run(
    main,
    settings: ["--listen", "127.0.0.1:8090", "FAMILY_TOKEN={test_token}", "GATEWAY_KEY={test_key}"],
    scenario,
  )
}

// Returns the new server's exit code, or no code if it's running.
fn restart_with(setting: Text) -> List<Int> {
  send_sigterm()
  since = checkpoint()
  start([setting])
  since.exit_codes()
}

test "a shutdown doesn't wait for an idle client" {
  with_server(() => {
    expect write_bytes("phone", "HELLO {test_token}\n", 1s).bytes() == "OK\n\n"
    since = checkpoint()
    send_sigterm()
    expect since.exit_codes() == [0] and checkpoint().at - since.at < 1000
  })
}

test "the server doesn't start with a key that could be guessed" {
  with_server(() => { expect restart_with("GATEWAY_KEY=short") == [2] })
}

test "the server doesn't start without a token, or with one that could be guessed" {
  with_server(() => {
    expect restart_with("FAMILY_TOKEN={each("", "fifteen-letters")}") == [2]
  })
}

test "the server doesn't start with a token that's too long to send" {
  with_server(() => {
    expect restart_with("FAMILY_TOKEN={"ab".repeat(128)}") == [2]
  })
}

test "the family can sign in with any token that the server starts with" {
  token = "x".repeat(each(16, 200, 248, 249, 250, 251, 256, 4_000))
  with_server(() => {
    exit_codes = restart_with("FAMILY_TOKEN={token}")
    if token.size > 200 and exit_codes == [2] { return }
    expect write_bytes("phone", "HELLO {token}{each("\n", "\r\n")}", 1s).bytes() == "OK\n\n"
  })
}

test "a horse is listed alone until its collar falls silent, and then as unheard" {
  with_server(() => {
    tell("ADD c1 Bor")
    report_fix("c1", 0.0, age: 3h)
    expect ask("BANDS") == "Alone: Bor, at 47.0000,106.0000, 3 h ago."
    scenarios.move_clock(22h)
    expect ask("BANDS") == "Unheard: Bor, last at 47.0000,106.0000, 25 h ago."
  })
}

test "a split and a reunion are followed while nobody asks, and across a restart" {
  with_server(() => {
    add_herd()
    expect ask("HISTORY") == "No bands have formed."
    for east in [0.0, 8.0, 0.0] {
      report_herd([east, east, 0.0, 0.0, 0.0])
      scenarios.wait(11m, jumps: 2)
      crash_and_restart(down_for: 6h)
    }

    expect ask("HISTORY") == """
      Band 1 formed 18 h ago, beginning with Bor, Khar, Saaral, Zeerd, Kheer.
      Band 2 split from band 1 12 h ago, beginning with Bor, Khar.
      Band 2 joined band 1 6 h ago.
      """
  })
}

test "phones that ask at once get the same bands, and each event is recorded once" {
  with_server(() => {
    add_herd()
    report_herd([0.0, 0.0, 8.0, 8.0, 8.0])
    replies = simulate(only: [], () => tasks.map_index(2, i => ask("BANDS", "phone-{i}")))
    expect replies[0] == replies[1] and ask("HISTORY").lines().size == 2
  })
}

test "the family still gets an answer when the disk is full" {
  with_server(() => {
    add_herd()
    report_herd([0.0, 0.0, 0.0, 0.0, 0.0])
    scenarios.set_disk_fault(:full)
    expect ask("ADD c6 Ulaan") == "ERR try_again"
    expect ask("BANDS") == "Band 1: {names[..5].join(", ")}, at 47.0000,106.0000, just now."
  })
}

test "horses that graze in a long line are one band" {
  with_server(() => {
    graze_near_camp(line_of_five)
    expect ask("REPORT") == "5 of 5 horses heard, 0 to fetch."
    expect ask("BANDS") == "Band 1: Bor, Khar, Saaral, Zeerd, Kheer, at 47.0060,106.0000, 1 h ago."
  })
}

test "a collar that has sent only impossible positions for over a day is unheard" {
  with_server(() => {
    graze_near_camp(line_of_five, kheer_breaks)
    unheard = "Unheard: Kheer, last at 20.0000,10.0000, 1 h ago. That looks wrong. "
      + "Before it, at 47.0140,106.0000, 31 h ago."
    expect ask("REPORT") == """
      4 of 5 horses heard, 0 to fetch.
      Begin with Kheer, 4 km east of camp, at 47.0140,106.0000, 31 h ago.
      {unheard}
      """

    expect ask("BANDS") == """
      Band 1: Bor, Khar, Saaral, Zeerd, at 47.0060,106.0000, 1 h ago.
      {unheard}
      """
  })
}

test "a collar is still heard while it has a possible position from the last day" {
  with_server(() => {
    graze_near_camp(line_of_five, kheer_breaks.last_items(3))
    expect ask("REPORT") == "5 of 5 horses heard, 0 to fetch."
  })
}

test "a band that runs off is fetched, though only one of its collars knows its ground" {
  grazers = List.filled_by(9, i => {
    Grazer { name: "H{i + 1}", latitude: "47.0000", first: if i == 0 { 247 } else { 43 } }
  })

  with_server(() => {
    graze_near_camp(grazers, go(grazers.map(one => one.name), ["47.2000 106", "47.3000 106"]))
    lines = report_lines()
    expect lines[0] == "9 of 9 horses heard, 9 to fetch."
    expect lines[2]
      == "Heading out: band 1 (H1, H2, H3, H4, H5, H6, H7, H8, H9), 33 km from its usual ground, "
        + "at 47.3000,106.0000, 1 h ago."
  })
}

// All but Bor and Khar send nothing after 19 hours ago.
fn five_with_three_quiet() -> List<Grazer> {
  var grazers = at_nuur(names[..5])
  for edit grazer in grazers[2..] { grazer.last = 19 }
  grazers
}

test "a band that runs off is fetched, though most of its collars have gone quiet" {
  with_server(() => {
    graze_by_nuur(
      five_with_three_quiet(),
      go(names[..2], ["47.12 106.1", "47.24 106.1", "47.36 106.1"]),
    )
    report = ask("REPORT")
    expect report.starts_with("5 of 5 horses heard, 5 to fetch.\n")
    expect report.ends_with(
      "\nHeading out: band 1 (Bor, Khar, Saaral, Zeerd, Kheer), 40 km from its usual ground, "
        + "at 47.3600,106.1000, 1 h ago."
    )
  })
}

test "one collar doesn't make a band out, though most of the others have gone quiet" {
  with_server(() => {
    graze_by_nuur(five_with_three_quiet(), go(["Bor"], ["47.36 106.1"]))
    expect ask("REPORT") == "5 of 5 horses heard, 0 to fetch."
  })
}

test "a band that has come home isn't fetched, though most of its collars went quiet far out" {
  away = List.filled<Str>(6, "47.36 106.1")
  with_server(() => {
    graze_by_nuur(
      five_with_three_quiet(),
      go(names[..5], away + ["47.18 106.1", "47 106.1", "47 106.1"]),
    )
    expect ask("REPORT") == "5 of 5 horses heard, 0 to fetch."
  })
}

test "horses that stay out are fetched, though they graze too far apart to be a band" {
  longitudes = ["106.1000", "106.1160", "106.1320", "106.1480", "106.1640"]
  last_round = List.filled_by(5, i => {
    Exception { name: names[i], hours_ago: 1, place: "47.36 {longitudes[i]}" }
  })

  with_server(() => {
    graze_by_nuur(
      at_nuur(names[..5]),
      last_round + go(names[..5], List.filled<Str>(9, "47.36 106.1")),
    )
    expect ask("REPORT") == """
      5 of 5 horses heard, 5 to fetch.
      Begin with Bor, 41 km north of camp, at 47.3600,106.1000, 1 h ago. Search 4 km around.
      Staying out: Bor, 40 km from its usual ground, at 47.3600,106.1000, 1 h ago.
      Staying out: Khar, 40 km from its usual ground, at 47.3600,106.1160, 1 h ago.
      Staying out: Saaral, 40 km from its usual ground, at 47.3600,106.1320, 1 h ago.
      Staying out: Zeerd, 40 km from its usual ground, at 47.3600,106.1480, 1 h ago.
      Staying out: Kheer, 40 km from its usual ground, at 47.3600,106.1640, 1 h ago.
      """

    expect ask("BANDS").count("Alone: ") == 5
  })
}

fn pair_with_khar_unheard() -> List<Grazer> {
  var grazers = at_nuur(names[..2])
  grazers[1].last = 31
  grazers
}

test "a horse that runs off is fetched, though its only companion is unheard" {
  with_server(() => {
    graze_by_nuur(
      pair_with_khar_unheard(),
      go(["Bor"], ["47.12 106.1", "47.24 106.1", "47.36 106.1"]),
    )
    expect ask("REPORT") == """
      1 of 2 horses heard, 1 to fetch.
      Begin with Bor, 41 km north of camp, at 47.3600,106.1000, 1 h ago. Had come 13 km north in 6 h. Search 4 km around.
      Heading out: Bor, 40 km from its usual ground, at 47.3600,106.1000, 1 h ago.
      Unheard: Khar, last at 47.0000,106.1000, 31 h ago.
      """
  })
}

test "one position far away leaves a lone horse just alone" {
  with_server(() => {
    graze_by_nuur(pair_with_khar_unheard(), go(["Bor"], ["47.36 106.1"]))
    report = ask("REPORT")
    expect report.starts_with("1 of 2 horses heard, 0 to fetch.\n")
    expect report.contains("\nAlone: Bor, at 47.3600,106.1000, 1 h ago.\n")
  })
}

// Bor has been 40 km north for two days, and Khar's collar has been silent for four.
fn graze_with_bor_out(exceptions: [Exception] = []) {
  var grazers = at_nuur(names[..2])
  grazers[1].last = 103
  graze_by_nuur(grazers, exceptions + go(["Bor"], List.filled<Str>(9, "47.36 106.1")))
}

test "a lone horse is out while it's free, and loose or just alone while it's kept" {
  with_server(() => {
    graze_with_bor_out()
    begin = "Begin with Bor, 41 km north of camp, at 47.3600,106.1000, 1 h ago. Search 4 km around."
    unheard = "Unheard: Khar, last at 47.0000,106.1000, 4 days ago."
    when_free = """
      1 of 2 horses heard, 1 to fetch.
      {begin}
      Staying out: Bor, 40 km from its usual ground, at 47.3600,106.1000, 1 h ago.
      {unheard}
      """
    expect ask("REPORT") == when_free

    tell("KEEP camp c1")
    expect ask("REPORT") == """
      1 of 2 horses heard, 1 to fetch.
      {begin}
      Loose: Bor, 41 km north of camp, at 47.3600,106.1000, 1 h ago.
      {unheard}
      """

    tell("PASTURE Uul 47.36 106.10 5")
    tell("KEEP Uul c1")
    expect ask("REPORT") == """
      1 of 2 horses heard, 0 to fetch.
      Begin with Khar, 8 km east of camp, at 47.0000,106.1000, 4 days ago.
      Alone: Bor, at 47.3600,106.1000, 1 h ago.
      {unheard}
      """

    tell("FREE c1")
    expect ask("REPORT") == when_free
  })
}

test "one wild position calls off the fetching of a lone horse that's out" {
  (wild, line) = each(
    ("47.60", "Coming back: Bor, 40 km from its usual ground, at 47.3600,106.1000, 1 h ago."),
    ("47.00", "Alone: Bor, at 47.3600,106.1000, 1 h ago."),
  )

  with_server(() => {
    graze_with_bor_out([Exception { name: "Bor", hours_ago: 7, place: "{wild} 106.1" }])
    lines = report_lines()
    expect lines[0] == "1 of 2 horses heard, 0 to fetch." and lines[2] == line
  })
}

test "two new collars hide a band that's out, until they've sent a second position" {
  has_second = each(false, true)
  var grazers = with_new_collars(names[..5], 2, if has_second { 7 } else { 1 })
  for edit grazer in grazers[..3] { grazer.last = 7 }
  with_server(() => {
    graze_by_nuur(grazers, go(names[..5], List.filled<Str>(9, "47.36 106.1")))
    report = ask("REPORT")
    if has_second {
      expect report.starts_with("5 of 5 horses heard, 5 to fetch.\n")
      expect report.ends_with(
        "\nStaying out: band 1 (Bor, Khar, Saaral, Zeerd, Kheer), 40 km from its usual ground, "
          + "at 47.3600,106.1000, 1 h ago."
      )
    } else {
      expect report == "5 of 5 horses heard, 0 to fetch."
    }
  })
}
