// Bands and lone horses that are outside their usual range.
import server/scenarios
import ../main { with_server }
import ./clients { ask, report_lines, tell }
import ./herd {
  Exception, Grazer, at_nuur, go, graze_by_nuur, graze_near_camp, names, with_new_collars,
}

with scenarios

// All but Bor and Khar send nothing after 19 hours ago.
fn five_with_three_quiet() -> List<Grazer> {
  var grazers = at_nuur(names[..5])
  for edit grazer in grazers[2..] { grazer.last = 19 }
  grazers
}

fn pair_with_khar_unheard() -> List<Grazer> {
  var grazers = at_nuur(names[..2])
  grazers[1].last = 31
  grazers
}

// Bor has been 40 km north for two days, and Khar's collar has been silent for four.
fn graze_with_bor_out(exceptions: [Exception] = []) {
  var grazers = at_nuur(names[..2])
  grazers[1].last = 103
  graze_by_nuur(grazers, exceptions + go(["Bor"], List.filled<Str>(9, "47.36 106.1")))
}

test "a band that runs off is fetched, though only one of its collars knows its ground" {
  grazers = List.filled_by(9, i => {
    Grazer { name: "H{i + 1}", latitude: "47.0000", first: if i == 0 { 247 } else { 43 } }
  })

  with_server(() => {
    graze_near_camp(grazers, go(grazers.map(one => one.name), ["47.2000 106", "47.3000 106"]))
    lines = report_lines()
    expect lines[0] == "9 of 9 horses heard, 9 to fetch."
    expect lines[2]
      == "Heading out: band 1 (H1, H2, H3, H4, H5, H6, H7, H8, H9), 33 km from its usual ground, "
        + "at 47.3000,106.0000, 1 h ago."
  })
}

test "a band that runs off is fetched, though most of its collars have gone quiet" {
  with_server(() => {
    graze_by_nuur(
      five_with_three_quiet(),
      go(names[..2], ["47.12 106.1", "47.24 106.1", "47.36 106.1"]),
    )
    report = ask("REPORT")
    expect report.starts_with("5 of 5 horses heard, 5 to fetch.\n")
    expect report.ends_with(
      "\nHeading out: band 1 (Bor, Khar, Saaral, Zeerd, Kheer), 40 km from its usual ground, "
        + "at 47.3600,106.1000, 1 h ago."
    )
  })
}

test "one collar doesn't make a band out, though most of the others have gone quiet" {
  with_server(() => {
    graze_by_nuur(five_with_three_quiet(), go(["Bor"], ["47.36 106.1"]))
    expect ask("REPORT") == "5 of 5 horses heard, 0 to fetch."
  })
}

test "a band that has come home isn't fetched, though most of its collars went quiet far out" {
  away = List.filled<Str>(6, "47.36 106.1")
  with_server(() => {
    graze_by_nuur(
      five_with_three_quiet(),
      go(names[..5], away + ["47.18 106.1", "47 106.1", "47 106.1"]),
    )
    expect ask("REPORT") == "5 of 5 horses heard, 0 to fetch."
  })
}

test "two new collars hide a band that's out, until they've sent a second position" {
  has_second = each(false, true)
  var grazers = with_new_collars(names[..5], 2, if has_second { 7 } else { 1 })
  for edit grazer in grazers[..3] { grazer.last = 7 }
  with_server(() => {
    graze_by_nuur(grazers, go(names[..5], List.filled<Str>(9, "47.36 106.1")))
    report = ask("REPORT")
    if has_second {
      expect report.starts_with("5 of 5 horses heard, 5 to fetch.\n")
      expect report.ends_with(
        "\nStaying out: band 1 (Bor, Khar, Saaral, Zeerd, Kheer), 40 km from its usual ground, "
          + "at 47.3600,106.1000, 1 h ago."
      )
    } else {
      expect report == "5 of 5 horses heard, 0 to fetch."
    }
  })
}

test "horses that stay out are fetched, though they graze too far apart to be a band" {
  longitudes = ["106.1000", "106.1160", "106.1320", "106.1480", "106.1640"]
  last_round = List.filled_by(5, i => {
    Exception { name: names[i], hours_ago: 1, place: "47.36 {longitudes[i]}" }
  })

  with_server(() => {
    graze_by_nuur(
      at_nuur(names[..5]),
      last_round + go(names[..5], List.filled<Str>(9, "47.36 106.1")),
    )
    expect ask("REPORT") == """
      5 of 5 horses heard, 5 to fetch.
      Begin with Bor, 41 km north of camp, at 47.3600,106.1000, 1 h ago. Search 4 km around.
      Staying out: Bor, 40 km from its usual ground, at 47.3600,106.1000, 1 h ago.
      Staying out: Khar, 40 km from its usual ground, at 47.3600,106.1160, 1 h ago.
      Staying out: Saaral, 40 km from its usual ground, at 47.3600,106.1320, 1 h ago.
      Staying out: Zeerd, 40 km from its usual ground, at 47.3600,106.1480, 1 h ago.
      Staying out: Kheer, 40 km from its usual ground, at 47.3600,106.1640, 1 h ago.
      """

    expect ask("BANDS").count("Alone: ") == 5
  })
}

test "a horse that runs off is fetched, though its only companion is unheard" {
  with_server(() => {
    graze_by_nuur(
      pair_with_khar_unheard(),
      go(["Bor"], ["47.12 106.1", "47.24 106.1", "47.36 106.1"]),
    )
    expect ask("REPORT") == """
      1 of 2 horses heard, 1 to fetch.
      Begin with Bor, 41 km north of camp, at 47.3600,106.1000, 1 h ago. Had come 13 km north in 6 h. Search 4 km around.
      Heading out: Bor, 40 km from its usual ground, at 47.3600,106.1000, 1 h ago.
      Unheard: Khar, last at 47.0000,106.1000, 31 h ago.
      """
  })
}

test "one position far away leaves a lone horse just alone" {
  with_server(() => {
    graze_by_nuur(pair_with_khar_unheard(), go(["Bor"], ["47.36 106.1"]))
    report = ask("REPORT")
    expect report.starts_with("1 of 2 horses heard, 0 to fetch.\n")
    expect report.contains("\nAlone: Bor, at 47.3600,106.1000, 1 h ago.\n")
  })
}

test "a lone horse is out while it's free, and loose or just alone while it's kept" {
  with_server(() => {
    graze_with_bor_out()
    begin = "Begin with Bor, 41 km north of camp, at 47.3600,106.1000, 1 h ago. Search 4 km around."
    unheard = "Unheard: Khar, last at 47.0000,106.1000, 4 days ago."
    when_free = """
      1 of 2 horses heard, 1 to fetch.
      {begin}
      Staying out: Bor, 40 km from its usual ground, at 47.3600,106.1000, 1 h ago.
      {unheard}
      """
    expect ask("REPORT") == when_free

    tell("KEEP camp c1")
    expect ask("REPORT") == """
      1 of 2 horses heard, 1 to fetch.
      {begin}
      Loose: Bor, 41 km north of camp, at 47.3600,106.1000, 1 h ago.
      {unheard}
      """

    tell("PASTURE Uul 47.36 106.10 5")
    tell("KEEP Uul c1")
    expect ask("REPORT") == """
      1 of 2 horses heard, 0 to fetch.
      Begin with Khar, 8 km east of camp, at 47.0000,106.1000, 4 days ago.
      Alone: Bor, at 47.3600,106.1000, 1 h ago.
      {unheard}
      """

    tell("FREE c1")
    expect ask("REPORT") == when_free
  })
}

test "one wild position calls off the fetching of a lone horse that's out" {
  (wild, line) = each(
    ("47.60", "Coming back: Bor, 40 km from its usual ground, at 47.3600,106.1000, 1 h ago."),
    ("47.00", "Alone: Bor, at 47.3600,106.1000, 1 h ago."),
  )

  with_server(() => {
    graze_with_bor_out([Exception { name: "Bor", hours_ago: 7, place: "{wild} 106.1" }])
    lines = report_lines()
    expect lines[0] == "1 of 2 horses heard, 0 to fetch." and lines[2] == line
  })
}
