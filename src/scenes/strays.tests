// Which horses REPORT names as strays, and what it says of them.
import server/scenarios
import ../main { with_server }
import ./clients { ask, report_lines, tell }
import ./herd {
  Exception, Grazer, add_herd, at_nuur, go, graze_by_nuur, graze_near_camp, line_of_eight,
  line_of_five, names, report_herd, with_new_collars,
}

with scenarios

fn expect_quiet_report(horses: Int) {
  lines = report_lines()
  expect lines[0] == "{horses} of {horses} horses heard, 0 to fetch."
  expect not lines.any(line => line.starts_with("Stray") or line.starts_with("Begin"))
}

const bor_leaves = go(["Bor"], ["46.9600 106", "46.9500 106"])

// The collars have reported for ten days, but these fell silent 61 hours ago.
fn line_with_silent(silent: [Str]) -> List<Grazer> {
  line_of_five.map(one => {
    Grazer { ..one, first: 247, last: if silent.has(one.name) { 61 } else { 1 } }
  })
}

test "a horse is reported as a stray at its second position away, until it's back" {
  with_server(() => {
    add_herd()
    tell("CAMP 47 106")
    for days in reverse 1..=5 { report_herd([0.0, 0.0, 0.0, 0.0, 0.0], age: 24h * days) }

    report_herd([9.0, 0.0, 0.0, 0.0, 0.0], age: 12h)
    expect ask("REPORT") == """
      5 of 5 horses heard, 0 to fetch.
      Alone: Bor, at 47.0000,106.1187, 12 h ago.
      """

    report_herd([9.0, 0.0, 0.0, 0.0, 0.0], age: 6h)
    expect ask("REPORT") == """
      5 of 5 horses heard, 1 to fetch.
      Begin with Bor, 9 km east of camp, at 47.0000,106.1187, 6 h ago. Search 6 km around.
      Stray: Bor, 9 km east of band 1, at 47.0000,106.1187, 6 h ago.
      """

    report_herd([0.0, 0.0, 0.0, 0.0, 0.0])
    expect ask("REPORT") == "5 of 5 horses heard, 0 to fetch."
  })
}

test "a horse that leaves a long line is a stray at its second position away" {
  with_server(() => {
    graze_near_camp(line_of_five, bor_leaves)
    expect ask("REPORT") == """
      5 of 5 horses heard, 1 to fetch.
      Begin with Bor, 7 km southeast of camp, at 46.9500,106.0000, 1 h ago. Had come 1 km south in 6 h. Search 4 km around.
      Stray: Bor, 7 km south of band 1, at 46.9500,106.0000, 1 h ago.
      """
  })
}

test "two horses that leave a long line together are one party of strays" {
  with_server(() => {
    graze_near_camp(line_of_five, bor_leaves + go(["Khar"], ["46.9610 106", "46.9510 106"]))
    expect ask("REPORT") == """
      5 of 5 horses heard, 2 to fetch.
      Begin with Bor and 1 more, 7 km southeast of camp, at 46.9500,106.0000, 1 h ago. Had come 1 km south in 6 h. Search 4 km around.
      Stray: Bor, Khar, 7 km south of band 2, at 46.9500,106.0000, 1 h ago.
      """
  })
}

test "a horse that's 2.2 km from its band is a stray" {
  with_server(() => {
    graze_near_camp(line_of_five, go(["Bor"], ["46.9860 106", "46.9860 106"]))
    expect ask("REPORT") == """
      5 of 5 horses heard, 1 to fetch.
      Begin with Bor, 4 km east of camp, at 46.9860,106.0000, 1 h ago. Search 4 km around.
      Stray: Bor, 3 km south of band 1, at 46.9860,106.0000, 1 h ago.
      """
  })
}

test "a horse that was 1.8 km from its band at either of its last two positions is only alone" {
  latest = each("46.9900", "46.9500")
  earlier = each("47.0000", "46.9900")
  with_server(() => {
    graze_near_camp(line_of_five, go(["Bor"], ["{earlier} 106", "46.9900 106", "{latest} 106"]))
    expect ask("REPORT") == """
      5 of 5 horses heard, 0 to fetch.
      Alone: Bor, at {latest},106.0000, 1 h ago.
      """
  })
}

test "horses that join an unrelated band are strays, however large it is" {
  var grazers = at_nuur(names)
  for edit grazer in grazers[5..] { grazer.latitude = "47.2" }
  with_server(() => {
    graze_by_nuur(grazers, go(names[..2], ["47.2 106.1", "47.2 106.1", "47.2 106.1"]))
    report = ask("REPORT")
    expect report.starts_with("9 of 9 horses heard, 2 to fetch.\n")
    expect report.contains("\nStray: Bor, Khar, 22 km north of band ")
  })
}

test "silent collars don't hide a stray" {
  with_server(() => {
    graze_near_camp(line_with_silent(["Zeerd", "Kheer"]), bor_leaves)
    expect ask("REPORT") == """
      3 of 5 horses heard, 1 to fetch.
      Begin with Bor, 7 km southeast of camp, at 46.9500,106.0000, 1 h ago. Had come 1 km south in 6 h. Search 4 km around.
      Stray: Bor, 6 km south of band 1, at 46.9500,106.0000, 1 h ago.
      Unheard: Zeerd, last at 47.0130,106.0000, 61 h ago.
      Unheard: Kheer, last at 47.0140,106.0000, 61 h ago.
      """
  })
}

test "one position that's wild or lost makes no stray in a line of five" {
  exception = each(
    Exception { name: "Bor", hours_ago: 1, place: "46.9600 106.0000" },
    Exception { name: "Khar", hours_ago: 1, place: "47.0060 106.0600" },
    Exception { name: "Khar", hours_ago: 1, place: none },
  )

  with_server(() => {
    graze_near_camp(line_of_five, [exception])
    expect_quiet_report(5)
  })
}

test "one wild position makes no stray in a line of eight, whichever collar sends it" {
  grazers = line_of_eight()
  wild = grazers[each(0..8)]
  with_server(() => {
    graze_near_camp(grazers, go([wild.name], ["{wild.latitude} 106.0600"]))
    expect_quiet_report(8)
  })
}

test "a horse that stays in sight of its band is no stray when the one between them leaves" {
  with_server(() => {
    graze_near_camp(line_of_five, go(["Khar"], ["47.0060 106.1000", "47.0060 106.1200"]))
    expect ask("REPORT") == """
      5 of 5 horses heard, 1 to fetch.
      Begin with Khar, 13 km east of camp, at 47.0060,106.1200, 1 h ago. Had come 2 km east in 6 h. Search 4 km around.
      Stray: Khar, 9 km east of band 1, at 47.0060,106.1200, 1 h ago.
      Alone: Bor, at 47.0000,106.0000, 1 h ago.
      """
  })
}

test "a horse that stays in sight of its band is no stray when the collar between them dies" {
  with_server(() => {
    graze_near_camp(line_with_silent(["Khar"]))
    expect ask("REPORT") == """
      4 of 5 horses heard, 0 to fetch.
      Begin with Khar, 4 km east of camp, at 47.0060,106.0000, 61 h ago.
      Alone: Bor, at 47.0000,106.0000, 1 h ago.
      Unheard: Khar, last at 47.0060,106.0000, 61 h ago.
      """
  })
}

test "two horses that stay in sight of their band are listed apart, but aren't strays" {
  with_server(() => {
    graze_near_camp(line_of_eight(), go(["H3"], ["47.0120 106.1000", "47.0120 106.1200"]))
    lines = report_lines()
    expect lines[0] == "8 of 8 horses heard, 1 to fetch."
    expect lines.size == 3 and lines[2].starts_with("Stray: H3, 9 km east of band 2, ")
    expect ask("BANDS") == """
      Band 1: H1, H2, at 47.0000,106.0000, 1 h ago.
      Band 2: H4, H5, H6, H7, H8, at 47.0240,106.0000, 1 h ago.
      Alone: H3, at 47.0120,106.1200, 1 h ago.
      """
  })
}

test "horses that stay with newly collared ones aren't strays when no more have left" {
  (size, new_collars, leavers) = each((7, 2, 3), (4, 1, 2))
  with_server(() => {
    graze_by_nuur(
      with_new_collars(names[..size], new_collars, 43),
      go(names[..leavers], List.filled<Str>(3, "47 106.16")),
    )
    expect ask("REPORT") == "{size} of {size} horses heard, 0 to fetch."
  })
}

test "a stray's way isn't measured from a wild position of the band that it left" {
  with_server(() => {
    exceptions = go(["Saaral"], ["46.9 106.1", "46.9 106.1"]) + go(["Bor"], ["47.36 106.1"])
    graze_by_nuur(at_nuur(names[..3]), exceptions)
    expect ask("REPORT")
      .ends_with("\nStray: Saaral, 11 km south of band 1, at 46.9000,106.1000, 1 h ago.")
  })
}
