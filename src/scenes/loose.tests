// What REPORT says of horses that are kept on a pasture.
import server/scenarios
import ../main { with_server }
import ./clients { ask, report_lines, tell }
import ./herd { Exception, Grazer, at_nuur, go, graze_by_nuur, names }

with scenarios

test "a horse with no companions is loose at its second position off its pasture" {
  with_server(() => {
    azarga = Grazer { name: "Azarga", latitude: "47", first: 7 }
    graze_by_nuur([azarga], go(["Azarga"], ["47 106.2", "47 106.3"]))
    tell("KEEP Nuur c1")
    expect ask("REPORT") == """
      1 of 1 horse heard, 1 to fetch.
      Begin with Azarga, 23 km east of camp, at 47.0000,106.3000, 1 h ago. Had come 8 km east in 6 h. Search 4 km around.
      Loose: Azarga, 15 km east of Nuur, at 47.0000,106.3000, 1 h ago.
      Still learning which horses stay together.
      """

    // It's judged by the pasture as it is now.
    tell("PASTURE NUUR 47 106.1 7")
    expect ask("REPORT").contains("\nLoose: Azarga, 15 km east of NUUR, ")
    tell("PASTURE Nuur 47 106.1 8")
    expect ask("REPORT").starts_with("1 of 1 horse heard, 0 to fetch.\nAlone: Azarga, ")
  })
}

test "a horse that was on its pasture at either of its last two positions is only alone" {
  (before, latest) = each(("106.1000", "106.3000"), ("106.2000", "106.1000"))
  with_server(() => {
    azarga = Grazer { name: "Azarga", latitude: "47", first: 7 }
    graze_by_nuur([azarga], go(["Azarga"], ["47 {before}", "47 {latest}"]))
    tell("KEEP Nuur c1")
    expect ask("REPORT") == """
      1 of 1 horse heard, 0 to fetch.
      Alone: Azarga, at 47.0000,{latest}, 1 h ago.
      Still learning which horses stay together.
      """
  })
}

const all_five_loose =
  "Loose: Bor, Khar, Saaral, Zeerd, Kheer, 33 km north of Nuur, at 47.3000,106.1000, 1 h ago."

test "being loose never becomes normal" {
  with_server(() => {
    graze_by_nuur(at_nuur(names[..5]).map(one => Grazer { ..one, latitude: "47.3" }))
    tell("KEEP Nuur c1 c2 c3 c4 c5")
    lines = report_lines()
    expect lines[0] == "5 of 5 horses heard, 5 to fetch." and lines[2..] == [all_five_loose]
  })
}

test "an unheard horse isn't loose, but REPORT says that it was" {
  with_server(() => {
    var grazers = at_nuur(names[..5])
    grazers[0].last = 31
    away = [37, 31].map(hours_ago => Exception { name: "Bor", hours_ago, place: "47.1 106.1" })
    graze_by_nuur(grazers, away[..])
    tell("KEEP Nuur c1 c2 c3 c4 c5")
    unheard = "\nUnheard: Bor, last at 47.1000,106.1000, 31 h ago."
    report = ask("REPORT")
    expect report.starts_with("4 of 5 horses heard, 0 to fetch.\n") and not report.contains("Loose")
    expect report.ends_with("{unheard} It was loose.") and ask("BANDS").ends_with(unheard)

    tell("PASTURE Nuur 47 106.1 12")
    expect ask("REPORT").ends_with(unheard)
  })
}

test "an unheard horse whose last position looks wrong is still said to have been loose" {
  var grazers = at_nuur(names[..5])
  grazers[0].last = 25
  away = [(37, "47.1 106.1"), (31, "47.1 106.1"), (25, "20 10")]
  with_server(() => {
    graze_by_nuur(grazers, away.map(((hours_ago, place)) => Exception {
      name: "Bor",
      hours_ago,
      place,
    }))

    tell("KEEP Nuur c1")
    expect ask("REPORT").ends_with(
      "\nUnheard: Bor, last at 20.0000,10.0000, 25 h ago. That looks wrong. "
        + "Before it, at 47.1000,106.1000, 31 h ago. It was loose."
    )
  })
}

test "a horse that's kept at the camp is no stray, and is loose once the camp moves" {
  with_server(() => {
    graze_by_nuur(at_nuur(names[..5]), go(["Bor"], ["47 106", "47 106"]))
    stray = "Stray: Bor, 8 km west of band 1, at 47.0000,106.0000, 1 h ago."
    expect ask("REPORT").ends_with(stray)
    unchanged = (ask("BANDS"), ask("HISTORY"))

    tell("KEEP camp c1")
    expect (ask("BANDS"), ask("HISTORY")) == unchanged
    expect ask("REPORT") == """
      5 of 5 horses heard, 0 to fetch.
      Alone: Bor, at 47.0000,106.0000, 1 h ago.
      """

    tell("CAMP 47.10 106.00")
    opening = """
      5 of 5 horses heard, 1 to fetch.
      Begin with Bor, 11 km south of camp, at 47.0000,106.0000, 1 h ago. Search 4 km around.
      """
    expect (ask("BANDS"), ask("HISTORY")) == unchanged
    expect ask("REPORT")
      == "{opening}\nLoose: Bor, 11 km south of camp, at 47.0000,106.0000, 1 h ago."

    tell("FREE c1")
    expect ask("REPORT") == "{opening}\n{stray}" and (ask("BANDS"), ask("HISTORY")) == unchanged
  })
}

test "free horses haven't strayed from companions that are kept at the camp" {
  with_server(() => {
    graze_by_nuur(at_nuur(names[..5]), go(names[..3], ["47 106", "47 106"]))
    expect ask("REPORT").contains("\nStray: Zeerd, Kheer, ")
    tell("KEEP camp c1 c2 c3")
    expect ask("REPORT") == "5 of 5 horses heard, 0 to fetch."
  })
}

test "a kept horse can stray within its pasture" {
  with_server(() => {
    graze_by_nuur(at_nuur(names[..5]), go(["Bor"], ["47.03 106.1", "47.03 106.1"]))
    tell("KEEP Nuur c1 c2 c3 c4 c5")
    expect ask("REPORT")
      .ends_with("\nStray: Bor, 3 km north of band 1, at 47.0300,106.1000, 1 h ago.")
  })
}

test "a kept horse doesn't count for the side that free ones have left" {
  has_alag = each(true, false)
  with_server(() => {
    grazers = at_nuur(names[..5]) + if has_alag { at_nuur(["Alag"]) } else { [] }
    graze_by_nuur(grazers, go(names[3..5], ["46.96 106.1", "46.96 106.1"]))
    tell("KEEP camp c1")
    lines = report_lines()
    expect lines[0].ends_with(if has_alag { ", 3 to fetch." } else { ", 1 to fetch." })
    expect lines[1].starts_with("Begin with Bor, ")
    expect lines[2] == "Loose: Bor, 8 km east of camp, at 47.0000,106.1000, 1 h ago."
    stray = "Stray: Zeerd, Kheer, 4 km south of band 1, at 46.9600,106.1000, 1 h ago."
    expect lines[3..].join("\n") == if has_alag { stray } else { "" }
  })
}

test "a horse that stays on its pasture hasn't strayed from companions that are loose" {
  with_server(() => {
    graze_by_nuur(at_nuur(names[..5]), go(names[..4], ["47.1 106.1", "47.1 106.1"]))
    tell("KEEP Nuur c1 c2 c3 c4 c5")
    lines = report_lines()
    expect lines[0] == "5 of 5 horses heard, 4 to fetch."
    expect lines[2..].join("\n") == """
      Loose: Bor, Khar, Saaral, Zeerd, 11 km north of Nuur, at 47.1000,106.1000, 1 h ago.
      Alone: Kheer, at 47.0000,106.1000, 1 h ago.
      """
  })
}

test "a band that was moved on purpose needs no fetching, unless it's kept somewhere else" {
  with_server(() => {
    graze_by_nuur(at_nuur(names[..5]), go(names[..5], ["47.3 106.1", "47.3 106.1"]))
    expect ask("REPORT").contains("\nStaying out: band 1 (Bor, Khar, Saaral, Zeerd, Kheer), ")
    tell("PASTURE Uul 47.30 106.10 5")
    tell("KEEP Uul c1 c2 c3 c4 c5")
    expect ask("REPORT") == "5 of 5 horses heard, 0 to fetch."

    tell("KEEP Nuur c1 c2 c3 c4 c5")
    lines = report_lines()
    expect lines[0] == "5 of 5 horses heard, 5 to fetch." and lines[2..] == [all_five_loose]
  })
}

test "a band's line names only its free horses, and loose ones come after it" {
  with_server(() => {
    graze_by_nuur(at_nuur(names[..5]), go(names[..5], ["47.3 106.1", "47.3 106.1"]))
    for change in ["PASTURE Uul 47.3 106.1 5", "KEEP Uul c1", "KEEP Nuur c5", "KEEP camp c3"] {
      tell(change)
    }

    expect ask("REPORT") == """
      5 of 5 horses heard, 4 to fetch.
      Begin with Saaral, 34 km north of camp, at 47.3000,106.1000, 1 h ago. Search 4 km around.
      Staying out: band 1 (Khar, Zeerd), 33 km from its usual ground, at 47.3000,106.1000, 1 h ago.
      Loose: Saaral, 34 km north of camp, at 47.3000,106.1000, 1 h ago.
      Loose: Kheer, 33 km north of Nuur, at 47.3000,106.1000, 1 h ago.
      """
  })
}
