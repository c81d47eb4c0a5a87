// REPLACE, which puts a spare collar on a horse.
import tasks
import server/scenarios
import ../main { with_server }
import ./clients {
  ask, crash_and_restart, report_fix, report_lines, seconds_ago, send_datagram, send_fresh, signed,
  tell,
}
import ./herd {
  Grazer, at_nuur, go, graze_by_nuur, graze_near_camp, kheer_breaks, line_of_five, names,
}

with scenarios

test "an unheard horse stays unheard until its spare collar reports" {
  with_server(() => {
    var grazers = at_nuur(names[..5])
    grazers[0].last = 31
    graze_by_nuur(grazers)
    report = ask("REPORT")
    expect report.ends_with("\nUnheard: Bor, last at 47.0000,106.1000, 31 h ago.")

    tell("REPLACE c1 c9")
    expect ask("REPORT") == report
    expect send_fresh("c9") == "OK"
    expect ask("REPORT") == "5 of 5 horses heard, 0 to fetch."
  })
}

test "a horse is a stray at its second position away, though another collar sent the first" {
  with_server(() => {
    graze_by_nuur(at_nuur(names[..5]), go(["Bor"], ["47 106"]))
    tell("REPLACE c1 c9")
    expect ask("REPORT").starts_with("5 of 5 horses heard, 0 to fetch.\n")

    expect send_fresh("c9", "47 106") == "OK"
    for collar in ["c2", "c3", "c4", "c5"] { expect send_fresh(collar) == "OK" }
    report = ask("REPORT")
    expect report.starts_with("5 of 5 horses heard, 1 to fetch.\n")
    expect report.ends_with("\nStray: Bor, 8 km west of band 1, at 47.0000,106.0000, just now.")
  })
}

test "a horse with a spare collar stays on its pasture, and goes by that collar" {
  with_server(() => {
    graze_by_nuur(at_nuur(names[..5]), go(["Bor"], ["47.1 106.1"]))
    tell("KEEP Nuur c1 c2")
    tell("REPLACE c1 c9")
    expect ask("PASTURES").ends_with("\nNuur, 5 km around 47.0000,106.1000: Khar, Bor.")

    expect send_fresh("c9", "47.1 106.1") == "OK"
    expect report_lines().has("Loose: Bor, 11 km north of Nuur, at 47.1000,106.1000, just now.")
    expect ask("FREE c1") == "ERR unknown_collar" and ask("FREE c9") == "OK"
  })
}

test "a replaced collar adds no history, stays off through a crash, and can be used again" {
  with_server(() => {
    graze_by_nuur(at_nuur(names[..5]))
    history = ask("HISTORY")
    tell("REPLACE c1 c9")

    crash_and_restart()
    expect ask("BANDS") == "Band 1: Khar, Saaral, Zeerd, Kheer, Bor, at 47.0000,106.1000, 1 h ago."
    expect ask("HISTORY") == history
    expect send_fresh("c1") == "ERR unknown_collar" and ask("REPLACE c1 c9") == "ERR unknown_collar"
    expect ask("ADD c1 Bor") == "ERR name_in_use" and ask("ADD c1 Alag") == "OK"
  })
}

test "a replaced collar doesn't change which half of a split the silent horses are put with" {
  with_server(() => {
    silent = at_nuur(["Kheer", "Alag"]).map(one => Grazer { ..one, last: 7 })
    split = go(["Bor", "Zeerd"], ["47.02 106.1"]) + go(["Khar", "Saaral"], ["46.98 106.1"])
    graze_by_nuur(at_nuur(names[..4]) + silent, split)
    history = ask("HISTORY")
    north = "at 47.0200,106.1000, 1 h ago."
    south = "Band 2: Khar, Saaral, at 46.9800,106.1000, 1 h ago."
    expect ask("BANDS") == "Band 1: Bor, Zeerd, Kheer, Alag, {north}\n{south}"

    for change in ["REPLACE c1 c8", "REPLACE c8 c9"] {
      tell(change)
      crash_and_restart()
      expect ask("HISTORY") == history
      expect ask("BANDS") == "Band 1: Zeerd, Kheer, Alag, Bor, {north}\n{south}"
    }
  })
}

test "lone horses that are out go by the collars that they wear now" {
  khar = go(["Khar"], List.filled<Str>(9, "47.36 106.116"))
  with_server(() => {
    graze_by_nuur(at_nuur(names[..2]), khar + go(["Bor"], List.filled<Str>(9, "47.36 106.1")))
    tell("REPLACE c1 c9")
    expect ask("REPORT") == """
      2 of 2 horses heard, 2 to fetch.
      Begin with Khar, 41 km north of camp, at 47.3600,106.1160, 1 h ago. Search 4 km around.
      Staying out: Khar, 40 km from its usual ground, at 47.3600,106.1160, 1 h ago.
      Staying out: Bor, 40 km from its usual ground, at 47.3600,106.1000, 1 h ago.
      """
  })
}

test "a REPLACE that's refused changes nothing" {
  with_server(() => {
    graze_by_nuur(at_nuur(names[..5]))
    for collars in ["c7 c9", "c7 c2", "c7 c7"] {
      expect ask("REPLACE {collars}") == "ERR unknown_collar"
    }

    for collars in ["c1 c2", "c1 c1"] { expect ask("REPLACE {collars}") == "ERR collar_in_use" }
    for collars in ["c1", "c1 c8 c9", "c1 c.9", "c.1 c9", "c1 {"9".repeat(33)}"] {
      expect ask("REPLACE {collars}") == "ERR bad_request"
    }

    expect ask("BANDS") == "Band 1: Bor, Khar, Saaral, Zeerd, Kheer, at 47.0000,106.1000, 1 h ago."
  })
}

test "a spare collar's position is too soon within 30 minutes of the old collar's" {
  with_server(() => {
    graze_by_nuur(at_nuur(names[..5]))
    report_fix("c1", 7.6, age: 10m)
    tell("REPLACE c1 c9")
    expect send_fresh("c9") == "ERR too_soon"
    scenarios.move_clock(20m)
    expect send_fresh("c9") == "OK"
  })
}

test "a spare collar brings no positions with it, and the old one takes none away" {
  spare = each("c5", "c9")
  with_server(() => {
    graze_by_nuur(at_nuur(names[..5]))
    at = seconds_ago(4h)
    for change in ["REMOVE c5", "REPLACE c1 {spare}", "ADD c1 Alag"] { tell(change) }
    for collar in [spare, "c1"] {
      expect send_datagram(signed("FIX {collar} {at} 47 106.1")) == "ERR too_old {collar} {at}"
    }
  })
}

test "after a collar that sent impossible positions, a spare is believed from its second" {
  with_server(() => {
    graze_near_camp(line_of_five, kheer_breaks)
    tell("REPLACE c5 c9")
    for heard in [4, 5] {
      expect send_fresh("c9", "47.0140 106") == "OK"
      expect ask("REPORT").starts_with("{heard} of 5 horses heard, 0 to fetch.")
      scenarios.move_clock(1h)
    }
  })
}

test "whatever fails, a horse wears just one of the two collars, and the spare if that got OK" {
  with_server(() => {
    for change in ["ADD c1 Bor", "CAMP 47 106", "KEEP camp c1"] { tell(change) }
    report_fix("c1", 0.0, age: 3h)
    reply = simulate(() => ask("REPLACE c1 c9"))
    crash_and_restart()

    expect ask("BANDS", "later") == "Alone: Bor, at 47.0000,106.0000, 3 h ago."
    expect ask("PASTURES", "later") == "camp, 2 km around 47.0000,106.0000: Bor."
    worn = ["c1", "c9"].filter(collar => ask("FREE {collar}", "later") == "OK")
    expect worn == ["c9"] or (worn == ["c1"] and reply != "OK")
  })
}

test "when two phones give out one spare at once, only one succeeds" {
  with_server(() => {
    for change in ["ADD c0 Bor", "ADD c1 Khar"] { tell(change) }
    replies = simulate(only: [], () => tasks.map_index(2, i => ask("REPLACE c{i} a", "phone-{i}")))
    expect replies.sorted() == ["ERR collar_in_use", "OK"]
    listed = if replies[0] == "OK" { ["Bor", "Khar"] } else { ["Khar", "Bor"] }
    expect ask("BANDS") == listed.map(name => "Unheard: {name}, no position yet.").join("\n")
  })
}

test "a position that arrives while its collar is being replaced is kept just if it got OK" {
  with_server(() => {
    tell("ADD c1 Bor")
    at = seconds_ago(1h)
    replies = simulate(only: [], () => tasks.map_index(3, i => match i {
      0 => send_datagram(signed("FIX c1 {at} 47 106"))
      1 => ask("REPLACE c1 c9")
      else => ask("REPORT", "tablet")
    }))

    crash_and_restart()
    expect replies[1] == "OK" and replies[2].contains(" of 1 horse heard, 0 to fetch.")
    expect (replies[0], ask("BANDS")) == ("OK c1 {at}", "Alone: Bor, at 47.0000,106.0000, 1 h ago.")
      or (replies[0], ask("BANDS"))
        == ("ERR unknown_collar c1 {at}", "Unheard: Bor, no position yet.")
  })
}
