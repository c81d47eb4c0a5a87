// BANDS and HISTORY, and when a horse is unheard.
import tasks
import server/scenarios
import ../main { with_server }
import ./clients { ask, crash_and_restart, report_fix, tell }
import ./herd { add_herd, graze_near_camp, kheer_breaks, line_of_five, names, report_herd }

with scenarios

test "horses that graze in a long line are one band" {
  with_server(() => {
    graze_near_camp(line_of_five)
    expect ask("REPORT") == "5 of 5 horses heard, 0 to fetch."
    expect ask("BANDS") == "Band 1: Bor, Khar, Saaral, Zeerd, Kheer, at 47.0060,106.0000, 1 h ago."
  })
}

test "a split and a reunion are followed while nobody asks, and across a restart" {
  with_server(() => {
    add_herd()
    expect ask("HISTORY") == "No bands have formed."
    for east in [0.0, 8.0, 0.0] {
      report_herd([east, east, 0.0, 0.0, 0.0])
      scenarios.wait(11m, jumps: 2)
      crash_and_restart(down_for: 6h)
    }

    expect ask("HISTORY") == """
      Band 1 formed 18 h ago, beginning with Bor, Khar, Saaral, Zeerd, Kheer.
      Band 2 split from band 1 12 h ago, beginning with Bor, Khar.
      Band 2 joined band 1 6 h ago.
      """
  })
}

test "phones that ask at once get the same bands, and each event is recorded once" {
  with_server(() => {
    add_herd()
    report_herd([0.0, 0.0, 8.0, 8.0, 8.0])
    replies = simulate(only: [], () => tasks.map_index(2, i => ask("BANDS", "phone-{i}")))
    expect replies[0] == replies[1] and ask("HISTORY").lines().size == 2
  })
}

test "the family still gets an answer when the disk is full" {
  with_server(() => {
    add_herd()
    report_herd([0.0, 0.0, 0.0, 0.0, 0.0])
    scenarios.set_disk_fault(:full)
    expect ask("ADD c6 Ulaan") == "ERR try_again"
    expect ask("BANDS") == "Band 1: {names[..5].join(", ")}, at 47.0000,106.0000, just now."
  })
}

test "a horse is listed alone until its collar falls silent, and then as unheard" {
  with_server(() => {
    tell("ADD c1 Bor")
    report_fix("c1", 0.0, age: 3h)
    expect ask("BANDS") == "Alone: Bor, at 47.0000,106.0000, 3 h ago."
    scenarios.move_clock(22h)
    expect ask("BANDS") == "Unheard: Bor, last at 47.0000,106.0000, 25 h ago."
  })
}

test "a collar that has sent only impossible positions for over a day is unheard" {
  with_server(() => {
    graze_near_camp(line_of_five, kheer_breaks)
    unheard = "Unheard: Kheer, last at 20.0000,10.0000, 1 h ago. That looks wrong. "
      + "Before it, at 47.0140,106.0000, 31 h ago."
    expect ask("REPORT") == """
      4 of 5 horses heard, 0 to fetch.
      Begin with Kheer, 4 km east of camp, at 47.0140,106.0000, 31 h ago.
      {unheard}
      """

    expect ask("BANDS") == """
      Band 1: Bor, Khar, Saaral, Zeerd, at 47.0060,106.0000, 1 h ago.
      {unheard}
      """
  })
}

test "a collar is still heard while it has a possible position from the last day" {
  with_server(() => {
    graze_near_camp(line_of_five, kheer_breaks.last_items(3))
    expect ask("REPORT") == "5 of 5 horses heard, 0 to fetch."
  })
}
