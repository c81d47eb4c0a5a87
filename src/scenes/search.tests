// The line of REPORT that says where to begin.
import server/scenarios
import ../main { with_server }
import ./clients { ask, report_lines }
import ./herd { at_nuur, go, graze_by_nuur, names }

with scenarios

test "a stray that's standing still isn't said to have come from its wild position" {
  places = List.filled<Str>(7, "47.2 106.1") + ["47.5 106.1", "47.2 106.1"]
  with_server(() => {
    graze_by_nuur(at_nuur(names[..5]), go(["Bor"], places))
    expect report_lines()[1]
      == "Begin with Bor, 23 km north of camp, at 47.2000,106.1000, 1 h ago. Search 4 km around."
  })
}

test "a stray that's walking on is said to have come from its position before" {
  with_server(() => {
    graze_by_nuur(at_nuur(names[..5]), go(["Bor"], ["47.1 106.1", "47.15 106.1", "47.2 106.1"]))
    expect report_lines()[1].contains(" Had come 6 km north in 6 h. ")
  })
}

test "a stray that's beside the camp is said to be under 1 km from it" {
  with_server(() => {
    graze_by_nuur(at_nuur(names[..5]), go(["Bor"], ["47.005 106", "47.005 106"]))
    expect ask("REPORT") == """
      5 of 5 horses heard, 1 to fetch.
      Begin with Bor, under 1 km north of camp, at 47.0050,106.0000, 1 h ago. Search 4 km around.
      Stray: Bor, 8 km west of band 1, at 47.0050,106.0000, 1 h ago.
      """
  })
}

test "the circle to search is no wider for a band that's traveling" {
  with_server(() => {
    graze_by_nuur(at_nuur(names[..5]), go(names[..5], ["47.2 106.1", "47.4 106.1"]))
    expect report_lines()[1]
      == "Begin with Bor and 4 more, 45 km north of camp, at 47.4000,106.1000, 1 h ago. "
        + "Had come 22 km north in 6 h. Search 4 km around."
  })
}
