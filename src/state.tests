import ./steppe { fix, now }

test "the herd has room for 1,000 horses" {
  var herd = State {}
  for i in 0..1_000 { herd.add_horse("c{i}", "horse {i}") }

  expect herd.add_horse("extra", "Extra") fails :herd_full
}

test "the history keeps the latest 100 events" {
  var herd = State {}
  for collar in ["a", "b", "c", "d"] { herd.add_horse(collar, collar) }

  for round in 0..120 {
    moment = now + 6h * round
    for index, collar in ["a", "b", "c", "d"] {
      east = if index >= 2 and round % 2 == 1 { 8.0 } else { 0.0 }
      herd.add_fix(collar, fix(-6 * round, east), moment)
    }

    herd.follow_bands(moment)
  }

  turns = herd.history().map(event => event.turn)
  expect turns.size == 100 and turns[98..] == [:joined(60, 1), :split(61, 1)]
}
