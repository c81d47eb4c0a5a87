import ./steppe { fix, now }

test "the herd has room for 1,000 horses" {
  var herd = State {}
  for i in 0..1_000 { herd.add_horse("c{i}", "horse {i}", now) }

  expect herd.add_horse("extra", "Extra", now) fails :herd_full
}

test "the history keeps the latest 100 events" {
  var herd = State {}
  for collar in ["a", "b", "c", "d"] { herd.add_horse(collar, collar, now) }

  for round in 0..120 {
    moment = now + 6h * round
    for index, collar in ["a", "b", "c", "d"] {
      east = if index >= 2 and round % 2 == 1 { 8.0 } else { 0.0 }
      herd.add_fix(collar, fix(-6 * round, east), moment)
    }

    herd.follow_bands(moment)
  }

  turns = herd.history().map(event => event.turn)
  expect turns.size == 100 and turns[98..] == [:joined(60, 1), :split(61, 1)]
}

test "a moved collar takes positions from the moment of its move" {
  var herd = State {}
  herd.add_horse("c", "Kheer", now - 9h)
  herd.remove_horse("c")
  herd.add_horse("c", "Alag", now)
  herd.add_horse("c", "Alag", now + 1h)
  expect herd.add_fix("c", Fix { ..fix(0, 0.0), at: now - 1s }, now + 1h) fails :too_old
  herd.add_fix("c", fix(0, 0.0), now + 1h)
}

test "the last 1,000 collars that were removed are remembered, however often one comes back" {
  var herd = State {}
  for collar in List.filled_by(1_000, i => "c{i}") + List.filled(5, "c0") + ["last"] {
    herd.add_horse(collar, "Kheer", now)
    herd.remove_horse(collar)
  }

  for collar in ["c0", "c1", "c2", "last"] { herd.add_horse(collar, collar, now) }
  for collar in ["c0", "c2", "last"] {
    expect herd.add_fix(collar, fix(1, 0.0), now) fails :too_old
  }

  herd.add_fix("c1", fix(1, 0.0), now)
}

fn circle(name: Name) -> Pasture { Pasture { name, middle: steppe.place(0.0), radius: 5 } }

test "there's room for 100 pastures beside the camp, and they can still be replaced" {
  var herd = State { camp: steppe.place(0.0) }
  for i in 0..100 { herd.set_pasture(circle("p{i}")) }

  expect herd.set_pasture(circle("Extra")) fails :pastures_full
  expect herd.set_pasture(circle("camp")) fails :name_in_use
  herd.set_pasture(circle("P7"))
  herd.drop_pasture("p8")
  herd.set_pasture(circle("Extra"))
  expect herd.list_pastures().size == 101
}

test "a collar can be replaced in a full herd, with every horse kept" {
  var herd = State { camp: steppe.place(0.0) }
  for i in 1..=1_000 {
    herd.add_horse("d{i}", "horse {i}", now)
    herd.keep("camp", ["d{i}"])
  }

  expect herd.add_horse("c9", "Alag", now) fails :herd_full
  herd.replace_collar("d7", "c9", now)
  kept = herd.list_pastures()[0].1
  expect kept.size == 1_000 and kept[0] == "horse 7"
}

test "a replaced collar is among the last 1,000 removed, and a spare that's put on no longer is" {
  var herd = State {}
  for i in 0..1_000 {
    herd.add_horse("c{i}", "Kheer", now)
    herd.remove_horse("c{i}")
  }

  herd.add_horse("worn", "Bor", now)
  herd.replace_collar("worn", "c500", now)
  herd.replace_collar("c500", "new", now)
  for collar in ["c0", "c1", "c500", "worn"] { herd.add_horse(collar, collar, now) }
  for collar in ["c1", "c500", "worn"] {
    expect herd.add_fix(collar, fix(1, 0.0), now) fails :too_old
  }

  herd.add_fix("c0", fix(1, 0.0), now)
}
