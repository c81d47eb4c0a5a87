import ./steppe { fix, named, now }

test "ages are rounded down" {
  ages = [-4m, 59s, 1m, 59m, 1h, 71h, 72h].map(age => how_long_ago(now - age, now))
  expect ages.join("; ")
    == "just now; just now; 1 min ago; 59 min ago; 1 h ago; 71 h ago; 3 days ago"
}

test "the list of bands has every horse" {
  census = Census(
    [
      named("Bor", [fix(2, 0.0)]),
      named("Khar", [fix(24, 40.0)]),
      named("Saaral", [fix(1, 0.5)]),
      named("Sharga", [fix(50, 9.0), fix(25, 0.0)]),
      named("Zeerd", []),
    ],
    1,
    now,
  )

  expect bands(census) == """
    Band 1: Bor, Saaral, at 47.0000,106.0066, 1 h ago.
    Alone: Khar, at 47.0000,106.5275, 24 h ago.
    Unheard: Sharga, last at 47.0000,106.0000, 25 h ago.
    Unheard: Zeerd, no position yet.
    """
}

test "an impossible position doesn't take a horse out of its band" {
  grazing = [fix(12, 0.0), fix(6, 0.0)]
  census = Census([named("Bor", grazing), named("Khar", grazing + [fix(0, 900.0)])], 1, now)
  expect bands(census) == "Band 1: Bor, Khar, at 47.0000,106.0000, 6 h ago."
}

test "a band isn't placed by its freshest fix if the others disagree" {
  grazing = [fix(6, 0.0)]
  horses = [named("Bor", grazing), named("Khar", grazing + [fix(0, 20.0)]), named("Sul", grazing)]
  expect bands(Census(horses, 1, now)) == "Band 1: Bor, Khar, Sul, at 47.0000,106.0000, 6 h ago."
}

test "a collar whose last position was impossible is shown with the one before it too" {
  census = Census([named("Bor", [fix(42, 0.0), fix(36, 0.0), fix(30, 0.0, 1111.95)])], 1, now)
  expect bands(census)
    == "Unheard: Bor, last at 57.0000,106.0000, 30 h ago. That looks wrong. "
      + "Before it, at 47.0000,106.0000, 36 h ago."
}
