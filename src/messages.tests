import ./horse { Horse }
import ./steppe { all_free, census_of_named, fix, named, now, walk }

test "ages are rounded down" {
  ages = [-4m, 59s, 1m, 59m, 1h, 71h, 72h].map(age => how_long_ago(now - age, now))
  expect ages.join("; ")
    == "just now; just now; 1 min ago; 59 min ago; 1 h ago; 71 h ago; 3 days ago"
}

test "the list of bands has every horse" {
  census = census_of_named([
    named("Bor", [fix(2, 0.0)]),
    named("Khar", [fix(24, 40.0)]),
    named("Saaral", [fix(1, 0.5)]),
    named("Sharga", [fix(50, 9.0), fix(25, 0.0)]),
    named("Zeerd", []),
  ])

  expect bands(census) == """
    Band 1: Bor, Saaral, at 47.0000,106.0066, 1 h ago.
    Alone: Khar, at 47.0000,106.5275, 24 h ago.
    Unheard: Sharga, last at 47.0000,106.0000, 25 h ago.
    Unheard: Zeerd, no position yet.
    """
}

test "an impossible position doesn't take a horse out of its band" {
  grazing = [fix(12, 0.0), fix(6, 0.0)]
  census = census_of_named([named("Bor", grazing), named("Khar", grazing + [fix(0, 900.0)])])
  expect bands(census) == "Band 1: Bor, Khar, at 47.0000,106.0000, 6 h ago."
}

test "a band isn't placed by its freshest fix if the others disagree" {
  grazing = [fix(6, 0.0)]
  horses = [named("Bor", grazing), named("Khar", grazing + [fix(0, 20.0)]), named("Sul", grazing)]
  expect bands(census_of_named(horses)) == "Band 1: Bor, Khar, Sul, at 47.0000,106.0000, 6 h ago."
}

test "a collar whose last position was impossible is shown with the one before it too" {
  census = census_of_named([named("Bor", [fix(42, 0.0), fix(36, 0.0), fix(30, 0.0, 1111.95)])])
  expect bands(census)
    == "Unheard: Bor, last at 57.0000,106.0000, 30 h ago. That looks wrong. "
      + "Before it, at 47.0000,106.0000, 36 h ago."
}

// Grazes at `home` for ten days, and then goes to each of `easts`. Its last fix is two hours old.
fn grazer(name: Str, home: F64, easts: [F64]) -> Horse {
  named(name, walk(10, easts, home, lag: 2))
}

fn report_text(horses: [Horse], camp: Place? = none) -> Text {
  short_report(census_of_named(horses), camp, all_free)
}

test "the report names what needs attention, and where to begin" {
  horses = [
    grazer("Alag", 0.0, [0.0, 0.0]),
    grazer("Bor", 0.0, [-7.0, -9.0]),
    grazer("Khaliun", 0.0, [0.0, 0.0]),
    grazer("Khar", 20.0, [28.0, 32.0]),
    grazer("Khul", 20.0, [28.0, 32.0]),
    grazer("Saaral", 10.0, [10.0, 10.0]),
    named("Zeerd", [fix(31, 0.0)]),
  ]

  expect report_text(horses, camp: steppe.place(8.0, -32.0)) == """
    6 of 7 horses heard, 3 to fetch.
    Begin with Khar and 1 more, 40 km northeast of camp, at 47.0000,106.4220, 2 h ago. Had come 4 km east in 6 h. Search 5 km around.
    Heading out: band 2 (Khar, Khul), 12 km from its usual ground, at 47.0000,106.4220, 2 h ago.
    Stray: Bor, 9 km west of band 1, at 47.0000,105.8813, 2 h ago.
    Alone: Saaral, at 47.0000,106.1319, 2 h ago.
    Unheard: Zeerd, last at 47.0000,106.0000, 31 h ago.
    """
}

test "a band that's out of its range is said to be staying out or coming back" {
  (before, label, to_fetch) = each((12.0, "Staying out", 2), (20.0, "Coming back", 0))
  horses = ["Bor", "Khar"].map(name => grazer(name, 0.0, [before, 12.0]))
  lines = report_text(horses[..]).lines().map(line => copy line)
  expect lines.first() == "2 of 2 horses heard, {to_fetch} to fetch."
  expect lines.last()
    == "{label}: band 1 (Bor, Khar), 12 km from its usual ground, at 47.0000,106.1582, 2 h ago."
}

test "when a pair parts, each is placed by the other" {
  horses = [grazer("Bor", 0.0, [0.0, 0.0]), grazer("Khar", 0.0, [4.0, 4.0])]
  expect report_text(horses) == """
    2 of 2 horses heard, 2 to fetch.
    Begin with Bor, at 47.0000,106.0000, 2 h ago. Search 5 km around.
    Stray: Bor, 4 km west of Khar, at 47.0000,106.0000, 2 h ago.
    Stray: Khar, 4 km east of Bor, at 47.0000,106.0527, 2 h ago.
    """
}

test "a quiet day takes one line" {
  horses = [grazer("Bor", 0.0, []), grazer("Khar", 0.0, [])]
  expect report_text(horses) == "2 of 2 horses heard, 0 to fetch."
}

test "a new server says that it can't know of strays yet" {
  expect report_text([named("Bor", [fix(30, 0.0)])]) == """
    0 of 1 horse heard, 0 to fetch.
    Begin with Bor, at 47.0000,106.0000, 30 h ago.
    Unheard: Bor, last at 47.0000,106.0000, 30 h ago.
    Still learning which horses stay together.
    """
}

type Slot = Int where 0 <= it <= 16
type Spot = nearby(Slot) | anywhere(Place)

// Slots are 12 hours apart.
fn wanderer(name: Str, visits: [(Slot, Spot)]) -> Horse {
  var fixes = List<Fix>()
  for slot, spot in Map.of_pairs(visits) {
    place = match spot {
      :nearby(east) => steppe.place(F64(east))
      :anywhere(place) => place
    }

    fixes.push(Fix { at: now - 12h * slot, place })
  }

  named(name, fixes)
}

test "whatever the collars send, each horse is listed once, and no silent one goes unreported" (
  herd: List<List<(Slot, Spot)>>,
) {
  census = census_of_named(List.filled_by(herd.size, i => wanderer("<{i}>", herd[i])))
  listing = bands(census)
  message = short_report(census, steppe.place(0.0), all_free)
  for i, horse in census.horses {
    expect listing.count("<{i}>") == 1
    is_silent = horse.track.possible().all(fix => now - fix.at > 24h)
    expect listing.contains("Unheard: <{i}>") == is_silent
    expect message.contains("Unheard: <{i}>") == is_silent
    expect not (is_silent and message.lines().any(line => {
      line.starts_with("Stray: <{i}>") or (line.starts_with("Stray") and line.contains(", <{i}>"))
    }))
  }
}

test "the family isn't sent to a wild position of one of two strays" {
  band = ["Alag", "Khaliun", "Saaral"].map(name => grazer(name, 0.0, [0.0, 0.0, 0.0]))
  pair: List<Horse> = [grazer("Bor", 0.0, [4.0, 4.0, 80.0]), grazer("Khar", 0.0, [4.0, 4.0, 4.0])]
  expect report_text(band + pair) == """
    5 of 5 horses heard, 2 to fetch.
    Begin with Khar and 1 more, at 47.0000,106.0527, 2 h ago. Search 5 km around.
    Stray: Bor, Khar, 4 km east of band 1, at 47.0000,106.0527, 2 h ago.
    """
}

test "a pair that's traveling is placed by its fresher position" {
  pair = [("Bor", 3), ("Khar", 0)].map(
    ((name, lag)) => named(name, [lag + 12, lag + 6, lag].map(ago => fix(ago, -3.0 * F64(ago))))
  )

  expect bands(census_of_named(pair)) == "Band 1: Bor, Khar, at 47.0000,106.0000, just now."
}

test "lone horses that are out follow the bands, and a stray isn't named twice" {
  horses = [
    grazer("Alag", 100.0, [120.0, 112.0]),
    grazer("Bor", 50.0, [58.0, 62.0]),
    grazer("Khar", 0.0, [12.0, 12.0]),
    grazer("Khul", 0.0, [12.0, 12.0]),
    grazer("Saaral", 0.0, [-20.0, -20.0]),
  ]

  expect report_text(horses) == """
    5 of 5 horses heard, 4 to fetch.
    Begin with Bor, at 47.0000,106.8176, 2 h ago. Had come 4 km east in 6 h. Search 5 km around.
    Staying out: band 1 (Khar, Khul), 12 km from its usual ground, at 47.0000,106.1582, 2 h ago.
    Coming back: Alag, 12 km from its usual ground, at 47.0000,107.4769, 2 h ago.
    Heading out: Bor, 12 km from its usual ground, at 47.0000,106.8176, 2 h ago.
    Stray: Saaral, 32 km west of band 1, at 47.0000,105.7363, 2 h ago.
    """
}

type BandSize = Int where 2 <= it <= 5
type KmPerRound = Int where 0 <= it <= 10
type WildKm = Int where 25 <= it <= 100

test "a stray's course and its way from its band are the true ones, whichever position is wild" (
  size: BandSize,
  pace: KmPerRound,
  error: WildKm,
) {
  // The band stays put. The stray walks east at a steady pace, and is now 50 km from it.
  easts = List.filled_by(4, i => F64(50 - pace * (3 - i)))
  truth = List.filled(size, grazer("Khar", 0.0, [0.0, 0.0, 0.0, 0.0])) + [grazer("Bor", 0.0, easts)]
  for spoiled, horse in truth {
    // The stray itself is shown at its latest position, even if that may be wild.
    for ago in Int(spoiled == size)..4 {
      var horses = copy truth, fixes = copy horse.track.fixes
      edit wild = fixes[fixes.size - 1 - ago]
      wild.place = steppe.place(0.0, F64(error))
      horses[spoiled] = named(horse.name, fixes)

      message = report_text(horses)
      expect message.contains("\nStray: Bor, 50 km east of band 1, ")
      if pace == 0 or (spoiled == size and ago == 1) {
        expect not message.contains("Had come")
      } else if pace > 1 {
        expect message.contains(" Had come {pace} km east in 6 h. ")
      }
    }
  }
}

test "a course isn't given from a position that's further from each neighbor than they're apart" {
  expect came_from([fix(12, 0.0), fix(6, 9.0), fix(0, 4.0)]) is none
  expect came_from([fix(12, 0.0), fix(6, 9.0), fix(0, 5.0)]) == fix(6, 9.0)
  expect came_from([fix(12, 5.0), fix(6, 9.0), fix(0, 0.0)]) == fix(6, 9.0)
  expect came_from([fix(12, 0.0), fix(6, 8.0), fix(0, 4.0)]) == fix(6, 8.0)
  expect came_from([fix(6, 9.0), fix(0, 0.0)]) == fix(6, 9.0)
}
