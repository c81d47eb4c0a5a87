import ./steppe { fix, passing }

test "it takes two fixes to part, and one to be together again" {
  band = passing([0.0, 0.0, 0.0, 0.0], lag: each(0, -1, -3, -5))
  expect not have_parted(passing([0.0, 0.0, 0.0, 9.0]), band)
  expect have_parted(passing([0.0, 0.0, 9.0, 9.0]), band)
  expect not have_parted(passing([9.0, 9.0, 9.0, 0.0]), band)
}

test "two fixes don't part a horse from a companion's one wild fix" {
  expect not have_parted([fix(4, 0.0), fix(2, 0.0)], [fix(9, 0.0), fix(3, 50.0)])
}

test "a horse that has sent one fix or none hasn't parted" {
  band = passing([0.0, 0.0, 0.0])
  expect not have_parted([fix(3, 50.0)], band) and not have_parted([], band)
}

type Spot = Int where 0 <= it <= 2

// A horse may report every three hours. `offset` keeps two horses' fixes from being equal.
fn track_of(spots: [Spot?], offset: F64) -> List<Fix> {
  var fixes = List<Fix>()
  for index, spot in spots {
    if spot is some(number) { fixes.push(fix(-3 * index, 6.0 * F64(number), offset)) }
  }

  fixes
}

// The plain version really takes the fix out of its track.
fn look_apart(a: [Fix], b: [Fix]) -> Bool {
  evidence(a, b, none) is not none or evidence(b, a, none) is not none
}

test "horses have parted exactly if they look apart with any one fix taken out" (
  days: List<(Spot?, Spot?)>,
) {
  a = track_of(days.map(pair => pair.0), 0.0)
  b = track_of(days.map(pair => pair.1), 0.1)
  survives =
    (a + b).all(wild => look_apart(a.filter(one => one != wild), b.filter(one => one != wild)))
  expect have_parted(a, b) == (look_apart(a, b) and survives)
}

test "a horse that travels may have gone at twice its average pace" {
  traveler = [fix(6, 0.0), fix(0, 12.0)]
  expect not look_apart([fix(5, 7.9)], traveler)
  expect look_apart([fix(5, 8.1)], traveler)
}
