import ./steppe { fix, learn_from, passing }

// One letter a day, ending yesterday. A digit is a spot, 10 km from the next, and - is silence.
// Each fix is at the start of its day, so it's the one that the day's roll call sees.
fn days_at(spots: Str) -> List<Fix> {
  var fixes = List<Fix>()
  for index, spot in spots.bytes {
    if spot.to_digit(10) is some(digit) {
      fixes.push(fix(12 + 24 * (spots.size - index), 10.0 * F64(digit)))
    }
  }

  fixes
}

fn learned(horses: [Str]) -> List<List<Size>> { learn_from(horses.map(days_at)).companions }

test "it takes three days together to become companions" {
  expect learned(["11", "11"]) == [[], []]
  expect learned(["121", "121", "555"]) == [[1], [0], []]
}

test "bands that meet now and then aren't companions" {
  expect learned(["111111", "111111", "212121", "212121"]) == [[1], [0], [3], [2]]
}

test "the ends of a line are companions, though the horse between them reports at other hours" {
  tracks = [(0, 0.0), (3, 0.8), (0, 1.6)].map(((lag, east)) => passing(List.filled(20, east), lag))
  expect learn_from(tracks).companions == [[1, 2], [0, 2], [0, 1]]
}

test "bands 2 km apart aren't companions, though their collars report at several hours" {
  tracks = [(0, 0.0), (3, 0.0), (0, 2.0), (3, 2.0)].map(
    ((lag, east)) => passing(List.filled(20, east), lag)
  )
  expect learn_from(tracks).companions == [[1], [0], [3], [2]]
}

test "silent days count neither way" {
  expect learned(["1-----11", "11111111"]) == [[1], [0]]
  expect learned(["1------1", "11111111"]) == [[], []]
}

test "a horse that is alone keeps its companions" {
  expect learned(["1115555555", "1111111111", "1111111111"]) == [[1, 2], [2], [1]]
}

test "a horse that settles in another band gets new companions" {
  expect learned(["1115555", "1111111", "1111111", "5555555", "5555555"])[0] == [3, 4]
}

test "a horse that has been alone for four weeks has no companions left" {
  // Its first day away is a leap, which leaves it in the band until the next.
  band = days_at("1".repeat(40))
  expect learn_from([days_at("1".repeat(12) + "5".repeat(28)), band, band]).companions[0] == [1, 2]
  expect learn_from([days_at("1".repeat(11) + "5".repeat(29)), band, band]).companions[0] == []
}

type Hour = Int where 0 <= it <= 23
type Hours = Int where 1 <= it <= 8
type Days = Int where 8 <= it <= 30

// Reports every hour. It's at `visit` for some hours of each day, and otherwise at `home`.
fn commuter(home: F64, visit: F64, from: Hour, hours: Hours, days: Days) -> List<Fix> {
  List.filled_by(24 * days, i => {
    fix(24 * days - 1 - i, if (i - from).floor_mod(24) < hours { visit } else { home })
  })
}

test "companions are those that spend most of the day together, whatever hours they're apart" (
  from: Hour,
  hours: Hours,
  days: Days,
) {
  (west, east) = (commuter(0.0, 0.0, from, hours, days), commuter(2.0, 2.0, from, hours, days))
  visitor = commuter(0.0, 2.0, from, hours, days)
  expect learn_from([visitor, west, west, east, east]).companions
    == [[1, 2], [0, 2], [0, 1], [4], [3]]
}

fn newcomers_among(horses: [Str]) -> List<List<Size>> { learn_from(horses.map(days_at)).newcomers }

test "horses are newcomers to each other until they've been together or apart on three days" {
  expect newcomers_among(["1111", "11", "55"]) == [[1, 2], [0, 2], [0, 1]]
  expect newcomers_among(["1111", "111", "555"]) == [[], [], []]
  expect newcomers_among(["1111", "2121"]) == [[1], [0]]
}
