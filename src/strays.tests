import ./steppe { fix, named, now }
import ./track { Fix }

// All of these horses are each other's companions.
fn strays_among(tracks: [List<Fix>]) -> List<Stray> {
  everyone = List.filled_by(tracks.size, horse => Size(horse))
  census = Census(tracks.map(fixes => named("Bor", fixes)), 1, now)
  find(census, everyone.map(horse => everyone.filter(other => other != horse)))
}

fn staying_at(east: F64) -> List<Fix> { [fix(12, east), fix(6, east), fix(0, east)] }

fn strays_at(easts: [F64]) -> List<Size> {
  strays_among(easts.map(staying_at)).map(stray => stray.horse)
}

test "the horse that left is the stray, and the band that it left isn't" {
  expect strays_among([0.0, 9.0, 0.0].map(staying_at)) == [Stray { horse: 1, has_left: [0, 2] }]
}

test "when a band splits, the smaller parts are strays, and equal parts aren't" {
  expect strays_at([0.0, 0.0, 0.0, 9.0, 9.0]) == [3, 4]
  expect strays_at([0.0, 0.0, 0.0, 9.0, 9.0, 20.0, 20.0]) == [3, 4, 5, 6]
  expect strays_at([0.0, 0.0, 9.0, 9.0]) == []
}

test "when a pair parts, both are strays" { expect strays_at([0.0, 9.0]) == [0, 1] }

test "a silent horse isn't a stray, and isn't a companion to stray from" {
  expect strays_among([
    [fix(36, 0.0), fix(30, 0.0)] + staying_at(0.0),
    [fix(31, 9.0), fix(25, 9.0)],
  ]) == []
}

test "one wild position makes nobody a stray, whoever sends it and whenever" {
  var tracks =
    List.filled_by(each(2, 3, 5), lag => { List.filled_by(3, i => fix(18 - 6 * i - lag, 0.0)) })
  tracks[0].push(fix(each(0, 3, 9, 15, 21), each(1.5, 8.0, 60.0, 4_000.0)))
  expect strays_among(tracks) == []
}

test "one wild position doesn't tip an even split" {
  var tracks = [0.0, 0.0, 0.0, 9.0, 9.0, 9.0].map(staying_at)
  tracks[0][2] = fix(0, each(9.0, 30.0))
  expect strays_among(tracks) == []
}
