import ./steppe { all_free, census_of, fix, kept, now, passing }
import ./track { Fix }

fn without_newcomers(companions: [List<Size>]) -> Learned {
  Learned { companions, newcomers: companions.map(_ => List<Size>()) }
}

// All of these horses are each other's companions.
fn strays_among(tracks: [List<Fix>], keeping: Keeping = all_free) -> List<Stray> {
  everyone = List.filled_by(tracks.size, horse => Size(horse))
  census = census_of(tracks)
  companions = everyone.map(horse => everyone.filter(other => other != horse))
  find(census, without_newcomers(companions), keeping)
}

fn staying_at(east: F64) -> List<Fix> { passing([east, east, east]) }

fn strays_at(easts: [F64]) -> List<Size> {
  strays_among(easts.map(staying_at)).map(stray => stray.horse)
}

test "the horse that left is the stray, and the band that it left isn't" {
  expect strays_among([0.0, 9.0, 0.0].map(staying_at)) == [Stray { horse: 1, has_left: [0, 2] }]
}

test "when a band splits, the smaller parts are strays, and equal parts aren't" {
  expect strays_at([0.0, 0.0, 0.0, 9.0, 9.0]) == [3, 4]
  expect strays_at([0.0, 0.0, 0.0, 9.0, 9.0, 20.0, 20.0]) == [3, 4, 5, 6]
  expect strays_at([0.0, 0.0, 9.0, 9.0]) == []
}

test "when a pair parts, both are strays" { expect strays_at([0.0, 9.0]) == [0, 1] }

test "a silent horse isn't a stray, and isn't a companion to stray from" {
  expect strays_among([
    [fix(36, 0.0), fix(30, 0.0)] + staying_at(0.0),
    [fix(31, 9.0), fix(25, 9.0)],
  ]) == []
}

test "one wild position makes nobody a stray, whoever sends it and whenever" {
  var tracks = List.filled_by(each(2, 3, 5), lag => passing([0.0, 0.0, 0.0], 6 - lag))
  tracks[0].push(fix(each(0, 3, 9, 15, 21), each(1.5, 8.0, 60.0, 4_000.0)))
  expect strays_among(tracks) == []
}

test "one wild position doesn't tip an even split" {
  var tracks = [0.0, 0.0, 0.0, 9.0, 9.0, 9.0].map(staying_at)
  tracks[0][2] = fix(0, each(9.0, 30.0))
  expect strays_among(tracks) == []
}

// Five horses in a line, with three days of fixes. Only the second links the first to the others.
fn long_line() -> List<List<Fix>> {
  [0.0, 1.4, 2.8, 2.9, 3.0].map(east => passing(List.filled(13, east)))
}

fn stray_horses(tracks: [List<Fix>]) -> List<Size> { strays_among(tracks).map(one => one.horse) }

test "a silent horse goes on linking the horses that it was between, for two days" {
  silence = each(6h, 12h, 30h, 54h, 60h)
  var tracks = long_line()
  tracks[1].retain(one => now - one.at >= silence)
  expect stray_horses(tracks) == if silence < 60h { [] } else { [0] }
}

test "a horse that's just out of reach of a line is a stray, though a position is lost" {
  var tracks = long_line()
  tracks[0][11] = fix(6, -0.8)
  tracks[0][12] = fix(0, -0.8)
  expect stray_horses(tracks) == [0]

  tracks[each(1..5)].remove(each(11, 12))
  expect stray_horses(tracks) == [0]
}

test "a stray is still named when its band's collars have been silent for hours" {
  band = List.filled(3, passing([0.0, 0.0, 0.0], lag: 18))
  expect stray_horses(band + [passing(List.filled(6, 8.0))]) == [3]
}

test "a missing horse links its neighbors though it reported some minutes before them" {
  var tracks = [0.0, 1.9, 3.8, 3.9, 4.0].map(staying_at)
  tracks[0][1] = fix(6, 0.0, 20.0)
  tracks[1] = tracks[1][..2].map(one => Fix { ..one, at: one.at - 14m })
  expect stray_horses(tracks) == []
}

test "a missing horse links neighbors that reported some minutes apart as the band walked" {
  var tracks = [0.0, 1.9, 4.3, 4.4, 4.5].map(staying_at)
  tracks[0] = tracks[0].map(one => Fix { ..one, at: one.at - 12m })
  tracks[1] = tracks[1][..1].map(one => Fix { ..one, at: one.at - 12m })
  expect stray_horses(tracks) == []
}

test "a horse links two others even if it isn't their companion yet" {
  var tracks = long_line()
  tracks[1][12] = fix(0, 1.4, 4.0)
  census = census_of(tracks)
  companions: List<List<Size>> = [[2, 3, 4], [], [0, 3, 4], [0, 2, 4], [0, 2, 3]]
  expect find(census, without_newcomers(companions), all_free) == []
}

test "another band between a stray and its own doesn't link them" {
  tracks = [(0, 0.0), (1, 0.0), (2, 0.0), (0, 4.5), (1, 4.5), (0, 9.0), (1, 9.0)].map(
    ((lag, east)) => passing([east, east, east], lag)
  )

  census = census_of(tracks)
  companions: List<List<Size>> = [[1, 2], [0, 2], [0, 1], [4], [3], [0, 1, 2], []]
  expect find(census, without_newcomers(companions), all_free)
    == [Stray { horse: 5, has_left: [0, 1, 2] }]
}

test "a collar that reports seldom makes no stray with one wild position" {
  var tracks = long_line()
  tracks[1] = [fix(26, 1.4), fix(14, 1.4), fix(2, 1.4, 4.0)]
  expect stray_horses(tracks) == []
}

test "one wild position doesn't tip an even split of a line" {
  var tracks = each(
    [0.0, 0.7, 1.4, 2.1, 9.0, 9.7, 10.4, 11.1],
    [0.0, 1.4, 2.8, 4.2, 9.0, 9.7, 10.4, 11.1],
  ).map(staying_at)
  tracks[each(0..8)][2] = fix(0, each(-4.0, 1.0, 10.0))
  expect stray_horses(tracks) == []
}

test "clearing a horse with a wild position doesn't clear a stray at the line's other end" {
  var tracks = List.filled_by(8, horse => staying_at(1.9 * F64(horse)))
  tracks[0][2] = fix(0, 0.0, 4.0)
  tracks[5].remove(1)
  tracks[7] = [fix(12, 13.3), fix(6, 14.0), fix(0, 14.0)]
  expect stray_horses(tracks) == [7]
}

// Three fixes six hours apart, of which the latest is this old.
fn reporting(age: Duration, east: F64) -> List<Fix> {
  staying_at(east).map(one => Fix { ..one, at: one.at - age })
}

test "a horse that reports late is still on its own side of an even split" {
  var tracks = [0.0, 1.9, 3.8, 5.7, 20.0, 20.0, 20.0, 20.0].map(staying_at)
  tracks[3] = reporting(20m, 5.7)
  tracks[1][2] = fix(0, 1.9, 4.0)
  expect stray_horses(tracks) == []
}

test "one wild position makes no stray, though it's the nearest to two positions of a neighbor" {
  every_half_hour = List.filled_by(9, i => Fix { ..fix(0, 0.0), at: now - 30m * (8 - i) })
  hourly = [(135m, 0.0), (75m, 0.0), (15m, 3.0)].map(((age, north)) => Fix {
    ..fix(0, 1.9, north),
    at: now - age,
  })

  others = every_half_hour.map(one => Fix { at: one.at - 6m, place: steppe.place(3.8) })
  expect stray_horses([every_half_hour, hourly, others, others, others]) == []
}

test "a wild position among other horses doesn't make their band the larger" {
  var tracks = [0.0, 0.0, 0.0, 15.0, 15.0, 15.0, 30.0].map(staying_at)
  ago = each(0, 1)
  tracks[6][2 - ago] = fix(6 * ago, 15.0)
  expect stray_horses(tracks).filter(horse => horse != 6) == []
}

test "a horse that has really joined a band makes it the larger at its second position there" {
  var tracks = [0.0, 0.0, 0.0, 15.0, 15.0, 15.0].map(staying_at)
  tracks.push([fix(12, 30.0), fix(6, 15.0), fix(0, 15.0)])
  expect stray_horses(tracks) == [0, 1, 2]
}

test "a wild position that brings a neighbor along doesn't make a band the larger" {
  var tracks = [0.0, 0.0, 0.0, 20.0, 20.0, 20.0].map(staying_at)
  tracks.push([fix(12, 40.0), fix(6, 50.0), fix(0, 60.0)])
  tracks.push([fix(12, 40.0), fix(6, 50.0), fix(0, 20.0)])
  expect stray_horses(tracks).filter(horse => horse < 6) == []
}

test "a horse that reports at another hour still links a line that travels fast" {
  tracks = [(0, 0.0), (2, 1.9), (0, 3.8), (0, 3.9), (0, 4.0)].map(
    ((lag, east)) => List
      .filled_by(4, i => lag + 18 - 6 * i)
      .map(ago => fix(ago, east + 3.0 * F64(ago)))
  )

  expect stray_horses(tracks) == []
}

test "companions whose collars were silent as a horse left don't hide it once they report" {
  companion = [fix(24, 0.0), fix(12, 0.0), fix(1, 0.0), fix(0, 0.0)]
  leaver = [fix(20, 0.0), fix(14, 0.0), fix(8, 20.0), fix(2, 20.0)]
  expect stray_horses([companion, companion, leaver]) == [2]
}

test "horses that leave from the middle of a band are strays, though they leave it in pieces" {
  var tracks = [0.0, 0.7, 0.8, 1.5, 1.6].map(staying_at)
  tracks[1] = [fix(12, 0.7), fix(6, 9.0), fix(0, 9.0)]
  east = each(9.1, 10.5)
  tracks[2] = [fix(12, 0.8), fix(6, east), fix(0, east)]
  expect strays_among(tracks) == [1, 2].map(horse => Stray { horse, has_left: [3, 4] })
}

test "two parts aren't one side because of one wild position, or of two collars that are behind" {
  var tracks = [0.0, 0.0, 0.0, 15.0, 15.0, 15.0, 30.0, 30.0, 30.0].map(staying_at)
  if each(true, false) {
    ago = each(0, 1)
    tracks[2][2 - ago] = fix(6 * ago, 13.5)
  } else {
    for horse in 0..6 {
      past = [18, 12].map(ago => fix(ago, if horse < 3 { 6.0 } else { 7.5 }))
      tracks[horse] = if horse % 3 == 0 { past } else { past + tracks[horse][1..] }
    }
  }

  expect stray_horses(tracks) == []
}

test "a horse that's kept otherwise still counts for a leaver's own side, and still links" {
  expect strays_among([0.0, 0.0, 9.0, 9.0].map(staying_at), kept([3])) == []
  expect strays_among([0.0, 1.9, 3.8, 3.9, 4.0].map(staying_at), kept([1])) == []
}

test "a stray is placed by the companions that count" {
  expect strays_among([0.0, 0.0, 9.0, 20.0].map(staying_at), kept([0, 1]))
    == [Stray { horse: 2, has_left: [3] }, Stray { horse: 3, has_left: [2] }]
}

test "a loose companion's wild position on the pasture makes no stray of a horse that stayed" {
  var tracks = [0.0, 11.0, 11.0, 11.0].map(staying_at)
  ago = each(0, 1)
  tracks[1][2 - ago] = fix(6 * ago, 4.0)
  expect strays_among(tracks, kept([0, 1, 2, 3])) == []

  // Two positions aren't both wild, whether they're of one companion or of two.
  (other, other_ago) = each((1, 1 - ago), (2, ago))
  tracks[other][2 - other_ago] = fix(6 * other_ago, 4.0)
  expect strays_among(tracks, kept([0, 1, 2, 3])).any(stray => stray.horse == 0)
}

test "a companion with just one position outside still counts" {
  var tracks = [0.0, 4.0].map(staying_at)
  ago = each(0, 1, 2)
  tracks[1][2 - ago] = fix(6 * ago, 6.0)
  expect strays_among(tracks, kept([0, 1])).map(stray => stray.horse) == [0, 1]
}

// The first horses are each other's companions, and the others are newcomers to all.
fn strays_with_newcomers(known: [List<Fix>], newcomers: [List<Fix>]) -> List<Size> {
  tracks = known + newcomers
  herd = List.filled_by(tracks.size, horse => Size(horse))
  companions = herd.map(one => herd.filter(other => other != one and max(one, other) < known.size))
  learned = Learned {
    companions,
    newcomers: herd.map(
      one => herd.filter(other => other != one and max(one, other) >= known.size)
    ),
  }

  find(census_of(tracks), learned, all_free).map(stray => stray.horse)
}

// The first horse has left the other two, and is 4 km east of them.
fn is_named_beside(easts: [F64]) -> Bool {
  strays_with_newcomers([4.0, 0.0, 0.0].map(staying_at), [passing(easts)]) == [0]
}

test "a newcomer counts for a side from its second position there" {
  expect is_named_beside([4.0]) and not is_named_beside([4.0, 4.0])
  expect is_named_beside([0.0, 0.0, 4.0]) and not is_named_beside([0.0, 4.0, 4.0])
  expect is_named_beside([0.0, 4.0, 0.0]) and is_named_beside([4.0, 0.0, 0.0])
  expect not is_named_beside([5.9, 5.9, 5.9]) and is_named_beside([6.1, 6.1, 6.1])
}

test "a newcomer still counts if one of its positions is wild, even one of just two" {
  wild = each(0.0, 30.0)
  expect not is_named_beside([4.0, 4.0, wild]) and not is_named_beside([4.0, wild, 4.0])
  expect not is_named_beside([4.0, wild]) and not is_named_beside([wild, 4.0])
}

test "an unheard newcomer doesn't count for its side" {
  known = List.filled_by(3, horse => passing(List.filled(8, if horse == 0 { 9.0 } else { 0.0 })))
  expect strays_with_newcomers(known, [reporting(24h, 9.0)]) == []
  expect strays_with_newcomers(known, [reporting(25h, 9.0)]) == [0]
}

test "a newcomer isn't a companion that anyone has left" {
  known = [9.0, 9.0, 0.0, 0.0].map(staying_at)
  expect strays_with_newcomers(known, List.filled(3, staying_at(0.0))) == []
}

test "newcomers in a line all count for their side, whichever position is wild" {
  var tracks = [20.0, 20.0, 20.0, 20.0, 0.0, 1.9, 3.8, 5.7].map(staying_at)
  ago = each(0, 1, 2)
  tracks[each(4..8)][2 - ago] = fix(6 * ago, each(-9.0, 20.0))
  expect strays_with_newcomers(tracks[..5], tracks[5..]) == []
}

test "newcomers that stayed don't count for a leaver, though a companion is quiet or follows it" {
  between = each(reporting(12h, 0.0), passing([0.0, 0.0, 0.0, 0.0, 9.0]))
  stayer = passing(List.filled(5, 0.0))
  known = [passing([0.0, 0.0, 0.0, 9.0, 9.0]), between, stayer, stayer, stayer]
  expect strays_with_newcomers(known, List.filled(2, stayer)) == [0]
}
