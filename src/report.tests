import random
import ./steppe { fix, kept, now, passing, report_on, walk }
import ./track { Fix }

test "a band that's heading out comes before a larger party of strays" {
  strayed = List.filled(4, walk(10, [0.0, 0.0])) + List.filled(3, walk(10, [4.0, 4.0]))
  expect report_on(strayed).begin_with == [4, 5, 6]

  found = report_on(strayed + List.filled(2, walk(10, [56.0, 62.0], home: 50.0)))
  expect found.begin_with == [7, 8] and found.to_fetch == Set.of([4, 5, 6, 7, 8])
}

test "more strays come before fewer, and then a fresher trail before a staler one" {
  band = List.filled(4, walk(10, [0.0, 0.0, 0.0]))
  loners = [walk(10, [9.0, 9.0, 9.0], lag: 6), walk(10, [20.0, 20.0, 20.0])]
  expect report_on(band + loners).begin_with == [5]
  expect report_on(band + loners + [loners[0]]).begin_with == [4, 6]
}

test "a line of loose horses counts as a band that's heading out" {
  strayed = List.filled(4, walk(10, [0.0, 0.0])) + List.filled(3, walk(10, [4.0, 4.0]))
  horses = strayed + List.filled(3, walk(10, [90.0, 90.0], home: 90.0))
  expect report_on(horses, kept([7], 80.0)).begin_with == [7]

  with_band = horses + List.filled(2, walk(10, [56.0, 62.0], home: 50.0))
  expect report_on(with_band, kept([7], 80.0)).begin_with == [10, 11]
  expect report_on(with_band, kept([7, 8, 9], 80.0)).begin_with == [7, 8, 9]
}

test "a band that's coming back needs no fetching" {
  found = report_on(List.filled(2, walk(10, [20.0, 10.0])))
  expect found.excursions.size == 1 and found.to_fetch.is_empty() and found.begin_with is none
}

test "with nothing to fetch, the search begins with the collar that fell silent last" {
  horses = [List<Fix>(), walk(10, [], lag: 90), walk(10, [], lag: 30), walk(10, [])]
  expect report_on(horses).begin_with == [2]
}

test "a band that runs off is still to be fetched once it meets a horse that lives there" {
  runaways = List.filled(4, walk(10, [20.0, 40.0, 40.0]))
  expect report_on(runaways + [walk(10, [40.0, 40.0, 40.0], home: 40.0)]).to_fetch
    .has_all(Set.of([0, 1, 2, 3]))
}

test "a band at home isn't to be fetched because a smaller one has come to it" {
  visitors = List.filled(8, walk(10, [20.0, 40.0, 40.0]))
  expect report_on(visitors + List.filled(12, walk(10, [40.0, 40.0, 40.0], home: 40.0))).excursions
    == []
}

type BandSize = Int where 1 <= it <= 20

test "when two bands meet, they're out just if most of the horses are away, in any order" (
  seed: u64,
  visitors: BandSize,
  residents: BandSize,
) {
  var horses = List.filled(visitors, walk(10, [20.0, 40.0, 40.0]))
    + List.filled(residents, walk(10, [40.0, 40.0, 40.0], home: 40.0))
  var rng = random.new(seed)
  rng.shuffle(edit horses)
  expect report_on(horses).excursions.size == Int(visitors > residents)
}

test "a horse that leaves a line is fetched, though the line turns between two of its positions" {
  leaver = each(0, 2)
  horses = List.filled_by(3, horse => {
    List.filled_by(40, i => 6 * (39 - i) + 3 * (horse % 2)).map(ago => {
      walked = 0.9 * F64(((ago + 21) % 24 - 12).abs())
      fix(ago, 0.8 * F64(horse) + walked, if horse == leaver and ago < 24 { 30.0 } else { 0.0 })
    })
  })

  expect report_on(horses).strays.any(party => party.horses.has(leaver))
}

// Reports every six hours for 20 days. It's at the well for the fix at midnight in UTC.
fn morning_drinker(home: F64) -> List<Fix> {
  passing(List.filled_by(80, i => if i % 4 == 2 { 0.0 } else { home }).reversed())
}

test "bands that meet at a well each morning aren't strays in the afternoon" {
  horses = List.filled(5, morning_drinker(-8.0)) + List.filled(3, morning_drinker(8.0))
  expect report_on(horses).strays == []
}

type HerdSize = Int where 1 <= it <= 10
type Kilometers = Int where 6 <= it <= 60
type Rounds = Int where 2 <= it <= 12

test "horses that stay outside their range are all fetched, however far apart they graze" (
  seed: u64,
  size: HerdSize,
  way: Kilometers,
  rounds: Rounds,
) {
  var rng = random.new(seed)
  var horses = List<List<Fix>>(), east = F64(way)
  for _ in 0..size {
    horses.push(walk(10, List.filled(rounds, east)))
    east += [0.3, 1.2, 1.9, 5.0][rng.below(4)]
  }

  expect report_on(horses).to_fetch.size == size
}

type Days = Int where 1 <= it <= 10

test "one wild position never makes a lone horse out, however seldom its collar reports" (
  seed: u64,
  days: Days,
  way: Kilometers,
) {
  var rng = random.new(seed)
  hours_apart = [3, 6, 12, 24][rng.below(4)]
  share_lost = [0.0, 0.3, 0.7][rng.below(3)]
  ages = List
    .filled_by(24 * days / hours_apart + 1, i => hours_apart * i)
    .filter(ago => ago == 0 or not rng.chance(share_lost))
  for wild in ages {
    fixes = ages.map(ago => fix(ago, if ago == wild { F64(way) } else { 0.0 }))
    expect report_on([fixes]).excursions == []
  }
}

// The days are noted at an hour that goes round the clock in eight days, in steps of three hours.
test "in an even split, no wild position of a four-day-old collar makes a stray, at any hour" {
  set_time_limit(120s)
  new_collars = each(1, 4)
  at = now + 3h * each(0..64) + 30m
  tracks = List.filled_by(4, horse => {
    rounds = if horse < 4 - new_collars { 42 } else { 17 }
    List.filled_by(rounds, i => 1 + 6 * (rounds - 1 - i)).map(ago => {
      Fix {
        at: at - 1h * ago,
        place: steppe.place(if horse < 2 and ago <= 7 { 4.55 } else { 0.0 }),
      }
    })
  })

  for horse in 4 - new_collars..4 {
    for round in 0..17 {
      var spoiled = copy tracks
      spoiled[horse][round].place = steppe.place(0.0, 3.34)
      found = report_on(spoiled, at: at)
      expect found.strays == [] and found.to_fetch.is_empty()
    }
  }
}
