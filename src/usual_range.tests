import random
import ./steppe { census_of, fix, learn_from, now, passing, place, walk }
import ./track { day }

fn excursions_of(tracks: [List<Fix>], camp: Place? = none, kept: [Size] = []) -> List<Excursion> {
  keeping = steppe.kept(kept, radius: 100)
  census = census_of(tracks)
  find_excursions(census, learn_from(census.possible).companions, camp, keeping, strays: [])
}

fn trend_of_pair(fixes: [Fix], camp: Place? = none) -> Trend? {
  excursions_of([fixes, fixes], camp).first()?.trend
}

test "a band more than 5 km from its usual ground is heading out, staying out or coming back" {
  expect trend_of_pair(walk(8, [4.9, 9.9])) is none
  expect trend_of_pair(walk(8, [5.1, 6.2])) == :heading_out
  expect trend_of_pair(walk(8, [0.0, 10.1])) == :heading_out
  expect trend_of_pair(walk(8, [9.0, 9.5])) == :staying_out
  expect trend_of_pair(walk(8, [9.0, 7.0])) == :coming_back
  expect excursions_of(List.filled(2, walk(8, [12.0])))
    == [Excursion { band: 0, horses: [0, 1], distance: 12_000, trend: :heading_out }]
}

test "new collars have no usual range yet" { expect trend_of_pair(walk(5, [9.0, 20.0])) is none }

test "a band that stays out is reported for two weeks" {
  expect trend_of_pair(walk(14, List.filled(4 * 15, 30.0))) == :staying_out
  expect trend_of_pair(walk(11, List.filled(4 * 18, 30.0))) is none
}

test "one earlier trip doesn't make ground usual" {
  expect trend_of_pair(walk(1, [20.0, 20.0] + List.filled(40, 0.0) + [20.0])) == :heading_out
}

test "ground near the camp is usual at once" {
  expect trend_of_pair(walk(8, [30.0, 60.0]), camp: place(58.0)) is none
}

test "one wild position doesn't put a band out of range" {
  earlier = walk(8, []).filter(one => one.at < now)
  expect excursions_of([earlier, earlier + [fix(0, 40.0)]]) == []
}

test "ground is usual for a band even if only one of its collars reports while it's there" {
  at_water = List.filled_by(40, i => if i % 4 == 0 { 12.0 } else { 0.0 })
  tracks = [passing(at_water + [12.0]), walk(10, [12.0]), walk(10, [12.0])]
  expect excursions_of(tracks) == []
}

test "a range is known from six days of positions" {
  expect trend_of_pair(walk(6, [20.0])) == :heading_out
  expect trend_of_pair(walk(6, [20.0])[1..]) is none
}

test "a band is going somewhere only if it has made 1 km in five hours or more" {
  expect trend_of_pair(walk(8, [9.0, 9.9])) == :staying_out
  expect trend_of_pair(walk(8, [9.9, 9.0])) == :staying_out
  expect trend_of_pair(walk(8, [7.0]) + [fix(-4, 7.0)]) is none
  expect trend_of_pair(walk(8, [7.0]) + [fix(-5, 7.0)]) == :staying_out
}

test "a band is out only if most of its horses are, and at least two" {
  (outside, inside) = (walk(8, [5.2, 5.2]), walk(8, [4.8, 4.8]))
  expect excursions_of([outside, outside, inside]).size == 1
  expect excursions_of([outside, outside, inside, inside]) == []
  expect excursions_of([outside, [fix(0, 5.2)]]) == []
}

test "a position from weeks before the rest doesn't hide a band that's heading out" {
  expect trend_of_pair([fix(24 * 25, 0.0)] + walk(10, [20.0, 40.0])) == :heading_out
}

type SilentDays = Int where 0 <= it <= 22

// The band grazes at the camp for 29 days. Its collars report on a week or more of them.
fn with_silences(seed: u64, silent_days: SilentDays) -> List<Fix> {
  var rng = random.new(seed)
  var days_ago = List.filled_by(29, i => i)
  if rng.chance(0.5) { rng.shuffle(edit days_ago) }
  first_silent = rng.between(0, days_ago.size - silent_days)
  silent = days_ago[first_silent..first_silent + silent_days]
  walk(29, []).filter(one => not silent.has((now - one.at) / day))
}

test "a band with a week of positions is out just if it has left, however long its silences" (
  seed: u64,
  silent_days: SilentDays,
  was_tried_in_town: Bool,
) {
  in_town: List<Fix> = if was_tried_in_town { [fix(24 * 29 + 6, 90.0)] } else { [] }
  past = in_town + with_silences(seed, silent_days)
  expect trend_of_pair(past + [fix(-6, 0.0), fix(-12, 0.0)]) is none
  expect trend_of_pair(past + [fix(-6, -12.0), fix(-12, -24.0)]) == :heading_out
}

test "a horse with a new collar is judged by its band's ground" {
  expect excursions_of([walk(8, [20.0, 20.0]), [fix(6, 20.0), fix(0, 20.0)]]).size == 1
}

type NewCollars = Int where 1 <= it <= 24
type OldCollars = Int where 1 <= it <= 3
type DaysWorn = Int where 1 <= it <= 5

test "a band is judged by its oldest collars' ground, however many are new and in any order" (
  seed: u64,
  new_collars: NewCollars,
  old_collars: OldCollars,
  days_worn: DaysWorn,
  has_left: Bool,
) {
  easts = if has_left { [20.0, 30.0] } else { [0.0, 0.0] }
  var tracks =
    List.filled(new_collars, walk(days_worn, easts)) + List.filled(old_collars, walk(10, easts))
  var rng = random.new(seed)
  rng.shuffle(edit tracks)
  expect excursions_of(tracks).map(one => one.trend) == if has_left { [:heading_out] } else { [] }
}

test "whether a band is out goes by its free horses alone" {
  (outside, inside) = (walk(8, [5.2, 5.2]), walk(8, [4.8, 4.8]))
  expect excursions_of([outside, outside, inside], kept: [0]) == []
  expect excursions_of([outside, inside, outside, inside], kept: [1]).map(one => one.horses)
    == [[0, 2, 3]]
}

test "a kept horse still teaches its band's free horses their ground" {
  new_collar = [fix(6, 20.0), fix(0, 20.0)]
  expect excursions_of([walk(8, [20.0, 20.0]), new_collar, new_collar], kept: [0]).size == 1
}

type LiveCollars = Int where 2 <= it <= 4
type QuietCollars = Int where 1 <= it <= 12
type QuietHours = Int where 5 <= it <= 24
type DozensOfKm = Int where 0 <= it <= 4

test "a band is where its live collars show it, however many have gone quiet and wherever" (
  seed: u64,
  live: LiveCollars,
  quiet: QuietCollars,
  quiet_for: QuietHours,
  from: DozensOfKm,
  to: DozensOfKm,
) {
  // It left the camp two days ago, and has walked on steadily since the collars went quiet.
  east_by_hour = List.filled_by(300, ago => {
    share_walked = F64(max(quiet_for - ago, 0)) / F64(quiet_for)
    if ago > 48 { 0.0 } else { 12.0 * (F64(from) + F64(to - from) * share_walked) }
  })

  var tracks = (List.filled(live, 0) + List.filled<Int>(quiet, quiet_for)).map(last => {
    List.filled_by(40, i => last + 6 * (39 - i)).map(ago => fix(ago, east_by_hour[ago]))
  })

  var rng = random.new(seed)
  rng.shuffle(edit tracks)
  trend: Trend = if to > from {
    :heading_out
  } else if to < from {
    :coming_back
  } else {
    :staying_out
  }

  // If it sets off faster than the allowance between positions, BANDS has the quiet ones apart.
  bands = census_of(tracks).grouping.bands
  band = bands.first_where(horses => horses.any(horse => tracks[horse].last()?.at == now))
    else panic("the live collars are together")
  is_slow = 12 * (to - from).abs() <= 3 * quiet_for
  expect band.size == live + quiet or (band.size == live and not is_slow)

  found = excursions_of(tracks)
    .filter(one => one.horses.any(horse => band.has(horse)))
    .map(one => (one.horses, one.distance, one.trend))
  expect found == if to == 0 { [] } else { [(copy band, 12_000 * to, trend)] }
}

test "a horse loses its say once two free horses have reported five hours after it" {
  at_home = walk(8, [])
  expect excursions_of(List.filled(2, at_home) + List.filled(2, at_home + [fix(-4, 20.0)])) == []

  tracks = List.filled(2, at_home) + List.filled(2, at_home + [fix(-5, 20.0)])
  expect excursions_of(tracks).map(one => one.horses) == [[0, 1, 2, 3]]

  // One free horse that has come home doesn't silence the others, even beside a kept one.
  away = walk(8, [20.0, 20.0])
  one_home = List.filled(2, away) + List.filled(2, away + [fix(-6, 0.0)])
  expect excursions_of(one_home) == []
  expect excursions_of(one_home, kept: [3]).map(one => one.horses) == [[0, 1, 2]]
}

test "a wild position that brings a quiet companion into another band doesn't make that out" {
  west = passing(List.filled(40, -20.0))
  east = walk(10, [])
  tracks: List<List<Fix>> = [
    west[..38],
    west[..38] + [fix(8, -20.0), fix(2, 0.0)],
    east[..39] + [fix(0, 0.0, 18.0)],
    east,
  ]
  expect census_of(tracks).grouping.bands.size == 1
  expect excursions_of(tracks) == []
}

fn trend_alone(fixes: [Fix]) -> Trend? { excursions_of([fixes]).first()?.trend }

test "a lone horse is out if it's over 5 km from its usual ground, now and five hours before" {
  expect trend_alone(walk(8, [4.9, 40.0])) is none
  expect trend_alone(walk(8, [40.0, 4.9])) is none
  expect trend_alone(walk(8, [40.0]) + [fix(-4, 40.0)]) is none
  expect trend_alone(walk(8, [40.0]) + [fix(-5, 40.0)]) == :staying_out
  expect trend_alone(walk(8, [5.1, 6.2])) == :heading_out
  expect trend_alone(walk(8, [6.2, 5.1])) == :coming_back
}

test "a lone horse isn't out if it's kept, at the camp, or too new to have a range" {
  expect excursions_of([walk(8, [20.0, 20.0])], kept: [0]) == []
  expect excursions_of([walk(8, [20.0, 20.0])], camp: place(18.0)) == []
  expect excursions_of([walk(5, [20.0, 20.0])]) == []
}

test "a lone horse with a new collar goes by its companions' ground" {
  expect excursions_of([walk(5, [20.0, 20.0]), walk(10, [])]).map(one => one.horses) == [[0]]
}

test "a wild position that's the only one of its day doesn't take away a lone horse's ground" {
  past = [fix(144, 30.0), fix(120, 0.0), fix(96, 0.0)]
  expect trend_alone(past + [fix(6, 0.0), fix(0, 0.0)]) is none
  expect trend_alone(past + [fix(6, -20.0), fix(0, -20.0)]) == :staying_out
}
