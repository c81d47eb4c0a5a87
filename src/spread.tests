// Draws bands up to 20 km wide, plays five days of them, and checks who the report says to fetch.
import random { Rng }
import ./census { Census }
import ./geo { Place }
import ./keeping { Keeping }
import ./pasture { Pasture }
import ./ranking { Ranking }
import ./report
import ./steppe { all_free, census_of, learn_from, named, now, report_on }
import ./track { Fix }

const rounds = 22
const round_time = 6h

// Each collar reports at its own time, which is up to `widest_lag` before the round.
// With whole hours, a fix is often just halfway between two of another horse's.
table Schedule   | widest_lag: Duration | step: Duration {
  together       | 0s                   | 1s
  within_minute  | 1m                   | 1s
  within_quarter | 15m                  | 1s
  within_hour    | 1h                   | 1s
  any_time       | 6h                   | 1s
  whole_hours    | 5h                   | 1h
}

// In meters east and north. Each spot is under 1 km from the one before it, or if the band branches
// there, from the one before that.
fn draw_spots(edit rng: Rng, count: Int, branch_chance: F64) -> List<(Int, Int)> {
  var spots: List<(Int, Int)> = [(0, 0)]
  while spots.size < count {
    (east, north) = spots[max(spots.size - if rng.chance(branch_chance) { 2 } else { 1 }, 0)]
    spots.push((east + rng.between(400, 900), north + rng.between(-400, 400)))
  }

  spots
}

// By this many meters.
fn moved(fix: Fix, east: Int, north: Int) -> Fix {
  latitude = fix.place.latitude + north * 1_000_000 / 111_195
  longitude = fix.place.longitude + east * 1_000_000 / 75_835
  Fix { ..fix, place: Place { latitude, longitude } }
}

// How many minutes after noon and midnight a band turns around.
type Turning = Int where 0 <= it < 1_440

// Returns the tracks of a band that keeps together, from its west end to its east. It stands still,
// or walks east and back each day, at up to `top_pace` meters an hour.
fn draw_band(
  edit rng: Rng,
  size: Int,
  schedule: Schedule,
  top_pace: Int = 3_000,
  branch_chance: F64 = 0.2,
  turning: Turning = 0,
) -> List<List<Fix>> {
  pace = rng.below(2) * rng.below(top_pace)
  var tracks = List<List<Fix>>()
  for (east, north) in draw_spots(edit rng, size, branch_chance) {
    lag = schedule.step * rng.below(schedule.widest_lag / schedule.step + 1)
    tracks.push(List.filled_by(rounds, round => {
      ago = lag + round_time * (rounds - 1 - round)
      walked = pace * ((ago + 1m * turning).seconds() % 86_400 - 43_200).abs() / 3_600
      moved(Fix { at: now - ago, place: steppe.place(0.0) }, east + walked, north)
    }))
  }

  tracks
}

// `ago` counts back from the latest fix.
fn lose(edit fixes: List<Fix>, ago: Int) { fixes.remove(fixes.size - 1 - ago) }

fn displace(edit fixes: List<Fix>, ago: Int, east: Int, north: Int) {
  edit fix = fixes[fixes.size - 1 - ago]
  fix = moved(fix, east, north)
}

// Makes one horse's recent fix wild, or loses it.
fn spoil_one(edit rng: Rng, edit tracks: [List<Fix>]) {
  edit fixes = tracks[rng.below(tracks.size)]
  ago = [0, 0, 0, 1, 1, 2][rng.below(6)]
  if rng.chance(0.3) { return lose(edit fixes, ago) }
  error = [2_000, 6_000, 40_000, 900_000][rng.below(4)]
  displace(edit fixes, ago, rng.between(-error, error), rng.between(-error, error))
}

fn expect_quiet(tracks: [List<Fix>]) {
  found = report_on(tracks)
  expect found.strays == [] and found.to_fetch.is_empty() and found.begin_with is none
}

fn band_with_one_fault(seed: u64, schedule: Schedule, turning: Turning = 0) -> List<List<Fix>> {
  var rng = random.new(seed)
  size = rng.between(2, 24)
  var tracks = draw_band(edit rng, size, schedule, turning: turning)
  spoil_one(edit rng, edit tracks)
  tracks
}

test "one wild or lost position makes no stray in any band, whenever its collars report" (
  seed: u64,
  schedule: Schedule,
  turning: Turning,
) {
  expect_quiet(band_with_one_fault(seed, schedule, turning))
}

test "several horses in a row that report at odd times still link a band" {
  expect_quiet(band_with_one_fault(7099119321346289077, :within_hour))
}

test "a horse is linked through its own band, though a wild position made them seem strangers" {
  expect_quiet(band_with_one_fault(16454243095038262514, :any_time))
}

test "one wild or lost position makes no stray in a band whose horses change places" (seed: u64) {
  var rng = random.new(seed)
  size = rng.between(2, 24)
  var tracks = draw_band(edit rng, size, :together)
  for round in 0..rounds {
    var fixes = tracks.map(own => own[round])
    rng.shuffle(edit fixes)
    for horse, fix in fixes { tracks[horse][round] = fix }
  }

  spoil_one(edit rng, edit tracks)
  expect_quiet(tracks)
}

test "one wild or lost position makes no stray in a band that has spread out but kept in sight" (
  seed: u64,
) {
  schedule = each(Schedule.together, :within_minute, :within_quarter, :within_hour)
  var rng = random.new(seed)
  size = rng.between(2, 12)
  var tracks = draw_band(edit rng, size, schedule, branch_chance: 0.0)
  for horse in 0..size {
    for ago in 0..5 { displace(edit tracks[horse], ago, 1_000 * horse, 0) }
  }

  spoil_one(edit rng, edit tracks)
  expect_quiet(tracks)
}

test "one wild position makes no stray when another has been lost too" (
  seed: u64,
  schedule: Schedule,
) {
  var rng = random.new(seed)
  size = rng.between(2, 12)
  var tracks = draw_band(edit rng, size, schedule)
  lose(edit tracks[rng.below(size)], rng.below(2))
  spoil_one(edit rng, edit tracks)
  expect_quiet(tracks)
}

test "a band of any size is never placed at one wild position" (seed: u64, schedule: Schedule) {
  var rng = random.new(seed)
  size = rng.between(2, 5)
  var tracks = draw_band(edit rng, size, schedule)
  spoiled = rng.below(size)

  // It's off to the side, since one on the band's trail could be a horse that stayed behind.
  displace(edit tracks[spoiled], 0, 0, rng.between(25_000, 100_000))
  census = census_of(tracks)
  for band in census.grouping.bands { expect tracks[spoiled].last() != census.locate(band) }
}

type Breakdown = Int where 1 <= it <= 12

test "a collar that sends impossible positions is as good as silent" (
  seed: u64,
  schedule: Schedule,
  positions: Breakdown,
) {
  var rng = random.new(seed)
  size = rng.between(2, 12)
  var broken = draw_band(edit rng, size, schedule)
  horse = rng.below(size)
  var silent = copy broken
  silent[horse].truncate(rounds - positions)
  for ago in 0..positions { displace(edit broken[horse], ago, 0, -500_000 * (ago + 1)) }

  is_unheard = silent[horse].all(fix => now - fix.at > 24h)
  expect census_of(broken).grouping.unheard == if is_unheard { [horse] } else { [] }
  expect census_of(broken).grouping == census_of(silent).grouping
  expect report_on(broken) == report_on(silent)
}

// Something that one of the other horses does, which puts it between the strays and their band.
type Distraction = nothing | loses_first | loses_second | falls_silent | follows | turns_back

test "horses that leave any band are named at their second position away" (
  seed: u64,
  distraction: Distraction,
) {
  var rng = random.new(seed)
  leavers = rng.between(1, 4)
  size = rng.between(2 * leavers + 3, 24)

  // At a faster pace the second position is a leap, and if the first was beside a horse that's now
  // in the band, it has to wait for a third.
  top_pace = if distraction is :turns_back { 1_000 } else { 3_000 }
  var tracks = draw_band(edit rng, size, :together, top_pace)

  // They leave from the east end, so the rest of the band stays whole.
  stayers = size - leavers
  way = rng.between(3_500, 12_000)
  for horse in stayers..size {
    for ago in 0..2 { displace(edit tracks[horse], ago, way, 0) }
  }

  edit other = tracks[stayers - 1]
  match distraction {
    :nothing => {}
    :loses_first => lose(edit other, 1)
    :loses_second => lose(edit other, 0)
    :falls_silent => other.truncate(rounds - 3)
    :follows => displace(edit other, 0, way, 0)
    :turns_back => displace(edit other, 1, way, 0)
  }

  to_fetch = report_on(tracks).to_fetch
  for horse in stayers..size { expect to_fetch.has(horse) }
}

test "the horses of a band are all companions, whenever its collars report" (
  seed: u64,
  schedule: Schedule,
  turning: Turning,
) {
  var rng = random.new(seed)
  size = rng.between(2, 24)
  tracks = draw_band(edit rng, size, schedule, top_pace: 1_000, turning: turning)
  expect learn_from(tracks).companions.all(found => found.size == size - 1)
}

// How far a horse has to be from its band for that to show, whenever the collars report. A band
// that travels is allowed twice its pace, so it takes more to be clear of its path.
table Going | top_pace: Int | least_way: Int | least_way_aside: Int {
  standing  | 1             | 8_000          | 9_000
  traveling | 1_000         | 15_000         | 20_000
}

// The last horse is far from the band at its latest `positions`.
fn band_with_leaver(
  seed: u64,
  schedule: Schedule,
  going: Going,
  positions: Int,
  is_sideways: Bool = false,
  turning: Turning = 0,
) -> List<List<Fix>> {
  var rng = random.new(seed)
  size = rng.between(2, 24)
  var tracks = draw_band(edit rng, size, schedule, going.top_pace, turning: turning)
  way = rng.between(if is_sideways { going.least_way_aside } else { going.least_way }, 30_000)
  (east, north) = if is_sideways { (0, way) } else { (way, 0) }
  for ago in 0..positions { displace(edit tracks[size - 1], ago, east, north) }
  tracks
}

fn is_last_named(tracks: [List<Fix>]) -> Bool {
  report_on(tracks).strays.any(party => party.horses.has(tracks.size - 1))
}

test "a horse that goes far is named by its third position, whenever the collars report" (
  seed: u64,
  schedule: Schedule,
  going: Going,
  is_sideways: Bool,
  turning: Turning,
) {
  expect is_last_named(
    band_with_leaver(
      seed,
      schedule,
      going,
      positions: 3,
      is_sideways: is_sideways,
      turning: turning,
    )
  )
}

test "a horse that goes far is named at its second position, once its band has reported since" (
  seed: u64,
  schedule: Schedule,
  going: Going,
  is_sideways: Bool,
  turning: Turning,
) {
  var tracks = band_with_leaver(
    seed,
    schedule,
    going,
    positions: 3,
    is_sideways: is_sideways,
    turning: turning,
  )
  lose(edit tracks[tracks.size - 1], 0)
  expect is_last_named(tracks)
}

test "a horse that goes far is named at its second position, however many collars are unheard" (
  seed: u64,
) {
  var rng = random.new(seed)
  size = rng.between(3, 12)
  var tracks = draw_band(edit rng, size, :together, top_pace: 1)
  for ago in 0..2 { displace(edit tracks[size - 1], ago, 0, 20_000) }

  // One companion at least goes on reporting. The silences are 30 to 60 hours.
  var others = List.filled_by(size - 1, horse => horse)
  rng.shuffle(edit others)
  for horse in others.first_items(rng.between(1, size - 2)) {
    tracks[horse].truncate(rounds - rng.between(5, 10))
  }

  expect is_last_named(tracks)
}

test "a companion that reports halfway between a leaver's positions doesn't delay it" {
  var tracks = each(
    band_with_leaver(4243538886450978414, :any_time, :traveling, positions: 3),
    band_with_leaver(11015602507952170362, :whole_hours, :standing, positions: 3),
  )

  lose(edit tracks[tracks.size - 1], 0)
  expect is_last_named(tracks)
}

// `parts` has each horse's part.
data Split { tracks: List<List<Fix>>, parts: List<Int> }

// A line breaks into parts of about the same size, which walk 3 to 25 km from each other. They may
// have only just set out. If it's over, they have been at least 12 km apart for 16 hours.
fn draw_split(
  edit rng: Rng,
  part_count: Int,
  schedule: Schedule,
  is_over: Bool = false,
  turning: Turning = 0,
) -> Split {
  largest = rng.between(2, 6)
  var parts = List<Int>()
  for part in 0..part_count {
    parts.grow_by(if rng.chance(0.6) { largest } else { rng.between(1, largest) }, part)
  }

  var tracks =
    draw_band(edit rng, parts.size, schedule, top_pace: 1_000, branch_chance: 0.0, turning: turning)
  began = now - 1h * rng.between(if is_over { 24 } else { 1 }, 30)
  way = rng.between(if is_over { 12_000 } else { 3_000 }, 25_000)
  for horse, part in parts {
    for edit fix in tracks[horse] {
      fix = moved(fix, part * ((fix.at - began).seconds() * 1_500 / 3_600).clamp(0, way), 0)
    }
  }

  Split { tracks, parts }
}

// The worst wild fix is one that happens to be among other horses.
fn Split.spoil(edit self, edit rng: Rng) {
  if rng.chance(0.7) { return spoil_one(edit rng, edit @tracks) }
  round = rounds - 1 - rng.below(2)
  place = @tracks[rng.below(@tracks.size)][round].place
  @tracks[rng.below(@tracks.size)][round].place = place
}

// Horses are in one part if a chain leads from one to the other, with links of up to 2 km.
fn parts_in_sight(places: [Place]) -> List<Int> {
  var parts = List.filled_by(places.size, horse => horse)
  for a, here in places {
    for b, there in places {
      if here.distance_to(there) > 2_000 { continue }
      parts = parts.map(part => if part == parts[b] { parts[a] } else { part })
    }
  }

  parts
}

fn Split.has_really_strayed(self, horse: Size) -> Bool {
  own_side = @parts.count(part => part == @parts[horse])
  own_side == 1 or @parts.any(other => @parts.count(part => part == other) > own_side)
}

fn Split.expect_only_real_strays(self) {
  strays = report_on(@tracks).strays.flat_map(party => party.horses)
  expect strays.filter(horse => not @has_really_strayed(horse)) == []
}

fn expect_only_real_strays(seed: u64, part_count: Int, schedule: Schedule, turning: Turning = 0) {
  var rng = random.new(seed)
  var split = draw_split(edit rng, part_count, schedule, turning: turning)
  split.spoil(edit rng)
  split.expect_only_real_strays()
}

test "when a band splits in two, one wild or lost position makes no stray of the wrong side" (
  seed: u64,
  schedule: Schedule,
  turning: Turning,
) {
  expect_only_real_strays(seed, 2, schedule, turning)
}

test "horses that report at odd times don't let a wild position tip a split" {
  expect_only_real_strays(988, 2, :within_hour)
}

test "one wild or lost position doesn't tip a split in three, if the collars report together" (
  seed: u64,
) {
  expect_only_real_strays(seed, 3, :together)
}

test "parts that are still in sight as they split don't let a wild position tip it" {
  (seed, turning) = each((6_866, 1_106), (18_072, 792), (99_718, 358))
  expect_only_real_strays(u64(seed), 3, :together, Turning(turning))
}

test "after a split, just the real strays are named, if the collars report within an hour" (
  seed: u64,
) {
  var rng = random.new(seed)
  schedule = each(Schedule.together, :within_minute, :within_quarter, :within_hour)
  split = draw_split(edit rng, each(2, 3), schedule, is_over: true)
  found = report_on(split.tracks)
  for horse in 0..split.parts.size {
    expect found.strays.any(party => party.horses.has(horse)) == split.has_really_strayed(horse)
  }
}

// Moves a few parties at their last two fixes.
fn scatter(edit rng: Rng, edit tracks: [List<Fix>]) {
  for _ in 0..rng.between(1, 3) {
    most = [1_500, 3_000, 12_000][rng.below(3)]
    (east, north) = (rng.between(-most, most), rng.between(-most, most))
    first = rng.below(tracks.size)
    for horse in first..min(first + rng.between(1, 4), tracks.size) {
      for ago in 0..2 { displace(edit tracks[horse], ago, east, north) }
    }
  }
}

test "whichever horses move, the strays are just those that are out of sight of a larger part" (
  seed: u64,
) {
  var rng = random.new(seed)
  size = rng.between(2, 16)
  var tracks = draw_band(edit rng, size, :together)
  scatter(edit rng, edit tracks)
  split = Split { tracks, parts: parts_in_sight(tracks.map(fixes => fixes[rounds - 1].place)) }

  // As the band walks, rounding can put a link of just 2 km on either side of the limit.
  if split.parts != parts_in_sight(tracks.map(fixes => fixes[rounds - 2].place)) { return }
  strays = report_on(tracks).strays.flat_map(party => party.horses)
  for horse in 0..size { expect strays.has(horse) == split.has_really_strayed(horse) }
}

// Two pastures lie around horses of the herd. Most horses are kept alike, and the rest at random.
fn draw_keeping(edit rng: Rng, tracks: [List<Fix>]) -> Keeping {
  var choices: List<Pasture?> = [none]
  for name in ["Nuur", "Gol"] {
    middle = tracks[rng.below(tracks.size)][rounds - 3].place
    choices.push(Pasture { name, middle, radius: rng.between(1, 12) })
  }

  usual = rng.below(3)
  var pastures = Map<Size, Pasture>()
  for horse in 0..tracks.size {
    if choices[if rng.chance(0.6) { usual } else { rng.below(3) }] is some(circle) {
      pastures[horse] = circle
    }
  }

  Keeping { pastures }
}

test "however horses are kept, the loose ones and the strays are those of a plain model" (
  seed: u64,
) {
  var rng = random.new(seed)
  size = rng.between(2, 12)
  var tracks = draw_band(edit rng, size, :together, top_pace: 1)
  scatter(edit rng, edit tracks)
  keeping = draw_keeping(edit rng, tracks)
  places = tracks.map(fixes => fixes[rounds - 1].place)
  parts = parts_in_sight(places)
  herd = List.filled_by(size, horse => Size(horse))
  loose = herd.filter(horse => {
    keeping.pastures.get(horse) is some(circle)
      and circle.middle.distance_to(places[horse]) > 1_000 * circle.radius
  })

  found = report_on(tracks, keeping)
  expect found.loose.flat_map(party => party.horses).sorted() == loose
  for horse in herd {
    own_side = parts.count(part => part == parts[horse])
    left = herd.filter(other => {
      parts[other] != parts[horse]
        and keeping.pastures.get(other)?.name == keeping.pastures.get(horse)?.name
        and not loose.has(other)
    })

    has_strayed = not loose.has(horse) and left.any(one => {
      own_side == 1 or left.count(other => parts[other] == parts[one]) > own_side
    })

    expect found.strays.any(party => party.horses.has(horse)) == has_strayed
  }
}

test "keeping horses makes no new stray, whenever the collars report and whatever they send" (
  seed: u64,
  schedule: Schedule,
) {
  var rng = random.new(seed)
  size = rng.between(2, 12)
  var tracks = draw_band(edit rng, size, schedule)
  scatter(edit rng, edit tracks)
  spoil_one(edit rng, edit tracks)
  keeping = draw_keeping(edit rng, tracks)
  if_free = report_on(tracks).strays.flat_map(party => party.horses)
  if_kept = report_on(tracks, keeping).strays.flat_map(party => party.horses)
  expect if_kept.all(horse => if_free.has(horse))
}

test "a wild position from days ago doesn't teach the wrong companions" (
  seed: u64,
  schedule: Schedule,
) {
  var rng = random.new(seed)
  var split = draw_split(edit rng, 2, schedule)
  ago = rng.between(3, rounds - 1)
  error = [2_000, 6_000, 40_000][rng.below(3)]
  (east, north) = (rng.between(-error, error), rng.between(-error, error))
  displace(edit split.tracks[rng.below(split.parts.size)], ago, east, north)
  split.expect_only_real_strays()
}

// README.md gives these shares, so change it if they change.
test "with collars on their own hours, a near horse is seldom named and a far one may be late" {
  expect percent_named(way: 6_000, positions: 9) == 15
  expect percent_named(way: 8_000, positions: 3) == 100
  expect percent_named(way: 12_000, positions: 2) == 66
}

// README.md gives these too.
test "with one position in eight lost, a near horse is often missed" {
  expect [3_000, 6_000, 8_000].map(way => percent_named(way, 9, :together, lost: 0.125))
    == [59, 75, 99]
}

fn percent_named(way: Int, positions: Int, schedule: Schedule = :any_time, lost: F64 = 0.0) -> Int {
  List
    .filled_by(100, seed => {
      var rng = random.new(u64(seed))
      size = rng.between(3, 20)
      var tracks = draw_band(edit rng, size, schedule, top_pace: 1)
      for ago in 0..positions { displace(edit tracks[size - 1], ago, 0, way) }
      for edit fixes in tracks { fixes.retain(_ => not rng.chance(lost)) }
      is_last_named(tracks)
    })
    .count(is_named => is_named)
}

test "who is to be fetched doesn't depend on the order of the collars worn now" (
  seed: u64,
  schedule: Schedule,
) {
  var rng = random.new(seed)
  size = rng.between(3, 14)
  var tracks = draw_band(edit rng, size, schedule)
  way = rng.between(1_500, 9_000)
  for edit fixes in tracks {
    north = [-way, 0, 0, 0, way][rng.below(5)]
    for ago in 0..2 { displace(edit fixes, ago, 0, north) }
  }

  for _ in 0..rng.below(4) { spoil_one(edit rng, edit tracks) }
  var ranks = List.filled_by(size, horse => Size(horse))
  rng.shuffle(edit ranks)
  shuffled = Census(ranks.map(horse => named("Bor", tracks[horse])), 1, now, Ranking { ranks })
  to_fetch = report.prepare(shuffled, none, all_free).to_fetch.map(horse => ranks[horse])
  expect Set.of(to_fetch) == report_on(tracks).to_fetch
}

// The collars get newer toward each end of the line, down to two positions. A horse with no collar
// in the middle would leave a gap, and the two pieces would have been two bands for all that's
// known.
fn Split.collar_late(edit self, edit rng: Rng) {
  oldest = rng.below(@parts.size)
  var sizes =
    List.filled(@parts.size, if rng.chance(0.5) { rounds } else { rng.between(12, rounds) })
  for horse in oldest + 1..@parts.size { sizes[horse] = newer_or_same(edit rng, sizes[horse - 1]) }
  for horse in reverse 0..oldest { sizes[horse] = newer_or_same(edit rng, sizes[horse + 1]) }
  for horse, size in sizes { @tracks[horse].remove_range(0, rounds - size) }
}

fn newer_or_same(edit rng: Rng, positions: Int) -> Int {
  if rng.chance(0.3) { rng.between(2, positions) } else { positions }
}

test "when a band splits in two, new collars make no stray of the wrong side" (
  seed: u64,
  schedule: Schedule,
  turning: Turning,
) {
  var rng = random.new(seed)
  var split = draw_split(edit rng, 2, schedule, turning: turning)
  split.collar_late(edit rng)
  split.expect_only_real_strays()
}

// Any position of any collar is wild. It may happen to be among other horses.
fn Split.spoil_any(edit self, edit rng: Rng) {
  (horse, other) = (rng.below(@parts.size), rng.below(@parts.size))
  ago = rng.below(min(@tracks[horse].size, [3, rounds][rng.below(2)]))
  if rng.chance(0.3) and ago < @tracks[other].size {
    place = @tracks[other][@tracks[other].size - 1 - ago].place
    @tracks[horse][@tracks[horse].size - 1 - ago].place = place
  } else {
    error = [2_000, 6_000, 40_000, 900_000][rng.below(4)]
    displace(edit @tracks[horse], ago, rng.between(-error, error), rng.between(-error, error))
  }
}

fn split_with_new_collars(seed: u64, schedule: Schedule, turning: Turning) -> Split {
  var rng = random.new(seed)
  var split = draw_split(edit rng, 2, schedule, turning: turning)
  split.collar_late(edit rng)
  split.spoil_any(edit rng)
  split
}

test "one wild position, however old, doesn't tip a split in two, however new the collars" (
  seed: u64,
  schedule: Schedule,
  turning: Turning,
) {
  split_with_new_collars(seed, schedule, turning).expect_only_real_strays()
}

test "a wild position that draws new collars into the other band doesn't tip a split" {
  (seed, turning) = each((7_094, 398), (18_844, 268))
  split_with_new_collars(u64(seed), :any_time, Turning(turning)).expect_only_real_strays()
}

test "with new collars, a horse is named just if it left more companions than its side has horses" (
  seed: u64,
) {
  var rng = random.new(seed)
  var split = draw_split(edit rng, 2, :together, is_over: true)
  split.collar_late(edit rng)
  learned = learn_from(split.tracks)
  strays = report_on(split.tracks).strays.flat_map(party => party.horses)
  for horse, part in split.parts {
    own_side = split.parts.count(other => other == part)
    left = learned.companions[horse].count(other => split.parts[other] != part)
    expect strays.has(horse) == (left > own_side or (left > 0 and own_side == 1))
  }
}
