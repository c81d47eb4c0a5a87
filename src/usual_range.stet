// Finds the bands and lone horses that are outside the ground where they usually graze.
import ./census { Census }
import ./geo { Meters, Place }
import ./keeping { Keeping }
import ./ranking { Ranking }
import ./track { day, Fix }

// Ground is usual if the band was near it on this many days, so one wild fix or one trip isn't.
const min_days_visited = 3

const days_to_learn = 6

// A collar that reports at the same hours each day may never see the band at water, so several
// tracks are pooled. More than this would add time and little ground.
const max_teachers = 8

// In meters, how far from usual ground is still inside the range.
const margin = 5_000

// In meters, how much nearer or further a horse must get to be going anywhere.
const min_progress = 1_000

// Progress is measured over at least this long.
const progress_time = 5h

// A collar has gone quiet once two of its band's free horses have reported this long after it.
const quiet_time = 5h

pub type Trend = heading_out | staying_out | coming_back

// `horses` has the band's free horses, or one that's in no band. `distance` is from usual ground.
pub data Excursion { band: Size?, horses: List<Size>, distance: Meters, trend: Trend }

// How far a horse is from usual ground, and how far it was some hours before.
data Reading { distance: Meters, before: Meters }

fn Reading.is_outside_twice(self) -> Bool { min(@distance, @before) > margin }

// One fix a little way out may be a walk to water.
fn Reading.is_outside(self) -> Bool { @distance > 2 * margin or @is_outside_twice() }

fn Reading.progress(self) -> Int { @distance - @before }

// A band is out if most of the free horses that have a say are, and at least two. The bands come
// first, and then the lone horses that aren't `strays`. `companions` has each horse's usual
// companions.
pub fn find_excursions(
  census: Census,
  companions: [List<Size>],
  camp: Place?,
  keeping: Keeping,
  strays: [Size],
) -> List<Excursion> {
  // It names the band's free horses, and no kept one.
  claim every excursion in result {
    if excursion.band is some(band) {
      census.grouping.bands.get(band) is some(horses)
        and excursion.horses == horses.filter(horse => not keeping.pastures.has(horse))
    }
  }

  // A horse is named by itself only if it's free, in no band and no stray.
  claim every excursion in result {
    if excursion.band is none {
      excursion.horses is [horse]
        and census.grouping.alone.has(horse)
        and not keeping.pastures.has(horse)
        and not strays.has(horse)
    }
  }

  halves = census.believable.map(fixes => older_half(fixes))
  standings = census.grouping.standings()
  var excursions = List<Excursion>()
  for band, horses in census.grouping.bands {
    free = horses.filter(horse => not keeping.pastures.has(horse))
    quiet = gone_quiet(census, horses, free)
    readings = free.filter(horse => not quiet.has(horse)).filter_map(horse => {
      // The rest of the band may be horses that live here, and that these have only just met. But a
      // horse that came by itself goes by the band, as one wild fix is enough to put it there, and
      // to bring its quiet companions along.
      has_companion_here =
        companions[horse].any(other => standings[other] == :in_band(band) and not quiet.has(other))
      mates = if has_companion_here { companions[horse][..] } else { horses[..] }
      reading(census.believable[horse], usual_fixes(halves, horse, mates, census.ranking), camp)
    })

    outside = readings.filter(one => one.is_outside())
    if outside.size < 2 or 2 * outside.size <= readings.size { continue }

    distance = outside.map(one => one.distance).sorted()[(outside.size - 1) / 2]
    excursions.push(Excursion { band, horses: free, distance, trend: trend_of(outside) })
  }

  for horse in census.grouping.alone {
    if keeping.pastures.has(horse) or strays.has(horse) { continue }
    usual = usual_fixes(halves, horse, companions[horse], census.ranking)
    own = reading(census.believable[horse], usual, camp, days_needed_alone(usual)) else continue

    // No other collar bears it out, so one fix isn't enough at any distance.
    if not own.is_outside_twice() { continue }
    trend = trend_of([own])
    excursions.push(Excursion { band: none, horses: [horse], distance: own.distance, trend })
  }

  excursions
}

// These horses only show where the band used to be, so they have no say.
fn gone_quiet(census: Census, horses: [Size], free: [Size]) -> Set<Size> {
  times = free.map(horse => census.latest(horse).at)
  Set.of(horses.filter(horse => {
    own = census.latest(horse).at
    times.count(at => at - own >= quiet_time) >= 2
  }))
}

fn trend_of(readings: [Reading]) -> Trend {
  if 2 * readings.count(one => one.progress() >= min_progress) > readings.size {
    return :heading_out
  }

  if 2 * readings.count(one => one.progress() <= -min_progress) > readings.size {
    return :coming_back
  }

  :staying_out
}

// Returns the old fixes of a horse and its mates, in order of time.
fn usual_fixes(halves: [[Fix]], horse: Size, mates: [Size], ranking: Ranking) -> List<Fix> {
  longest_first =
    mates.filter(mate => mate != horse).sorted_by(mate => (-halves[mate].size, ranking.rank(mate)))
  var pooled = copy halves[horse]
  for mate in longest_first.first_items(max_teachers - 1) { pooled.extend(halves[mate]) }

  pooled.sorted_by(fix => fix.at)
}

// Only this much of a track teaches, or a band that ran off would soon make that usual. It's empty
// if the track is too short.
fn older_half(fixes: [Fix]) -> [Fix] {
  [first, .., last] = fixes else return fixes[..0]
  if last.at - first.at < day * days_to_learn { return fixes[..0] }
  var halfway = first.at + (last.at - first.at) / 2

  // A long silence can fill the older half, so it also has half of the days with a fix.
  days = by_day(fixes)
  if days.size > days_to_learn { halfway = max(halfway, days[days.size / 2][0].at) }
  fixes[..fixes.partition_point(fix => fix.at <= halfway)]
}

fn by_day(fixes: [Fix]) -> List<[Fix]> { fixes.chunks_by(fix => fix.at.round_down(day)) }

// With no day to spare, a wild fix that's the only one of its day would leave no ground usual.
fn days_needed_alone(usual: [Fix]) -> Int {
  days = by_day(usual)
  hangs_on_one_fix = days.size == min_days_visited and days.any(fixes => fixes.size == 1)
  if hangs_on_one_fix { min_days_visited - 1 } else { min_days_visited }
}

// Returns none while the range is unknown.
fn reading(fixes: [Fix], usual: [Fix], camp: Place?, days: Int = min_days_visited) -> Reading? {
  last = try fixes.last()
  previous = try fixes.last_where(fix => last.at - fix.at >= progress_time)
  Reading {
    distance: try distance_to_usual(last.place, usual, camp, days),
    before: try distance_to_usual(previous.place, usual, camp, days),
  }
}

// The camp is always usual ground, so the horses aren't out of range when the family moves them.
fn distance_to_usual(place: Place, fixes: [Fix], camp: Place?, days: Int) -> Meters? {
  var nearest_each_day = List<Meters>()
  for one_day in by_day(fixes) {
    nearest_each_day.push(try one_day.map(fix => place.distance_to(fix.place)).min())
  }

  to_pasture = try nearest_each_day.sorted().get(days - 1)
  if camp is some(home) { min(to_pasture, place.distance_to(home)) } else { to_pasture }
}
