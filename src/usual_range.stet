// Finds the bands that are outside the ground where their horses usually graze.
import ./census { Census }
import ./geo { Meters, Place }
import ./track { day, Fix }

// Ground is usual if the horse was near it on this many days, so one wild fix or one trip isn't.
const min_days_visited = 3

// In meters, how far from usual ground is still inside the range.
const margin = 5_000

// In meters, how much nearer or further a horse must get to be going anywhere.
const min_progress = 1_000

// Progress is measured over at least this long.
const progress_time = 5h

pub type Trend = heading_out | staying_out | coming_back

// `distance` is from usual ground.
pub data Excursion { band: Size, distance: Meters, trend: Trend }

data Reading { distance: Meters, progress: Int }

// A band is out if at least two of its horses are, and most of those whose range is known.
pub fn find_excursions(census: Census, camp: Place?) -> List<Excursion> {
  var excursions = List<Excursion>()
  for band, horses in census.grouping.bands {
    readings = horses.filter_map(horse => reading(census.believable[horse], camp))
    outside = readings.filter(one => one.distance > margin)
    if outside.size < 2 or 2 * outside.size <= readings.size { continue }

    distance = outside.map(one => one.distance).sorted()[(outside.size - 1) / 2]
    excursions.push(Excursion { band, distance, trend: trend_of(outside) })
  }

  excursions
}

fn trend_of(readings: [Reading]) -> Trend {
  if 2 * readings.count(one => one.progress >= min_progress) > readings.size { return :heading_out }
  if 2 * readings.count(one => one.progress <= -min_progress) > readings.size {
    return :coming_back
  }

  :staying_out
}

// Only the older half of a track teaches, or a band that ran off would soon make that usual.
// Returns none until that half has enough days.
fn reading(fixes: [Fix], camp: Place?) -> Reading? {
  (first, last) = (try fixes.first(), try fixes.last())
  halfway = first.at + (last.at - first.at) / 2
  older = fixes[..fixes.partition_point(fix => fix.at <= halfway)]
  previous = try fixes.last_where(fix => last.at - fix.at >= progress_time)
  distance = try distance_to_usual(last.place, older, camp)
  Reading { distance, progress: distance - try distance_to_usual(previous.place, older, camp) }
}

// The camp is always usual ground, so the horses aren't out of range when the family moves them.
fn distance_to_usual(place: Place, fixes: [Fix], camp: Place?) -> Meters? {
  var nearest_each_day = List<Meters>()
  for one_day in fixes.chunks_by(fix => fix.at.round_down(day)) {
    nearest_each_day.push(try one_day.map(fix => place.distance_to(fix.place)).min())
  }

  to_pasture = try nearest_each_day.sorted().get(min_days_visited - 1)
  if camp is some(home) { min(to_pasture, place.distance_to(home)) } else { to_pasture }
}
