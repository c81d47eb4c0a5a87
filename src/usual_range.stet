// Finds the bands and lone horses that are outside the ground where they usually graze.
import ./census { Census }
import ./geo { Meters, Place }
import ./grouping { Standing }
import ./keeping { Keeping }
import ./track { Fix }
import ./usual_ground { Ground, Past }

// In meters, how far from usual ground is still inside the range.
const margin = 5_000

// In meters, how much nearer or further a horse must get to be going anywhere.
const min_progress = 1_000

// Progress is measured over at least this long.
const progress_time = 5h

// A collar has gone quiet once two of its band's free horses have reported this long after it.
const quiet_time = 5h

pub type Trend = heading_out | staying_out | coming_back

// `horses` has the band's free horses, or one that's in no band. `distance` is from usual ground.
pub data Excursion { band: Size?, horses: List<Size>, distance: Meters, trend: Trend }

// How far a horse is from usual ground, and how far it was some hours before.
data Reading { distance: Meters, before: Meters }

fn Reading.is_outside_twice(self) -> Bool { min(@distance, @before) > margin }

// One fix a little way out may be a walk to water.
fn Reading.is_outside(self) -> Bool { @distance > 2 * margin or @is_outside_twice() }

fn Reading.progress(self) -> Int { @distance - @before }

// The bands come first, and then the lone horses that aren't `strays`. `companions` has each
// horse's usual companions.
pub fn find_excursions(
  census: Census,
  companions: [List<Size>],
  camp: Place?,
  keeping: Keeping,
  strays: [Size],
) -> List<Excursion> {
  // It names the band's free horses, and no kept one.
  claim every excursion in result {
    if excursion.band is some(band) {
      census.grouping.bands.get(band) is some(horses)
        and excursion.horses == horses.filter(horse => not keeping.pastures.has(horse))
    }
  }

  // A horse is named by itself only if it's free, in no band and no stray.
  claim every excursion in result {
    if excursion.band is none {
      excursion.horses is [horse]
        and census.grouping.alone.has(horse)
        and not keeping.pastures.has(horse)
        and not strays.has(horse)
    }
  }

  past = Past(census, camp)
  standings = census.grouping.standings()
  var excursions = List<Excursion>()
  for band, horses in census.grouping.bands {
    free = horses.filter(horse => not keeping.pastures.has(horse))
    readings = read_band(census, past, companions, standings, band, free)
    if band_excursion(band, free, readings) is some(found) { excursions.push(found) }
  }

  for horse in census.grouping.alone {
    if keeping.pastures.has(horse) or strays.has(horse) { continue }
    own = reading(census.possible[horse], past.ground_alone(horse, companions[horse])) else continue
    if lone_excursion(horse, own) is some(found) { excursions.push(found) }
  }

  excursions
}

// A band is out if most of the horses that have a say are, and at least two.
fn band_excursion(band: Size, free: [Size], readings: [Reading]) -> Excursion? {
  claim if result is some(found) { found.band == band and found.horses == free }

  outside = readings.filter(one => one.is_outside())
  if outside.size < 2 or 2 * outside.size <= readings.size { return none }

  distance = outside.map(one => one.distance).sorted()[(outside.size - 1) / 2]
  Excursion { band, horses: free, distance, trend: trend_of(outside) }
}

// No other collar bears a lone horse out, so one fix isn't enough at any distance.
fn lone_excursion(horse: Size, own: Reading) -> Excursion? {
  claim if result is some(found) { found.band is none and found.horses == [horse] }

  if not own.is_outside_twice() { return none }
  Excursion { band: none, horses: [horse], distance: own.distance, trend: trend_of([own]) }
}

// The readings of those that have a say, among a band's free horses.
fn read_band(
  census: Census,
  past: Past,
  companions: [List<Size>],
  standings: [Standing],
  band: Size,
  free: [Size],
) -> List<Reading> {
  horses = census.grouping.bands[band]
  quiet = gone_quiet(census, horses, free)
  free.filter(horse => not quiet.has(horse)).filter_map(horse => {
    // The rest of the band may be horses that live here, and that these have only just met. But a
    // horse that came by itself goes by the band, as one wild fix is enough to put it there, and
    // to bring its quiet companions along.
    has_companion_here =
      companions[horse].any(other => standings[other] == :in_band(band) and not quiet.has(other))
    mates = if has_companion_here { companions[horse][..] } else { horses[..] }
    reading(census.possible[horse], past.ground_in_band(horse, mates))
  })
}

// These horses only show where the band used to be, so they have no say.
fn gone_quiet(census: Census, horses: [Size], free: [Size]) -> Set<Size> {
  times = free.map(horse => census.latest(horse).at)
  Set.of(horses.filter(horse => {
    own = census.latest(horse).at
    times.count(at => at - own >= quiet_time) >= 2
  }))
}

fn trend_of(readings: [Reading]) -> Trend {
  if 2 * readings.count(one => one.progress() >= min_progress) > readings.size {
    return :heading_out
  }

  if 2 * readings.count(one => one.progress() <= -min_progress) > readings.size {
    return :coming_back
  }

  :staying_out
}

// Returns none while the ground is unknown.
fn reading(fixes: [Fix], ground: Ground) -> Reading? {
  last = try fixes.last()
  previous = try fixes.last_where(fix => last.at - fix.at >= progress_time)
  Reading {
    distance: try ground.distance_to(last.place),
    before: try ground.distance_to(previous.place),
  }
}
