// Plays some weeks on a made-up steppe where the truth is known, and compares the server with it.
// The collars report every six hours, each at its own time. One fix in eight is lost, and every
// other day each band has a wild one.
import random
import ./following { Turn }
import ./report
import ./state { State }
import ./steppe { now }
import ./track { Fix }

const band_sizes = [12, 7, 4, 2]

// Horses that really are together. Distances are in kilometers.
type Party { home: F64, east: F64, north: F64 = 0.0, next_wild_hour: Int = 30 }

type Season {
  rng: random.Rng,
  hour: Int = 0,
  has_wild_fixes: Bool = true,
  parties: List<Party> = [],
  party_of: List<Size> = [],  // For each horse.
  phases: List<Int> = [],     // For each horse, the hour of the six at which it reports.
  herd: State = State(),
}

fn collar(horse: Int) -> Text { "c{horse.zero_pad(2)}" }

fn Season.new(seed: u64) -> Season {
  var season = Season { rng: random.new(seed) }
  for party, size in band_sizes {
    season.parties.push(Party { home: 20.0 * F64(party), east: 20.0 * F64(party) })
    for _ in 0..size {
      name = collar(season.party_of.size)
      season.herd.add_horse(name, name, now)
      season.party_of.push(party)
      season.phases.push(season.rng.below(6))
    }
  }

  season
}

fn Season.time(self) -> Moment { now + 1h * @hour }

fn Season.jitter(edit self, size: F64) -> F64 { size * (2.0 * @rng.float() - 1.0) }

// A party grazes around its home, and each day walks 4 km to water and back.
fn Season.move_parties(edit self) {
  to_water = match @hour % 24 {
    8 | 9 => 2.0
    12 | 13 => -2.0
    else => 0.0
  }

  for index in 0..@parties.size {
    (east, north) = (@jitter(0.4), @jitter(0.4))
    edit party = @parties[index]
    party.east += east + ((party.home - party.east) / 4.0).clamp(-3.0, 3.0)
    party.north += north + to_water - party.north / 50.0
  }
}

fn Season.send_fix(edit self, horse: Size) {
  index = @party_of[horse]
  is_wild = @has_wild_fixes and @hour >= @parties[index].next_wild_hour
  if is_wild { @parties[index].next_wild_hour = @hour + 48 }

  error = if is_wild { [3.0, 30.0, 900.0][@rng.below(3)] } else { 0.25 }
  (east, north) = (@jitter(error), @jitter(error))
  place = steppe.place(@parties[index].east + east, @parties[index].north + north)
  @herd.add_fix(collar(horse), Fix { at: @time(), place }, @time())
}

fn Season.pass_hours(edit self, hours: Int) {
  for _ in 0..hours {
    @hour += 1
    @move_parties()
    for horse in 0..@phases.size {
      if @hour % 6 == @phases[horse] and @rng.below(8) > 0 { @send_fix(horse) }
    }

    @herd.follow_bands(@time())
  }
}

// The horses walk off to live this many kilometers east of the first band's home.
fn Season.send_off(edit self, horses: [Size], home: F64) {
  @parties.push(Party { ..@parties[@party_of[horses[0]]], home, next_wild_hour: @hour + 48 })
  for horse in horses { @party_of[horse] = @parties.size - 1 }
}

fn Season.turns(self) -> List<Turn> { @herd.history().map(event => event.turn) }

fn Season.to_fetch(self) -> List<Size> {
  report.prepare(@herd.census(@time()), none, @herd.keeping()).to_fetch.keys().sorted()
}

test "in two ordinary weeks, nothing ever needs fetching" {
  var season = Season(u64(each(0..20)))
  for _ in 0..14 * 8 {
    season.pass_hours(3)
    expect season.to_fetch() == []
  }
}

test "a horse that walks off is the one to fetch within a day, and still is a week later" {
  var season = Season(u64(each(0..10)))
  season.pass_hours(24 * 10)
  season.has_wild_fixes = false
  season.send_off([0], home: -12.0)
  season.pass_hours(24)
  for _ in 0..7 * 4 {
    expect season.to_fetch() == [0]
    season.pass_hours(6)
  }
}

test "a band that leaves its range is the one to fetch within a day" {
  var season = Season(u64(each(0..10)))
  season.pass_hours(24 * 10)
  season.parties[3].home = 100.0
  season.pass_hours(24)
  expect season.to_fetch() == [23, 24]
}

test "without wild fixes, the history has the split and the reunion that happened" {
  var season = Season(u64(each(0..10)))
  season.has_wild_fixes = false
  season.pass_hours(48)
  settled = season.turns().size
  season.pass_hours(24 * 5)
  season.send_off([0, 1, 2, 3], home: -15.0)
  season.pass_hours(24 * 3)
  expect season.to_fetch() == [0, 1, 2, 3]
  [:split(leavers, parent)] = season.turns()[settled..] else panic("{season.turns()}")

  // While the two parts are within a walk of each other, a stale collar fits either of them, so
  // the history may have a brief extra split, and either number may be the one that lasts.
  season.parties[4].home = 0.0
  season.pass_hours(12)
  for horse in 0..4 { season.party_of[horse] = 0 }
  season.pass_hours(24 * 2)
  survivor = season.herd.horses.get(collar(0))?.last_band else panic("it's in a band")
  expect season.turns().has(:joined(if survivor == parent { leavers } else { parent }, survivor))
  expect season.herd.horses.all().values()[..12].all(horse => horse.last_band == survivor)
  expect season.to_fetch() == []
}
