// Made-up places, tracks and herds for the tests, in kilometers from a camp and hours before `now`.
import ./census { Census }
import ./companions { Learned }
import ./geo { Place }
import ./horse { Horse, Name }
import ./keeping { Keeping }
import ./pasture { Pasture }
import ./ranking { Ranking }
import ./report { Report }
import ./track { Fix, Track }

pub const now = Moment.from_seconds(1_799_496_000)  // Noon in UTC.

pub fn place(east: F64, north: F64 = 0.0) -> Place {
  geo.parse_place("{47.0 + north / 111.195}", "{106.0 + east / 75.835}") else panic("off the map")
}

pub fn fix(hours_ago: Int, east: F64, north: F64 = 0.0) -> Fix {
  Fix { at: now - 1h * hours_ago, place: place(east, north) }
}

// A fix at each of `easts`, six hours apart. The last is `lag` hours old.
pub fn passing(easts: [F64], lag: Int = 0) -> List<Fix> {
  List.filled_by(easts.size, i => fix(lag + 6 * (easts.size - 1 - i), easts[i]))
}

// The same, after some days at `home`.
pub fn walk(days_at_home: Size, easts: [F64], home: F64 = 0.0, lag: Int = 0) -> List<Fix> {
  passing(List.filled(4 * days_at_home, home) + easts, lag)
}

pub fn named(name: Str, fixes: [Fix]) -> Horse {
  var track = Track()
  for one in fixes {
    track.add(one, one.at) catch refusal { panic("{refusal}") }
  }

  Horse { name: Name.of(name) else panic("not a name"), track }
}

// Ties go to the horse that's listed first.
pub fn ranked_as_listed(count: Size) -> Ranking {
  Ranking { ranks: List.filled_by(count, horse => Size(horse)) }
}

pub fn census_of_named(horses: [Horse], at: Moment = now) -> Census {
  Census(horses, 1, at, ranked_as_listed(horses.size))
}

pub fn census_of(tracks: [List<Fix>], at: Moment = now) -> Census {
  census_of_named(tracks.map(fixes => named("Bor", fixes)), at)
}

pub fn learn_from(tracks: [List<Fix>]) -> Learned {
  companions.learn(tracks, now, ranked_as_listed(tracks.size))
}

pub const all_free = Keeping { pastures: Map() }

// These horses are kept on one pasture.
pub fn kept(horses: [Size], east: F64 = 0.0, radius: pasture.Kilometers = 5) -> Keeping {
  circle = Pasture { name: "Nuur", middle: place(east), radius }
  Keeping { pastures: Map.of(horses, horse => (horse, circle)) }
}

// The family hasn't said where its camp is.
pub fn report_on(tracks: [List<Fix>], keeping: Keeping = all_free, at: Moment = now) -> Report {
  report.prepare(census_of(tracks, at), none, keeping)
}
