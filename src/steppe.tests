// Made-up places and times for the tests, in kilometers from a camp and hours before `now`.
import ./geo { Place }
import ./horse { Horse, Name }
import ./track { Fix, Track }

pub const now = Moment.from_seconds(1_799_496_000)  // Noon in UTC.

pub fn place(east: F64, north: F64 = 0.0) -> Place {
  geo.parse_place("{47.0 + north / 111.195}", "{106.0 + east / 75.835}") else panic("off the map")
}

pub fn fix(hours_ago: Int, east: F64, north: F64 = 0.0) -> Fix {
  Fix { at: now - 1h * hours_ago, place: place(east, north) }
}

pub fn named(name: Str, fixes: [Fix]) -> Horse {
  var track = Track()
  for one in fixes {
    track.add(one, one.at) catch refusal { panic("{refusal}") }
  }

  Horse { name: Name.of(name) else panic("not a name"), track }
}
