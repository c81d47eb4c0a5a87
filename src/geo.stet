// Places on the ground. The sums treat the land between two places as flat, which is accurate to a
// few meters over the distances that horses travel.

const millionths_per_degree = 1_000_000
const full_circle = 360 * millionths_per_degree
const meters_per_millionth = 0.111195

// These are in millionths of a degree.
type Latitude = Int where -90_000_000 <= it <= 90_000_000
type Longitude = Int where -180_000_000 <= it <= 180_000_000

pub type Meters = Int where 0 <= it <= 30_000_000

pub data Place { latitude: Latitude, longitude: Longitude }

pub type Direction = north | northeast | east | southeast | south | southwest | west | northwest

fn parse_degrees(text: Str) -> Int? {
  (try text.to_float() * F64(millionths_per_degree)).round().to_int()
}

// Reads decimal degrees. 0 0 isn't a place, since it's what a receiver sends when it sees no sky.
pub fn parse_place(latitude: Str, longitude: Str) -> Place? {
  place = Place {
    latitude: try Latitude.of(try parse_degrees(latitude)),
    longitude: try Longitude.of(try parse_degrees(longitude)),
  }

  if place.latitude == 0 and place.longitude == 0 { none } else { place }
}

fn degrees(millionths: Int) -> F64 { F64(millionths) / F64(millionths_per_degree) }

// Four decimal places are about ten meters, and a phone's map accepts this form.
pub fn Place.coordinates(self) -> Text {
  "{degrees(@latitude).to_fixed(4)},{degrees(@longitude).to_fixed(4)}"
}

// Returns how many meters east and north the other place is.
fn Place.offset_to(self, other: Place) -> (F64, F64) {
  half_circle = full_circle / 2
  eastward = (other.longitude - @longitude + half_circle).floor_mod(full_circle) - half_circle
  narrowing = (degrees(@latitude + other.latitude) / 2.0).to_radians().cos()
  northward = other.latitude - @latitude
  (F64(eastward) * narrowing * meters_per_millionth, F64(northward) * meters_per_millionth)
}

pub fn Place.distance_to(self, other: Place) -> Meters {
  (east, north) = @offset_to(other)
  (east * east + north * north).sqrt().round().to_int(0, 30_000_000)
    else panic("no two places are that far apart")
}

pub fn Place.direction_to(self, other: Place) -> Direction {
  (east, north) = @offset_to(other)
  eighths = (east.atan2(north).to_degrees() / 45.0).round().to_int() else panic("it's an angle")
  Direction.all[eighths.floor_mod(8)]
}
