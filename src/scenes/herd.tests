// The horses of the scenes, and the positions that their collars send.
import ./clients { report_fix, send_datagram, signed, tell }

pub const names: List<Text> = [
  "Bor", "Khar", "Saaral", "Zeerd", "Kheer", "Alag", "Sharga", "Khul", "Tsagaan",
]

// The first five horses, with collars c1 to c5.
pub fn add_herd() {
  for index, name in names[..5] { tell("ADD c{index + 1} {name}") }
}

pub fn report_herd(easts: [F64], age: Duration = 0s) {
  for index, east in easts { report_fix("c{index + 1}", east, age) }
}

// A horse that grazes at this place. Its collar reports every six hours, from `first` hours ago to
// `last` hours ago.
pub data Grazer {
  name: Text,
  latitude: Text,
  longitude: Text = "106",
  first: Int = 127,
  last: Int = 1,
}

// A position that isn't the horse's own place. It's none if it never arrives.
pub data Exception { name: Text, hours_ago: Int, place: Text? }

// These horses are at these places in the last few rounds, of which the latest is an hour ago.
pub fn go(horses: [Text], places: [Str]) -> List<Exception> {
  horses.flat_map(name => List.filled_by(places.size, i => {
    Exception { name, hours_ago: 1 + 6 * (places.size - 1 - i), place: places[i] }
  }))
}

// The collars are c1, c2 and so on, and they report at the same times.
fn graze(grazers: [Grazer], exceptions: [Exception]) {
  for index, grazer in grazers { tell("ADD c{index + 1} {grazer.name}") }

  now = Clock.now()
  for round in reverse 0..42 {
    hours_ago = 1 + 6 * round
    at = (now - 1h * hours_ago).seconds()
    for index, grazer in grazers {
      if not (grazer.last <= hours_ago <= grazer.first) { continue }
      exception =
        exceptions.first_where(one => one.name == grazer.name and one.hours_ago == hours_ago)
      home = "{grazer.latitude} {grazer.longitude}"
      place = if exception is some(one) { one.place else continue } else { home }
      expect send_datagram(signed("FIX c{index + 1} {at} {place}")) == "OK c{index + 1} {at}"
    }
  }
}

// For horses at longitude 106, which is 4 km east of this camp.
pub fn graze_near_camp(grazers: [Grazer], exceptions: [Exception] = []) {
  tell("CAMP 47.00 105.95")
  graze(grazers, exceptions)
}

pub const line_of_five: List<Grazer> = List.filled_by(5, i => {
  Grazer { name: names[i], latitude: ["47.0000", "47.0060", "47.0120", "47.0130", "47.0140"][i] }
})

pub fn line_of_eight() -> List<Grazer> {
  List.filled_by(8, i => Grazer { name: "H{i + 1}", latitude: "47.{(60 * i).zero_pad(4)}" })
}

// Kheer's last five positions are impossible.
pub const kheer_breaks = go(["Kheer"], ["10 20", "-30 60", "60 -40", "5 150", "20 10"])

// Nuur is a pasture 8 km east of this camp. No horse is kept there yet.
pub fn graze_by_nuur(grazers: [Grazer], exceptions: [Exception] = []) {
  tell("CAMP 47.00 106.00")
  tell("PASTURE Nuur 47.00 106.10 5")
  graze(grazers, exceptions)
}

// These have grazed in the middle of Nuur for ten days.
pub fn at_nuur(horses: [Text]) -> List<Grazer> {
  horses.map(name => Grazer { name, latitude: "47", longitude: "106.1", first: 247 })
}

// The last `count` of these horses were collared that many hours ago.
pub fn with_new_collars(horses: [Text], count: Int, hours_ago: Int) -> List<Grazer> {
  var grazers = at_nuur(horses)
  for edit grazer in grazers[horses.size - count..] { grazer.first = hours_ago }
  grazers
}

// With just two collars, drawn steps often name the same one.
pub type DrawnCollar = c1 | c2
