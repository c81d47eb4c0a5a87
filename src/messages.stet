// What the family reads.
import ./census { Census }
import ./state { Event }
import ./track { day, Fix }

// Rounds down. A collar's clock may be a little ahead of ours, which gives a negative age.
fn how_long_ago(at: Moment, now: Moment) -> Text {
  age = now - at
  if age < 1m { return "just now" }
  if age < 1h { return "{age / 1m} min ago" }
  if age < day * 3 { "{age / 1h} h ago" } else { "{age / day} days ago" }
}

fn names(census: Census, horses: [Size]) -> Text {
  horses.map(one => census.horses[one].name[..]).join(", ")
}

fn sighting(census: Census, fix: Fix) -> Text {
  "at {fix.place.coordinates()}, {how_long_ago(fix.at, census.now)}"
}

fn alone_line(census: Census, horse: Size) -> Text {
  "Alone: {census.horses[horse].name}, {sighting(census, census.locate([horse]))}."
}

fn unheard_line(census: Census, horse: Size) -> Text {
  name = census.horses[horse].name
  last = census.horses[horse].track.fixes.last() else return "Unheard: {name}, no position yet."
  line = "Unheard: {name}, last {sighting(census, last)}."
  believed = census.locate([horse])
  if believed == last { return line }
  "{line} That looks wrong. Before it, {sighting(census, believed)}."
}

// Lists every horse once.
pub fn bands(census: Census) -> Text {
  if census.horses.is_empty() { return "No horses have been added." }

  var lines = List<Text>()
  numbers = census.following.numbers
  for band in List.filled_by(numbers.size, i => i).sorted_by(i => numbers[i]) {
    horses = census.grouping.bands[band]
    place = sighting(census, census.locate(horses))
    lines.push("Band {numbers[band]}: {names(census, horses)}, {place}.")
  }

  for horse in census.grouping.alone { lines.push(alone_line(census, horse)) }
  for horse in census.grouping.unheard { lines.push(unheard_line(census, horse)) }
  lines.join("\n")
}

pub fn history(events: [Event], now: Moment) -> Text {
  if events.is_empty() { return "No bands have formed." }

  events
    .map(event => {
      what = match event.turn {
        :formed(band) => "Band {band} formed"
        :split(band, from) => "Band {band} split from band {from}"
        :joined(band, into) => "Band {band} joined band {into}"
      }

      "{what} {how_long_ago(event.at, now)}: {event.horses.join(", ")}."
    })
    .join("\n")
}
