// What the family reads.
import ./census { Census }
import ./closeness
import ./geo { Place }
import ./report { StrayParty }
import ./state { Event }
import ./track { day, Fix }
import ./usual_range { Excursion }

// Rounds down.
fn how_long(time: Duration) -> Text {
  if time < 1h { return "{time / 1m} min" }
  if time < day * 3 { "{time / 1h} h" } else { "{time / day} days" }
}

// A collar's clock may be a little ahead of ours, which gives a negative age.
fn how_long_ago(at: Moment, now: Moment) -> Text {
  if now - at < 1m { "just now" } else { "{how_long(now - at)} ago" }
}

fn kilometers(meters: Int) -> Text {
  if meters < 1_000 { "under 1 km" } else { "{(meters + 500) / 1_000} km" }
}

// As in "9 km northeast".
fn way(from: Place, to: Place) -> Text {
  "{kilometers(from.distance_to(to))} {from.direction_to(to).name}"
}

fn names(census: Census, horses: [Size]) -> Text {
  horses.map(one => census.horses[one].name[..]).join(", ")
}

fn sighting(census: Census, fix: Fix) -> Text {
  "at {fix.place.coordinates()}, {how_long_ago(fix.at, census.now)}"
}

fn alone_line(census: Census, horse: Size) -> Text {
  "Alone: {census.horses[horse].name}, {sighting(census, census.locate([horse]))}."
}

fn unheard_line(census: Census, horse: Size) -> Text {
  name = census.horses[horse].name
  last = census.horses[horse].track.fixes.last() else return "Unheard: {name}, no position yet."
  line = "Unheard: {name}, last {sighting(census, last)}."
  believed = census.locate([horse])
  if believed == last { return line }
  "{line} That looks wrong. Before it, {sighting(census, believed)}."
}

// Lists every horse once.
pub fn bands(census: Census) -> Text {
  if census.horses.is_empty() { return "No horses have been added." }

  var lines = List<Text>()
  numbers = census.following.numbers
  for band in List.filled_by(numbers.size, i => i).sorted_by(i => numbers[i]) {
    horses = census.grouping.bands[band]
    place = sighting(census, census.locate(horses))
    lines.push("Band {numbers[band]}: {names(census, horses)}, {place}.")
  }

  for horse in census.grouping.alone { lines.push(alone_line(census, horse)) }
  for horse in census.grouping.unheard { lines.push(unheard_line(census, horse)) }
  lines.join("\n")
}

pub fn history(events: [Event], now: Moment) -> Text {
  if events.is_empty() { return "No bands have formed." }

  events
    .map(event => {
      when = how_long_ago(event.at, now)
      first = "beginning with {event.horses.join(", ")}"
      match event.turn {
        :formed(band) => "Band {band} formed {when}, {first}."
        :split(band, from) => "Band {band} split from band {from} {when}, {first}."
        :joined(band, into) => "Band {band} joined band {into} {when}."
      }
    })
    .join("\n")
}

// The first two lines are enough to set out on. Horses that are where they should be aren't named.
pub fn short_report(census: Census, camp: Place?) -> Text {
  found = report.prepare(census, camp)
  total = census.horses.size
  heard = total - census.grouping.unheard.size
  to_fetch = found.to_fetch.size.with_commas()
  var lines: List<Text> = [
    "{heard} of {total.with_noun("horse", "horses")} heard, {to_fetch} to fetch.",
  ]
  if found.begin_with is some(horses) { lines.push(begin_line(census, horses, camp)) }
  for excursion in found.excursions { lines.push(excursion_line(census, excursion)) }
  for party in found.strays { lines.push(stray_line(census, party)) }
  for horse in census.grouping.alone {
    if not found.to_fetch.has(horse) { lines.push(alone_line(census, horse)) }
  }

  for horse in census.grouping.unheard { lines.push(unheard_line(census, horse)) }
  if not found.knows_companions { lines.push("Still learning which horses stay together.") }
  lines.join("\n")
}

fn begin_line(census: Census, horses: [Size], camp: Place?) -> Text {
  guide = census.guide(horses)
  fix = census.locate(horses)
  var line = "Begin with {census.horses[guide].name}"
  if horses.size > 1 { line.add(" and {horses.size - 1} more") }
  if camp is some(home) { line.add(", {way(home, fix.place)} of camp") }
  line.add(", {sighting(census, fix)}.")

  if census.believable[guide].last_where(other => other.at < fix.at) is some(previous)
      and previous.place.distance_to(fix.place) > closeness.band_spread {
    line.add(" Had come {way(previous.place, fix.place)} in {how_long(fix.at - previous.at)}.")
  }

  // After a day of silence, a circle to search would be too wide to mean anything.
  if census.horses[guide].is_heard(census.now) {
    line.add(" Search {kilometers(closeness.grazing_reach(census.now - fix.at))} around.")
  }

  line
}

fn excursion_line(census: Census, excursion: Excursion) -> Text {
  label = match excursion.trend {
    :heading_out => "Heading out"
    :staying_out => "Staying out"
    :coming_back => "Coming back"
  }

  horses = census.grouping.bands[excursion.band]
  band = "band {census.following.numbers[excursion.band]} ({names(census, horses)})"
  distance = "{kilometers(excursion.distance)} from its usual ground"
  "{label}: {band}, {distance}, {sighting(census, census.locate(horses))}."
}

fn stray_line(census: Census, party: StrayParty) -> Text {
  fix = census.locate(party.horses)
  companion = party.has_left[0]
  left = match census.grouping.bands.find_where(band => band.has(companion)) {
    some(band) => "band {census.following.numbers[band]}"
    none => census.horses[companion].name
  }

  distance = "{way(census.locate(party.has_left).place, fix.place)} of {left}"
  "Stray: {names(census, party.horses)}, {distance}, {sighting(census, fix)}."
}
