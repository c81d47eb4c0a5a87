// What the family reads.
import ./census { Census }
import ./closeness
import ./geo { Place }
import ./horse { Name }
import ./keeping { Keeping, LooseParty }
import ./outline { Line }
import ./pasture { Pasture }
import ./report { StrayParty }
import ./state { Event }
import ./track { day, Fix }
import ./usual_range { Excursion, Trend }

// Rounds down.
fn how_long(time: Duration) -> Text {
  if time < 1h { return "{time / 1m} min" }
  if time < day * 3 { "{time / 1h} h" } else { "{time / day} days" }
}

// A collar's clock may be a little ahead of ours, which gives a negative age.
fn how_long_ago(at: Moment, now: Moment) -> Text {
  spec age = now - at
  claim if 1m <= age < 1h { result == "{age.seconds() / 60} min ago" }
  claim if 1h <= age < 72h { result == "{age.seconds() / 3_600} h ago" }
  claim if 72h <= age { result == "{age.seconds() / 86_400} days ago" }

  if now - at < 1m { "just now" } else { "{how_long(now - at)} ago" }
}

fn kilometers(meters: Int) -> Text {
  if meters < 1_000 { "under 1 km" } else { "{(meters + 500) / 1_000} km" }
}

// As in "9 km northeast".
fn way(from: Place, to: Place) -> Text {
  "{kilometers(from.distance_to(to))} {from.direction_to(to).name}"
}

fn names(census: Census, horses: [Size]) -> Text {
  claim result == horses.map(one => census.horses[one].name.bytes).join(", ")

  horses.map(one => census.horses[one].name[..]).join(", ")
}

fn sighting(census: Census, fix: Fix) -> Text {
  "at {fix.place.coordinates()}, {how_long_ago(fix.at, census.now)}"
}

fn alone_line(census: Census, horse: Size) -> Text {
  "Alone: {census.horses[horse].name}, {sighting(census, census.locate([horse]))}."
}

fn unheard_line(census: Census, horse: Size) -> Text {
  name = census.horses[horse].name
  last = census.horses[horse].track.fixes.last() else return "Unheard: {name}, no position yet."
  line = "Unheard: {name}, last {sighting(census, last)}."
  possible = census.locate([horse])
  if possible == last { return line }
  "{line} That looks wrong. Before it, {sighting(census, possible)}."
}

fn band_line(census: Census, band: Size) -> Text {
  horses = census.grouping.bands[band]
  place = sighting(census, census.locate(horses))
  "Band {census.following.numbers[band]}: {names(census, horses)}, {place}."
}

fn wording(census: Census, line: Line) -> Text {
  // A silent collar is shown with the last position that it sent, and that position's age.
  claim if line is :unheard(horse, was_loose) {
    if census.horses[horse].track.fixes.last() is some(last) {
      result.starts_with(
        "Unheard: {census.horses[horse].name}, last at {last.place.coordinates()}, {how_long_ago(last.at, census.now)}."
      )
    } else {
      result
        == "Unheard: {census.horses[horse].name}, no position yet.{if was_loose { " It was loose." } else { "" }}"
    }
  }

  claim if line is :unheard(_, true) { result.ends_with(" It was loose.") }

  // The other lines name just their own horses, under the right heading.
  claim if line is :alone(horse) {
    result.starts_with("Alone: {census.horses[horse].name}, at ")
  }

  claim if line is :loose(party) { result.starts_with("Loose: {names(census, party.horses)}, ") }
  claim if line is :stray(party) { result.starts_with("Stray: {names(census, party.horses)}, ") }
  claim if line is :excursion(excursion) and excursion.band is none {
    result.starts_with("{heading(excursion.trend)}: {names(census, excursion.horses)}, ")
  }

  claim if line is :band(band) {
    result.starts_with(
      "Band {census.following.numbers[band]}: {names(census, census.grouping.bands[band])}, at "
    )
  }

  match line {
    :summary(to_fetch) => summary_line(census, to_fetch)
    :begin(horses, camp) => begin_line(census, horses, camp)
    :excursion(excursion) => excursion_line(census, excursion)
    :loose(party) => loose_line(census, party)
    :stray(party) => stray_line(census, party)
    :band(band) => band_line(census, band)
    :alone(horse) => alone_line(census, horse)
    :unheard(horse, false) => unheard_line(census, horse)
    :unheard(horse, true) => "{unheard_line(census, horse)} It was loose."
    :still_learning => "Still learning which horses stay together."
  }
}

fn in_words(census: Census, lines: [Line]) -> Text {
  lines.map(line => wording(census, line)).join("\n")
}

pub fn bands(census: Census) -> Text {
  claim census.horses.is_empty()
    or result == outline.bands(census).map(line => wording(census, line)).join("\n")

  if census.horses.is_empty() { return "No horses have been added." }
  in_words(census, outline.bands(census))
}

pub fn history(events: [Event], now: Moment) -> Text {
  if events.is_empty() { return "No bands have formed." }

  events
    .map(event => {
      when = how_long_ago(event.at, now)
      first = "beginning with {event.horses.join(", ")}"
      match event.turn {
        :formed(band) => "Band {band} formed {when}, {first}."
        :split(band, from) => "Band {band} split from band {from} {when}, {first}."
        :joined(band, into) => "Band {band} joined band {into} {when}."
      }
    })
    .join("\n")
}

pub fn pastures(listed: [(Pasture, List<Name>)]) -> Text {
  if listed.is_empty() { return "No pastures." }

  listed
    .map(((circle, horses)) => {
      kept = if horses.is_empty() { "no horses" } else { horses.join(", ") }
      "{circle.name}, {circle.radius} km around {circle.middle.coordinates()}: {kept}."
    })
    .join("\n")
}

pub fn short_report(census: Census, camp: Place?, keeping: Keeping) -> Text {
  claim result
    == outline.short_report(census, camp, keeping).map(line => wording(census, line)).join("\n")

  in_words(census, outline.short_report(census, camp, keeping))
}

fn summary_line(census: Census, to_fetch: Size) -> Text {
  total = census.horses.size
  heard = total - census.grouping.unheard.size
  "{heard} of {total.with_noun("horse", "horses")} heard, {to_fetch.with_commas()} to fetch."
}

fn begin_line(census: Census, horses: [Size], camp: Place?) -> Text {
  guide = census.guide(horses)
  fix = census.locate(horses)
  var line = "Begin with {census.horses[guide].name}"
  if horses.size > 1 { line.add(" and {horses.size - 1} more") }
  if camp is some(home) { line.add(", {way(home, fix.place)} of camp") }
  line.add(", {sighting(census, fix)}.")

  if came_from(census.possible[guide]) is some(previous) {
    line.add(" Had come {way(previous.place, fix.place)} in {how_long(fix.at - previous.at)}.")
  }

  // After a day of silence, a circle to search would be too wide to mean anything.
  if not census.grouping.unheard.has(guide) {
    line.add(" Search {kilometers(closeness.grazing_reach(census.now - fix.at))} around.")
  }

  line
}

// The fix before the latest, unless the horse has hardly moved since or that fix looks wild.
fn came_from(fixes: [Fix]) -> Fix? {
  [.., previous, latest] = fixes else return none
  last_leg = previous.place.distance_to(latest.place)
  if last_leg <= closeness.band_spread { return none }

  [.., before, _, _] = fixes else return previous
  straight = before.place.distance_to(latest.place)
  if min(before.place.distance_to(previous.place), last_leg) > straight { none } else { previous }
}

table heading(trend: Trend) -> Str {
  :heading_out => "Heading out"
  :staying_out => "Staying out"
  :coming_back => "Coming back"
}

fn excursion_line(census: Census, excursion: Excursion) -> Text {
  horses = excursion.horses
  who = match excursion.band {
    some(band) => "band {census.following.numbers[band]} ({names(census, horses)})"
    none => names(census, horses)
  }

  distance = "{kilometers(excursion.distance)} from its usual ground"
  "{heading(excursion.trend)}: {who}, {distance}, {sighting(census, census.locate(horses))}."
}

fn loose_line(census: Census, party: LooseParty) -> Text {
  fix = census.locate(party.horses)
  distance = "{way(party.pasture.middle, fix.place)} of {party.pasture.name}"
  "Loose: {names(census, party.horses)}, {distance}, {sighting(census, fix)}."
}

fn stray_line(census: Census, party: StrayParty) -> Text {
  fix = census.locate(party.horses)
  companion = party.has_left[0]
  (left, from) = match census.grouping.bands.find_where(band => band.has(companion)) {
    some(band) =>
      ("band {census.following.numbers[band]}", census.locate(census.grouping.bands[band]))
    none => (census.horses[companion].name, census.locate([companion]))
  }

  distance = "{way(from.place, fix.place)} of {left}"
  "Stray: {names(census, party.horses)}, {distance}, {sighting(census, fix)}."
}
