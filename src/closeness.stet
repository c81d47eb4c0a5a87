// Whether two horses were together, whether or not their collars report at the same time.
//
// A fix is compared with where the other horse was at that time, which is somewhere between the
// other's fixes before and after it. The further in time those are, the more room there is.
import ./track { Fix }

// In meters. Two horses that are this close at one time are together.
pub const band_spread = 1_000

// In meters. Nobody rides out for a horse that's this close to a companion.
pub const sight = 2_000

// A band may walk off to water and be back before its next fix. Beyond such a walk it only drifts.
const walking_meters_per_hour = 3_000
const longest_walk = 80m
const drifting_meters_per_hour = 300

// A horse's fixes on each side of some time. `before` is none if its track hadn't begun.
pub data Stretch { before: Fix?, after: Fix }

pub data Comparison {
  is_together: Bool,
  time_gap: Duration,  // To the nearest fix of the other horse. The less, the surer the answer.
  distance: Int,       // Meters to that fix.
  miss: Int,           // Meters from where a steady walk would have put the other horse.
}

// Whether no other fix comes between this one and that time.
pub spec fn is_next_to(fixes: [Fix], at: Moment, fix: Fix, ignored: Fix?) -> Bool {
  every other in fixes {
    other == ignored or not (fix.at < other.at < at or at <= other.at < fix.at)
  }
}

// Returns none if the track ends before that time. An ignored fix is as if it had never been sent.
pub fn stretch_around(fixes: [Fix], at: Moment, ignored: Fix? = none) -> Stretch? {
  claim if result is some(found) { fixes.has(found.after) and found.after != ignored }
  claim if result is some(found) and found.before is some(before) {
    fixes.has(before) and before != ignored
  }

  claim every fix in fixes {
    if track.are_spaced(fixes) and fix.at == at and fix != ignored { result?.after == fix }
  }

  claim if track.are_spaced(fixes) and result is some(found) {
    is_next_to(fixes, at, found.after, ignored)
      and (found.before is none
        or (found.before is some(before) and is_next_to(fixes, at, before, ignored)))
  }

  later = if fixes.find_last_where(fix => fix.at < at) is some(index) { index + 1 } else { 0 }
  Stretch {
    before: fixes[..later].last_where(fix => fix != ignored),
    after: try fixes[later..].first_where(fix => fix != ignored),
  }
}

// How far a grazing band may move in this time.
pub fn grazing_walk(time: Duration) -> Int {
  walking = min(time.abs(), longest_walk)
  drifting = time.abs() - walking
  walking.seconds() * walking_meters_per_hour / 3_600
    + drifting.seconds() * drifting_meters_per_hour / 3_600
}

// How far from a fix a horse's grazing band may be found, this long before or after it.
pub fn grazing_reach(time: Duration) -> Int { band_spread + grazing_walk(time) }

// How far apart two fixes may be, this long apart in time, if the horses were in sight.
pub fn sight_after(time: Duration) -> Int { sight + grazing_walk(time) }

// By how many meters two fixes are too far apart to be of one grazing band, or 0 if they aren't.
pub fn beyond_reach(a: Fix, b: Fix) -> Int {
  max(a.place.distance_to(b.place) - grazing_reach(a.at - b.at), 0)
}

pub fn are_in_reach(a: Fix, b: Fix) -> Bool { beyond_reach(a, b) == 0 }

pub fn compare(fix: Fix, other: Stretch) -> Comparison {
  require fix.at <= other.after.at
  require if other.before is some(before) { before.at <= fix.at }
  claim result.is_together
    or fix.place.distance_to(other.after.place) > 1_000
    or (other.before is some(before) and fix.place.distance_to(before.place) > 1_000)

  // Horses that are over 1 km apart at one time aren't together.
  claim if fix.at == other.after.at and fix.place.distance_to(other.after.place) > 1_000 {
    not result.is_together
  }

  to_after = fix.place.distance_to(other.after.place)
  until = other.after.at - fix.at
  before = other.before else {
    is_together = to_after <= grazing_reach(until)
    return Comparison { is_together, time_gap: until, distance: to_after, miss: to_after }
  }

  to_before = fix.place.distance_to(before.place)
  since = fix.at - before.at
  length = before.place.distance_to(other.after.place)
  walked = length * since.seconds() / (other.after.at - before.at).seconds()
  left = length - walked

  // A horse that travels also rests, so it may have gone at twice its average pace.
  Comparison {
    is_together: to_before <= grazing_reach(since) + 2 * walked
      and to_after <= grazing_reach(until) + 2 * left,
    time_gap: min(since, until),
    distance: if since <= until { to_before } else { to_after },
    miss: max(to_before - walked, to_after - left),
  }
}

// A band that turns between two fixes is off the straight way from one to the other. So a horse
// counts as beside the other if a walk at this pace could have brought it from the nearest fix.
pub fn Comparison.allowing_turns(self, meters_per_hour: Int) -> Comparison {
  walked = meters_per_hour * @time_gap.seconds() / 3_600
  miss = if @distance <= band_spread + walked { min(@miss, band_spread) } else { @miss }
  Comparison { ..self, miss }
}

// In meters an hour. It's the fastest of the last three legs, since one with a turn looks slow.
pub fn recent_pace(fixes: [Fix]) -> Int {
  recent = fixes.last_items(4)
  var fastest = 0
  for i in 1..recent.size {
    fastest = max(fastest, pace_between(recent[i - 1], recent[i]))
  }

  fastest
}

// In meters an hour. The fixes must be at different times.
pub fn pace_between(a: Fix, b: Fix) -> Int {
  a.place.distance_to(b.place) * 3_600 / (a.at - b.at).abs().seconds()
}
