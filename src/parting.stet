// Whether two horses have parted, judged so that no one fix decides it.
import ./closeness { Stretch }
import ./rounds
import ./track { Fix, half_spacing }

// One horse's latest fix, which is too far from where the other was at the time.
data Evidence { fix: Fix, other: Stretch }

// Whether they're at the same time, and over 1 km apart.
pub spec fn are_far_at_once(a: Fix, b: Fix) -> Bool {
  a.at == b.at and a.place.distance_to(b.place) > 1_000 and b.place.distance_to(a.place) > 1_000
}

pub spec fn are_far_twice(a: [Fix], b: [Fix]) -> Bool {
  a.size >= 2
    and b.size >= 2
    and are_far_at_once(a[a.size - 1], b[b.size - 1])
    and are_far_at_once(a[a.size - 2], b[b.size - 2])
}

pub spec fn are_out_of_sight_twice(a: [Fix], b: [Fix]) -> Bool {
  a.size >= 2
    and b.size >= 2
    and rounds.are_out_of_sight(a[a.size - 1], b[b.size - 1])
    and rounds.are_out_of_sight(a[a.size - 2], b[b.size - 2])
}

// Whether a horse's latest fix is over 1 km from the other's fix just before or just after it.
spec fn is_away(fixes: [Fix], other_fixes: [Fix], ignored: Fix?) -> Bool {
  opaque
  fixes.last_where(one => one != ignored) is some(latest) and any other in other_fixes {
    other != ignored
      and closeness.is_next_to(other_fixes, latest.at, other, ignored)
      and latest.place.distance_to(other.place) > 1_000
  }
}

pub spec fn are_away_whichever_is_wild(a: [Fix], b: [Fix]) -> Bool {
  every wild: Fix { is_away(a, b, wild) or is_away(b, a, wild) }
}

fn evidence(fixes: [Fix], other_fixes: [Fix], ignored: Fix?) -> Evidence? {
  // It takes a fix of each horse, neither of them ignored, that are more than 1 km apart.
  claim if result is some(found) {
    fixes.has(found.fix) and found.fix != ignored and any distant in other_fixes {
      distant != ignored and found.fix.place.distance_to(distant.place) > 1_000
    }
  }

  claim every other in other_fixes {
    if fixes.last_where(one => one != ignored) is some(own)
        and track.are_spaced(other_fixes)
        and other != ignored
        and are_far_at_once(own, other) {
      result is some(found) and found.fix == own and found.other.after == other
    }
  }

  claim if result is not none and track.are_spaced(other_fixes) {
    is_away(fixes, other_fixes, ignored)
  }

  fix = try fixes.last_where(one => one != ignored)
  other = try closeness.stretch_around(other_fixes, fix.at, ignored)
  if closeness.compare(fix, other).is_together { none } else { Evidence { fix, other } }
}

// Whether the horses were apart at the latest time that both tracks cover, if one fix is ignored.
pub fn are_apart_without(a: [Fix], b: [Fix], ignored: Fix) -> Bool {
  claim if result and track.are_spaced(a) and track.are_spaced(b) {
    is_away(a, b, ignored) or is_away(b, a, ignored)
  }

  evidence(a, b, ignored) is not none or evidence(b, a, ignored) is not none
}

// Whether they still look apart with each fix of the evidence ignored in turn.
fn Evidence.is_confirmed(self, a: [Fix], b: [Fix]) -> Bool {
  if @other.before is some(before) and not are_apart_without(a, b, before) { return false }
  are_apart_without(a, b, @fix) and are_apart_without(a, b, @other.after)
}

pub fn have_parted(a: [Fix], b: [Fix]) -> Bool {
  // Whichever fix is wild, the others still show the horses apart.
  claim every wild: Fix {
    if are_apart_without(a, b, wild) returns are_apart { are_apart or not result }
  } by {
    other_fixes_do_not_matter(a, b, wild)
    other_fixes_do_not_matter(b, a, wild)  // The evidence may be either horse's latest fix.
  }

  claim if result and track.are_spaced(a) and track.are_spaced(b) {
    are_away_whichever_is_wild(a, b)
  }

  // Horses whose last two fixes were at the same times, and far apart, have parted.
  claim if track.are_spaced(a) and track.are_spaced(b) and are_far_twice(a, b) { result }

  found = evidence(a, b, none) else evidence(b, a, none) else return false
  is_confirmed = found.is_confirmed(a, b)
  prove every wild: Fix {
    if is_confirmed and track.are_spaced(a) and track.are_spaced(b) {
      is_away(a, b, wild) or is_away(b, a, wild)
    }
  } by {
    other_fixes_do_not_matter(a, b, wild)
    other_fixes_do_not_matter(b, a, wild)
    cases wild == found.fix or wild == found.other.after or found.other.before == wild
  }

  is_confirmed
}

// The strict test, which joins the parts of a side. They reported together from within sight of
// each other at both of their last two fixes, and the gap has hardly changed. One that has may be a
// wild fix, or a split that's under way.
pub fn have_held_a_steady_gap(a: [Fix], b: [Fix]) -> Bool {
  gap = gap_in_sight(a, b, 0) else return false
  gap_in_sight(a, b, 1) is some(before) and (gap - before).abs() <= closeness.band_spread
}

// In meters. `ago` counts back from the latest fix.
fn gap_in_sight(a: [Fix], b: [Fix], ago: Size) -> Int? {
  (one, other) = (try a.get(a.size - 1 - ago), try b.get(b.size - 1 - ago))
  gap = one.place.distance_to(other.place)
  if (one.at - other.at).abs() < half_spacing and gap <= closeness.sight { gap } else { none }
}

// The lenient test, which counts a newcomer for its side. One of them may have been in sight of the
// other at all but one of its last three fixes, since that one may be wild. They needn't report
// together, but a collar's first fix isn't enough.
pub fn were_mostly_in_sight(a: [Fix], b: [Fix]) -> Bool {
  claim if track.are_spaced(a) and track.are_spaced(b) and are_out_of_sight_twice(a, b) {
    not result
  }

  a.size >= 2 and b.size >= 2 and (times_out_of_sight(a, b) <= 1 or times_out_of_sight(b, a) <= 1)
}

fn times_out_of_sight(fixes: [Fix], other_fixes: [Fix]) -> Int {
  claim if track.are_spaced(other_fixes) and are_out_of_sight_twice(fixes, other_fixes) {
    result >= 2
  }

  fixes.last_items(3).count(fix => not may_be_in_sight(fix, other_fixes))
}

fn may_be_in_sight(fix: Fix, other_fixes: [Fix]) -> Bool {
  claim every other in other_fixes {
    if track.are_spaced(other_fixes) and rounds.are_out_of_sight(fix, other) { not result }
  }

  stretch = closeness.stretch_around(other_fixes, fix.at) else {
    last = other_fixes[other_fixes.size - 1]
    return fix.place.distance_to(last.place) <= closeness.sight_after(fix.at - last.at)
  }

  found = closeness.compare(fix, stretch)
  found.is_together or found.distance <= closeness.sight_after(found.time_gap)
}

// This is why only the three fixes of the evidence have to be tried.
proof fn other_fixes_do_not_matter(a: [Fix], b: [Fix], wild: Fix) {
  claim if evidence(a, b, none) is some(found)
      and wild != found.fix
      and wild != found.other.after
      and found.other.before != wild {
    evidence(a, b, wild) == found
  }
}
