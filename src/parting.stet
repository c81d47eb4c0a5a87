// Whether two horses have parted, judged so that no one fix decides it.
import ./closeness { Stretch }
import ./track { Fix }

// One horse's latest fix, which is too far from where the other was at the time.
data Evidence { fix: Fix, other: Stretch }

fn evidence(fixes: [Fix], other_fixes: [Fix], ignored: Fix?) -> Evidence? {
  fix = try fixes.last_where(one => one != ignored)
  other = try closeness.stretch_around(other_fixes, fix.at, ignored)
  if closeness.compare(fix, other).is_together { none } else { Evidence { fix, other } }
}

// Whether the horses were apart at the latest time that both tracks cover, if one fix is ignored.
pub fn are_apart_without(a: [Fix], b: [Fix], ignored: Fix) -> Bool {
  evidence(a, b, ignored) is not none or evidence(b, a, ignored) is not none
}

pub fn have_parted(a: [Fix], b: [Fix]) -> Bool {
  // Whichever fix is wild, the others still show the horses apart.
  claim if result {
    every wild: Fix { are_apart_without(a, b, wild) }
  }

  // Only the three fixes of the evidence matter, since ignoring any other leaves it as it is.
  found = evidence(a, b, none) else evidence(b, a, none) else return false
  if found.other.before is some(before) and not are_apart_without(a, b, before) { return false }
  are_apart_without(a, b, found.fix) and are_apart_without(a, b, found.other.after)
}
