// The terms of the claims about strays. They describe collars that report in rounds, all at the
// same second, and use only the positions and none of the code that they judge.
import ./census { Census }
import ./track { Fix }

// Whether the other collars report when this one sent this fix, and at no other time near it.
pub spec fn is_on_round(census: Census, horse: Size, fix: Fix) -> Bool {
  horse < census.possible.size and every fixes in census.possible {
    every other in fixes {
      other.at == fix.at or not is_nearest(census.possible[horse], other.at, fix)
    }
  }
}

// Whether at least half of its companions have reported since the horse did, or at the same time.
pub spec fn have_caught_up(census: Census, horse: Size, companions: [Size]) -> Bool {
  census.possible.get(horse)?.last() is some(last)
    and 2 * companions.count(other => has_reported_since(census, other, last.at)) >= companions.size
}

pub spec fn has_reported_since(census: Census, horse: Size, at: Moment) -> Bool {
  census.possible.get(horse)?.last() is some(last) and last.at >= at
}

// Whether both reported at that time, within 2 km of each other.
pub spec fn are_neighbors(census: Census, a: Size, b: Size, at: Moment) -> Bool {
  a < census.possible.size and b < census.possible.size and any one in census.possible[a] {
    any other in census.possible[b] {
      one.at == at and other.at == at and one.place.distance_to(other.place) <= 2_000
    }
  }
}

// Whether the path leads from the horse through its companions, each a neighbor of the one before.
pub spec fn is_chain(
  census: Census,
  horse: Size,
  path: [Size],
  companions: [Size],
  at: Moment,
) -> Bool {
  path.first() == horse and every i in 1..path.size {
    companions.has(path[i]) and are_neighbors(census, path[i - 1], path[i], at)
  }
}

// Whether a chain led from one to the other at either of the horse's last two fixes.
pub spec fn is_linked(census: Census, horse: Size, other: Size, companions: [Size]) -> Bool {
  horse < census.possible.size and any fix in census.possible[horse].last_items(2) {
    is_on_round(census, horse, fix) and any path: List<Size> {
      is_chain(census, horse, path, companions, fix.at) and path.last() == other
    }
  }
}

// Whether it's unheard, and has no fix within two days of that time.
pub spec fn is_long_silent(census: Census, horse: Int, at: Moment) -> Bool {
  0 <= horse < census.possible.size
    and not census.is_heard(horse)
    and every fix in census.possible[horse] { (fix.at - at).abs() > 48h }
}

// Whether every other horse reported at that time too, from over 2 km away, or is long silent.
pub spec fn is_by_itself(census: Census, horse: Size, fix: Fix) -> Bool {
  every other, fixes in census.possible {
    other == horse
      or is_long_silent(census, other, fix.at)
      or any one in fixes { are_out_of_sight(fix, one) }
  }
}

pub spec fn are_out_of_sight(a: Fix, b: Fix) -> Bool {
  a.at == b.at and a.place.distance_to(b.place) > 2_000 and b.place.distance_to(a.place) > 2_000
}

// Whether it was by itself at both of its last two fixes.
pub spec fn has_gone_off(census: Census, horse: Size) -> Bool {
  horse < census.possible.size
    and census.possible[horse].size >= 2
    and every fix in census.possible[horse].last_items(2) {
      is_on_round(census, horse, fix) and is_by_itself(census, horse, fix)
    }
}

pub spec fn is_nearest(fixes: [Fix], at: Moment, fix: Fix) -> Bool {
  every other in fixes { (fix.at - at).abs() <= (other.at - at).abs() }
}
