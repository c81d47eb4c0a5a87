// The positions of one horse, whichever collars sent them.
import bytes { Bytes }
import json { Json }
import ./geo { Place }
import ./refusal { Refusal }

pub const day = 24h
pub const days_kept = 30

// A receiver's errors come in bursts, so positions that are closer in time aren't separate
// evidence.
const min_spacing = 30m

// No time is less than this from two fixes of one horse.
pub const half_spacing = min_spacing / 2

// How far a collar's clock may run ahead of ours.
const max_clock_error = 5m

// Horses can't keep up this pace from one fix to the next.
const gallop_meters_per_hour = 20_000

// A fix is a position: where a horse was at one time.
pub data Fix { at: Moment, place: Place }

pub type Track { pub readonly fixes: List<Fix> = [] }
  // The fixes are in order of time, and none is there twice.
  claim every i in 1..@fixes.size { @fixes[i].at - @fixes[i - 1].at >= min_spacing }

pub Track is Bytes, Json

pub fn Track.new() -> Track { Track {} }

// Fixes may arrive in any order, and more than once.
pub fn Track.add(edit self, fix: Fix, now: Moment) fails Refusal {
  claim if succeeds { @fixes.has(fix) and fix.at <= now + max_clock_error }
  claim if fails or (old @fixes).has(fix) { @fixes == old @fixes }
  claim every kept in @fixes { kept == fix or (old @fixes).has(kept) }

  // Nothing is forgotten until it's 30 days old, so a late fix never replaces a newer one.
  claim every known in old @fixes { known.at < now - day * days_kept or @fixes.has(known) }

  // A fix is taken unless its time is wrong, or another is within half an hour of it.
  claim succeeds
    == (now - 720h <= fix.at <= now + 5m
      and every known in old @fixes { known == fix or (known.at - fix.at).abs() >= 30m })

  oldest = now - day * days_kept
  if fix.at > now + max_clock_error { fail :in_future }
  if fix.at < oldest { fail :too_old }
  if @fixes.has(fix) { return }
  if @fixes.any(known => (known.at - fix.at).abs() < min_spacing) { fail :too_soon }

  // Old fixes go only when another comes, so a silent collar keeps its last position.
  @fixes.insert(@fixes.partition_point(known => known.at < fix.at), fix)
  @fixes.remove_range(0, @fixes.partition_point(known => known.at < oldest))
}

fn could_gallop(from: Fix, to: Fix) -> Bool {
  time = (to.at - from.at).abs()
  from.place.distance_to(to.place) <= time.seconds() * gallop_meters_per_hour / 3_600
}

// In order of time, and at least half an hour apart.
pub spec fn are_spaced(fixes: [Fix]) -> Bool {
  every j in 0..fixes.size {
    every i in 0..j { fixes[j].at - fixes[i].at >= 30m }
  }
}

// Whether a horse could get here at 20 km/h from one of the two fixes on either side.
spec fn Track.is_possible(self, index: Int) -> Bool {
  0 <= index < @fixes.size and any other in 0..@fixes.size {
    1 <= (other - index).abs() <= 2
      and @fixes[other].place.distance_to(@fixes[index].place) * 3_600
        <= (@fixes[index].at - @fixes[other].at).abs().seconds() * 20_000
  }
}

// Whether it has a possible fix from the last 24 hours. If none at all is possible, any will do.
pub spec fn Track.is_heard(self, now: Moment) -> Bool {
  opaque
  any i in 0..@fixes.size {
    now - @fixes[i].at <= 24h
      and (@is_possible(i) or every other in 0..@fixes.size { not @is_possible(other) })
  }
}

// Leaves out each fix that no horse could have reached from the two before it or the two after it.
// If that's all of them, nothing says which are wrong, and they all stay.
pub fn Track.possible(self) -> List<Fix> {
  claim result.is_empty() == @fixes.is_empty()
  claim every fix in result { @fixes.has(fix) }
  claim are_spaced(result)

  // Exactly the impossible ones are left out, unless they all are.
  claim if any i in 0..@fixes.size { @is_possible(i) } {
    every i in 0..@fixes.size { result.has(@fixes[i]) == @is_possible(i) }
  }

  claim every now: Moment {
    @is_heard(now) == any fix in result { now - fix.at <= 24h }
  }

  // A fix that's within 10 km of the one before it is always possible.
  claim every i in 1..@fixes.size {
    if @fixes[i - 1].place.distance_to(@fixes[i].place) <= 10_000 { result.has(@fixes[i]) }
  }

  var kept = List<Fix>()
  prove are_spaced(@fixes)
  for index, fix in @fixes {
    invariant every one in kept {
      any i in 0..index { @fixes[i] == one and @is_possible(i) }
    }

    invariant every i in 0..index {
      if @is_possible(i) { kept.has(@fixes[i]) }
    }

    nearby = @fixes[max(index - 2, 0)..min(index + 3, @fixes.size)]
    if nearby.any(other => other != fix and could_gallop(other, fix)) { kept.push(fix) }
  }

  if kept.is_empty() { @fixes } else { kept }
}
