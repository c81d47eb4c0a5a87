// Learns which horses normally stay together, from the bands at a roll call on each of the last 30
// days. It's worked out from the tracks each time, so fixes that arrive late teach as much as any.
import ./grouping { Standing }
import ./horse { heard_for }
import ./ranking { Ranking }
import ./track { day, days_kept, Fix }

// It takes this many days to show that two horses are companions, or that they're unrelated.
const days_to_show = 3

// Each day's roll call is this much later in the day than the last, or bands that meet at a well at
// that hour would seem to be always together. Eight days cover the clock, and no two in a row are
// within eight hours of the same time.
const roll_call_shift = 15h

// Each list has an entry for each horse. Its newcomers are the horses that aren't its companions,
// but aren't yet known to be unrelated either, as when one of the two has a new collar.
pub data Learned { companions: List<List<Size>>, newcomers: List<List<Size>> }

spec fn were_together(own: [Standing], other: [Standing], ago: Int) -> Bool {
  own.get(ago) is some(:in_band(_)) and own.get(ago) == other.get(ago)
}

spec fn were_apart(own: [Standing], other: [Standing], ago: Int) -> Bool {
  own.get(ago) is not some(:unheard)
    and other.get(ago) is not some(:unheard)
    and not were_together(own, other, ago)
}

// In one band at three roll calls or more, and at more than they were apart.
spec fn have_kept_together(own: [Standing], other: [Standing]) -> Bool {
  last_in_band = own.find_where(standing => standing is :in_band(_)) else return false
  together = range_list(last_in_band, own.size).count(ago => were_together(own, other, ago))
  together >= 3
    and together > range_list(last_in_band, own.size).count(ago => were_apart(own, other, ago))
}

pub fn learn(tracks: [List<Fix>], now: Moment, ranking: Ranking) -> Learned {
  spec kept = keep_diaries(tracks, now, ranking)
  claim result.companions.size == tracks.size
  claim every one, found in result.companions {
    every other: Size {
      found.has(other)
        == (other != one and other < tracks.size and have_kept_together(kept[one], kept[other]))
    }
  }

  diaries = keep_diaries(tracks, now, ranking)
  companions = List.filled_by(tracks.size, one => companions_of(one, diaries))
  newcomers = List.filled_by(tracks.size, one => newcomers_of(one, diaries, companions[one]))
  Learned { companions, newcomers }
}

fn newcomers_of(one: Size, diaries: [List<Standing>], companions: [Size]) -> List<Size> {
  known = Set.of(companions)
  var found = List<Size>()
  for other, diary in diaries {
    if other != one and not known.has(other) and not is_often_apart(diaries[one], diary) {
      found.push(other)
    }
  }

  found
}

// One wild fix can part two horses at two roll calls, but not at three.
fn is_often_apart(own: [Standing], other: [Standing]) -> Bool {
  var apart = 0
  for ago, standing in own {
    if standing is :unheard or other[ago] is :unheard or standing.is_with(other[ago]) { continue }
    apart += 1
    if apart == days_to_show { return true }
  }

  false
}

fn companions_of(one: Size, diaries: [List<Standing>]) -> List<Size> {
  claim every other: Size {
    result.has(other)
      == (other != one
        and other < diaries.size
        and have_kept_together(diaries[one], diaries[other]))
  }

  var found = List<Size>()
  for other, diary in diaries {
    if other != one and is_companion(diaries[one], diary) { found.push(other) }
  }

  found
}

// Returns each horse's standing at each roll call, with the latest first.
fn keep_diaries(tracks: [List<Fix>], now: Moment, ranking: Ranking) -> List<List<Standing>> {
  claim result.size == tracks.size and every diary in result { diary.size == 30 }

  latest_day = if roll_call_on(now) <= now { now } else { now - day }
  days = List.filled_by(days_kept, ago => {
    moment = roll_call_on(latest_day - day * ago)
    heard = tracks.map(fixes => as_heard_at(fixes, moment))
    grouping.group(heard, ranking, :across_hours).standings()
  })

  List.filled_by(tracks.size, one => days.map(standings => standings[one]))
}

// The time of the roll call on the day that has this moment, in UTC.
fn roll_call_on(moment: Moment) -> Moment {
  midnight = moment.round_down(day)
  shifted = Moment.epoch() + roll_call_shift * ((midnight - Moment.epoch()) / day)
  midnight + (shifted - shifted.round_down(day))
}

// The track as it was at that moment, or an empty one if the horse was unheard then.
fn as_heard_at(fixes: [Fix], moment: Moment) -> [Fix] {
  claim if track.are_spaced(fixes) {
    result.is_empty() == not fixes.any(fix => moment - 24h <= fix.at <= moment)
  }

  claim if track.are_spaced(fixes) and not result.is_empty() {
    every fix in fixes { result.has(fix) == (fix.at <= moment) }
  }

  known = fixes[..fixes.partition_point(fix => fix.at <= moment)]
  if known.last() is some(last) and moment - last.at <= heard_for { known } else { fixes[..0] }
}

// A companion was in the horse's band on most of the days when both were heard. The days since the
// horse was last in a band don't count, or a stray would soon be taken for a loner.
fn is_companion(own: [Standing], other: [Standing]) -> Bool {
  claim result == have_kept_together(own, other)

  last_in_band = own.find_where(standing => standing is :in_band(_)) else return false
  var together = 0, apart = 0
  for ago in last_in_band..own.size {
    invariant together == range_list(last_in_band, ago).count(at => were_together(own, other, at))
    invariant apart == range_list(last_in_band, ago).count(at => were_apart(own, other, at))

    if own[ago] is :unheard or other[ago] is :unheard { continue }
    if own[ago].is_with(other[ago]) { together += 1 } else { apart += 1 }
  }

  together >= days_to_show and together > apart
}
