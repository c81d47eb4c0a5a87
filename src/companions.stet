// Learns which horses normally stay together, from the bands at the end of each of the last 30
// days. It's worked out from the tracks each time, so fixes that arrive late teach as much as any.
import ./grouping { Standing }
import ./horse { heard_for }
import ./track { day, days_kept, Fix }

const min_days_together = 3

// Returns each horse's companions.
pub fn learn(tracks: [List<Fix>], now: Moment) -> List<List<Size>> {
  days = List.filled_by(days_kept, ago => {
    moment = now.round_down(day) - day * ago
    grouping.group(tracks.map(fixes => as_heard_at(fixes, moment)), :across_hours).standings()
  })

  // Each horse's standing on each day, with the latest first.
  diaries = List.filled_by(tracks.size, one => days.map(standings => standings[one]))
  List.filled_by(tracks.size, one => {
    var found = List<Size>()
    for other, diary in diaries {
      if other != one and is_companion(diaries[one], diary) { found.push(other) }
    }

    found
  })
}

// The track as it was at that moment, or an empty one if the horse was unheard then.
fn as_heard_at(fixes: [Fix], moment: Moment) -> [Fix] {
  known = fixes[..fixes.partition_point(fix => fix.at <= moment)]
  if known.last() is some(last) and moment - last.at <= heard_for { known } else { fixes[..0] }
}

// A companion was in the horse's band on most of the days when both were heard. The days since the
// horse was last in a band don't count, or a stray would soon be taken for a loner.
fn is_companion(own: [Standing], other: [Standing]) -> Bool {
  last_in_band = own.find_where(standing => standing is :in_band(_)) else return false
  var together = 0, apart = 0
  for ago in last_in_band..own.size {
    if own[ago] is :unheard or other[ago] is :unheard { continue }
    if own[ago].is_with(other[ago]) { together += 1 } else { apart += 1 }
  }

  together >= min_days_together and together > apart
}
