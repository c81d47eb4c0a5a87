// Learns the ground where each horse usually grazes, from its own older fixes and its mates'.
import ./census { Census }
import ./geo { Meters, Place }
import ./ranking { Ranking }
import ./track { day, Fix }

// Ground is usual if the band was near it on this many days, so one wild fix or one trip isn't.
const min_days_visited = 3

const days_to_learn = 6

// A collar that reports at the same hours each day may never see the band at water, so several
// tracks are pooled. More than this would add time and little ground.
const max_teachers = 8

// What every horse's ground is learned from. `halves` has the older half of each track.
pub type Past { halves: List<[Fix]>, ranking: read Ranking, camp: Place? }

// One horse's usual ground is the camp, and wherever these fixes were on `days_needed` days.
pub type Ground { fixes: List<Fix>, days_needed: Int, camp: Place? }

pub fn Past.new(census: Census, camp: Place?) -> Past {
  Past { halves: census.possible.map(fixes => older_half(fixes)), ranking: census.ranking, camp }
}

pub fn Past.ground_in_band(self, horse: Size, mates: [Size]) -> Ground {
  Ground { fixes: @pool(horse, mates), days_needed: min_days_visited, camp: @camp }
}

// With no day to spare, a wild fix that's the only one of its day would leave no ground usual. No
// other horse would outvote this one, so then it takes a day less.
pub fn Past.ground_alone(self, horse: Size, companions: [Size]) -> Ground {
  fixes = @pool(horse, companions)
  days = by_day(fixes)
  hangs_on_one_fix = days.size == min_days_visited and days.any(one_day => one_day.size == 1)
  days_needed = if hangs_on_one_fix { min_days_visited - 1 } else { min_days_visited }
  Ground { fixes, days_needed, camp: @camp }
}

// Returns the old fixes of a horse and its mates, in order of time.
fn Past.pool(self, horse: Size, mates: [Size]) -> List<Fix> {
  longest_first = mates
    .filter(mate => mate != horse)
    .sorted_by(mate => (-@halves[mate].size, @ranking.rank(mate)))
  var pooled = copy @halves[horse]
  for mate in longest_first.first_items(max_teachers - 1) { pooled.extend(@halves[mate]) }

  pooled.sorted_by(fix => fix.at)
}

// Returns none while the ground is unknown. The camp is always part of it, so the horses aren't out
// of range when the family moves them.
pub fn Ground.distance_to(self, place: Place) -> Meters? {
  var nearest_each_day = List<Meters>()
  for one_day in by_day(@fixes) {
    nearest_each_day.push(try one_day.map(fix => place.distance_to(fix.place)).min())
  }

  to_grazing = try nearest_each_day.sorted().get(@days_needed - 1)
  if @camp is some(home) { min(to_grazing, place.distance_to(home)) } else { to_grazing }
}

// Only this much of a track teaches, or a band that ran off would soon make that usual. It's empty
// if the track is too short.
fn older_half(fixes: [Fix]) -> [Fix] {
  [first, .., last] = fixes else return fixes[..0]
  if last.at - first.at < day * days_to_learn { return fixes[..0] }
  var halfway = first.at + (last.at - first.at) / 2

  // A long silence can fill the older half, so it also has half of the days with a fix.
  days = by_day(fixes)
  if days.size > days_to_learn { halfway = max(halfway, days[days.size / 2][0].at) }
  fixes[..fixes.partition_point(fix => fix.at <= halfway)]
}

fn by_day(fixes: [Fix]) -> List<[Fix]> { fixes.chunks_by(fix => fix.at.round_down(day)) }
