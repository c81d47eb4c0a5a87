// Sorts horses into bands. A horse is its position in the list of tracks.
import ./closeness { band_spread }
import ./ranking { Ranking }
import ./track { Fix }

// Fixes that are this close in time show one moment.
const same_moment = 1h

pub data Grouping { bands: List<List<Size>>, alone: List<Size>, unheard: List<Size> }

// `in_band` holds a position in `bands`.
pub type Standing = in_band(Size) | alone | unheard

// Whether a horse can join two groups if its fix is older than theirs. That would hide a fresh
// split. But without it, a wide band whose collars report at their own hours falls into pieces.
pub type Linking = at_one_moment | across_hours

// A group while it's being formed. `heard` is the time of its freshest fix.
data Group { members: List<Size>, heard: Moment }

data Candidate { group: Size, miss: Int }

pub fn Standing.is_with(self, other: Standing) -> Bool { self is :in_band(_) and self == other }

// How many times the horse is in a band or alone.
pub spec fn Grouping.times_placed(self, horse: Int) -> Int {
  @bands.sum(band => band.count(one => one == horse)) + @alone.count(one => one == horse)
}

// Whether it has none but the first `count` horses.
pub spec fn Grouping.has_only(self, count: Int) -> Bool {
  @bands.all(band => band.all(horse => horse < count))
    and @alone.all(horse => horse < count)
    and @unheard.all(horse => horse < count)
}

// Returns each horse's standing.
pub fn Grouping.standings(self) -> List<Standing> {
  claim every horse, standing in result { (standing is :unheard) == (@times_placed(horse) == 0) }

  claim every horse, standing in result {
    if standing is :in_band(band) { band < @bands.size and @bands[band].has(horse) }
  }

  count = @bands.sum(band => band.size) + @alone.size + @unheard.size
  var standings = List.filled(count, Standing.unheard)
  for horse in @alone { standings[horse] = :alone }
  for band, horses in @bands {
    for horse in horses { standings[horse] = :in_band(band) }
  }

  standings
}

// Give an empty track for a horse that is unheard.
pub fn group(tracks: [[Fix]], ranking: Ranking, linking: Linking = :at_one_moment) -> Grouping {
  claim every band in result.bands { band.size >= 2 }
  claim result.has_only(tracks.size)
  claim every horse in 0..tracks.size {
    result.times_placed(horse) == if tracks[horse].is_empty() { 0 } else { 1 }
  }

  claim every horse in 0..tracks.size {
    result.unheard.count(one => one == horse) == if tracks[horse].is_empty() { 1 } else { 0 }
  }

  var labels = List.filled_by(tracks.size, horse => Size(horse))
  for found in form_groups(without_lone_leaps(tracks), ranking, linking) {
    for horse in found.members { labels[horse] = labels[found.members[0]] }
  }

  // So the loop below comes to every horse's label.
  prove labels.size == tracks.size and every label in labels { label < tracks.size }

  var grouping = Grouping { bands: [], alone: [], unheard: [] }
  for label in 0..tracks.size {
    invariant grouping.has_only(tracks.size)
    invariant every horse in 0..tracks.size {
      grouping.times_placed(horse)
        == if not tracks[horse].is_empty() and labels[horse] < label { 1 } else { 0 }
    }

    invariant every horse in 0..tracks.size {
      grouping.unheard.count(one => one == horse)
        == if tracks[horse].is_empty() and horse < label { 1 } else { 0 }
    }

    var members = List<Size>()
    for horse in 0..tracks.size {
      invariant every other in 0..tracks.size {
        members.count(one => one == other)
          == if other < horse and labels[other] == label and not tracks[other].is_empty() {
            1
          } else {
            0
          }
      }

      if labels[horse] == label and not tracks[horse].is_empty() { members.push(horse) }
    }

    if members.size >= 2 { grouping.bands.push(members) } else { grouping.alone.extend(members) }
    if tracks[label].is_empty() { grouping.unheard.push(label) }
  }

  grouping
}

// A latest fix that's far from the horse's last two, and from every other horse, may be wild. It
// waits for the next one, or it would take the horse out of its band, and stale companions with it.
fn without_lone_leaps(tracks: [[Fix]]) -> List<[Fix]> {
  List.filled_by(tracks.size, horse => {
    if is_lone_leap(tracks, horse) {
      tracks[horse][..tracks[horse].size - 1]
    } else {
      tracks[horse]
    }
  })
}

fn is_lone_leap(tracks: [[Fix]], horse: Size) -> Bool {
  [.., _, latest] = tracks[horse] else return false
  earlier = tracks[horse][..tracks[horse].size - 1].last_items(2)
  if earlier.any(fix => closeness.are_in_reach(fix, latest)) { return false }

  for other, fixes in tracks {
    if other != horse and fixes.last() is some(fix) and closeness.are_in_reach(fix, latest) {
      return false
    }
  }

  true
}

// Takes the horses from the freshest to the stalest, so that old news can add a horse to a group,
// but needn't join two groups that newer fixes show apart.
fn form_groups(tracks: [[Fix]], ranking: Ranking, linking: Linking) -> List<Group> {
  var latest = List<(Size, Fix)>()
  for horse, fixes in tracks {
    if fixes.last() is some(fix) { latest.push((horse, fix)) }
  }

  latest.sort_by(((horse, _)) => ranking.rank(horse))
  latest.sort_with((a, b) => a.1.at > b.1.at)
  paces = tracks.map(fixes => closeness.recent_pace(fixes))
  var groups = List<Group>()
  for (horse, fix) in latest {
    var candidates = List<Candidate>()
    for index, each_group in groups {
      if least_miss(horse, fix, each_group, tracks, paces, linking) is some(miss) {
        candidates.push(Candidate { group: index, miss })
      }
    }

    join(edit groups, horse, fix.at, candidates, linking)
  }

  groups
}

// Returns none if the fix doesn't fit the group. The members that reported nearest in time speak
// for it, since the others leave room for a neighboring band. Two at least are asked, as one may be
// wild.
fn least_miss(
  horse: Size,
  fix: Fix,
  group: Group,
  tracks: [[Fix]],
  paces: [Int],
  linking: Linking,
) -> Int? {
  comparisons = group.members.map(member => {
    stretch = closeness.stretch_around(tracks[member], fix.at) else panic("members are fresher")
    comparison = closeness.compare(fix, stretch)
    match linking {
      :at_one_moment => comparison
      // At the slower horse's pace, since one wild fix makes a horse seem fast.
      :across_hours => comparison.allowing_turns(min(paces[horse], paces[member]))
    }
  })

  if not comparisons.any(one => one.is_together) { return none }
  gaps = comparisons.map(one => one.time_gap / same_moment).sorted()
  widest_gap = gaps[min(1, gaps.size - 1)]
  comparisons
    .filter(one => {
      is_beside = linking is :across_hours and one.miss <= band_spread
      one.is_together and (is_beside or one.time_gap / same_moment <= widest_gap)
    })
    .map(one => one.miss)
    .min()
}

// A horse that was right beside several groups has most likely stayed with the largest.
fn join(
  edit groups: List<Group>,
  horse: Size,
  heard: Moment,
  candidates: [Candidate],
  linking: Linking,
) {
  best = candidates.min_by(one => (max(one.miss, band_spread), -groups[one.group].members.size))
    else return groups.push(Group { members: [horse], heard })

  groups[best.group].members.push(horse)
  for other in candidates {
    is_in_time = linking is :across_hours or groups[other.group].heard - heard <= same_moment
    if is_in_time and other.miss <= band_spread and other.group != best.group {
      linked = replace(edit groups[other.group].members, [])
      groups[best.group].members.append(linked)
      groups[best.group].heard = max(groups[best.group].heard, groups[other.group].heard)
    }
  }

  groups.retain(each_group => not each_group.members.is_empty())
}
