// Where every horse stands at one moment.
import ./closeness
import ./following { BandNumber, Following }
import ./grouping { Grouping }
import ./horse { Horse, heard_for }
import ./ranking { Ranking }
import ./track { Fix }

// Everywhere in a census, a horse is its position in `horses`.
pub type Census {
  pub readonly now: Moment,
  pub readonly horses: List<Horse>,
  pub readonly ranking: Ranking,
  pub readonly possible: List<List<Fix>>,  // Each horse's track, without its impossible fixes.
  pub readonly grouping: Grouping,
  pub readonly following: Following,
}
  claim @possible.size == @horses.size and @grouping.has_only(@horses.size)
  claim @following.numbers.size == @grouping.bands.size
  claim every fixes in @possible { track.are_spaced(fixes) }
  // No position is made up.
  claim every i in 0..@horses.size {
    every fix in @possible[i] { @horses[i].track.fixes.has(fix) }
  }
  claim every i in 0..@horses.size { @possible[i].is_empty() == @horses[i].track.fixes.is_empty() }
  // Every recently heard horse is in exactly one band or is alone, and every other is unheard.
  claim every i in 0..@horses.size {
    (@grouping.times_placed(i), @grouping.unheard.count(one => one == i))
      == if @is_heard(i) { (1, 0) } else { (0, 1) }
  }

pub fn Census.new(
  take horses: List<Horse>,
  next_band: BandNumber,
  now: Moment,
  ranking: Ranking,
) -> Census {
  claim result.horses == old horses and result.now == now
  claim result.possible == result.horses.map(one => one.track.possible())
  claim every i, one in result.horses { result.is_heard(i) == one.track.is_heard(now) }

  possible = horses.map(one => one.track.possible())
  heard = List.filled_by(horses.size, i => {
    is_heard = possible[i].any(fix => now - fix.at <= heard_for)
    if is_heard { possible[i][..] } else { possible[i][..0] }
  })

  found = grouping.group(heard, ranking)
  followed = following.follow(found, horses.map(one => one.last_band), next_band)
  Census { now, horses, ranking, possible, grouping: found, following: followed }
}

pub spec fn Census.is_heard(self, horse: Int) -> Bool {
  0 <= horse < @possible.size and any fix in @possible[horse] { @now - fix.at <= 24h }
}

pub fn Census.latest(self, horse: Size) -> Fix {
  @possible[horse].last() else panic("the horse has sent a fix")
}

// The one to ride toward, among horses that have all sent a fix. Of the three freshest it's the one
// nearest the others, so that a wild position doesn't mislead. Two are always equally near each
// other, and then it's the one that has leapt less.
pub fn Census.guide(self, horses: [Size]) -> Size {
  claim horses.has(result)

  by_age = horses.sorted_by(one => @now - @latest(one).at)
  freshest = by_age.first_items(3)
  freshest.min_by(one => {
    distance = freshest.sum(other => @latest(one).place.distance_to(@latest(other).place))
    (distance, @leap(one, freshest))
  }) else panic("there is a horse to choose")
}

// How many meters a horse's latest fix is out of reach of the two before it, and of the latest of
// each other horse in its party.
fn Census.leap(self, horse: Size, party: [Size]) -> Int {
  latest = @latest(horse)
  witnesses = @possible[horse].last_items(3).filter(fix => fix != latest)
    + party.filter(other => other != horse).map(other => @latest(other))
  witnesses.map(fix => closeness.beyond_reach(fix, latest)).min() else 0
}

pub fn Census.locate(self, horses: [Size]) -> Fix {
  // The family is sent to the latest possible position of one of these horses.
  claim any horse in horses { horse < @possible.size and @possible[horse].last() == result }

  @latest(@guide(horses))
}
