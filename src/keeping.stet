// Which horses of a census are kept on a pasture, and which of those are loose.
import ./census { Census }
import ./pasture { Pasture }
import ./track { Fix }

// A free horse has no entry. It isn't part of the census, so bands and learning can't depend on it.
pub data Keeping { pastures: Map<Size, Pasture> }

// Loose horses from one pasture that are together.
pub data LooseParty { horses: List<Size>, pasture: Pasture }

// Whether it's kept, and its last two possible fixes are both beyond the edge of its pasture.
pub spec fn Keeping.has_left_pasture(self, census: Census, horse: Size) -> Bool {
  @pastures.get(horse) is some(circle)
    and census.possible.get(horse) is some(fixes)
    and fixes.size >= 2
    and is_beyond(circle, fixes[fixes.size - 1])
    and is_beyond(circle, fixes[fixes.size - 2])
}

spec fn is_beyond(circle: Pasture, fix: Fix) -> Bool {
  circle.middle.distance_to(fix.place) > circle.radius * 1_000
}

pub spec fn Keeping.is_loose(self, census: Census, horse: Size) -> Bool {
  census.is_heard(horse) and @has_left_pasture(census, horse)
}

// Whether it's free, or at most one of its last three possible fixes is beyond that edge.
pub spec fn Keeping.has_stayed(self, census: Census, horse: Size) -> Bool {
  circle = @pastures.get(horse) else return true
  census.possible.get(horse) is some(fixes)
    and fixes.last_items(3).count(fix => is_beyond(circle, fix)) <= 1
}

pub spec fn times_named(parties: [LooseParty], horse: Size) -> Int {
  parties.sum(party => party.horses.count(one => one == horse))
}

// A horse that stays on its pasture isn't loose, whatever one position says.
pub proof fn one_wild_fix_is_harmless(keeping: Keeping, census: Census, horse: Size, wild: Fix) {
  require horse < census.horses.size
    and keeping.pastures.get(horse) is some(circle)
    and every fix in census.horses[horse].track.fixes { fix == wild or not is_beyond(circle, fix) }
  claim not keeping.has_left_pasture(census, horse)
}

// How many of a horse's latest few fixes are outside its pasture.
fn Keeping.times_outside(self, census: Census, horse: Size, latest: Size) -> Int {
  circle = @pastures.get(horse) else return 0
  census.possible[horse].last_items(latest).count(fix => not circle.has(fix.place))
}

// Whether it's loose, or would be if it were heard. It takes two fixes, as one may be wild.
pub fn Keeping.is_outside(self, census: Census, horse: Size) -> Bool {
  claim result == @has_left_pasture(census, horse)

  @times_outside(census, horse, 2) == 2
}

// Whether it would be outside if one of its fixes, which may be wild, were ignored.
pub fn Keeping.may_be_outside(self, census: Census, horse: Size) -> Bool {
  claim result == not @has_stayed(census, horse)
  claim result or not @has_left_pasture(census, horse)

  @times_outside(census, horse, 3) >= 2
}

// Whether a horse should be with this companion, as far as the family has said.
pub fn Keeping.belongs_with(self, census: Census, horse: Size, companion: Size) -> Bool {
  @pastures.get(horse) == @pastures.get(companion) and not @is_outside(census, companion)
}

// The parties, and the horses in each, are in the order of the census.
pub fn Keeping.find_loose(self, census: Census) -> List<LooseParty> {
  // Each loose horse is named once, with its own pasture, and no other horse is.
  claim every horse: Size { times_named(result, horse) == Int(@is_loose(census, horse)) }
  claim every horse: Size {
    result.any(party => party.horses.has(horse)) == @is_loose(census, horse)
  }

  claim every party in result {
    every horse in party.horses { @pastures.get(horse) == party.pasture }
  }

  standings = census.grouping.standings()
  var parties = List<LooseParty>()
  for horse in 0..census.horses.size {
    invariant every other: Size {
      times_named(parties, other) == Int(other < horse and @is_loose(census, other))
    }

    circle = @pastures.get(horse) else continue
    if standings[horse] is :unheard or not @is_outside(census, horse) { continue }

    own_party = parties.find_where(party => {
      party.pasture == circle and standings[party.horses[0]].is_with(standings[horse])
    })

    match own_party {
      some(index) => parties[index].horses.push(horse)
      none => parties.push(LooseParty { horses: [horse], pasture: circle })
    }
  }

  parties
}
