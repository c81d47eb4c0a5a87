// Which horses of a census are kept on a pasture, and which of those are loose.
import ./census { Census }
import ./pasture { Pasture }

// A free horse has no entry. It isn't part of the census, so bands and learning can't depend on it.
pub data Keeping { pastures: Map<Size, Pasture> = Map() }

// Loose horses from one pasture that are together.
pub data LooseParty { horses: List<Size>, pasture: Pasture }

// How many of a horse's latest few fixes are outside its pasture.
fn Keeping.times_outside(self, census: Census, horse: Size, latest: Size) -> Int {
  circle = @pastures.get(horse) else return 0
  census.believable[horse].last_items(latest).count(fix => not circle.has(fix.place))
}

// Whether it's loose, or would be if it were heard. It takes two fixes, as one may be wild.
pub fn Keeping.is_outside(self, census: Census, horse: Size) -> Bool {
  @times_outside(census, horse, 2) == 2
}

// Whether it would be outside if one of its fixes, which may be wild, were ignored.
pub fn Keeping.may_be_outside(self, census: Census, horse: Size) -> Bool {
  @times_outside(census, horse, 3) >= 2
}

// Whether a horse should be with this companion, as far as the family has said.
pub fn Keeping.belongs_with(self, census: Census, horse: Size, companion: Size) -> Bool {
  @pastures.get(horse) == @pastures.get(companion) and not @is_outside(census, companion)
}

// The parties, and the horses in each, are in the order of the census.
pub fn Keeping.find_loose(self, census: Census) -> List<LooseParty> {
  standings = census.grouping.standings()
  var parties = List<LooseParty>()
  for horse in 0..census.horses.size {
    circle = @pastures.get(horse) else continue
    if standings[horse] is :unheard or not @is_outside(census, horse) { continue }

    own_party = parties.find_where(party => {
      party.pasture == circle and standings[party.horses[0]].is_with(standings[horse])
    })

    match own_party {
      some(index) => parties[index].horses.push(horse)
      none => parties.push(LooseParty { horses: [horse], pasture: circle })
    }
  }

  parties
}
