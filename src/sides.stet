// Weighs the sides of a split against each other.
//
// A side isn't always a band. It may be several bands and lone horses, if companions among them
// have held a steady gap, and it leaves out a horse that just one fix puts in its band.
import graph { UnionFind }
import ./census { Census }
import ./parties { Parties }
import ./parting
import ./track { half_spacing }

pub type Sides { parties: Parties }

// `companions` has each horse's usual companions.
pub fn Sides.new(census: Census, companions: [List<Size>]) -> Sides {
  var sides = UnionFind(), steady = Set.of(census.grouping.alone)
  for horses in census.grouping.bands {
    // Twice, since a wild fix can bring a neighbor along, which then seems to bear it out.
    settled = with_company(census, with_company(census, horses))
    for horse in settled { _ = sides.union(settled[0], horse) }
    steady.extend(settled)
  }

  steady.retain(horse => is_up_to_date(census, horse, companions[horse]))
  for horse in steady {
    for other in companions[horse] {
      if steady.has(other)
          and sides.find(horse) != sides.find(other)
          and parting.have_held_a_steady_gap(census.possible[horse], census.possible[other]) {
        _ = sides.union(horse, other)
      }
    }
  }

  Sides { parties: Parties { labels: sides.labels(census.horses.size) } }
}

// Whether none of the others has reported in a later round. Old fixes would hide a fresh split.
pub fn is_up_to_date(census: Census, horse: Size, others: [Size]) -> Bool {
  own = census.possible[horse].last() else return false
  not others.any(other => {
    census.possible[other].last() is some(last) and last.at - own.at >= half_spacing
  })
}

// Those that are with another of these horses, whichever of their last two fixes is ignored.
fn with_company(census: Census, horses: [Size]) -> List<Size> {
  horses.filter(horse => {
    fixes = census.possible[horse]
    fixes.last_items(2).all(wild => horses.any(other => {
      other != horse and not parting.are_apart_without(fixes, census.possible[other], wild)
    }))
  })
}

// It's the same for all the horses of one side.
pub fn Sides.label(self, horse: Size) -> Size { @parties.labels[horse] }

// Whether a horse has parted from some companions and is by itself, or from a side with more of
// them than its own has horses. So nobody is outnumbered in an even split.
pub spec fn Sides.is_outnumbered(self, own_side: Int, parted: [Size]) -> Bool {
  parted.size > 0
    and (own_side == 1 or any label: Size { @parties.count_in(parted, label) > own_side })
}

// Those that outnumber a horse, of the companions that it has parted from. `own_side` is how many
// horses its own side has.
pub fn Sides.outnumbering(self, own_side: Int, parted: [Size]) -> List<Size>? {
  claim (result is not none) == @is_outnumbered(own_side, parted)
  claim if result is some(side) {
    side.size > 0 and every horse in side { parted.has(horse) }
  }

  claim if result is some(side) {
    own_side == 1 or (side.size > own_side and @parties.are_in_one(side))
  }

  side = try @parties.largest_among(parted)
  if own_side == 1 or side.size > own_side { side } else { none }
}
