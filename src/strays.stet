// Finds the horses that have left their usual companions.
import ./census { Census }
import ./chains { Chains }
import ./grouping { Standing }
import ./parting

// `has_left` is the most companions that it has parted from and that are in one place.
pub data Stray { horse: Size, has_left: List<Size> }

// `companions` has each horse's usual companions.
pub fn find(census: Census, companions: [List<Size>]) -> List<Stray> {
  // A stray has left a companion, and has parted from each one that it's said to have left.
  claim every stray in result {
    stray.has_left.size > 0 and every other in stray.has_left {
      stray.horse < companions.size
        and companions[stray.horse].has(other)
        and have_parted(census, stray.horse, other)
    }
  }

  standings = census.grouping.standings()
  var strays = List<Stray>(), chains = Chains(census, companions)
  for horse in 0..census.horses.size {
    if as_stray(census, standings, horse, companions[horse], edit chains) is some(stray) {
      strays.push(stray)
    }
  }

  strays
}

fn have_parted(census: Census, a: Size, b: Size) -> Bool {
  parting.have_parted(census.believable[a], census.believable[b])
}

// A horse is a stray if it has parted from all of its companions that are heard, or from a band
// with more of them than its own side has. So when a band splits, the smaller part is fetched. It
// hasn't parted from a companion that other horses link it to, however far apart the two are.
fn as_stray(
  census: Census,
  standings: [Standing],
  horse: Size,
  companions: [Size],
  edit chains: Chains,
) -> Stray? {
  claim if result is some(stray) {
    stray.horse == horse and stray.has_left.size > 0 and every other in stray.has_left {
      companions.has(other) and have_parted(census, horse, other)
    }
  }

  if standings[horse] is :unheard { return none }

  heard = companions.filter(other => standings[other] is not :unheard)
  apart = apart_from(census, standings, horse, heard)

  // Chains are costly, and can only clear a horse.
  if larger_party(standings, heard.size, apart) is none { return none }
  linked = chains.linked_to(census, horse, heard)
  parted = apart.filter(other => not linked.has(other))
  Stray { horse, has_left: try larger_party(standings, heard.size, parted) }
}

// Those of the others that are out of the horse's band, and apart from it whichever fix is wild.
fn apart_from(census: Census, standings: [Standing], horse: Size, others: [Size]) -> List<Size> {
  claim every other in result { others.has(other) and have_parted(census, horse, other) }

  others.filter(other => {
    not standings[horse].is_with(standings[other]) and have_parted(census, horse, other)
  })
}

// The largest party that a horse has parted from, if its own side is smaller or is just itself.
fn larger_party(standings: [Standing], companion_count: Size, parted: [Size]) -> List<Size>? {
  claim if result is some(party) {
    party.size > 0 and every horse in party { parted.has(horse) }
  }

  party = try largest_party(standings, parted)
  own_side = 1 + companion_count - parted.size
  if own_side == 1 or party.size > own_side { party } else { none }
}

// The most of these horses that are in one band, or just the first if no two are.
fn largest_party(standings: [Standing], horses: [Size]) -> List<Size>? {
  claim if result is some(party) {
    party.size > 0 and every horse in party { horses.has(horse) }
  }

  var band_sizes = List.filled(standings.size, 0), leader = try horses.first(), most = 1
  for horse in horses {
    :in_band(band) = standings[horse] else continue
    band_sizes[band] += 1
    if band_sizes[band] > most {
      leader = horse
      most = band_sizes[band]
    }
  }

  horses.filter(horse => horse == leader or standings[horse].is_with(standings[leader]))
}
