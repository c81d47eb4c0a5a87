// Finds the horses that have left their usual companions.
import ./census { Census }
import ./chains { Chains }
import ./grouping { Standing }
import ./parting

// `has_left` is the most companions that it has parted from and that are in one place.
pub data Stray { horse: Size, has_left: List<Size> }

// `companions` has each horse's usual companions.
pub fn find(census: Census, companions: [List<Size>]) -> List<Stray> {
  // A stray has left a companion, and has parted from each one that it's said to have left.
  claim every stray in result {
    stray.has_left.size > 0 and every other in stray.has_left {
      stray.horse < companions.size
        and companions[stray.horse].has(other)
        and have_parted(census, stray.horse, other)
    }
  }

  // A silent collar is never a stray.
  claim every stray in result { census.is_heard(stray.horse) }

  standings = census.grouping.standings()
  settled = settled_standings(census)
  var strays = List<Stray>(), chains = Chains(census, companions)
  for horse in 0..census.horses.size {
    if as_stray(census, standings, settled, horse, companions[horse], edit chains) is some(stray) {
      strays.push(stray)
    }
  }

  strays
}

fn have_parted(census: Census, a: Size, b: Size) -> Bool {
  parting.have_parted(census.believable[a], census.believable[b])
}

// A horse is a stray if it has parted from all of its companions that are heard, or from a band
// with more of them than its own side has. So when a band splits, the smaller part is fetched. It
// hasn't parted from a companion that other horses link it to, however far apart the two are.
fn as_stray(
  census: Census,
  standings: [Standing],
  settled: [Standing],
  horse: Size,
  companions: [Size],
  edit chains: Chains,
) -> Stray? {
  claim if result is some(stray) {
    stray.horse == horse and stray.has_left.size > 0 and every other in stray.has_left {
      companions.has(other) and have_parted(census, horse, other)
    }
  }

  claim if standings[horse] is :unheard { result is none }

  if standings[horse] is :unheard { return none }

  heard = companions.filter(other => standings[other] is not :unheard)
  apart = apart_from(census, standings, horse, heard)

  // Chains are costly, and can only clear a horse.
  if larger_party(settled, heard.size, apart) is none { return none }
  linked = chains.linked_to(census, horse, heard)
  parted = apart.filter(other => not linked.has(other))
  Stray { horse, has_left: try larger_party(settled, heard.size, parted) }
}

// For comparing the sizes of bands. A horse is alone here if one fix is all that puts it in its
// band.
fn settled_standings(census: Census) -> List<Standing> {
  var standings = List.filled(census.horses.size, Standing.alone)
  for band, horses in census.grouping.bands {
    // Twice, since a wild fix can bring a neighbor along, which then seems to bear it out.
    for horse in with_company(census, with_company(census, horses)) {
      standings[horse] = :in_band(band)
    }
  }

  standings
}

// Those that are with another of these horses, whichever of their last two fixes is ignored.
fn with_company(census: Census, horses: [Size]) -> List<Size> {
  horses.filter(horse => {
    fixes = census.believable[horse]
    fixes.last_items(2).all(wild => horses.any(other => {
      other != horse and not parting.are_apart_without(fixes, census.believable[other], wild)
    }))
  })
}

// Those of the others that are out of the horse's band, and apart from it whichever fix is wild.
fn apart_from(census: Census, standings: [Standing], horse: Size, others: [Size]) -> List<Size> {
  claim every other in result { others.has(other) and have_parted(census, horse, other) }

  others.filter(other => {
    not standings[horse].is_with(standings[other]) and have_parted(census, horse, other)
  })
}

spec fn are_in_one_band(standings: [Standing], horses: [Size]) -> Bool {
  every a in horses {
    every b in horses {
      a == b or (standings.get(a) is some(:in_band(_)) and standings.get(a) == standings.get(b))
    }
  }
}

spec fn count_in(standings: [Standing], horses: [Size], band: Size) -> Int {
  horses.count(horse => standings.get(horse) == Standing.in_band(band))
}

// The largest party that a horse has parted from, if its own side is smaller or is just itself.
fn larger_party(standings: [Standing], companion_count: Size, parted: [Size]) -> List<Size>? {
  claim if result is some(party) {
    party.size > 0 and every horse in party { parted.has(horse) }
  }

  // A horse has strayed if it has parted from all of them, or from a band with more than are left.
  spec own_side_size = 1 + companion_count - parted.size
  claim if parted.size > 0 and own_side_size == 1 { result is not none }
  claim every band: Size {
    if count_in(standings, parted, band) > own_side_size >= 1 { result is not none }
  }

  // Otherwise it hasn't, so an even split has no strays.
  claim if result is some(party) {
    own_side_size == 1 or (party.size > own_side_size and are_in_one_band(standings, party))
  }

  party = try largest_party(standings, parted)
  own_side = 1 + companion_count - parted.size
  if own_side == 1 or party.size > own_side { party } else { none }
}

// The most of these horses that are in one band, or just the first if no two are.
fn largest_party(standings: [Standing], horses: [Size]) -> List<Size>? {
  claim if result is some(party) {
    party.size > 0 and every horse in party { horses.has(horse) }
  }

  claim if result is some(party) { are_in_one_band(standings, party) }
  claim (result is none) == horses.is_empty()
  claim if result is some(party) {
    every band: Size { count_in(standings, horses, band) <= party.size }
  }

  var band_sizes = List.filled(standings.size, 0), leader = try horses.first(), most = 1
  for done, horse in horses {
    invariant band_sizes.size == standings.size and most >= 1 and horses.has(leader)
    invariant every band: Size {
      count_in(standings, horses[..done], band) == (band_sizes.get(band) else 0)
    }

    invariant every size in band_sizes { size <= most }
    invariant most == 1
      or (standings.get(leader) is some(:in_band(band)) and band_sizes.get(band) == most)

    :in_band(band) = standings[horse] else continue
    band_sizes[band] += 1
    if band_sizes[band] > most {
      leader = horse
      most = band_sizes[band]
    }
  }

  party = horses.filter(horse => horse == leader or standings[horse].is_with(standings[leader]))
  prove party.size >= 1
  prove if standings.get(leader) is some(:in_band(band)) {
    count_in(standings, horses, band) <= party.size
  }

  prove most <= party.size
  prove horses[..horses.size] == horses
  prove every band: Size { count_in(standings, horses, band) <= most }
  party
}
