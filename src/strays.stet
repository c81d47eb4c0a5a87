// Finds the horses that have left their usual companions.
import ./census { Census }
import ./chains { Chains }
import ./companions { Learned }
import ./grouping { Standing }
import ./keeping { Keeping }
import ./newcomers
import ./parties { Parties }
import ./parting
import ./proofs/gone_off { are_far_twice, reported_together }
import ./rounds
import ./sides { Sides }

// `has_left` is the most companions that it has parted from and that are in one place.
pub data Stray { horse: Size, has_left: List<Size> }

// A horse that has parted from some of its heard companions, and is still with this many.
pub data Departure { horse: Size, parted: List<Size>, still_with: Int }

// A horse that may be a stray. `parted` has the companions that it has parted from. `own_side`
// counts the horse, its other heard companions and the newcomers that are with it.
data Suspect { horse: Size, parted: List<Size>, own_side: Int }

pub fn find(census: Census, learned: Learned, keeping: Keeping = Keeping {}) -> List<Stray> {
  // A stray has left a companion, and has parted from each one that it's said to have left.
  claim every stray in result {
    stray.has_left.size > 0 and every other in stray.has_left {
      stray.horse < learned.companions.size
        and learned.companions[stray.horse].has(other)
        and census.is_heard(stray.horse)
        and census.is_heard(other)
        and have_parted(census, stray.horse, other)
    }
  }

  // The two are over 1 km apart at the latest position of one, whichever one position is wild.
  claim every stray in result {
    every other in stray.has_left { are_away(census, stray.horse, other) }
  }

  // A silent collar is never a stray.
  claim every stray in result { census.is_heard(stray.horse) }

  // It hasn't left a companion that a chain of others linked it to, at either of its last two
  // fixes.
  claim every stray in result {
    is_cut_off(census, stray.horse, stray.has_left, learned.companions[stray.horse])
  }

  // A horse that's in no band, and was by itself at its last two fixes, is named unless it's loose.
  // It has to have left a companion that's kept as it is, and that one fix can't make loose.
  claim every horse in census.grouping.alone {
    if horse < learned.companions.size
        and has_left_everyone(census, horse, learned.companions[horse])
        and not keeping.has_left_pasture(census, horse)
        and learned.companions[horse].any(
          other => census.is_heard(other) and surely_counts(census, keeping, horse, other)
        ) {
      result.any(stray => stray.horse == horse)
    }
  }

  // A stray isn't loose, and is only said to have left companions that are kept as it is.
  claim every stray in result { is_kept_alike(census, keeping, stray) }

  // Only a suspect that's outnumbered can be a stray, and each one is if all the horses are free.
  spec all_sides = Sides(census, learned.companions)
  spec all_suspects = find_suspects(census, learned, all_sides)
  claim every stray in result {
    all_suspects.any(suspect => suspect.horse == stray.horse and is_outnumbered(all_sides, suspect))
  }

  claim every suspect in all_suspects {
    if keeping.pastures.is_empty() and is_outnumbered(all_sides, suspect) {
      result.any(stray => stray.horse == suspect.horse)
    }
  }

  bands = parties.by_band(census.grouping.standings())
  sides = Sides(census, learned.companions)
  found = find_suspects(census, learned, sides)
  var strays = List<Stray>()
  for done, suspect in found {
    invariant every stray in strays {
      stray.horse < learned.companions.size
        and is_cut_off(census, stray.horse, stray.has_left, learned.companions[stray.horse])
    }

    invariant every earlier in found[..done] {
      if must_be_named(census, keeping, sides, earlier) {
        strays.any(stray => stray.horse == earlier.horse)
      }
    }

    stray = as_stray(census, keeping, bands, sides, suspect) else continue
    proof fewer_are_cut_off(census, suspect, stray, learned.companions)
    strays.push(stray)
  }

  strays
}

proof fn fewer_are_cut_off(
  census: Census,
  suspect: Suspect,
  stray: Stray,
  companions: [List<Size>],
) {
  require stray.horse == suspect.horse
  require every other in stray.has_left { suspect.parted.has(other) }
  require suspect.horse < companions.size
    and is_cut_off(census, suspect.horse, suspect.parted, companions[suspect.horse])
  claim is_cut_off(census, stray.horse, stray.has_left, companions[stray.horse])
}

pub proof fn keeping_makes_no_stray(census: Census, learned: Learned, keeping: Keeping) {
  claim if find(census, learned, keeping) returns if_kept
      and find(census, learned) returns if_free {
    every stray in if_kept { if_free.any(one => one.horse == stray.horse) }
  }
}

spec fn is_kept_alike(census: Census, keeping: Keeping, stray: Stray) -> Bool {
  not keeping.has_left_pasture(census, stray.horse) and every other in stray.has_left {
    keeping.pastures.get(other) == keeping.pastures.get(stray.horse)
      and not keeping.has_left_pasture(census, other)
  }
}

spec fn surely_counts(census: Census, keeping: Keeping, horse: Size, other: Size) -> Bool {
  keeping.pastures.get(other) == keeping.pastures.get(horse) and keeping.has_stayed(census, other)
}

spec fn is_outnumbered(sides: Sides, suspect: Suspect) -> Bool {
  sides.is_outnumbered(suspect.own_side, suspect.parted)
}

spec fn must_be_named(census: Census, keeping: Keeping, sides: Sides, suspect: Suspect) -> Bool {
  (keeping.pastures.is_empty() and is_outnumbered(sides, suspect))
    or (suspect.own_side == 1
      and not keeping.has_left_pasture(census, suspect.horse)
      and suspect.parted.any(other => surely_counts(census, keeping, suspect.horse, other)))
}

// A suspect is a stray if it isn't loose, and is outnumbered by those that it left and that count.
fn as_stray(
  census: Census,
  keeping: Keeping,
  bands: Parties,
  sides: Sides,
  suspect: Suspect,
) -> Stray? {
  claim if result is some(stray) {
    stray.horse == suspect.horse
      and stray.has_left.size > 0
      and every other in stray.has_left { suspect.parted.has(other) }
  }

  claim if result is some(stray) { is_kept_alike(census, keeping, stray) }
  claim if result is not none { is_outnumbered(sides, suspect) }
  claim if must_be_named(census, keeping, sides, suspect) { result is not none }

  horse = suspect.horse
  if keeping.is_outside(census, horse) { return none }
  counted = suspect.parted.filter(other => keeping.belongs_with(census, horse, other))
  prove every other in suspect.parted {
    if surely_counts(census, keeping, horse, other) { counted.has(other) }
  }

  side = try sides.outnumbering(suspect.own_side, counted)

  // A loose companion's wild fix on the pasture mustn't make a stray of a horse that stayed there.
  if side.first_where(other => keeping.may_be_outside(census, other)) is some(doubtful) {
    rest = counted.filter(other => other != doubtful)
    prove every other in suspect.parted {
      if surely_counts(census, keeping, horse, other) { rest.has(other) }
    }

    if sides.outnumbering(suspect.own_side, rest) is none { return none }
  }

  Stray { horse, has_left: try bands.largest_among(side) }
}

// This isn't told how the horses are kept. They share chains, so skipping one could change the
// answer for another.
fn find_suspects(census: Census, learned: Learned, sides: Sides) -> List<Suspect> {
  // Newcomers make no suspect, and aren't among those that anyone has left.
  spec departed = find_departures(census, learned.companions, sides)
  claim every suspect in result {
    departed.any(one => one.horse == suspect.horse and one.parted == suspect.parted)
  }

  // They don't count for a horse that has gone off by itself.
  claim every one in departed {
    if rounds.has_gone_off(census, one.horse) {
      result.any(
        suspect => suspect.horse == one.horse
          and suspect.parted == one.parted
          and suspect.own_side == 1 + one.still_with
      )
    }
  }

  departures = find_departures(census, learned.companions, sides)
  joined = newcomers.count_for_each(census, learned, sides, departures)
  List.filled_by(departures.size, i => {
    one = departures[i]
    Suspect { horse: one.horse, parted: one.parted, own_side: 1 + one.still_with + joined[i] }
  })
}

// The order in which horses trace their chains could change the answer, so it goes by rank.
fn find_departures(census: Census, companions: [List<Size>], sides: Sides) -> List<Departure> {
  claim every departure in result {
    sides.is_outnumbered(1 + departure.still_with, departure.parted)
  }

  claim every departure in result {
    departure.horse < companions.size
      and census.is_heard(departure.horse)
      and every other in departure.parted {
        companions[departure.horse].has(other)
          and census.is_heard(other)
          and have_parted(census, departure.horse, other)
      }
  }

  claim every departure in result {
    departure.horse < companions.size
      and is_cut_off(census, departure.horse, departure.parted, companions[departure.horse])
  }

  claim every horse in census.grouping.alone {
    if horse < companions.size and has_left_everyone(census, horse, companions[horse]) {
      result.any(
        departure => departure.horse == horse
          and is_parted_from_all(census, departure, companions[horse])
      )
    }
  }

  standings = census.grouping.standings()
  prove every horse in census.grouping.alone {
    horse >= standings.size or standings[horse] is :alone
  }

  var departures = List<Departure>(), traced = Chains(census, companions)
  in_order = census.ranking.in_order(census.horses.size)
  for done, horse in in_order {
    invariant every departure in departures {
      departure.horse < companions.size
        and is_cut_off(census, departure.horse, departure.parted, companions[departure.horse])
    }

    invariant every earlier in census.grouping.alone {
      if in_order[..done].has(earlier)
          and earlier < companions.size
          and has_left_everyone(census, earlier, companions[earlier]) {
        departures.any(
          departure => departure.horse == earlier
            and is_parted_from_all(census, departure, companions[earlier])
        )
      }
    }

    if departure_of(census, standings, sides, horse, companions[horse], edit traced)
        is some(departure) {
      departures.push(departure)
    }
  }

  by_collar = departures.sorted_by(departure => departure.horse)
  prove every horse in census.grouping.alone { in_order.has(horse) }
  by_collar
}

spec fn is_parted_from_all(census: Census, departure: Departure, companions: [Size]) -> Bool {
  opaque
  departure.still_with == 0
    and departure.parted == companions.filter(other => census.is_heard(other))
}

// Whether its heard companions linked the horse to the other, at either of its last two fixes.
spec fn is_chained(census: Census, horse: Size, other: Size, companions: [Size]) -> Bool {
  heard = companions.filter(one => census.is_heard(one))
  rounds.have_caught_up(census, horse, heard) and rounds.is_linked(census, horse, other, heard)
}

spec fn is_cut_off(census: Census, horse: Size, others: [Size], companions: [Size]) -> Bool {
  every other in others { not is_chained(census, horse, other, companions) }
}

spec fn has_left_everyone(census: Census, horse: Size, companions: [Size]) -> Bool {
  rounds.has_gone_off(census, horse)
    and not companions.has(horse)
    and any other in companions { census.is_heard(other) }
}

spec fn are_away(census: Census, a: Size, b: Size) -> Bool {
  a < census.believable.size
    and b < census.believable.size
    and parting.are_away_whichever_is_wild(census.believable[a], census.believable[b])
}

fn have_parted(census: Census, a: Size, b: Size) -> Bool {
  claim if result { are_away(census, a, b) }

  parting.have_parted(census.believable[a], census.believable[b])
}

// Returns none unless the horse is outnumbered among its heard companions. It hasn't parted from
// one that other horses link it to, however far apart the two are.
fn departure_of(
  census: Census,
  standings: [Standing],
  sides: Sides,
  horse: Size,
  companions: [Size],
  edit traced: Chains,
) -> Departure? {
  proved require traced.is_valid(census) and traced.are_in_circle(horse, companions)
  proved require every one, standing in standings {
    (standing is :unheard) == (census.grouping.times_placed(one) == 0)
  }

  claim traced.is_valid(census) and traced.has_circles_of(old traced)
  claim if result is some(departure) { is_cut_off(census, horse, departure.parted, companions) }
  claim if result is some(departure) {
    departure.horse == horse and census.is_heard(horse) and every other in departure.parted {
      companions.has(other) and census.is_heard(other) and have_parted(census, horse, other)
    }
  }

  claim if standings[horse] is :alone and has_left_everyone(census, horse, companions) {
    result is some(departure) and is_parted_from_all(census, departure, companions)
  }

  claim if result is some(departure) {
    sides.is_outnumbered(1 + departure.still_with, departure.parted)
  }

  claim if result is some(departure) {
    departure.still_with
      == companions.filter(other => census.is_heard(other)).size - departure.parted.size
  }

  claim if standings[horse] is :unheard { result is none }

  if standings[horse] is :unheard { return none }

  heard = companions.filter(other => standings[other] is not :unheard)
  prove heard == companions.filter(other => census.is_heard(other))
  apart = apart_from(census, standings, horse, heard)
  prove if standings[horse] is :alone and has_left_everyone(census, horse, companions) {
    apart == heard and rounds.have_caught_up(census, horse, heard)
  } by {
    prove every other in heard {
      rounds.has_reported_since(
        census,
        other,
        census.believable[horse][census.believable[horse].size - 1].at,
      ) and are_far_twice(census, horse, other)
    } by {
      reported_together(census, horse, other)
    }
  }

  // Chains are costly, and can only clear a horse.
  if not is_in_minority(sides, heard, apart) { return none }
  linked = traced.linked_to(census, horse, heard)
  parted = apart.filter(other => not linked.has(other))
  prove if standings[horse] is :alone and has_left_everyone(census, horse, companions) {
    parted == heard and heard.size > 0
  } by {
    prove every other in apart { not linked.has(other) }
  }

  if not is_in_minority(sides, heard, parted) { return none }
  Departure { horse, parted, still_with: heard.size - parted.size }
}

// Whether a horse would be outnumbered if its own side were just the rest of its heard companions.
fn is_in_minority(sides: Sides, heard: [Size], parted: [Size]) -> Bool {
  sides.outnumbering(1 + heard.size - parted.size, parted) is not none
}

// Those of the others that are out of the horse's band, and apart from it whichever fix is wild.
fn apart_from(census: Census, standings: [Standing], horse: Size, others: [Size]) -> List<Size> {
  claim every other in result { others.has(other) and have_parted(census, horse, other) }

  claim if standings.get(horse) is some(:alone)
      and every other in others { are_far_twice(census, horse, other) } {
    result == others
  }

  others.filter(other => {
    not standings[horse].is_with(standings[other]) and have_parted(census, horse, other)
  })
}
