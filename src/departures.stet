// Finds the horses that have parted from their companions, and are outnumbered among them.
part proofs/departures

import ./census { Census }
import ./chains { Chains }
import ./grouping { Standing }
import ./parting
import ./proofs/gone_off { are_far_twice, reported_together }
import ./rounds
import ./sides { Sides }

// A horse that has parted from some of its heard companions, and is still with this many.
pub data Departure { horse: Size, parted: List<Size>, still_with: Int }

// The order in which horses trace their chains could change the answer, so it goes by rank.
pub fn find(census: Census, companions: [List<Size>], sides: Sides) -> List<Departure> {
  claim every departure in result {
    sides.is_outnumbered(1 + departure.still_with, departure.parted)
  }

  claim every departure in result {
    departure.horse < companions.size
      and census.is_heard(departure.horse)
      and every other in departure.parted {
        companions[departure.horse].has(other)
          and census.is_heard(other)
          and have_parted(census, departure.horse, other)
      }
  }

  claim every departure in result {
    departure.horse < companions.size
      and is_cut_off(census, departure.horse, departure.parted, companions[departure.horse])
  }

  claim every horse in census.grouping.alone {
    if horse < companions.size and has_left_everyone(census, horse, companions[horse]) {
      result.any(
        departure => departure.horse == horse
          and is_parted_from_all(census, departure, companions[horse])
      )
    }
  }

  standings = census.grouping.standings()
  prove every horse in census.grouping.alone {
    horse >= standings.size or standings[horse] is :alone
  }

  var found = List<Departure>(), traced = Chains(census, companions)
  in_order = census.ranking.in_order(census.horses.size)
  for done, horse in in_order {
    invariant every departure in found {
      departure.horse < companions.size
        and is_cut_off(census, departure.horse, departure.parted, companions[departure.horse])
    }

    invariant every earlier in census.grouping.alone {
      if in_order[..done].has(earlier)
          and earlier < companions.size
          and has_left_everyone(census, earlier, companions[earlier]) {
        found.any(
          departure => departure.horse == earlier
            and is_parted_from_all(census, departure, companions[earlier])
        )
      }
    }

    if departure_of(census, standings, sides, horse, companions[horse], edit traced)
        is some(departure) {
      found.push(departure)
    }
  }

  by_collar = found.sorted_by(departure => departure.horse)
  prove every horse in census.grouping.alone { in_order.has(horse) }
  by_collar
}

// Returns none unless the horse is outnumbered among its heard companions. It hasn't parted from
// one that other horses link it to, however far apart the two are.
fn departure_of(
  census: Census,
  standings: [Standing],
  sides: Sides,
  horse: Size,
  companions: [Size],
  edit traced: Chains,
) -> Departure? {
  proved require traced.is_valid(census) and traced.are_in_network(horse, companions)
  proved require every one, standing in standings {
    (standing is :unheard) == (census.grouping.times_placed(one) == 0)
  }

  claim traced.is_valid(census) and traced.has_networks_of(old traced)
  claim if result is some(departure) { is_cut_off(census, horse, departure.parted, companions) }
  claim if result is some(departure) {
    departure.horse == horse and census.is_heard(horse) and every other in departure.parted {
      companions.has(other) and census.is_heard(other) and have_parted(census, horse, other)
    }
  }

  claim if standings[horse] is :alone and has_left_everyone(census, horse, companions) {
    result is some(departure) and is_parted_from_all(census, departure, companions)
  }

  claim if result is some(departure) {
    sides.is_outnumbered(1 + departure.still_with, departure.parted)
  }

  claim if result is some(departure) {
    departure.still_with
      == companions.filter(other => census.is_heard(other)).size - departure.parted.size
  }

  claim if standings[horse] is :unheard { result is none }

  if standings[horse] is :unheard { return none }

  heard = companions.filter(other => standings[other] is not :unheard)
  prove heard == companions.filter(other => census.is_heard(other))
  apart = apart_from(census, standings, horse, heard)
  prove if standings[horse] is :alone and has_left_everyone(census, horse, companions) {
    apart == heard and rounds.have_caught_up(census, horse, heard)
  } by {
    prove every other in heard {
      rounds.has_reported_since(
        census,
        other,
        census.possible[horse][census.possible[horse].size - 1].at,
      ) and are_far_twice(census, horse, other)
    } by {
      reported_together(census, horse, other)
    }
  }

  // Chains are costly, and can only clear a horse.
  if not is_in_minority(sides, heard, apart) { return none }
  linked = traced.linked_to(census, horse, heard)
  parted = apart.filter(other => not linked.has(other))
  prove if standings[horse] is :alone and has_left_everyone(census, horse, companions) {
    parted == heard and heard.size > 0
  }

  if not is_in_minority(sides, heard, parted) { return none }
  Departure { horse, parted, still_with: heard.size - parted.size }
}

// Whether a horse would be outnumbered if its own side were just the rest of its heard companions.
fn is_in_minority(sides: Sides, heard: [Size], parted: [Size]) -> Bool {
  sides.outnumbering(1 + heard.size - parted.size, parted) is not none
}

// Those of the others that are out of the horse's band, and apart from it whichever fix is wild.
fn apart_from(census: Census, standings: [Standing], horse: Size, others: [Size]) -> List<Size> {
  claim every other in result { others.has(other) and have_parted(census, horse, other) }

  claim if standings.get(horse) is some(:alone)
      and every other in others { are_far_twice(census, horse, other) } {
    result == others
  }

  others.filter(other => {
    not standings[horse].is_with(standings[other]) and have_parted(census, horse, other)
  })
}

pub fn have_parted(census: Census, a: Size, b: Size) -> Bool {
  claim if result { are_away(census, a, b) }

  parting.have_parted(census.possible[a], census.possible[b])
}
