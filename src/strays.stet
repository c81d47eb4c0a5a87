// Finds the horses that have left their usual companions, in three steps:
// 1. `departures` finds those that have parted from companions, and are outnumbered among them.
// 2. `newcomers` counts the other horses that add to each one's own side.
// 3. It's a stray if it's still outnumbered, by the companions that are kept as it is.
part proofs/strays

import ./census { Census }
import ./companions { Learned }
import ./departures { are_away, has_left_everyone, have_parted, is_cut_off }
import ./keeping { Keeping }
import ./newcomers
import ./parties { Parties }
import ./rounds
import ./sides { Sides }

// `has_left` is the most companions that it has parted from and that are in one place.
pub data Stray { horse: Size, has_left: List<Size> }

// A horse that may be a stray. `parted` has the companions that it has parted from. `own_side`
// counts the horse, its other heard companions and the newcomers that are with it.
data Suspect { horse: Size, parted: List<Size>, own_side: Int }

pub fn find(census: Census, learned: Learned, keeping: Keeping) -> List<Stray> {
  // A stray has left a companion, and has parted from each one that it's said to have left.
  claim every stray in result {
    stray.has_left.size > 0 and every other in stray.has_left {
      stray.horse < learned.companions.size
        and learned.companions[stray.horse].has(other)
        and census.is_heard(stray.horse)
        and census.is_heard(other)
        and have_parted(census, stray.horse, other)
    }
  }

  // The two are over 1 km apart at the latest position of one, whichever one position is wild.
  claim every stray in result {
    every other in stray.has_left { are_away(census, stray.horse, other) }
  }

  // A silent collar is never a stray.
  claim every stray in result { census.is_heard(stray.horse) }

  // It hasn't left a companion that a chain of others linked it to, at either of its last two
  // fixes.
  claim every stray in result {
    is_cut_off(census, stray.horse, stray.has_left, learned.companions[stray.horse])
  }

  // A horse that's in no band, and was by itself at its last two fixes, is named unless it's loose.
  // It has to have left a companion that's kept as it is, and that one fix can't make loose.
  claim every horse in census.grouping.alone {
    if horse < learned.companions.size
        and has_left_everyone(census, horse, learned.companions[horse])
        and not keeping.has_left_pasture(census, horse)
        and learned.companions[horse].any(
          other => census.is_heard(other) and surely_counts(census, keeping, horse, other)
        ) {
      result.any(stray => stray.horse == horse)
    }
  }

  // A stray isn't loose, and is only said to have left companions that are kept as it is.
  claim every stray in result { is_kept_alike(census, keeping, stray) }

  // Only a suspect that's outnumbered can be a stray, and each one is if all the horses are free.
  spec all_sides = Sides(census, learned.companions)
  spec all_suspects = find_suspects(census, learned, all_sides)
  claim every stray in result {
    all_suspects.any(suspect => suspect.horse == stray.horse and is_outnumbered(all_sides, suspect))
  }

  claim every suspect in all_suspects {
    if keeping.pastures.is_empty() and is_outnumbered(all_sides, suspect) {
      result.any(stray => stray.horse == suspect.horse)
    }
  }

  bands = parties.by_band(census.grouping.standings())
  sides = Sides(census, learned.companions)
  found = find_suspects(census, learned, sides)
  var strays = List<Stray>()
  for done, suspect in found {
    invariant every stray in strays {
      stray.horse < learned.companions.size
        and is_cut_off(census, stray.horse, stray.has_left, learned.companions[stray.horse])
    }

    invariant every earlier in found[..done] {
      if must_be_named(census, keeping, sides, earlier) {
        strays.any(stray => stray.horse == earlier.horse)
      }
    }

    stray = as_stray(census, keeping, bands, sides, suspect) else continue
    proof fewer_are_cut_off(census, suspect, stray, learned.companions)
    strays.push(stray)
  }

  strays
}

// This isn't told how the horses are kept. They share chains, so skipping one could change the
// answer for another.
fn find_suspects(census: Census, learned: Learned, sides: Sides) -> List<Suspect> {
  // Newcomers make no suspect, and aren't among those that anyone has left.
  spec departed = departures.find(census, learned.companions, sides)
  claim every suspect in result {
    departed.any(one => one.horse == suspect.horse and one.parted == suspect.parted)
  }

  // They don't count for a horse that has gone off by itself.
  claim every one in departed {
    if rounds.has_gone_off(census, one.horse) {
      result.any(
        suspect => suspect.horse == one.horse
          and suspect.parted == one.parted
          and suspect.own_side == 1 + one.still_with
      )
    }
  }

  found = departures.find(census, learned.companions, sides)
  joined = newcomers.count_for_each(census, learned, sides, found)
  List.filled_by(found.size, i => {
    one = found[i]
    Suspect { horse: one.horse, parted: one.parted, own_side: 1 + one.still_with + joined[i] }
  })
}

// A suspect is a stray if it isn't loose, and is outnumbered by those that it left and that count.
fn as_stray(
  census: Census,
  keeping: Keeping,
  bands: Parties,
  sides: Sides,
  suspect: Suspect,
) -> Stray? {
  claim if result is some(stray) {
    stray.horse == suspect.horse
      and stray.has_left.size > 0
      and every other in stray.has_left { suspect.parted.has(other) }
  }

  claim if result is some(stray) { is_kept_alike(census, keeping, stray) }
  claim if result is not none { is_outnumbered(sides, suspect) }
  claim if must_be_named(census, keeping, sides, suspect) { result is not none }

  horse = suspect.horse
  if keeping.is_outside(census, horse) { return none }
  counted = suspect.parted.filter(other => keeping.belongs_with(census, horse, other))
  prove every other in suspect.parted {
    if surely_counts(census, keeping, horse, other) { counted.has(other) }
  }

  side = try sides.outnumbering(suspect.own_side, counted)

  // A loose companion's wild fix on the pasture mustn't make a stray of a horse that stayed there.
  if side.first_where(other => keeping.may_be_outside(census, other)) is some(doubtful) {
    rest = counted.filter(other => other != doubtful)
    prove every other in suspect.parted {
      if surely_counts(census, keeping, horse, other) { rest.has(other) }
    }

    if sides.outnumbering(suspect.own_side, rest) is none { return none }
  }

  Stray { horse, has_left: try bands.largest_among(side) }
}
