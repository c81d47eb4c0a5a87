// Finds the horses that have left their usual companions.
import graph { UnionFind }
import ./census { Census }
import ./chains { Chains }
import ./companions { Learned }
import ./grouping { Standing }
import ./keeping { Keeping }
import ./parties { Parties }
import ./parting
import ./rounds
import ./sides { Sides, is_up_to_date }

// `has_left` is the most companions that it has parted from and that are in one place.
pub data Stray { horse: Size, has_left: List<Size> }

// A horse that would be a stray if all were free. `parted` has the companions that it has parted
// from. `own_side` counts the horse and its other heard ones, and then the newcomers with them.
data Leaver { horse: Size, own_side: Int, parted: List<Size> }

pub fn find(census: Census, learned: Learned, keeping: Keeping = Keeping {}) -> List<Stray> {
  // A stray has left a companion, and has parted from each one that it's said to have left.
  claim every stray in result {
    stray.has_left.size > 0 and every other in stray.has_left {
      stray.horse < learned.companions.size
        and learned.companions[stray.horse].has(other)
        and census.is_heard(stray.horse)
        and census.is_heard(other)
        and have_parted(census, stray.horse, other)
    }
  }

  // The two are over 1 km apart at the latest position of one, whichever one position is wild.
  claim every stray in result {
    every other in stray.has_left { are_away(census, stray.horse, other) }
  }

  // A silent collar is never a stray.
  claim every stray in result { census.is_heard(stray.horse) }

  // It hasn't left a companion that a chain of others linked it to, at either of its last two
  // fixes.
  claim every stray in result {
    is_cut_off(census, stray.horse, stray.has_left, learned.companions[stray.horse])
  }

  // A horse that's in no band, and was by itself at its last two fixes, is named unless it's loose.
  // It has to have left a companion that's kept as it is, and that one fix can't make loose.
  claim every horse in census.grouping.alone {
    if horse < learned.companions.size
        and has_left_everyone(census, horse, learned.companions[horse])
        and not keeping.has_left_pasture(census, horse)
        and learned.companions[horse].any(
          other => census.is_heard(other) and surely_counts(census, keeping, horse, other)
        ) {
      result.any(stray => stray.horse == horse)
    }
  }

  // A stray isn't loose, and is only said to have left companions that are kept as it is.
  claim every stray in result { is_kept_alike(census, keeping, stray) }

  // Only a leaver can be a stray, and each one is if all the horses are free.
  spec all_sides = Sides(census, learned.companions)
  spec leavers =
    with_newcomers(census, learned, all_sides, find_leavers(census, learned.companions, all_sides))
  claim every stray in result { leavers.any(leaver => leaver.horse == stray.horse) }
  claim every leaver in leavers {
    if keeping.pastures.is_empty() { result.any(stray => stray.horse == leaver.horse) }
  }

  bands = parties.by_band(census.grouping.standings())
  sides = Sides(census, learned.companions)
  found = with_newcomers(census, learned, sides, find_leavers(census, learned.companions, sides))
  var strays = List<Stray>()
  for done, leaver in found {
    invariant every stray in strays {
      stray.horse < learned.companions.size
        and is_cut_off(census, stray.horse, stray.has_left, learned.companions[stray.horse])
    }

    invariant every earlier in found[..done] {
      if must_be_named(census, keeping, sides, earlier) {
        strays.any(stray => stray.horse == earlier.horse)
      }
    }

    stray = as_stray(census, keeping, bands, sides, leaver) else continue
    proof fewer_are_cut_off(census, leaver, stray, learned.companions)
    strays.push(stray)
  }

  strays
}

proof fn fewer_are_cut_off(census: Census, leaver: Leaver, stray: Stray, companions: [List<Size>]) {
  require stray.horse == leaver.horse
  require every other in stray.has_left { leaver.parted.has(other) }
  require leaver.horse < companions.size
    and is_cut_off(census, leaver.horse, leaver.parted, companions[leaver.horse])
  claim is_cut_off(census, stray.horse, stray.has_left, companions[stray.horse])
}

pub proof fn keeping_makes_no_stray(census: Census, learned: Learned, keeping: Keeping) {
  claim if find(census, learned, keeping) returns if_kept
      and find(census, learned) returns if_free {
    every stray in if_kept { if_free.any(one => one.horse == stray.horse) }
  }
}

spec fn is_kept_alike(census: Census, keeping: Keeping, stray: Stray) -> Bool {
  not keeping.has_left_pasture(census, stray.horse) and every other in stray.has_left {
    keeping.pastures.get(other) == keeping.pastures.get(stray.horse)
      and not keeping.has_left_pasture(census, other)
  }
}

spec fn surely_counts(census: Census, keeping: Keeping, horse: Size, other: Size) -> Bool {
  keeping.pastures.get(other) == keeping.pastures.get(horse) and keeping.has_stayed(census, other)
}

spec fn is_outnumbered(sides: Sides, leaver: Leaver) -> Bool {
  sides.is_outnumbered(leaver.own_side, leaver.parted)
}

spec fn must_be_named(census: Census, keeping: Keeping, sides: Sides, leaver: Leaver) -> Bool {
  (keeping.pastures.is_empty() and is_outnumbered(sides, leaver))
    or (leaver.own_side == 1
      and not keeping.has_left_pasture(census, leaver.horse)
      and leaver.parted.any(other => surely_counts(census, keeping, leaver.horse, other)))
}

// A leaver is a stray unless it's loose, or too few of those that it left count.
fn as_stray(
  census: Census,
  keeping: Keeping,
  bands: Parties,
  sides: Sides,
  leaver: Leaver,
) -> Stray? {
  claim if result is some(stray) {
    stray.horse == leaver.horse
      and stray.has_left.size > 0
      and every other in stray.has_left { leaver.parted.has(other) }
  }

  claim if result is some(stray) { is_kept_alike(census, keeping, stray) }
  claim if must_be_named(census, keeping, sides, leaver) { result is not none }

  horse = leaver.horse
  if keeping.is_outside(census, horse) { return none }
  counted = leaver.parted.filter(other => keeping.belongs_with(census, horse, other))
  prove every other in leaver.parted {
    if surely_counts(census, keeping, horse, other) { counted.has(other) }
  }

  side = try sides.outnumbering(leaver.own_side, counted)

  // A loose companion's wild fix on the pasture mustn't make a stray of a horse that stayed there.
  if side.first_where(other => keeping.may_be_outside(census, other)) is some(doubtful) {
    rest = counted.filter(other => other != doubtful)
    prove every other in leaver.parted {
      if surely_counts(census, keeping, horse, other) { rest.has(other) }
    }

    if sides.outnumbering(leaver.own_side, rest) is none { return none }
  }

  Stray { horse, has_left: try bands.largest_among(side) }
}

// This isn't told how the horses are kept. They share chains, so skipping one could change the
// answer for another. So could their order, which is why it goes by rank.
fn find_leavers(census: Census, companions: [List<Size>], sides: Sides) -> List<Leaver> {
  claim every leaver in result { is_outnumbered(sides, leaver) }
  claim every leaver in result {
    leaver.horse < companions.size
      and census.is_heard(leaver.horse)
      and every other in leaver.parted {
        companions[leaver.horse].has(other)
          and census.is_heard(other)
          and have_parted(census, leaver.horse, other)
      }
  }

  claim every leaver in result {
    leaver.horse < companions.size
      and is_cut_off(census, leaver.horse, leaver.parted, companions[leaver.horse])
  }

  claim every horse in census.grouping.alone {
    if horse < companions.size and has_left_everyone(census, horse, companions[horse]) {
      result.any(
        leaver => leaver.horse == horse and is_parted_from_all(census, leaver, companions[horse])
      )
    }
  }

  standings = census.grouping.standings()
  prove every horse in census.grouping.alone {
    horse >= standings.size or standings[horse] is :alone
  }

  var leavers = List<Leaver>(), traced = Chains(census, companions)
  in_order = census.ranking.in_order(census.horses.size)
  for done, horse in in_order {
    invariant every leaver in leavers {
      leaver.horse < companions.size
        and is_cut_off(census, leaver.horse, leaver.parted, companions[leaver.horse])
    }

    invariant every earlier in census.grouping.alone {
      if in_order[..done].has(earlier)
          and earlier < companions.size
          and has_left_everyone(census, earlier, companions[earlier]) {
        leavers.any(
          leaver => leaver.horse == earlier
            and is_parted_from_all(census, leaver, companions[earlier])
        )
      }
    }

    if as_leaver(census, standings, sides, horse, companions[horse], edit traced) is some(leaver) {
      leavers.push(leaver)
    }
  }

  by_collar = leavers.sorted_by(leaver => leaver.horse)
  prove every horse in census.grouping.alone { in_order.has(horse) }
  by_collar
}

spec fn is_parted_from_all(census: Census, leaver: Leaver, companions: [Size]) -> Bool {
  opaque
  leaver.own_side == 1 and leaver.parted == companions.filter(other => census.is_heard(other))
}

// Whether its heard companions linked the horse to the other, at either of its last two fixes.
spec fn is_chained(census: Census, horse: Size, other: Size, companions: [Size]) -> Bool {
  heard = companions.filter(one => census.is_heard(one))
  rounds.have_caught_up(census, horse, heard) and rounds.is_linked(census, horse, other, heard)
}

spec fn is_cut_off(census: Census, horse: Size, others: [Size], companions: [Size]) -> Bool {
  every other in others { not is_chained(census, horse, other, companions) }
}

spec fn has_left_everyone(census: Census, horse: Size, companions: [Size]) -> Bool {
  rounds.has_gone_off(census, horse)
    and not companions.has(horse)
    and any other in companions { census.is_heard(other) }
}

spec fn are_far_twice(census: Census, a: Size, b: Size) -> Bool {
  a < census.believable.size
    and b < census.believable.size
    and parting.are_far_twice(census.believable[a], census.believable[b])
}

proof fn reported_together(census: Census, horse: Size, other: Size) {
  require rounds.has_gone_off(census, horse) and other != horse and census.is_heard(other)
  claim are_far_twice(census, horse, other)
  claim parting.are_out_of_sight_twice(census.believable[horse], census.believable[other])

  spec own = census.believable[horse]
  spec others = census.believable[other]
  spec last = own[own.size - 1]
  spec previous = own[own.size - 2]
  prove rounds.is_on_round(census, horse, last) and rounds.is_by_itself(census, horse, last)
  prove rounds.is_on_round(census, horse, previous) and rounds.is_by_itself(census, horse, previous)
  prove every fix in others { fix.at <= previous.at or fix.at == last.at }
}

spec fn are_away(census: Census, a: Size, b: Size) -> Bool {
  a < census.believable.size
    and b < census.believable.size
    and parting.are_away_whichever_is_wild(census.believable[a], census.believable[b])
}

fn have_parted(census: Census, a: Size, b: Size) -> Bool {
  claim if result { are_away(census, a, b) }

  parting.have_parted(census.believable[a], census.believable[b])
}

// A horse is a leaver if it has parted from all of its companions that are heard, or from a side
// with more of them than its own side has. So when a band splits, the smaller part is fetched. It
// hasn't parted from a companion that other horses link it to, however far apart the two are.
fn as_leaver(
  census: Census,
  standings: [Standing],
  sides: Sides,
  horse: Size,
  companions: [Size],
  edit traced: Chains,
) -> Leaver? {
  proved require traced.is_valid(census) and traced.are_in_circle(horse, companions)
  proved require every one, standing in standings {
    (standing is :unheard) == (census.grouping.times_placed(one) == 0)
  }

  claim traced.is_valid(census) and traced.has_circles_of(old traced)
  claim if result is some(leaver) { is_cut_off(census, horse, leaver.parted, companions) }
  claim if result is some(leaver) {
    leaver.horse == horse and census.is_heard(horse) and every other in leaver.parted {
      companions.has(other) and census.is_heard(other) and have_parted(census, horse, other)
    }
  }

  claim if standings[horse] is :alone and has_left_everyone(census, horse, companions) {
    result is some(leaver) and is_parted_from_all(census, leaver, companions)
  }

  claim if result is some(leaver) { is_outnumbered(sides, leaver) }
  claim if result is some(leaver) {
    leaver.own_side
      == 1 + companions.filter(other => census.is_heard(other)).size - leaver.parted.size
  }

  claim if standings[horse] is :unheard { result is none }

  if standings[horse] is :unheard { return none }

  heard = companions.filter(other => standings[other] is not :unheard)
  prove heard == companions.filter(other => census.is_heard(other))
  apart = apart_from(census, standings, horse, heard)
  prove if standings[horse] is :alone and has_left_everyone(census, horse, companions) {
    apart == heard and rounds.have_caught_up(census, horse, heard)
  } by {
    prove every other in heard {
      rounds.has_reported_since(
        census,
        other,
        census.believable[horse][census.believable[horse].size - 1].at,
      ) and are_far_twice(census, horse, other)
    } by {
      reported_together(census, horse, other)
    }
  }

  // Chains are costly, and can only clear a horse.
  if sides.outnumbering(1 + heard.size - apart.size, apart) is none { return none }
  linked = traced.linked_to(census, horse, heard)
  parted = apart.filter(other => not linked.has(other))
  prove if standings[horse] is :alone and has_left_everyone(census, horse, companions) {
    parted == heard and heard.size > 0
  } by {
    prove every other in apart { not linked.has(other) }
  }

  own_side = 1 + heard.size - parted.size
  if sides.outnumbering(own_side, parted) is none { return none }
  Leaver { horse, own_side, parted }
}

// Adds to each leaver's own side the newcomers that are with it, and keeps those that are still
// outnumbered.
fn with_newcomers(
  census: Census,
  learned: Learned,
  sides: Sides,
  leavers: [Leaver],
) -> List<Leaver> {
  proved require every leaver in leavers { is_outnumbered(sides, leaver) }
  claim every leaver in result { is_outnumbered(sides, leaver) }

  // Newcomers make no leaver, and aren't among those that anyone has left.
  claim every leaver in result {
    leavers.any(one => one.horse == leaver.horse and one.parted == leaver.parted)
  }

  // They don't count for a horse that has gone off by itself.
  claim every leaver in leavers {
    if rounds.has_gone_off(census, leaver.horse) { result.has(leaver) }
  }

  heard = census.grouping.standings().map(standing => standing is not :unheard)
  if not leavers.any(leaver => learned.newcomers[leaver.horse].any(other => heard[other])) {
    return leavers
  }

  groups = find_groups(census, learned, heard)
  leavers.filter_map(leaver => {
    horse = leaver.horse
    left = Set.of(leaver.parted.map(other => sides.label(other)))
    joined = learned.newcomers[horse].count(other => {
      if other == horse or groups[other] != groups[horse] { return false }

      // A horse that's quiet, or is changing sides, can put both sides in one group.
      seems_left = left.has(sides.label(other)) and is_up_to_date(census, other, [horse])
      not seems_left or parting.have_kept_near(census.believable[horse], census.believable[other])
    })

    own_side = leaver.own_side + joined
    _ = try sides.outnumbering(own_side, leaver.parted)
    Leaver { ..leaver, own_side }
  })
}

// Heard horses have the same number if companions and newcomers that have kept near link them.
fn find_groups(census: Census, learned: Learned, heard: [Bool]) -> List<Size> {
  proved require every horse, is_heard in heard {
    if is_heard { census.is_heard(horse) }
  }

  claim every horse, own in result {
    every other, group in result {
      if rounds.has_gone_off(census, horse) and other != horse { group != own }
    }
  }

  var groups = UnionFind()
  for horse, fixes in census.believable {
    invariant leaves_loners_out(census, groups)

    if not heard[horse] { continue }
    for other in learned.companions[horse] + learned.newcomers[horse] {
      if heard[other]
          and groups.find(horse) != groups.find(other)
          and parting.have_kept_near(fixes, census.believable[other]) {
        prove not rounds.has_gone_off(census, horse) by {
          if rounds.has_gone_off(census, horse) { reported_together(census, horse, other) }
        }

        prove not rounds.has_gone_off(census, other) by {
          if rounds.has_gone_off(census, other) { reported_together(census, other, horse) }
        }

        _ = groups.union(horse, other)
      }
    }
  }

  groups.labels(census.horses.size)
}

spec fn leaves_loners_out(census: Census, groups: UnionFind) -> Bool {
  every horse: Size {
    every other: Size {
      if rounds.has_gone_off(census, horse) and other != horse {
        groups.smallest_in_set(other) != groups.smallest_in_set(horse)
      }
    }
  }
}

// Those of the others that are out of the horse's band, and apart from it whichever fix is wild.
fn apart_from(census: Census, standings: [Standing], horse: Size, others: [Size]) -> List<Size> {
  claim every other in result { others.has(other) and have_parted(census, horse, other) }

  claim if standings.get(horse) is some(:alone)
      and every other in others { are_far_twice(census, horse, other) } {
    result == others
  }

  others.filter(other => {
    not standings[horse].is_with(standings[other]) and have_parted(census, horse, other)
  })
}
