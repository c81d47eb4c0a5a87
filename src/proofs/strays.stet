// The terms and lemmas of the claims about strays.
part of strays

spec fn is_kept_alike(census: Census, keeping: Keeping, stray: Stray) -> Bool {
  not keeping.has_left_pasture(census, stray.horse) and every other in stray.has_left {
    keeping.pastures.get(other) == keeping.pastures.get(stray.horse)
      and not keeping.has_left_pasture(census, other)
  }
}

spec fn surely_counts(census: Census, keeping: Keeping, horse: Size, other: Size) -> Bool {
  keeping.pastures.get(other) == keeping.pastures.get(horse) and keeping.has_stayed(census, other)
}

spec fn is_outnumbered(sides: Sides, suspect: Suspect) -> Bool {
  sides.is_outnumbered(suspect.own_side, suspect.parted)
}

spec fn must_be_named(census: Census, keeping: Keeping, sides: Sides, suspect: Suspect) -> Bool {
  (keeping.pastures.is_empty() and is_outnumbered(sides, suspect))
    or (suspect.own_side == 1
      and not keeping.has_left_pasture(census, suspect.horse)
      and suspect.parted.any(other => surely_counts(census, keeping, suspect.horse, other)))
}

proof fn fewer_are_cut_off(
  census: Census,
  suspect: Suspect,
  stray: Stray,
  companions: [List<Size>],
) {
  require stray.horse == suspect.horse
  require every other in stray.has_left { suspect.parted.has(other) }
  require suspect.horse < companions.size
    and is_cut_off(census, suspect.horse, suspect.parted, companions[suspect.horse])
  claim is_cut_off(census, stray.horse, stray.has_left, companions[stray.horse])
}

pub proof fn keeping_makes_no_stray(census: Census, learned: Learned, keeping: Keeping) {
  claim if find(census, learned, keeping) returns if_kept
      and find(census, learned, Keeping { pastures: Map() }) returns if_free {
    every stray in if_kept { if_free.any(one => one.horse == stray.horse) }
  }
}
