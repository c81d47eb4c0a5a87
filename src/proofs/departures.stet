// The terms of the claims about departures.
part of departures

spec fn is_parted_from_all(census: Census, departure: Departure, companions: [Size]) -> Bool {
  opaque
  departure.still_with == 0
    and departure.parted == companions.filter(other => census.is_heard(other))
}

// Whether its heard companions linked the horse to the other, at either of its last two fixes.
spec fn is_chained(census: Census, horse: Size, other: Size, companions: [Size]) -> Bool {
  heard = companions.filter(one => census.is_heard(one))
  rounds.have_caught_up(census, horse, heard) and rounds.is_linked(census, horse, other, heard)
}

pub spec fn is_cut_off(census: Census, horse: Size, others: [Size], companions: [Size]) -> Bool {
  every other in others { not is_chained(census, horse, other, companions) }
}

pub spec fn has_left_everyone(census: Census, horse: Size, companions: [Size]) -> Bool {
  rounds.has_gone_off(census, horse)
    and not companions.has(horse)
    and any other in companions { census.is_heard(other) }
}

pub spec fn are_away(census: Census, a: Size, b: Size) -> Bool {
  a < census.possible.size
    and b < census.possible.size
    and parting.are_away_whichever_is_wild(census.possible[a], census.possible[b])
}
