// What follows when a horse has gone off by itself, in the terms of `parting`.
import ../census { Census }
import ../parting
import ../rounds

pub spec fn are_far_twice(census: Census, a: Size, b: Size) -> Bool {
  a < census.possible.size
    and b < census.possible.size
    and parting.are_far_twice(census.possible[a], census.possible[b])
}

pub proof fn reported_together(census: Census, horse: Size, other: Size) {
  require rounds.has_gone_off(census, horse) and other != horse and census.is_heard(other)
  claim are_far_twice(census, horse, other)
  claim parting.are_out_of_sight_twice(census.possible[horse], census.possible[other])

  spec own = census.possible[horse]
  spec others = census.possible[other]
  spec last = own[own.size - 1]
  spec previous = own[own.size - 2]
  prove rounds.is_on_round(census, horse, last) and rounds.is_by_itself(census, horse, last)
  prove rounds.is_on_round(census, horse, previous) and rounds.is_by_itself(census, horse, previous)
  prove every fix in others { fix.at <= previous.at or fix.at == last.at }
}
