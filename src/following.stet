// Gives each band a number that stays with it as horses come and go, and notices when bands split
// and rejoin.

pub type BandNumber = Int where it >= 1

pub type Turn =
  | formed(band: BandNumber)
  | split(band: BandNumber, from: BandNumber)
  | joined(band: BandNumber, into: BandNumber)

pub data Following {
  numbers: List<BandNumber>,        // One for each band, in the order that they were given.
  turns: List<(Turn, List<Size>)>,  // What happened, and to which horses.
  next_number: BandNumber,
}

// The horses of a band that had the same number before.
data Share { band: Size, old_number: BandNumber, horses: List<Size> }

// `last_numbers` has the band that each horse was last in, even if it has been alone or unheard
// since. An old number goes to the band with the most of its horses, and a band that could have
// several takes the one that most of its horses had.
pub fn follow(
  bands: [List<Size>],
  last_numbers: [BandNumber?],
  next_number: BandNumber,
) -> Following {
  shares = largest_shares_first(bands, last_numbers)
  var inherited = List.filled<BandNumber?>(bands.size, none)
  for share in shares {
    if inherited[share.band] is none and not inherited.has(share.old_number) {
      inherited[share.band] = share.old_number
    }
  }

  var following = Following { numbers: [], turns: [], next_number }
  for band, horses in bands {
    if inherited[band] is some(number) {
      following.numbers.push(number)
      continue
    }

    number = following.next_number
    following.next_number += 1
    following.numbers.push(number)
    turn: Turn = match shares.first_where(share => share.band == band) {
      some(parent) => :split(number, parent.old_number)
      none => :formed(number)
    }

    following.turns.push((turn, horses))
  }

  for share in shares {
    if not following.numbers.has(share.old_number) {
      following.turns.push((:joined(share.old_number, following.numbers[share.band]), share.horses))
    }
  }

  following
}

// One horse doesn't make a band, so a share has at least two. Otherwise a horse that was unheard
// during its band's reunion would bring about a second one.
fn largest_shares_first(bands: [List<Size>], last_numbers: [BandNumber?]) -> List<Share> {
  var shares = List<Share>()
  for band, horses in bands {
    var by_number = Map<BandNumber, List<Size>>()
    for horse in horses {
      if last_numbers[horse] is some(number) { by_number.get_or_insert(number, []).push(horse) }
    }

    for old_number, sharing in by_number {
      if sharing.size >= 2 { shares.push(Share { band, old_number, horses: sharing }) }
    }
  }

  shares.sorted_by(share => (-share.horses.size, share.old_number))
}
