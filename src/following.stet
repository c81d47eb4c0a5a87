// Gives each band a number that stays with it as horses come and go, and notices when bands split
// and rejoin.
import ./grouping { Grouping }

pub type BandNumber = Int where it >= 1

pub type Turn =
  | formed(band: BandNumber)
  | split(band: BandNumber, from: BandNumber)
  | joined(band: BandNumber, into: BandNumber)

pub data Following {
  numbers: List<BandNumber>,        // One for each band of the grouping.
  turns: List<(Turn, List<Size>)>,  // What happened, and which horses showed it.
  last_numbers: List<BandNumber?>,  // What to pass to `follow` next time.
  next_number: BandNumber,
}

// The horses of a band that had the same number before.
data Share { band: Size, old_number: BandNumber, horses: List<Size> }

// `last_numbers` has the band that each horse was last in, even if it has been alone or unheard
// since.
pub fn follow(found: Grouping, last_numbers: [BandNumber?], next_number: BandNumber) -> Following {
  claim result.numbers.size == found.bands.size

  shares = largest_shares_first(found.bands, last_numbers)
  var following = Following { numbers: [], turns: [], last_numbers, next_number }
  for band, inherited in inherit_numbers(found.bands.size, shares) {
    number = inherited else following.begin_band(band, found.bands[band], shares)
    following.numbers.push(number)
    for horse in found.bands[band] { following.last_numbers[horse] = number }
  }

  // Collars report one by one, so a reunion often ends with a single horse. But that's no reunion
  // while another horse of its band is known to be elsewhere.
  var settled = Set.of(following.numbers)
  awaited = Set.of(found.alone.filter_map(horse => last_numbers[horse]))
  for share in shares {
    is_reunion = share.is_band() or not awaited.has(share.old_number)
    if is_reunion and settled.add(share.old_number) { following.end_band(share) }
  }

  following
}

fn Share.is_band(self) -> Bool { @horses.size >= 2 }

fn largest_shares_first(bands: [List<Size>], last_numbers: [BandNumber?]) -> List<Share> {
  var shares = List<Share>()
  for band, horses in bands {
    var by_number = Map<BandNumber, List<Size>>()
    for horse in horses {
      if last_numbers[horse] is some(number) { by_number.get_or_insert(number, []).push(horse) }
    }

    for old_number, sharing in by_number {
      shares.push(Share { band, old_number, horses: sharing })
    }
  }

  shares.sorted_by(share => (-share.horses.size, share.old_number))
}

// An old number goes to the band with the most of its horses, and a band that could have several
// takes the one that most of its horses had.
fn inherit_numbers(band_count: Size, shares: [Share]) -> List<BandNumber?> {
  var inherited = List.filled<BandNumber?>(band_count, none)
  for share in shares {
    if share.is_band() and inherited[share.band] is none and not inherited.has(share.old_number) {
      inherited[share.band] = share.old_number
    }
  }

  inherited
}

fn Following.begin_band(edit self, band: Size, horses: [Size], shares: [Share]) -> BandNumber {
  number = @next_number
  @next_number += 1
  turn: Turn = match shares.first_where(share => share.band == band and share.is_band()) {
    some(parent) => :split(number, parent.old_number)
    none => :formed(number)
  }

  @turns.push((turn, horses))
  number
}

// The horses that missed the reunion lose the number, or they'd bring about a second one.
fn Following.end_band(edit self, share: Share) {
  @turns.push((:joined(share.old_number, @numbers[share.band]), share.horses))
  for edit last in @last_numbers {
    if last == share.old_number { last = none }
  }
}
