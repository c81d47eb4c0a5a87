// Divides the horses of a census into parties, so that the largest can be found.
import ./grouping { Standing }

// Horses are in one party if they have the same label, which is one of its horses.
pub data Parties { labels: List<Size> }

// Each band is a party, and each other horse is one by itself.
pub fn by_band(standings: [Standing]) -> Parties {
  claim result.labels.size == standings.size
  claim every a, own in standings {
    every b, other in standings {
      (result.labels[a] == result.labels[b]) == (a == b or own.is_with(other))
    }
  }

  Parties {
    labels: List.filled_by(standings.size, horse => {
      standings.find_where(other => other.is_with(standings[horse])) else horse
    }),
  }
}

pub spec fn Parties.are_in_one(self, horses: [Size]) -> Bool {
  every a in horses {
    every b in horses { a < @labels.size and @labels.get(a) == @labels.get(b) }
  }
}

pub spec fn Parties.count_in(self, horses: [Size], label: Size) -> Int {
  horses.count(horse => @labels.get(horse) == label)
}

// The most of these horses that are in one party. On a tie it's the party that's complete first.
pub fn Parties.largest_among(self, horses: [Size]) -> List<Size>? {
  claim (result is none) == horses.is_empty()
  claim if result is some(party) {
    party.size > 0 and every horse in party { horses.has(horse) }
  }

  claim if result is some(party) { @are_in_one(party) }
  claim if result is some(party) {
    every label: Size { @count_in(horses, label) <= party.size }
  }

  claim if result is some(party) {
    any label in @labels { @count_in(horses, label) == party.size }
  }

  var sizes = List.filled(@labels.size, 0), largest = @labels[try horses.first()]
  for done, horse in horses {
    invariant every label: Size {
      @count_in(horses[..done], label) == (sizes.get(label) else 0)
    }

    invariant every size in sizes { size <= (sizes.get(largest) else 0) }

    label = @labels[horse]
    sizes[label] += 1
    if sizes[label] > sizes[largest] { largest = label }
  }

  horses.filter(horse => @labels[horse] == largest)
}
