// Settles ties between horses, in an order that doesn't change when a collar is replaced. A census
// is in the order of the collars that are worn now, so going by that could split a band.
import ./horse { Collar, Horse }

// Has the rank of each horse of a census.
pub data Ranking { ranks: List<Size> }

// Two horses can have been added with one collar, and then it goes by their names.
pub fn by_first_collar(collars: [Collar], horses: [Horse]) -> Ranking {
  in_order = List
    .filled_by(horses.size, i => Size(i))
    .sorted_by(i => (horses[i].first_collar else collars[i], horses[i].name))

  var ranks = List.filled<Size>(horses.size, 0)
  for rank, index in in_order { ranks[index] = rank }
  Ranking { ranks }
}

// The lower rank comes first.
pub fn Ranking.rank(self, index: Size) -> Size { @ranks[index] }

// The horses of a census that has this many, by rank.
pub fn Ranking.in_order(self, count: Size) -> List<Size> {
  claim every index in 0..count { result.has(index) }

  List.filled_by(count, i => Size(i)).sorted_by(index => @rank(index))
}
