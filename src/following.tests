// The horses that are in no band and aren't alone are unheard.
fn after(bands: [List<Size>], last_numbers: [BandNumber?], alone: [Size] = []) -> Following {
  follow(Grouping { bands, alone, unheard: [] }, last_numbers, 5)
}

test "new horses form new bands" {
  expect after([[0, 1], [2, 3]], [none, none, none, none]) == Following {
    numbers: [5, 6],
    turns: [(:formed(5), [0, 1]), (:formed(6), [2, 3])],
    last_numbers: [5, 5, 6, 6],
    next_number: 7,
  }
}

test "in a split, the larger part keeps the number" {
  found = after([[0, 1], [2, 3, 4]], [1, 1, 1, 1, 1])
  expect found.numbers == [5, 1] and found.turns == [(:split(5, 1), [0, 1])]
}

test "in a reunion, the smaller part joins the larger, or the younger joins the older" {
  expect after([[0, 1, 2, 3, 4]], [1, 1, 2, 2, 2]).turns == [(:joined(1, 2), [0, 1])]
  expect after([[0, 1, 2, 3]], [2, 2, 1, 1]).turns == [(:joined(2, 1), [0, 1])]
}

test "a reunion may end with one horse, and an unheard one doesn't repeat it" {
  found = after([[0, 1, 2]], [1, 1, 2, 2])
  expect found.turns == [(:joined(2, 1), [2])]
  expect after([[0, 1, 2, 3]], found.last_numbers).turns == []
}

test "one horse that leaves, returns or changes bands is no split or reunion" {
  expect after([[0, 1]], [1, 1, 1], alone: [2]).turns == []
  expect after([[0, 1, 2]], [1, 1, 2, 2], alone: [3]).turns == []
  found = after([[0, 1], [2, 3, 4]], [1, 1, 1, 2, 2])
  expect found.numbers == [1, 2] and found.turns == []
}

type OneOfThree = Int where 1 <= it <= 3

test "bands never share a number, and following them again changes nothing" (
  horses: List<(OneOfThree, OneOfThree?)>,
) {
  everyone = List.filled_by(horses.size, horse => Size(horse))
  parties = List.filled_by(3, place => everyone.filter(horse => horses[horse].0 == place + 1))
  bands = parties.filter(party => party.size >= 2)
  found = Grouping { bands, alone: parties.filter(party => party.size == 1).join([]), unheard: [] }

  var last_numbers = List<BandNumber?>()
  for (_, last) in horses { last_numbers.push(last) }

  first = follow(found, last_numbers, 4)
  expect Set.of(first.numbers).size == bands.size
  expect follow(found, first.last_numbers, first.next_number) == Following { ..first, turns: [] }
}
