test "new horses form new bands" {
  expect follow([[0, 1], [2, 3]], [none, none, none, none], 1) == Following {
    numbers: [1, 2],
    turns: [(:formed(1), [0, 1]), (:formed(2), [2, 3])],
    next_number: 3,
  }
}

test "in a split, the larger part keeps the number" {
  expect follow([[0, 1], [2, 3, 4]], [1, 1, 1, 1, 1], 2)
    == Following { numbers: [2, 1], turns: [(:split(2, 1), [0, 1])], next_number: 3 }
}

test "in a reunion, the smaller part joins the larger, or the younger joins the older" {
  expect follow([[0, 1, 2, 3, 4]], [1, 1, 2, 2, 2], 3).turns == [(:joined(1, 2), [0, 1])]
  expect follow([[0, 1, 2, 3]], [2, 2, 1, 1], 3).turns == [(:joined(2, 1), [0, 1])]
}

test "one horse that leaves, returns or changes bands is no split or reunion" {
  expect follow([[0, 1]], [1, 1, 1], 2).turns == []
  expect follow([[0, 1, 2]], [1, 1, 2], 3).turns == []
  expect follow([[0, 1], [2, 3, 4]], [1, 1, 1, 2, 2], 3)
    == Following { numbers: [1, 2], turns: [], next_number: 3 }
}

type OneOfThree = Int where 1 <= it <= 3

test "bands never share a number, and following them again changes nothing" (
  horses: List<(OneOfThree, OneOfThree?)>,
) {
  bands = List
    .filled_by(3, place => {
      List
        .filled_by(horses.size, horse => Size(horse))
        .filter(horse => horses[horse].0 == place + 1)
    })
    .filter(band => band.size >= 2)

  var last_numbers = List<BandNumber?>()
  for (_, last) in horses { last_numbers.push(last) }

  first = follow(bands, last_numbers, 4)
  expect Set.of(first.numbers).size == bands.size
  for index, band in bands {
    for horse in band { last_numbers[horse] = first.numbers[index] }
  }

  expect follow(bands, last_numbers, first.next_number) == Following { ..first, turns: [] }
}
