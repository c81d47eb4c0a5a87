import ./geo { Place }
import ./steppe { census_of, fix, kept, passing, place }

fn circle(name: Str, east: F64) -> Pasture { Pasture { name, middle: place(east), radius: 5 } }

fn is_named(fixes: List<Fix>) -> Bool { not kept([0]).find_loose(census_of([fixes])).is_empty() }

test "it takes two positions outside to be loose, and one inside to stop" {
  expect not is_named(passing([])) and not is_named(passing([9.0]))
  expect not is_named(passing([0.0, 9.0])) and is_named(passing([0.0, 9.0, -9.0]))
  expect not is_named(passing([9.0, 9.0, 0.0])) and not is_named(passing([9.0, 0.0, 9.0]))
}

test "the edge is inside" {
  expect not is_named(passing([5.0, 5.0])) and is_named(passing([5.001, 5.001]))
}

test "an impossible position neither makes a horse loose nor hides one" {
  expect not is_named(passing([0.0, 0.0, 900.0, 9.0]))
  expect not is_named(passing([0.0, 0.0, 900.0, -900.0]))
  expect is_named(passing([9.0, 9.0, 900.0]))
}

test "a collar with no possible position is judged by those that it has" {
  expect is_named(passing([900.0, 9.0])) and not is_named(passing([0.0, 900.0]))
}

test "loose horses share a party just if they have one pasture and one band" {
  (nuur, gol) = (circle("Nuur", 0.0), circle("Gol", 0.0))
  tracks = [9.0, 20.0, 9.0, 9.0, 30.0, 9.0].map(east => passing([east, east]))
  keeping = Keeping { pastures: Map.of_pairs([(4, gol), (3, gol), (2, nuur), (1, gol), (0, gol)]) }
  expect keeping.find_loose(census_of(tracks)) == [
    LooseParty { horses: [0, 3], pasture: gol },
    LooseParty { horses: [1], pasture: gol },
    LooseParty { horses: [2], pasture: nuur },
    LooseParty { horses: [4], pasture: gol },
  ]
}

type Step = Int where -35 <= it <= 35
type Steps = List<(Step, Step)> where 1 <= it.size <= 6

test "one wild position never makes a horse that stays on its pasture loose" (
  steps: Steps,
  wild: Place,
) {
  var fixes = List.filled_by(steps.size, i => {
    fix(steps.size - i, F64(steps[i].0) / 10.0, F64(steps[i].1) / 10.0)
  })

  fixes[each(0..steps.size)].place = wild
  expect not is_named(fixes)
}
