import ./steppe { fix, passing, ranked_as_listed }

fn group_of(tracks: [List<Fix>]) -> Grouping {
  group(tracks.map(fixes => fixes[..]), ranked_as_listed(tracks.size))
}

test "horses are in a band, alone or unheard" {
  found = group_of([[fix(0, 0.0)], [], [fix(0, 5.0)], [fix(0, 0.9)]])
  expect found == Grouping { bands: [[0, 3]], alone: [2], unheard: [1] }
}

test "an older position is allowed more distance" {
  expect group_of([[fix(0, 0.0)], [fix(0, 1.1)]]).alone == [0, 1]
  expect group_of([[fix(0, 0.0)], [fix(5, 6.0)]]).bands == [[0, 1]]
  expect group_of([[fix(0, 0.0)], [fix(5, 6.2)]]).alone == [0, 1]
}

test "a traveling band stays whole, though its last positions are strung out over 12 km" {
  tracks = [0, 2, 4].map(lag => {
    List.filled_by(3, i => lag + 12 - 6 * i).map(ago => fix(ago, -3.0 * F64(ago)))
  })

  expect group_of(tracks).bands == [[0, 1, 2]]
}

test "a horse that was somewhere else at the time isn't in the band that came later" {
  expect group_of([[fix(6, 5.0), fix(0, 0.0)], [fix(6, 0.0)]]).alone == [0, 1]
}

test "a stale position doesn't hide a split, and goes with the larger part" {
  west = [fix(12, 0.0), fix(0, -3.0)]
  east = [fix(12, 0.0), fix(0, 3.0)]
  expect group_of([west, west, [fix(12, 0.0)], east, east, east]).bands == [[0, 1], [2, 3, 4, 5]]
}

test "bands 2 km apart are told apart by the collars that reported nearest in time" {
  tracks = [(0, 0.0), (3, 0.0), (0, 2.0), (3, 2.0)].map(((lag, east)) => passing([east, east], lag))
  expect group_of(tracks).bands == [[0, 1], [2, 3]]
}

test "a leap counts once the next fix or another horse bears it out" {
  home = [fix(6, 0.0), fix(0, 0.0)]
  leap = [fix(6, 0.0), fix(0, 20.0)]
  expect group_of([home, home, leap]).bands == [[0, 1, 2]]
  expect group_of([home, home, leap + [fix(-6, 20.0)]]).alone == [2]
  expect group_of([home, home, leap, leap]).bands == [[0, 1], [2, 3]]
}

test "one member's wild fix doesn't keep other horses out of a band" {
  wild = [fix(8, 0.0), fix(2, 3.0)]
  sound = [fix(8, 0.0), fix(2, 0.0)]
  expect group_of([[fix(7, 0.0), fix(1, 0.0)], wild, sound, sound]).bands == [[0, 1, 2, 3]]
}

// In steps of 300 m, so three steps are within a band's spread and four aren't.
type Step = Int where 0 <= it <= 30

test "at one moment, a band is a chain of horses that are each within 1 km of the next" (
  steps: List<Step>,
) {
  found = group_of(steps.map(step => [fix(0, 0.3 * F64(step))]))
  for a, low in steps {
    for b, high in steps {
      if a == b or low > high { continue }
      is_chained =
        steps.all(from => not (low <= from < high) or steps.any(to => 0 < to - from <= 3))
      expect found.bands.any(band => band.has(a) and band.has(b)) == is_chained
    }
  }
}
