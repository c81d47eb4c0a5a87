// Counts the newcomers that are with a horse, as they add to its own side of a split.
//
// They're found by clusters, which aren't the sides of `sides`. A side is what a horse has left, so
// it takes firm evidence to join two. A cluster can only clear a horse, so it takes less: newcomers
// link it as well as companions, and any one fix may be wild.
import graph { UnionFind }
import ./census { Census }
import ./companions { Learned }
import ./departures { Departure }
import ./parting
import ./proofs/gone_off { reported_together }
import ./rounds
import ./sides { Sides, is_up_to_date }

// How many are with the horse of each departure.
pub fn count_for_each(
  census: Census,
  learned: Learned,
  sides: Sides,
  found: [Departure],
) -> List<Size> {
  claim result.size == found.size

  // None is with a horse that has gone off by itself.
  claim every i, departure in found {
    if rounds.has_gone_off(census, departure.horse) { result[i] == 0 }
  }

  // Clusters are costly, and most herds have no newcomers.
  heard = census.grouping.standings().map(standing => standing is not :unheard)
  if not found.any(departure => learned.newcomers[departure.horse].any(other => heard[other])) {
    return List.filled<Size>(found.size, 0)
  }

  clusters = find_clusters(census, learned, heard)
  found.map(departure => {
    horse = departure.horse
    left = Set.of(departure.parted.map(other => sides.label(other)))
    learned.newcomers[horse].count(other => {
      if other == horse or clusters[other] != clusters[horse] { return false }

      // A horse that's quiet, or is changing sides, can put both sides in one cluster.
      seems_left = left.has(sides.label(other)) and is_up_to_date(census, other, [horse])
      not seems_left or parting.were_mostly_in_sight(census.possible[horse], census.possible[other])
    })
  })
}

// Heard horses have the same label if companions and newcomers link them, each mostly in sight of
// the next.
fn find_clusters(census: Census, learned: Learned, heard: [Bool]) -> List<Size> {
  proved require every horse, is_heard in heard {
    if is_heard { census.is_heard(horse) }
  }

  claim every horse, own in result {
    every other, label in result {
      if rounds.has_gone_off(census, horse) and other != horse { label != own }
    }
  }

  var clusters = UnionFind()
  for horse, fixes in census.possible {
    invariant leaves_loners_out(census, clusters)

    if not heard[horse] { continue }
    for other in learned.companions[horse] + learned.newcomers[horse] {
      if heard[other]
          and clusters.find(horse) != clusters.find(other)
          and parting.were_mostly_in_sight(fixes, census.possible[other]) {
        prove not rounds.has_gone_off(census, horse) by {
          if rounds.has_gone_off(census, horse) { reported_together(census, horse, other) }
        }

        prove not rounds.has_gone_off(census, other) by {
          if rounds.has_gone_off(census, other) { reported_together(census, other, horse) }
        }

        _ = clusters.union(horse, other)
      }
    }
  }

  clusters.labels(census.horses.size)
}

spec fn leaves_loners_out(census: Census, clusters: UnionFind) -> Bool {
  every horse: Size {
    every other: Size {
      if rounds.has_gone_off(census, horse) and other != horse {
        clusters.smallest_in_set(other) != clusters.smallest_in_set(horse)
      }
    }
  }
}
