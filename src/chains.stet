// Finds the horses that one is still linked to, through others that are each in sight of the next.
// The ends of a wide band are always apart, so being apart doesn't show that either left.
//
// A chain is traced at one moment. Links from different times would let a silent horse, or one that
// changed sides, tie a real stray to its band.
part proofs/chains

import graph { UnionFind }
import ./census { Census }
import ./closeness { sight }
import ./horse { heard_for }
import ./rounds {
  are_neighbors, has_gone_off, has_reported_since, have_caught_up, is_by_itself, is_chain,
  is_linked, is_long_silent, is_nearest, is_on_round,
}
import ./track { Fix, half_spacing }

// One lost fix can keep a collar silent for this long, though it's otherwise always heard.
const max_silence = heard_for * 2

// A horse is seen at a moment if its nearest fix is within this many usual gaps of it. The usual
// gap is a median, so with collars on their own hours the widest is about twice that, and three
// allows for hours that are unevenly spread. With collars that report together, the usual gap is
// about 0.
const usual_gaps_to_be_seen = 3

pub type Chains {
  // Horses have the same label if companions or bands connect them, however far apart they are. So
  // both sides of a split are in one network. It only limits which horses can be links.
  networks: List<Size>,

  // Companions in one chain share it, or a large band would trace it again for every horse.
  traced: List<Set<Size>> = [],
  traced_through: Map<Sighting, Size> = Map(),
}

data Sighting { horse: Size, fix: Fix }

// What's known of the horses at one moment.
data Snapshot {
  usual_gap: Duration,  // Between that moment and a companion's nearest fix.
  seen: List<Sighting>,
  missing: List<Missing>,
}

// A horse that didn't report then, and the fixes that show its place in the band.
data Missing { horse: Size, fixes: List<Fix>, meters_per_hour: Int }

// The missing horses that lead on from one that's seen, and how many meters they may reach.
data Bridge { horses: List<Size>, length: Int }

// `companions` has each horse's usual companions.
pub fn Chains.new(census: Census, companions: [List<Size>]) -> Chains {
  claim result.is_valid(census)
  claim every horse, others in companions { result.are_in_network(horse, others) }

  var networks = UnionFind()
  for horse, others in companions {
    invariant every i in 0..horse { are_joined(networks, i, companions[i]) }

    join(edit networks, horse, others)
  }

  for done, band in census.grouping.bands {
    invariant every horse, others in companions { are_joined(networks, horse, others) }
    invariant every earlier in census.grouping.bands[..done] {
      earlier.is_empty() or are_joined(networks, earlier[0], earlier)
    }

    join(edit networks, band[0], band)
  }

  Chains { networks: networks.labels(census.horses.size) }
}

fn join(edit networks: UnionFind, horse: Size, others: [Size]) {
  claim are_joined(networks, horse, others)
  claim keeps_joined(old networks, networks)

  for other in others { _ = networks.union(horse, other) }
}

// The horses that were in a chain with this one at either of its last two fixes. A fix that most of
// its companions haven't caught up with doesn't count yet. They and the horse must all be heard.
pub fn Chains.linked_to(edit self, census: Census, horse: Size, companions: [Size]) -> Set<Size> {
  proved require @is_valid(census)
    and @are_in_network(horse, companions)
    and are_heard(census, companions)
  claim @is_valid(census) and @networks == old @networks

  claim every other: Size {
    if have_caught_up(census, horse, companions) and is_linked(census, horse, other, companions) {
      result.has(other)
    }
  }

  claim if have_caught_up(census, horse, companions) and has_gone_off(census, horse) {
    every other in result { other == horse }
  }

  judged = fixes_to_judge(census, horse, companions)
  var linked = Set<Size>()
  for done, fix in judged {
    invariant @is_valid(census) and @networks == old @networks
    invariant every earlier in judged[..done] {
      has_chains_from(census, Sighting { horse, fix: earlier }, companions, linked)
    }

    start = Sighting { horse, fix }
    index = @traced_through.get(start) else @trace_from(census, start, judged, companions)
    prove is_chain_of(census, @networks, start, @traced[index])
    proof has_whole_chains(census, @networks, start, companions, @traced[index])
    linked.add_all(@traced[index])
  }

  linked
}

fn fixes_to_judge(census: Census, horse: Size, companions: [Size]) -> [Fix] {
  claim horse < census.horses.size and every fix in result { census.possible[horse].has(fix) }
  claim if have_caught_up(census, horse, companions) {
    result == census.possible[horse].last_items(2)
  }

  fixes = census.possible[horse]
  ages = companions.map(other => census.now - census.locate([other]).at)
  prove if fixes.last() is some(last) {
    ages.count(age => age <= census.now - last.at)
      >= companions.count(other => has_reported_since(census, other, last.at))
  }

  usual_age = median(ages)
  latest = nearest(fixes, census.now - usual_age)
  fixes[..fixes.partition_point(one => one.at <= latest.at)].last_items(2)
}

// Returns the chain's position in `traced`.
fn Chains.trace_from(
  edit self,
  census: Census,
  start: Sighting,
  judged: [Fix],
  companions: [Size],
) -> Size {
  proved require @is_valid(census)
    and @are_in_network(start.horse, companions)
    and is_real(census, start)
    and are_heard(census, companions)
  claim @is_valid(census) and @networks == old @networks
  claim result < @traced.size and is_chain_of(census, @networks, start, @traced[result])

  snapshot = @snapshot(census, start, judged, companions)
  chain = snapshot.chain_from(census, start)
  linked = snapshot.with_missing(census, chain)
  proof is_whole(census, @networks, start, snapshot, chain, linked)

  // A link through a missing horse may not hold the other way, so those beyond one trace their own.
  direct = Snapshot { ..snapshot, missing: [] }
  sharers = direct.chain_from(census, start)
  prove every one in sharers { chain.has(one) }

  // A horse that's on the round shares only a chain that was traced at the time of its own fix.
  prove every one in sharers {
    if @networks[one.horse] == @networks[start.horse] {
      is_chain_of(census, @networks, one, linked)
    }
  }

  index = @traced.size
  @traced.push(linked)
  for one in sharers {
    invariant @is_valid(census) and @networks == old @networks

    if companions.has(one.horse) { @traced_through[one] = index }
  }

  index
}

// Leaves out other networks' bands, or on crowded ground a chain would go from band to band.
fn Chains.possible_links(self, census: Census, horse: Size) -> List<Size> {
  proved require @is_valid(census) and horse < census.horses.size
  claim every other in result {
    other != horse and other < census.horses.size and not census.possible[other].is_empty()
  }

  claim every other in 0..census.horses.size {
    if other != horse
        and @networks[other] == @networks[horse]
        and not census.possible[other].is_empty() {
      result.has(other)
    }
  }

  bands = census.grouping.bands.filter(band => @networks[band[0]] == @networks[horse])
  horses = bands.flat_map(band => band) + census.grouping.alone + census.grouping.unheard
  prove every other in 0..census.horses.size {
    if @networks[other] == @networks[horse] { horses.has(other) }
  } by {
    if not census.grouping.bands.any(band => band.has(other)) {
      prove census.grouping.alone.has(other) or census.grouping.unheard.has(other)
    }
  }

  horses.filter(other => other != horse and not census.possible[other].is_empty())
}

// Collars that report at their own times are all seen, but among collars that report together, one
// that didn't is missing. Its old fix would leave room for it to be beside almost anyone.
fn Chains.snapshot(
  self,
  census: Census,
  start: Sighting,
  judged: [Fix],
  companions: [Size],
) -> Snapshot {
  proved require @is_valid(census) and is_real(census, start) and are_heard(census, companions)
  claim result.is_taken_at(census, @networks, start)

  at = start.fix.at
  gaps = companions.map(other => (nearest(census.possible[other], at).at - at).abs())
  var found = Snapshot { usual_gap: median(gaps), seen: [], missing: [] }
  links = @possible_links(census, start.horse)
  prove if all_reported_at(census, at) { found.usual_gap == 0s }
  for done, horse in links {
    invariant found.is_sound(census, start)
    invariant every earlier in links[..done] { found.has_fix_of(census, earlier, at) }

    fix = nearest(census.possible[horse], at)
    gap = (fix.at - at).abs()

    is_seen = gap < half_spacing or gap <= found.usual_gap * usual_gaps_to_be_seen
    if is_seen { found.seen.push(Sighting { horse, fix }) }
    if gap > max_silence { continue }

    // A fix that's in both of the first horse's chains would break both if it were wild.
    is_in_both = judged.all(own => nearest(census.possible[horse], own.at) == fix)
    if is_seen and not is_in_both { continue }

    // If the fix belongs more to another time, the horse's next nearest one can stand in for it.
    is_from_another_time = nearest(census.possible[start.horse], fix.at) != start.fix
    if is_from_another_time or not is_seen {
      by_gap = around(census.possible[horse], at).sorted_by(one => (one.at - at).abs())
      fixes = by_gap.first_items(if is_from_another_time { 2 } else { 1 })
      found.missing.push(Missing { horse, fixes, meters_per_hour: pace(by_gap) })
    }
  }

  found
}

// The missing horses count too, or they'd seem to have parted from their own side of a split.
fn Snapshot.with_missing(self, census: Census, chain: [Sighting]) -> Set<Size> {
  claim @has_just(chain, result)

  var linked = Set.of(chain.map(one => one.horse))
  for link in chain {
    if @missing.all(one => linked.has(one.horse)) { break }
    linked.extend(@bridge_from(census.possible[link.horse]).horses)
  }

  linked
}

fn Snapshot.chain_from(self, census: Census, start: Sighting) -> List<Sighting> {
  claim @is_traced(start, result)

  // With no missing horses, it has no more than it must.
  claim every other: List<Sighting> {
    if @missing.is_empty() and other.has(start) and @is_closed(other) {
      every one in result { other.has(one) }
    }
  }

  var chain: List<Sighting> = [start], waiting = copy @seen, done = 0
  while done < chain.size and not waiting.is_empty() {
    invariant 0 <= done <= chain.size and chain.has(start)
    invariant every one in chain { one == start or @seen.has(one) }
    invariant every one in waiting { @seen.has(one) }
    invariant every one in @seen { chain.has(one) or waiting.has(one) }
    invariant every i in 0..done {
      every one in waiting { not @touch(chain[i], one) }
    }

    invariant every other: List<Sighting> {
      if @missing.is_empty() and other.has(start) and @is_closed(other) {
        every one in chain { other.has(one) }
      }
    }

    invariant every loner: Sighting {
      if @missing.is_empty() and @is_apart(start, loner) {
        every one in chain { (one == loner) == (start == loner) }
      }
    }

    link = chain[done]
    slack = @bridge_from(census.possible[link.horse]).length
    chain.extend(waiting.filter(other => @are_beside(link.fix, other.fix, slack)))
    waiting.retain(other => not @are_beside(link.fix, other.fix, slack))
    done += 1
  }

  chain
}

fn Snapshot.are_beside(self, a: Fix, b: Fix, slack: Int) -> Bool {
  time = max((a.at - b.at).abs(), @usual_gap)
  a.place.distance_to(b.place) <= closeness.sight_after(time) + slack
}

// Missing horses are taken to have kept their distances from this one, wherever the band has gone.
fn Snapshot.bridge_from(self, fixes: [Fix]) -> Bridge {
  claim result.length >= 0 and (result.length == 0 or not @missing.is_empty())
  claim every horse in result.horses { @missing.any(one => one.horse == horse) }

  // Halfway between two of this horse's fixes the later counts, as it may have left by then.
  separations = @missing.map(one => {
    (one.fixes.map(fix => one.separation(fix, nearest(fixes, fix.at + 1ms))).sorted(), one.horse)
  })

  var bridge = Bridge { horses: [], length: 0 }
  for (by_fix, horse) in separations.sorted() {
    one_link_on = bridge.length + sight
    for (distance, doubt) in by_fix {
      if distance - doubt <= one_link_on {
        bridge.horses.push(horse)
        bridge.length = max(bridge.length, min(distance + doubt, one_link_on))
      }
    }
  }

  bridge
}

// How far apart two fixes are, and how far the band may have walked between them.
fn Missing.separation(self, a: Fix, b: Fix) -> (Int, Int) {
  time = (a.at - b.at).abs()
  traveled = @meters_per_hour * time.seconds() / 3_600
  (a.place.distance_to(b.place), closeness.grazing_walk(time) + traveled)
}

// In meters an hour, between the first two fixes.
fn pace(fixes: [Fix]) -> Int {
  [a, b, ..] = fixes else return 0
  closeness.pace_between(a, b)
}

// Up to two fixes on each side of that time.
fn around(fixes: [Fix], at: Moment) -> [Fix] {
  later = fixes.partition_point(fix => fix.at < at)
  fixes[max(later - 2, 0)..min(later + 2, fixes.size)]
}

fn nearest(fixes: [Fix], at: Moment) -> Fix {
  claim fixes.has(result)
  claim if track.are_spaced(fixes) { is_nearest(fixes, at, result) }

  around(fixes, at).min_by(fix => (fix.at - at).abs()) else panic("the horse has sent a fix")
}

fn median(times: [Duration]) -> Duration {
  claim times.has(result) and 2 * times.count(time => time < result) < times.size

  times.sorted()[(times.size - 1) / 2]
}
