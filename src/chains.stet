// Finds the horses that one is still linked to, through others that are each beside the next. The
// ends of a band that's spread out are always apart, so being apart doesn't show that either left.
//
// A chain is traced at one moment. Links from different times would let a silent horse, or one that
// changed sides, tie a real stray to its band.
import graph { UnionFind }
import ./census { Census }
import ./closeness { band_spread }
import ./horse { heard_for }
import ./track { Fix, half_spacing }

// One lost fix can keep a collar silent for this long, though it's otherwise always heard.
const max_silence = heard_for * 2

pub type Chains {
  circles: List<Size>,  // Horses have the same number if companions or bands connect them.

  // Companions in one chain share it, or a large band would trace it again for every horse.
  traced: List<Set<Size>> = [],
  traced_through: Map<Sighting, Size> = Map(),
}

data Sighting { horse: Size, fix: Fix }

// What's known of the horses at one moment.
data Snapshot {
  usual_gap: Duration,  // Between that moment and a companion's nearest fix.
  seen: List<Sighting>,
  missing: List<Missing>,
}

// A horse that didn't report then, and the fixes that show its place in the band.
data Missing { horse: Size, fixes: List<Fix> }

// The missing horses that lead on from one that's seen, and how many meters they may reach.
data Bridge { horses: List<Size>, length: Int }

// `companions` has each horse's usual companions.
pub fn Chains.new(census: Census, companions: [List<Size>]) -> Chains {
  var circles = UnionFind()
  for horse, others in companions {
    for other in others { _ = circles.union(horse, other) }
  }

  for band in census.grouping.bands {
    for horse in band { _ = circles.union(band[0], horse) }
  }

  Chains { circles: circles.labels(census.horses.size) }
}

// The horses that were in a chain with this one at either of its last two fixes. A fix that most of
// its companions haven't caught up with doesn't count yet. They and the horse must all be heard.
pub fn Chains.linked_to(edit self, census: Census, horse: Size, companions: [Size]) -> Set<Size> {
  fixes = census.believable[horse]
  usual_age = median(companions.map(other => census.now - census.locate([other]).at))
  latest = nearest(fixes, census.now - usual_age)

  var linked = Set<Size>()
  for fix in fixes[..fixes.partition_point(one => one.at <= latest.at)].last_items(2) {
    start = Sighting { horse, fix }
    index = @traced_through.get(start) else @trace_from(census, start, companions)
    linked.add_all(@traced[index])
  }

  linked
}

// Returns the chain's position in `traced`.
fn Chains.trace_from(edit self, census: Census, start: Sighting, companions: [Size]) -> Size {
  snapshot = @snapshot(census, start, companions)
  index = @traced.size
  @traced.push(snapshot.horses_linked_to(census, start))

  // A link through a missing horse may not hold the other way, so those beyond one trace their own.
  for one in (Snapshot { ..snapshot, missing: [] }).chain_from(census, start) {
    if companions.has(one.horse) { @traced_through[one] = index }
  }

  index
}

// Leaves out other circles' bands, or on a crowded pasture a chain would go from band to band.
fn Chains.possible_links(self, census: Census, horse: Size) -> List<Size> {
  bands = census.grouping.bands.filter(band => @circles[band[0]] == @circles[horse])
  horses = bands.join([]) + census.grouping.alone + census.grouping.unheard
  horses.filter(other => other != horse and not census.believable[other].is_empty())
}

// Collars that report at their own times are all seen, but among collars that report together, one
// that didn't is missing. Its old fix would leave room for it to be beside almost anyone.
fn Chains.snapshot(self, census: Census, start: Sighting, companions: [Size]) -> Snapshot {
  at = start.fix.at
  gaps = companions.map(other => (nearest(census.believable[other], at).at - at).abs())
  var found = Snapshot { usual_gap: median(gaps), seen: [], missing: [] }
  for horse in @possible_links(census, start.horse) {
    fix = nearest(census.believable[horse], at)
    gap = (fix.at - at).abs()

    is_seen = gap < half_spacing or gap <= found.usual_gap * 3
    if is_seen { found.seen.push(Sighting { horse, fix }) }
    if gap > max_silence { continue }

    // A fix that's nearer to another of the first horse's fixes is in that chain too. If it were
    // wild it would break both, so the horse's next nearest fix can stand in for it.
    if nearest(census.believable[start.horse], fix.at) != start.fix {
      by_gap = around(census.believable[horse], at).sorted_by(one => (one.at - at).abs())
      found.missing.push(Missing { horse, fixes: by_gap.first_items(2) })
    } else if not is_seen {
      found.missing.push(Missing { horse, fixes: [fix] })
    }
  }

  found
}

// The missing horses count too, or they'd seem to have parted from their own side of a split.
fn Snapshot.horses_linked_to(self, census: Census, start: Sighting) -> Set<Size> {
  chain = @chain_from(census, start)
  var linked = Set.of(chain.map(one => one.horse))
  for link in chain {
    if @missing.all(one => linked.has(one.horse)) { break }
    linked.extend(@bridge_from(census.believable[link.horse]).horses)
  }

  linked
}

fn Snapshot.chain_from(self, census: Census, start: Sighting) -> List<Sighting> {
  var chain: List<Sighting> = [start], waiting = copy @seen, done = 0
  while done < chain.size and not waiting.is_empty() {
    link = chain[done]
    slack = @bridge_from(census.believable[link.horse]).length
    chain.extend(waiting.filter(other => @are_beside(link.fix, other.fix, slack)))
    waiting.retain(other => not @are_beside(link.fix, other.fix, slack))
    done += 1
  }

  chain
}

fn Snapshot.are_beside(self, a: Fix, b: Fix, slack: Int) -> Bool {
  time = max((a.at - b.at).abs(), @usual_gap)
  a.place.distance_to(b.place) <= closeness.grazing_reach(time) + slack
}

// Missing horses are taken to have kept their distances from this one, wherever the band has gone.
fn Snapshot.bridge_from(self, fixes: [Fix]) -> Bridge {
  separations = @missing.map(one => {
    (one.fixes.map(fix => separation(fix, nearest(fixes, fix.at))).sorted(), one.horse)
  })

  var bridge = Bridge { horses: [], length: 0 }
  for (by_fix, horse) in separations.sorted() {
    one_link_on = bridge.length + band_spread
    for (distance, doubt) in by_fix {
      if distance - doubt <= one_link_on {
        bridge.horses.push(horse)
        bridge.length = max(bridge.length, min(distance + doubt, one_link_on))
      }
    }
  }

  bridge
}

// How far apart two fixes are, and how far the band may have walked between them.
fn separation(a: Fix, b: Fix) -> (Int, Int) {
  (a.place.distance_to(b.place), closeness.grazing_reach(a.at - b.at) - band_spread)
}

// Up to two fixes on each side of that time.
fn around(fixes: [Fix], at: Moment) -> [Fix] {
  later = fixes.partition_point(fix => fix.at < at)
  fixes[max(later - 2, 0)..min(later + 2, fixes.size)]
}

fn nearest(fixes: [Fix], at: Moment) -> Fix {
  around(fixes, at).min_by(fix => (fix.at - at).abs()) else panic("the horse has sent a fix")
}

fn median(times: [Duration]) -> Duration { times.sorted()[(times.size - 1) / 2] }
