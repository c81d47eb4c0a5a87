// Why a chain has every horse that it should, even when it was traced from another horse.
part of chains

spec fn are_joined(networks: UnionFind, horse: Int, others: [Size]) -> Bool {
  every other in others {
    networks.smallest_in_set(other) == networks.smallest_in_set(horse)
  }
}

spec fn keeps_joined(before: UnionFind, after: UnionFind) -> Bool {
  every a: Size {
    every b: Size {
      if before.smallest_in_set(a) == before.smallest_in_set(b) {
        after.smallest_in_set(a) == after.smallest_in_set(b)
      }
    }
  }
}

pub spec fn Chains.are_in_network(self, horse: Int, others: [Size]) -> Bool {
  every other in others {
    if 0 <= horse < @networks.size and other < @networks.size {
      @networks[other] == @networks[horse]
    }
  }
}

pub spec fn Chains.has_networks_of(self, other: Chains) -> Bool { @networks == other.networks }

// No band is in two networks, and each chain that's kept is right for the horses that share it.
pub spec fn Chains.is_valid(self, census: Census) -> Bool {
  @networks.size == census.horses.size
    and (every band in census.grouping.bands { band.is_empty() or @are_in_network(band[0], band) })
    and every one, index in @traced_through {
      index < @traced.size and is_chain_of(census, @networks, one, @traced[index])
    }
}

spec fn is_real(census: Census, one: Sighting) -> Bool {
  one.horse < census.possible.size and census.possible[one.horse].has(one.fix)
}

spec fn has_reported_at(census: Census, horse: Size, at: Moment) -> Bool {
  horse < census.possible.size and any fix in census.possible[horse] { fix.at == at }
}

spec fn are_heard(census: Census, horses: [Size]) -> Bool {
  every horse in horses { census.is_heard(horse) }
}

spec fn all_reported_at(census: Census, at: Moment) -> Bool {
  every horse, fixes in census.possible {
    is_long_silent(census, horse, at) or any fix in fixes { fix.at == at }
  }
}

// Whether no horse of the first one's network is left out, if it has a neighbor that's in.
spec fn has_neighbors(
  census: Census,
  networks: [Size],
  first: Size,
  at: Moment,
  linked: Set<Size>,
) -> Bool {
  every a in linked {
    every b in 0..networks.size {
      if networks.get(b) == networks.get(first) and are_neighbors(census, a, Size(b), at) {
        linked.has(Size(b))
      }
    }
  }
}

spec fn is_chain_of(census: Census, networks: [Size], one: Sighting, linked: Set<Size>) -> Bool {
  not is_on_round(census, one.horse, one.fix)
    or (linked.has(one.horse)
      and has_neighbors(census, networks, one.horse, one.fix.at, linked)
      and (not is_by_itself(census, one.horse, one.fix)
        or every horse in linked { horse == one.horse }))
}

spec fn has_chains_from(
  census: Census,
  start: Sighting,
  companions: [Size],
  linked: Set<Size>,
) -> Bool {
  every path: List<Size> {
    if is_on_round(census, start.horse, start.fix)
        and is_chain(census, start.horse, path, companions, start.fix.at) {
      linked.has(path[path.size - 1])
    }
  }
}

spec fn Snapshot.is_sound(self, census: Census, start: Sighting) -> Bool {
  (every one in @seen {
    one.horse != start.horse
      and is_real(census, one)
      and is_nearest(census.possible[one.horse], start.fix.at, one.fix)
  })
    and (every one in @missing { not has_reported_at(census, one.horse, start.fix.at) })
    and (not all_reported_at(census, start.fix.at)
      or (@usual_gap == 0s
        and @missing.is_empty()
        and every one in @seen { one.fix.at == start.fix.at }))
}

spec fn Snapshot.has_fix_of(self, census: Census, horse: Size, at: Moment) -> Bool {
  horse >= census.possible.size
    or every fix in census.possible[horse] { fix.at != at or @seen.has(Sighting { horse, fix }) }
}

spec fn Snapshot.is_taken_at(self, census: Census, networks: [Size], start: Sighting) -> Bool {
  @is_sound(census, start) and every horse in 0..networks.size {
    if horse != start.horse and networks.get(horse) == networks.get(start.horse) {
      @has_fix_of(census, Size(horse), start.fix.at)
    }
  }
}

// Whether they're beside each other with no missing horse between them.
spec fn Snapshot.touch(self, a: Sighting, b: Sighting) -> Bool {
  a.fix.place.distance_to(b.fix.place)
    <= sight + closeness.grazing_walk(max((a.fix.at - b.fix.at).abs(), @usual_gap))
}

spec fn Snapshot.is_closed(self, chain: [Sighting]) -> Bool {
  every link in chain {
    every one in @seen {
      if @touch(link, one) { chain.has(one) }
    }
  }
}

spec fn Snapshot.is_apart(self, start: Sighting, loner: Sighting) -> Bool {
  (start == loner or not @touch(start, loner)) and every one in @seen {
    one == loner or not (@touch(one, loner) or @touch(loner, one))
  }
}

spec fn Snapshot.is_traced(self, start: Sighting, chain: [Sighting]) -> Bool {
  chain.has(start)
    and @is_closed(chain)
    and (every one in chain { one == start or @seen.has(one) })
    and every loner: Sighting {
      if @missing.is_empty() and @is_apart(start, loner) {
        every one in chain { (one == loner) == (start == loner) }
      }
    }
}

// Whether it has the chain's horses, and besides them only missing ones.
spec fn Snapshot.has_just(self, chain: [Sighting], linked: Set<Size>) -> Bool {
  (every one in chain { linked.has(one.horse) }) and every horse in linked {
    chain.any(one => one.horse == horse) or @missing.any(one => one.horse == horse)
  }
}

proof fn has_whole_chains(
  census: Census,
  networks: [Size],
  start: Sighting,
  companions: [Size],
  linked: Set<Size>,
) {
  require networks.size == census.horses.size and is_chain_of(census, networks, start, linked)
  require every other in companions {
    other >= networks.size
      or start.horse >= networks.size
      or networks[other] == networks[start.horse]
  }

  claim has_chains_from(census, start, companions, linked)

  prove every path: List<Size> {
    if is_on_round(census, start.horse, start.fix)
        and is_chain(census, start.horse, path, companions, start.fix.at) {
      linked.has(path[path.size - 1])
    }
  } by {
    prove every i in 0..path.size { linked.has(path[i]) }
  }
}

proof fn is_whole(
  census: Census,
  networks: [Size],
  start: Sighting,
  snapshot: Snapshot,
  chain: [Sighting],
  linked: Set<Size>,
) {
  require networks.size == census.horses.size
    and is_real(census, start)
    and snapshot.is_taken_at(census, networks, start)
  require snapshot.is_traced(start, chain) and snapshot.has_just(chain, linked)
  claim has_neighbors(census, networks, start.horse, start.fix.at, linked)
  claim is_chain_of(census, networks, start, linked)

  spec at = start.fix.at
  prove every link in chain {
    is_real(census, link)
      and every fix in census.possible[link.horse] { fix.at != at or fix == link.fix }
  }

  prove every a in linked {
    every b in 0..networks.size {
      if networks.get(b) == networks.get(start.horse) and are_neighbors(census, a, Size(b), at) {
        linked.has(Size(b))
      }
    }
  }

  if is_by_itself(census, start.horse, start.fix) { stands_apart(census, start, snapshot, start) }
}

// A horse that's by itself touches no other.
proof fn stands_apart(census: Census, start: Sighting, snapshot: Snapshot, loner: Sighting) {
  require is_real(census, start) and is_real(census, loner) and loner.fix.at == start.fix.at
  require snapshot.is_sound(census, start) and is_by_itself(census, loner.horse, loner.fix)
  claim snapshot.missing.is_empty() and snapshot.is_apart(start, loner)

  prove all_reported_at(census, start.fix.at)
}
