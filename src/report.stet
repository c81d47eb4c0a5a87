// Decides which horses need fetching, and where to begin.
import ./census { Census }
import ./companions
import ./geo { Place }
import ./keeping { Keeping, LooseParty, times_named }
import ./strays
import ./usual_range { Excursion }

// Strays that are together, and the companions that the first of them has left.
pub data StrayParty { horses: List<Size>, has_left: List<Size> }

pub data Report {
  loose: List<LooseParty>,
  strays: List<StrayParty>,
  excursions: List<Excursion>,
  alone: List<Size>,  // The heard horses that are in no band, and in none of the lists above.
  to_fetch: Set<Size>,
  begin_with: List<Size>?,
  knows_companions: Bool,
}

// Whether it's named as outside its range, even if it's coming back.
pub spec fn Report.is_out(self, horse: Size) -> Bool {
  @excursions.any(one => one.horses.has(horse))
}

// Horses that can be fetched in one ride. It's urgent if they're heading out, or loose.
data Errand { horses: List<Size>, is_urgent: Bool }

pub spec fn has_horse(parties: [StrayParty], horse: Int) -> Bool {
  any party in parties { party.horses.any(one => one == horse) }
}

spec fn is_still_out(excursions: [Excursion], horse: Size) -> Bool {
  any one in excursions { one.horses.has(horse) and one.trend is not :coming_back }
}

pub fn prepare(census: Census, camp: Place?, keeping: Keeping) -> Report {
  // It has each stray that was found, and no other.
  spec found =
    strays.find(census, companions.learn(census.possible, census.now, census.ranking), keeping)
  claim every horse: Size {
    has_horse(result.strays, horse) == found.any(one => one.horse == horse)
  }

  // It has each loose horse once, and no other.
  claim every horse: Size {
    times_named(result.loose, horse) == Int(keeping.is_loose(census, horse))
  }

  // The horses to fetch are the strays, the loose ones, and those that are out and not coming back.
  claim every horse: Size {
    result.to_fetch.has(horse)
      == (has_horse(result.strays, horse)
        or keeping.is_loose(census, horse)
        or is_still_out(result.excursions, horse))
  }

  // A horse that's in no band isn't out as well as a stray or loose.
  claim every horse in census.grouping.alone {
    if result.is_out(horse) {
      not has_horse(result.strays, horse) and not keeping.is_loose(census, horse)
    }
  }

  // It's just alone if it's none of those.
  claim every horse: Size {
    result.alone.has(horse)
      == (census.grouping.alone.has(horse)
        and not has_horse(result.strays, horse)
        and not keeping.is_loose(census, horse)
        and not result.is_out(horse))
  }

  learned = companions.learn(census.possible, census.now, census.ranking)
  parties = into_parties(census, strays.find(census, learned, keeping))
  strayed = parties.flat_map(party => party.horses)
  excursions = usual_range.find_excursions(census, learned.companions, camp, keeping, strayed)
  loose = keeping.find_loose(census)
  errands = list_errands(parties, excursions, loose)
  prove every horse: Size { strayed.has(horse) == has_horse(parties, horse) }
  prove every horse in census.grouping.alone {
    every band in census.grouping.bands { not band.has(horse) }
  } by {
    prove census.grouping.times_placed(horse) <= 1
  }

  to_fetch = Set.of(errands.flat_map(errand => errand.horses))
  prove every horse: Size {
    to_fetch.has(horse) == errands.any(errand => errand.horses.has(horse))
  }

  alone = just_alone(census, strayed, excursions, loose)
  Report {
    loose,
    strays: parties,
    excursions,
    alone,
    to_fetch,
    begin_with: most_urgent(census, errands) else freshest_unheard(census),
    knows_companions: learned.companions.any(found => not found.is_empty()),
  }
}

fn just_alone(
  census: Census,
  strayed: [Size],
  excursions: [Excursion],
  loose: [LooseParty],
) -> List<Size> {
  claim every horse: Size {
    result.has(horse)
      == (census.grouping.alone.has(horse)
        and not strayed.has(horse)
        and not excursions.any(one => one.horses.has(horse))
        and not loose.any(party => party.horses.has(horse)))
  }

  var named = Set.of(strayed)
  named.extend(excursions.flat_map(one => one.horses))
  named.extend(loose.flat_map(party => party.horses))
  census.grouping.alone.filter(horse => not named.has(horse))
}

fn list_errands(
  parties: [StrayParty],
  excursions: [Excursion],
  loose: [LooseParty],
) -> List<Errand> {
  claim every horse: Size {
    result.any(errand => errand.horses.has(horse))
      == (has_horse(parties, horse)
        or is_still_out(excursions, horse)
        or loose.any(party => party.horses.has(horse)))
  }

  parties.map(party => Errand { horses: party.horses, is_urgent: false })
    + excursions
      .filter(one => one.trend is not :coming_back)
      .map(one => Errand { horses: one.horses, is_urgent: one.trend is :heading_out })
    + loose.map(party => Errand { horses: party.horses, is_urgent: true })
}

fn into_parties(census: Census, found: [strays.Stray]) -> List<StrayParty> {
  claim every horse: Size {
    has_horse(result, horse) == found.any(one => one.horse == horse)
  }

  standings = census.grouping.standings()
  var parties = List<StrayParty>()
  for stray in found {
    match parties.find_where(party => standings[party.horses[0]].is_with(standings[stray.horse])) {
      some(index) => parties[index].horses.push(stray.horse)
      none => parties.push(StrayParty { horses: [stray.horse], has_left: stray.has_left })
    }
  }

  parties
}

// A band that's heading out gets harder to catch by the hour, and loose horses count as one even if
// they stand still. Those come first, then the most horses, and then the freshest trail.
fn most_urgent(census: Census, errands: [Errand]) -> List<Size>? {
  errands.min_by(errand => {
    (not errand.is_urgent, -errand.horses.size, census.now - census.locate(errand.horses).at)
  })?.horses
}

fn freshest_unheard(census: Census) -> List<Size>? {
  located = census.grouping.unheard.filter(horse => not census.possible[horse].is_empty())
  [try located.min_by(horse => census.now - census.locate([horse]).at)]
}
