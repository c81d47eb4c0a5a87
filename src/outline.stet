// Which lines each message has. `messages` puts them into words.
import ./census { Census }
import ./companions
import ./geo { Place }
import ./keeping { Keeping, LooseParty, times_named }
import ./report { StrayParty }
import ./strays
import ./usual_range { Excursion }

// `band` holds a position in the census's bands, and `alone` and `unheard` hold a horse.
pub type Line =
  | summary(to_fetch: Size)
  | begin(horses: List<Size>, camp: Place?)
  | excursion(Excursion)
  | loose(LooseParty)
  | stray(StrayParty)
  | band(Size)
  | alone(Size)
  | unheard(horse: Size, was_loose: Bool)
  | still_learning

spec fn Line.times_listed(self, census: Census, horse: Size) -> Int {
  match self {
    :band(band) => if census.grouping.bands.get(band) is some(horses) {
      horses.count(one => one == horse)
    } else {
      0
    }
    :alone(one) | :unheard(one, _) => Int(one == horse)
    else => 0
  }
}

spec fn names_stray(lines: [Line], horse: Size) -> Bool {
  any line in lines { line is :stray(party) and party.horses.has(horse) }
}

spec fn names_out(lines: [Line], horse: Size) -> Bool {
  any line in lines {
    line is :excursion(excursion) and excursion.horses.has(horse)
  }
}

spec fn Line.times_loose(self, horse: Size) -> Int {
  if self is :loose(party) { party.horses.count(one => one == horse) } else { 0 }
}

pub fn bands(census: Census) -> List<Line> {
  // Every horse is listed once, and as unheard just if its collar is silent.
  claim every horse in 0..census.horses.size {
    result.sum(line => line.times_listed(census, horse)) == 1
  }

  claim every horse in 0..census.horses.size {
    result.has(:unheard(horse, false)) == not census.is_heard(horse)
      and not result.has(:unheard(horse, true))
  }

  numbers = census.following.numbers
  numbered = List.filled_by(numbers.size, band => Size(band))
  spec unsorted = numbered
  in_order = numbered.sorted_by(band => numbers[band])
  in_bands = in_order.map(band => Line.band(band))
  alone = census.grouping.alone.map(horse => Line.alone(horse))
  unheard = census.grouping.unheard.map(horse => Line.unheard(horse, false))
  prove every horse in 0..census.horses.size {
    (in_bands + alone + unheard).sum(line => line.times_listed(census, horse)) == 1
  } by {
    prove in_bands.sum(line => line.times_listed(census, horse))
      == in_order.sum(band => Line.band(band).times_listed(census, horse))
    prove in_order.sum(band => Line.band(band).times_listed(census, horse))
      == unsorted.sum(band => Line.band(band).times_listed(census, horse))
    prove every n in 0..=unsorted.size {
      unsorted[..n].sum(band => Line.band(band).times_listed(census, horse))
        == census.grouping.bands[..n].sum(band => band.count(one => one == horse))
    }

    prove alone.sum(line => line.times_listed(census, horse))
      == census.grouping.alone.count(one => one == horse)
    prove unheard.sum(line => line.times_listed(census, horse))
      == census.grouping.unheard.count(one => one == horse)
  }

  in_bands + alone + unheard
}

// The first two lines are enough to set out on. Horses that are where they should be aren't named.
pub fn short_report(census: Census, camp: Place?, keeping: Keeping) -> List<Line> {
  // It names each stray that was found, and no other horse as one.
  spec strays_found =
    strays.find(census, companions.learn(census.possible, census.now, census.ranking), keeping)
  claim every horse: Size {
    names_stray(result, horse) == strays_found.any(one => one.horse == horse)
  }

  // A loose horse is named as loose exactly once, and no other horse is. It isn't also a stray.
  claim every horse: Size {
    result.sum(line => line.times_loose(horse)) == Int(keeping.is_loose(census, horse))
  }

  claim every horse: Size {
    not (keeping.is_loose(census, horse) and names_stray(result, horse))
  }

  // A silent collar is reported as unheard, and never as a stray.
  claim every horse in 0..census.horses.size {
    if census.is_heard(horse) {
      not result.has(:unheard(horse, false)) and not result.has(:unheard(horse, true))
    } else {
      result.has(:unheard(horse, keeping.is_outside(census, horse)))
        and not names_stray(result, horse)
    }
  }

  claim every horse: Size {
    if result.has(:unheard(horse, true)) { keeping.is_outside(census, horse) }
  }

  // A horse that's in no band is never left out, and is named in just one way.
  claim every horse in census.grouping.alone {
    result.has(:alone(horse))
      != (names_stray(result, horse) or keeping.is_loose(census, horse) or names_out(result, horse))
  }

  claim every horse in census.grouping.alone {
    if names_out(result, horse) {
      not names_stray(result, horse) and not keeping.is_loose(census, horse)
    }
  }

  found = report.prepare(census, camp, keeping)
  var opening: List<Line> = [:summary(found.to_fetch.size)]
  if found.begin_with is some(horses) { opening.push(:begin(horses, camp)) }
  excursions = found.excursions.map(excursion => Line.excursion(excursion))
  loose = found.loose.map(party => Line.loose(party))
  parties = found.strays.map(party => Line.stray(party))
  alone = found.alone.map(horse => Line.alone(horse))
  unheard =
    census.grouping.unheard.map(horse => Line.unheard(horse, keeping.is_outside(census, horse)))
  closing: List<Line> = if found.knows_companions { [] } else { [:still_learning] }
  prove every horse: Size {
    (opening + excursions + loose + parties + alone + unheard + closing).sum(
      line => line.times_loose(horse)
    ) == times_named(found.loose, horse)
  } by {
    prove loose.sum(line => line.times_loose(horse)) == times_named(found.loose, horse)
    prove opening.sum(line => line.times_loose(horse)) == 0
    prove excursions.sum(line => line.times_loose(horse)) == 0
    prove parties.sum(line => line.times_loose(horse)) == 0
    prove alone.sum(line => line.times_loose(horse)) == 0
    prove unheard.sum(line => line.times_loose(horse)) == 0
  }

  spec silent = unheard
  lines = opening + excursions + loose + parties + alone + unheard + closing
  prove every party in found.strays { lines.has(:stray(party)) }

  prove every horse: Size {
    lines.has(:unheard(horse, true)) == silent.has(:unheard(horse, true))
      and lines.has(:unheard(horse, false)) == silent.has(:unheard(horse, false))
  }

  // It steadies the proof that a heard horse has no such line.
  prove every horse in census.grouping.unheard { not census.is_heard(horse) }

  prove every one in found.excursions { lines.has(:excursion(one)) }
  prove every horse: Size { names_out(lines, horse) == found.is_out(horse) }

  prove every horse: Size { lines.has(:alone(horse)) == found.alone.has(horse) }

  lines
}
