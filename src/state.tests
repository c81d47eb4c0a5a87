import random
import ./companions
import ./report
import ./steppe { fix, now }

test "the herd has room for 1,000 horses" {
  var herd = State {}
  for i in 0..1_000 { herd.add_horse("c{i}", "horse {i}", now) }

  expect herd.add_horse("extra", "Extra", now) fails :herd_full
}

test "the history keeps the latest 100 events" {
  var herd = State {}
  for collar in ["a", "b", "c", "d"] { herd.add_horse(collar, collar, now) }

  for round in 0..120 {
    moment = now + 6h * round
    for index, collar in ["a", "b", "c", "d"] {
      east = if index >= 2 and round % 2 == 1 { 8.0 } else { 0.0 }
      herd.add_fix(collar, fix(-6 * round, east), moment)
    }

    herd.follow_bands(moment)
  }

  turns = herd.history().map(event => event.turn)
  expect turns.size == 100 and turns[98..] == [:joined(60, 1), :split(61, 1)]
}

test "a moved collar takes positions from the moment of its move" {
  var herd = State {}
  herd.add_horse("c", "Kheer", now - 9h)
  herd.remove_horse("c")
  herd.add_horse("c", "Alag", now)
  herd.add_horse("c", "Alag", now + 1h)
  expect herd.add_fix("c", Fix { ..fix(0, 0.0), at: now - 1s }, now + 1h) fails :too_old
  herd.add_fix("c", fix(0, 0.0), now + 1h)
}

test "the last 1,000 collars that were removed are remembered, however often one comes back" {
  var herd = State {}
  for collar in List.filled_by(1_000, i => "c{i}") + List.filled(5, "c0") + ["last"] {
    herd.add_horse(collar, "Kheer", now)
    herd.remove_horse(collar)
  }

  for collar in ["c0", "c1", "c2", "last"] { herd.add_horse(collar, collar, now) }
  for collar in ["c0", "c2", "last"] {
    expect herd.add_fix(collar, fix(1, 0.0), now) fails :too_old
  }

  herd.add_fix("c1", fix(1, 0.0), now)
}

fn circle(name: Name) -> Pasture { Pasture { name, middle: steppe.place(0.0), radius: 5 } }

test "there's room for 100 pastures beside the camp, and they can still be replaced" {
  var herd = State { camp: steppe.place(0.0) }
  for i in 0..100 { herd.set_pasture(circle("p{i}")) }

  expect herd.set_pasture(circle("Extra")) fails :pastures_full
  expect herd.set_pasture(circle("camp")) fails :name_in_use
  herd.set_pasture(circle("P7"))
  herd.drop_pasture("p8")
  herd.set_pasture(circle("Extra"))
  expect herd.list_pastures().size == 101
}

test "a collar can be replaced in a full herd, with every horse kept" {
  var herd = State { camp: steppe.place(0.0) }
  for i in 1..=1_000 {
    herd.add_horse("d{i}", "horse {i}", now)
    herd.keep("camp", ["d{i}"])
  }

  expect herd.add_horse("c9", "Alag", now) fails :herd_full
  herd.replace_collar("d7", "c9", now)
  kept = herd.list_pastures()[0].1
  expect kept.size == 1_000 and kept[0] == "horse 7"
}

test "a replaced collar is among the last 1,000 removed, and a spare that's put on no longer is" {
  var herd = State {}
  for i in 0..1_000 {
    herd.add_horse("c{i}", "Kheer", now)
    herd.remove_horse("c{i}")
  }

  herd.add_horse("worn", "Bor", now)
  herd.replace_collar("worn", "c500", now)
  herd.replace_collar("c500", "new", now)
  for collar in ["c0", "c1", "c500", "worn"] { herd.add_horse(collar, collar, now) }
  for collar in ["c1", "c500", "worn"] {
    expect herd.add_fix(collar, fix(1, 0.0), now) fails :too_old
  }

  herd.add_fix("c0", fix(1, 0.0), now)
}

// A plain model of a horse. Its collar's positions count from the hour `since`.
type Animal { name: Name, collar: Collar, since: Int, hours: List<Int> = [], is_kept: Bool = false }

// `taken_off` has each horse as it was when it last lost a collar. A method returns its refusal.
type Stable { animals: List<Animal> = [], taken_off: Map<Collar, Animal> = Map() }

fn Stable.find(self, collar: Collar) -> Size? { @animals.find_where(one => one.collar == collar) }

fn Stable.add(edit self, collar: Collar, name: Name, hour: Int) -> Refusal? {
  if @find(collar) is some(index) {
    return if @animals[index].name == name { none } else { :collar_in_use }
  }

  if @animals.any(one => one.name == name) { return :name_in_use }
  since = match @taken_off.get(collar) {
    some(last) => if last.name == name { last.since } else { hour }
    none => 0
  }

  @animals.push(Animal { name, collar, since })
  none
}

fn Stable.remove(edit self, collar: Collar) -> Refusal? {
  index = @find(collar) else return :unknown_collar
  @taken_off[collar] = @animals.remove(index)
  none
}

fn Stable.replace(edit self, worn: Collar, spare: Collar, hour: Int) -> Refusal? {
  index = @find(worn) else return :unknown_collar
  if @find(spare) is not none { return :collar_in_use }
  @taken_off[worn] = @animals[index]
  @animals[index].collar = spare
  @animals[index].since = hour
  none
}

fn Stable.keep(edit self, collar: Collar) -> Refusal? {
  index = @find(collar) else return :unknown_collar
  @animals[index].is_kept = true
  none
}

fn Stable.report(edit self, collar: Collar, hour: Int) -> Refusal? {
  index = @find(collar) else return :unknown_collar
  if hour < @animals[index].since { return :too_old }
  _ = @animals[index].hours.push_unique(hour)
  none
}

fn refusal_of(change: fn() fails Refusal) -> Refusal? {
  change() catch refusal { return refusal }
  none
}

test "however collars are replaced and used again, the herd matches a plain model" (seed: u64) {
  var rng = random.new(seed), herd = State { camp: steppe.place(0.0) }, model = Stable {}
  for hour in 0..80 {
    moment = now + 1h * hour
    (collar, spare): (Collar, Collar) = ("c{rng.below(4)}", "c{rng.below(4)}")
    name: Name = "horse {rng.below(3)}"
    sent = rng.below(hour + 1)
    (expected, actual) = match rng.below(8) {
      0 | 1 =>
        (model.add(collar, name, hour), refusal_of(() => herd.add_horse(collar, name, moment)))
      2 => (model.remove(collar), refusal_of(() => herd.remove_horse(collar)))
      3 => (model.keep(collar), refusal_of(() => herd.keep("camp", [collar])))
      4 | 5 => (
        model.report(collar, sent),
        refusal_of(() => herd.add_fix(collar, fix(-sent, 0.0), moment)),
      )
      else => (
        model.replace(collar, spare, hour),
        refusal_of(() => herd.replace_collar(collar, spare, moment)),
      )
    }

    expect actual == expected
    animals = model.animals.sorted_by(one => one.collar)
    expect herd.horses.all().keys() == animals.map(one => one.collar)
    expect herd.horses.all().values().map(one => (one.name, one.track.fixes))
      == animals.map(one => (one.name, one.hours.sorted().map(at => fix(-at, 0.0))))
    expect herd.list_pastures()[0].1 == animals.filter(one => one.is_kept).map(one => one.name)
  }
}

// Twelve horses graze in a line for ten days, and some of them then go north. Ties are common, as
// their collars report together and their places are on a grid.
fn draw_herd(edit rng: random.Rng) -> State {
  var herd = State {}
  (loss, wandering) = (0.1 * F64(rng.below(4)), 0.1 * F64(rng.below(4)))
  for i in 0..12 {
    collar: Collar = "c{i}"
    herd.add_horse(collar, "horse {i}", now)
    has_left = rng.chance(0.7)
    for round in reverse 0..40 {
      if rng.chance(loss) { continue }
      north = if has_left and round < 2 { 12.0 } else if rng.chance(wandering) { 2.0 } else { 0.0 }
      herd.add_fix(collar, fix(6 * round, 0.8 * F64(i), north), now)
    }
  }

  herd
}

// What's known of each horse, by its name.
data Facts { band: BandNumber?, companions: List<Name>, meters_out: Int?, is_to_fetch: Bool }

fn State.facts(self) -> Map<Name, Facts> {
  current = @census(now)
  learned = companions.learn(current.possible, now, current.ranking).companions
  found = report.prepare(current, none, @keeping())
  Map.of_pairs(List.filled_by(current.horses.size, i => {
    band = current.grouping.bands.find_where(horses => horses.has(i))
    (
      current.horses[i].name,
      Facts {
        band: band.map(index => current.following.numbers[index]),
        companions: learned[i].map(other => current.horses[other].name).sorted(),
        meters_out: found.excursions.first_where(one => one.horses.has(i))?.distance,
        is_to_fetch: found.to_fetch.has(i),
      },
    )
  }))
}

fn expect_same_horses_with_spares(seed: u64) {
  var rng = random.new(seed), herd = draw_herd(edit rng)
  herd.follow_bands(now)
  (facts, history) = (herd.facts(), herd.history())

  for turn in 0..12 {
    worn = herd.horses.all().keys()[rng.below(12)]
    herd.replace_collar(worn, "{["a", "z"][rng.below(2)]}{turn}", now)
  }

  herd.follow_bands(now)
  expect herd.facts() == facts and herd.history() == history
}

test "replacing collars changes no horse's band, companions or usual ground, and no history" (
  seed: u64,
) {
  expect_same_horses_with_spares(seed)
}

test "replacing collars makes no stray of a horse that shares its companion's chain" {
  expect_same_horses_with_spares(18334181600351072807)
}
