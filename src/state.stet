// The saved herd, and the changes that can be made to it.
import error
import unicode
import server/rules
import server/saved_state
import server/store
import ./census { Census }
import ./following { BandNumber, Turn }
import ./geo { Place }
import ./horse { Collar, Horse, Name }
import ./keeping { Keeping }
import ./pasture { Pasture }
import ./ranking
import ./refusal { Refusal }
import ./track { Fix }

pub const max_horses = 1_000
const max_events = 100
const max_removals = 1_000
const max_pastures = 100

// A band formed, split or joined another. `at` is when the server noticed.
pub data Event { at: Moment, turn: Turn, horses: List<Name> }

// What's remembered of a collar until it's worn again. A later removal has a higher number.
data Removal { number: Int, name: Name, collar_moved_at: Moment? }

// The camp's circle isn't saved, as it follows the camp. A newer pasture has a higher number.
type PastureId = camp | named(Int)

pub type State {
  pub readonly horses: store.Table<Collar, Horse> = store.Table(max_rows: max_horses),
  pub camp: Place? = none,
  next_band: BandNumber = 1,
  events: store.Table<Int, Event> = store.Table(max_rows: max_events),
  events_recorded: Int = 0,
  removals: store.Table<Collar, Removal> = store.Table(max_rows: max_removals),
  removals_recorded: Int = 0,
  pastures: store.Table<Int, Pasture> = store.Table(max_rows: max_pastures),
  pastures_named: Int = 0,

  // It's apart from `horses`, or keeping a herd would save every track again.
  kept_on: store.Table<Collar, PastureId> = store.Table(max_rows: max_horses),
}

pub State is store.Tables

pub fn State.new() -> State { State {} }

pub const database = saved_state.Database<State>.new()

pub State is saved_state.Stored {
  fn rules(_before: State, _after: State, edit _tx: saved_state.Tx) {}
}

// Runs `apply` on a draft of the State, and waits until its edits are on disk.
pub fn change(apply: pure fn(edit State) fails Refusal uses nothing) fails Refusal {
  claim if succeeds { saved_state.Database.change returned _ }

  database.change(rules.no_caller(), (state, _) => apply(edit state)) catch error.Error(failure) {
    Log.line("can't save a change: {failure}")
    fail Refusal.try_again
  }
}

spec fn State.fixes_of(self, collar: Collar) -> [Fix] {
  if @horses.row(collar) is some(wearer) { wearer.track.fixes } else { [] }
}

// When a collar last went to another horse or was put on as a spare, whether or not it's worn now.
spec fn State.moved_at(self, collar: Collar) -> Moment? {
  if @horses.row(collar) is some(wearer) { return wearer.collar_moved_at }
  @removals.row(collar)?.collar_moved_at
}

pub fn State.add_horse(edit self, collar: Collar, name: Name, now: Moment) fails Refusal {
  claim every other: Collar { @fixes_of(other) == (old self).fixes_of(other) }

  // A collar is moved just when it comes back under another name than it last had.
  claim if succeeds {
    @moved_at(collar)
      == if (old @horses).row(collar) is none
          and (old @removals).row(collar) is some(removal)
          and unicode.name_key(removal.name) != unicode.name_key(name) {
            some(now)
          } else {
            (old self).moved_at(collar)
          }
  }

  if @horses.get(collar) is some(wearer) {
    if wearer.name == name { return }
    fail :collar_in_use
  }

  key = unicode.name_key(name)
  for row in @horses.all() {
    if unicode.name_key(row.value().name) == key { fail :name_in_use }
  }

  if @horses.size() >= max_horses { fail :herd_full }
  var added = Horse { name }
  if @removals.get(collar) is some(removal) {
    is_same_horse = unicode.name_key(removal.name) == key
    added.collar_moved_at = if is_same_horse { removal.collar_moved_at } else { now }
    @removals.remove(collar)
  }

  @horses.insert(collar, added)
}

pub fn State.remove_horse(edit self, collar: Collar) fails Refusal {
  claim every other: Collar {
    other == collar or @fixes_of(other) == (old self).fixes_of(other)
  }

  claim @moved_at(collar) == (old self).moved_at(collar)
  claim if succeeds {
    @removals.row(collar)?.name == (old @horses).row(collar)?.name
  }

  claim if succeeds { @kept_on.row(collar) is none }

  wearer = @horses.get(collar) else fail :unknown_collar
  if @removals.size() >= max_removals {
    (oldest, _) = @removals.all().to_list().min_by(row => row.1.number) else panic("it's full")
    @removals.remove(oldest)
  }

  @removals.put(collar, Removal {
    number: @removals_recorded,
    name: wearer.name,
    collar_moved_at: wearer.collar_moved_at,
  })

  @removals_recorded += 1
  @horses.remove(collar)
  @kept_on.remove(collar)
}

// The horse that wore `worn` now wears `spare`.
pub fn State.replace_collar(edit self, worn: Collar, spare: Collar, now: Moment) fails Refusal {
  // Any collar that no horse wears will do, and a refusal changes nothing.
  claim if (old @horses).row(worn) is none {
    fails :unknown_collar
  } else if (old @horses).row(spare) is not none {
    fails :collar_in_use
  } else {
    succeeds
  }

  claim if fails { identical(self, old self) }

  // The horse wears just the spare, and keeps its name, positions, band and pasture.
  claim if succeeds {
    (old @horses).row(worn) is some(before)
      and @horses.row(spare) is some(after)
      and (after.name, after.track, after.last_band)
        == (before.name, before.track, before.last_band)
      and @horses.row(worn) is none
      and @kept_on.row(worn) is none
      and @kept_on.row(spare) == (old @kept_on).row(worn)
  }

  // Nothing happens to another horse, or to the history.
  claim every other: Collar {
    other == worn
      or other == spare
      or (@horses.row(other) == (old @horses).row(other)
        and @kept_on.row(other) == (old @kept_on).row(other))
  }

  claim identical(@events, old @events)

  // The spare is moved now, and the old collar is remembered as this horse's.
  claim if succeeds {
    @moved_at(spare) == now
      and @moved_at(worn) == (old self).moved_at(worn)
      and @removals.row(worn)?.name == (old @horses).row(worn)?.name
  }

  wearer = @horses.get(worn) else fail :unknown_collar
  if @horses.has(spare) { fail :collar_in_use }
  kept_on = @kept_on.get(worn)
  first_collar = wearer.first_collar else worn

  // Rows go before others come, as each table may be full.
  @removals.remove(spare)
  @remove_horse(worn)

  // Until now the spare was on another horse, or on none.
  @horses.insert(spare, Horse { ..wearer, collar_moved_at: now, first_collar })
  if kept_on is some(id) { @kept_on.put(spare, id) } else { @kept_on.remove(spare) }
}

pub fn State.add_fix(edit self, collar: Collar, fix: Fix, now: Moment) fails Refusal {
  claim if succeeds { @fixes_of(collar).has(fix) }
  claim every other: Collar {
    other == collar or @fixes_of(other) == (old self).fixes_of(other)
  }

  claim every known in (old self).fixes_of(collar) {
    known.at < now - 720h or @fixes_of(collar).has(known)
  }

  // A horse gets no fix from before the collar was moved to it.
  claim every other: Collar { @moved_at(other) == (old self).moved_at(other) }
  claim if @moved_at(collar) is some(moved) and fix.at < moved {
    fails and @fixes_of(collar) == (old self).fixes_of(collar)
  }

  is_worn = @horses.update(collar, wearer => {
    if wearer.collar_moved_at is some(moved) and fix.at < moved { fail Refusal.too_old }
    wearer.track.add(fix, now)
  })

  if not is_worn { fail :unknown_collar }
}

// The camp, and then the rest from the oldest.
fn State.all_pastures(self) -> List<(PastureId, Pasture)> {
  named = @pastures.all().to_list().map(((number, one)) => (PastureId.named(number), one))
  camp = @camp else return named
  [(PastureId.camp, pasture.around_camp(camp))] + named
}

fn State.find_pasture(self, name: Name) -> PastureId? {
  key = unicode.name_key(name)
  (id, _) = try @all_pastures().first_where(((_, one)) => unicode.name_key(one.name) == key)
  id
}

pub fn State.set_pasture(edit self, circle: Pasture) fails Refusal {
  if pasture.is_camp(circle.name) { fail :name_in_use }
  if @find_pasture(circle.name) is some(:named(number)) { return @pastures.put(number, circle) }
  if @pastures.size() >= max_pastures { fail :pastures_full }
  @pastures.insert(@pastures_named, circle)
  @pastures_named += 1
}

pub fn State.drop_pasture(edit self, name: Name) fails Refusal {
  id = @find_pasture(name) else fail :unknown_pasture
  :named(number) = id else fail :pasture_in_use
  if @kept_on.all().values().has(id) { fail :pasture_in_use }
  @pastures.remove(number)
}

pub fn State.keep(edit self, name: Name, collars: [Collar]) fails Refusal {
  // It moves all of these horses or none, and no other.
  claim every collar: Collar {
    @kept_on.row(collar)
      == if succeeds and collars.has(collar) {
        (old self).find_pasture(name)
      } else {
        (old @kept_on).row(collar)
      }
  }

  id = @find_pasture(name) else fail :unknown_pasture
  if not collars.all(collar => @horses.has(collar)) { fail :unknown_collar }
  for collar in collars { @kept_on.put(collar, id) }
}

pub fn State.free(edit self, collars: [Collar]) fails Refusal {
  claim every collar: Collar {
    @kept_on.row(collar)
      == if succeeds and collars.has(collar) { none } else { (old @kept_on).row(collar) }
  }

  if not collars.all(collar => @horses.has(collar)) { fail :unknown_collar }
  for collar in collars { @kept_on.remove(collar) }
}

// Each pasture, with the names of its horses in the order of their collars.
pub fn State.list_pastures(self) -> List<(Pasture, List<Name>)> {
  kept = @kept_on.all().to_list()
  @all_pastures().map(((id, circle)) => {
    collars = kept.filter(row => row.1 == id).map(row => row.0)
    (circle, collars.map(collar => @horses.get(collar)?.name else panic("a kept collar is worn")))
  })
}

pub fn State.census(self, now: Moment) -> Census {
  // It has every saved horse.
  claim result.now == now and result.horses == @horses.entries().map(entry => entry.1)

  horses = @horses.all().values()
  ranked = ranking.by_first_collar(@horses.all().keys(), horses)
  Census(horses, @next_band, now, ranked)
}

// The pasture of each kept horse, by its position in this state's census.
pub fn State.keeping(self) -> Keeping {
  var pastures = Map<Size, Pasture>()
  for index, collar in @horses.all().keys() {
    id = @kept_on.get(collar) else continue
    pastures[index] = @circle_of(id) else panic("a pasture with horses isn't dropped")
  }

  Keeping { pastures }
}

fn State.circle_of(self, id: PastureId) -> Pasture? {
  match id {
    :camp => pasture.around_camp(try @camp)
    :named(number) => @pastures.get(number)
  }
}

// Saves which band each horse is in now, and what has happened to the bands since last time.
pub fn State.follow_bands(edit self, now: Moment) {
  claim every collar: Collar { @fixes_of(collar) == (old self).fixes_of(collar) }
  claim every collar: Collar { @moved_at(collar) == (old self).moved_at(collar) }

  current = @census(now)
  collars = @horses.all().keys()

  for index, last_band in current.following.last_numbers {
    if current.horses[index].last_band != last_band {
      @horses.put(collars[index], Horse { ..current.horses[index], last_band })
    }
  }

  @next_band = current.following.next_number
  for (turn, members) in current.following.turns {
    @record(Event { at: now, turn, horses: members.map(member => current.horses[member].name) })
  }
}

fn State.record(edit self, take event: Event) {
  @events.remove(@events_recorded - max_events)
  @events.insert(@events_recorded, event)
  @events_recorded += 1
}

// The latest events, with the oldest first.
pub fn State.history(self) -> List<Event> { @events.all().values() }
