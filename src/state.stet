// The saved herd, and the changes that can be made to it.
import error
import unicode
import server/rules
import server/saved_state
import server/store
import ./census { Census }
import ./following { BandNumber, Turn }
import ./geo { Place }
import ./horse { Collar, Horse, Name }
import ./refusal { Refusal }
import ./track { Fix }

const max_horses = 1_000
const max_events = 100

// A band formed, split or joined another. `at` is when the server noticed.
pub data Event { at: Moment, turn: Turn, horses: List<Name> }

pub type State {
  pub readonly horses: store.Table<Collar, Horse> = store.Table(max_rows: max_horses),
  pub camp: Place? = none,
  next_band: BandNumber = 1,
  events: store.Table<Int, Event> = store.Table(max_rows: max_events),
  events_recorded: Int = 0,
}

pub State is store.Tables

pub fn State.new() -> State { State {} }

pub const database = saved_state.Database<State>.new()

pub State is saved_state.Stored {
  fn rules(_before: State, _after: State, edit _tx: saved_state.Tx) {}
}

// Runs `apply` on a draft of the State, and waits until its edits are on disk.
pub fn change(apply: pure fn(edit State) fails Refusal uses nothing) fails Refusal {
  claim if succeeds { saved_state.Database.change returned _ }

  database.change(rules.no_caller(), (state, _) => apply(edit state)) catch error.Error(failure) {
    Log.line("can't save a change: {failure}")
    fail Refusal.try_again
  }
}

spec fn State.fixes_of(self, collar: Collar) -> [Fix] {
  if @horses.row(collar) is some(wearer) { wearer.track.fixes } else { [] }
}

pub fn State.add_horse(edit self, collar: Collar, name: Name) fails Refusal {
  claim every other: Collar { @fixes_of(other) == (old self).fixes_of(other) }

  if @horses.get(collar) is some(wearer) {
    if wearer.name == name { return }
    fail :collar_in_use
  }

  key = unicode.name_key(name)
  for row in @horses.all() {
    if unicode.name_key(row.value().name) == key { fail :name_in_use }
  }

  if @horses.size() >= max_horses { fail :herd_full }
  @horses.insert(collar, Horse { name })
}

pub fn State.remove_horse(edit self, collar: Collar) fails Refusal {
  claim every other: Collar {
    other == collar or @fixes_of(other) == (old self).fixes_of(other)
  }

  if not @horses.has(collar) { fail :unknown_collar }
  @horses.remove(collar)
}

pub fn State.add_fix(edit self, collar: Collar, fix: Fix, now: Moment) fails Refusal {
  claim if succeeds { @fixes_of(collar).has(fix) }
  claim every other: Collar {
    other == collar or @fixes_of(other) == (old self).fixes_of(other)
  }

  claim every known in (old self).fixes_of(collar) {
    known.at < now - 720h or @fixes_of(collar).has(known)
  }

  if not @horses.update(collar, wearer => wearer.track.add(fix, now)) { fail :unknown_collar }
}

pub fn State.census(self, now: Moment) -> Census {
  // It has every saved horse.
  claim result.now == now and result.horses == @horses.entries().map(entry => entry.1)

  Census(@horses.all().values(), @next_band, now)
}

// Saves which band each horse is in now, and what has happened to the bands since last time.
pub fn State.follow_bands(edit self, now: Moment) {
  claim every collar: Collar { @fixes_of(collar) == (old self).fixes_of(collar) }

  current = @census(now)
  collars = @horses.all().keys()

  for index, last_band in current.following.last_numbers {
    if current.horses[index].last_band != last_band {
      @horses.put(collars[index], Horse { ..current.horses[index], last_band })
    }
  }

  @next_band = current.following.next_number
  for (turn, members) in current.following.turns {
    @record(Event { at: now, turn, horses: members.map(member => current.horses[member].name) })
  }
}

fn State.record(edit self, take event: Event) {
  @events.remove(@events_recorded - max_events)
  @events.insert(@events_recorded, event)
  @events_recorded += 1
}

// The latest events, with the oldest first.
pub fn State.history(self) -> List<Event> { @events.all().values() }
