// The commands that name pastures and keep horses on them. loose.tests has what REPORT then says.
import tasks
import server/scenarios
import ../main { with_server }
import ./clients { ask, crash_and_restart, tell }
import ./herd { DrawnCollar, at_nuur, graze_by_nuur, names }

with scenarios

test "pastures are listed after the camp, oldest first, and keep their place when they're replaced" {
  with_server(() => {
    expect ask("PASTURES") == "No pastures."
    for name in ["Уул", "Gol", "Nuur"] { tell("PASTURE {name} 47 106.1 5") }
    expect ask("PASTURE УУЛ 47.3 106.1 100") == "OK" and ask("CAMP 47 106") == "OK"
    expect ask("DROP gol") == "OK" and ask("DROP Gol") == "ERR unknown_pasture"
    tell("PASTURE Gol 46 106 1")

    crash_and_restart()
    expect ask("PASTURES") == """
      camp, 2 km around 47.0000,106.0000: no horses.
      УУЛ, 100 km around 47.3000,106.1000: no horses.
      Nuur, 5 km around 47.0000,106.1000: no horses.
      Gol, 1 km around 46.0000,106.0000: no horses.
      """
  })
}

test "the camp is a pasture once it's known, and its name is never free" {
  with_server(() => {
    expect ask("PASTURE camp 47 106 3") == "ERR name_in_use"
    expect ask("DROP camp") == "ERR unknown_pasture"
    expect ask("CAMP 47 106") == "OK" and ask("CAMP 48 106") == "OK"
    expect ask("PASTURE Camp 47 106 3") == "ERR name_in_use"
    expect ask("DROP CAMP") == "ERR pasture_in_use"
    expect ask("PASTURES") == "camp, 2 km around 48.0000,106.0000: no horses."
  })
}

const malformed_pasture_lines: List<Text> = [
  "PASTURE Gol 47 106 0",
  "PASTURE Gol 47 106 101",
  "PASTURE Gol 47 106 2.5",
  "PASTURE Gol 47 106",
  "PASTURE Gol 91 106 5",
  "PASTURE Gol 0 0 5",
  "PASTURE Ikh Gol 47 106 5",
  "PASTURE Gol,Uul 47 106 5",
  "PASTURE {"x".repeat(81)} 47 106 5",
  "KEEP camp",
  "KEEP Gol,Uul c1",
  "KEEP Gol c1 c/2",
  "FREE",
  "FREE c1, c2",
  "DROP",
  "DROP Gol Uul",
  "PASTURES Gol",
]

test "a malformed line about pastures is refused" {
  with_server(() => {
    for line in malformed_pasture_lines { expect ask(line) == "ERR bad_request" }
    expect ask("PASTURES") == "No pastures."
  })
}

test "KEEP and FREE may be longer than other lines" {
  collars = List.filled_by(10, i => i.zero_pad(32))
  with_server(() => {
    tell("CAMP 47 106")
    for i, collar in collars { tell("ADD {collar} H{i}") }
    tell("KEEP camp {collars.join(" ")}")
    tell("FREE {collars[1..].join(" ")}")
    expect ask("CAMP 48.{"0".repeat(256)} 106") == "ERR bad_request"
    expect ask("FREE{" {collars[0]}".repeat(1_100)}") == "ERR bad_request"
    expect ask("PASTURES") == "camp, 2 km around 47.0000,106.0000: H0."
  })
}

test "horses are kept and freed all at once or not at all, and a pasture with horses stays" {
  with_server(() => {
    graze_by_nuur(at_nuur(names[..5]))
    tell("KEEP nuur c2 c1")
    expect ask("KEEP Nuur c3 c9") == "ERR unknown_collar"
    expect ask("FREE c1 c9") == "ERR unknown_collar"
    expect ask("KEEP Gol c9") == "ERR unknown_pasture"
    expect ask("DROP Nuur") == "ERR pasture_in_use" and ask("DROP camp") == "ERR pasture_in_use"
    expect ask("PASTURE Camp 47 106 3") == "ERR name_in_use"
    for _ in 0..2 {
      expect ask("PASTURES") == """
        camp, 2 km around 47.0000,106.0000: no horses.
        Nuur, 5 km around 47.0000,106.1000: Bor, Khar.
        """

      crash_and_restart()
    }

    for change in ["REMOVE c1", "ADD c1 Bor", "FREE c2 c3", "DROP Nuur"] { tell(change) }
  })
}

test "when one phone drops a pasture as another keeps a horse there, only one succeeds" {
  with_server(() => {
    tell("ADD c1 Bor")
    tell("PASTURE Gol 47 106 5")
    replies = simulate(only: [], () => {
      tasks.map_index(2, i => ask(["KEEP Gol c1", "DROP Gol"][i], "phone-{i}"))
    })

    expect "{replies.join("; ")}; {ask("PASTURES")}" is "OK; ERR pasture_in_use; Gol, 5 km around 47.0000,106.0000: Bor."
      | "ERR unknown_pasture; OK; No pastures."
  })
}

test "whatever fails, a KEEP is saved for all of its horses or none, and for all if it got OK" {
  with_server(() => {
    for change in ["ADD c1 Bor", "ADD c2 Khar", "CAMP 47 106"] { tell(change) }
    reply = simulate(() => ask("KEEP camp c1 c2"))
    crash_and_restart()

    kept = ask("PASTURES", "later").trim_prefix("camp, 2 km around 47.0000,106.0000: ")
    expect kept == "Bor, Khar." or (kept == "no horses." and reply != "OK")
  })
}

type Ground = camp | gol | nuur

type Chore =
  | add(DrawnCollar)
  | remove(DrawnCollar)
  | mark(Ground, in_capitals: Bool)
  | keep(Ground, DrawnCollar, DrawnCollar)
  | free(DrawnCollar, DrawnCollar)
  | drop(Ground)
  | restart

type Chores = List<Chore> where it.size <= 30

// A plain model. `listed` has the pastures' lines up to the colon, in the order of PASTURES.
type Ledger {
  listed: List<(Ground, Text)> = [],
  worn: [Bool; 2] = [true, true],
  kept_on: [Ground?; 2] = [none, none],
}

// Returns the command for a chore, and the reply that it should get.
fn Ledger.note(edit self, chore: Chore, step: Int) -> (Text, Text) {
  match chore {
    :add(collar) => {
      @worn[Int(collar)] = true
      ("ADD {collar.name} {collar.name}", "OK")
    }
    :remove(collar) => {
      @kept_on[Int(collar)] = none
      was_worn = replace(edit @worn[Int(collar)], false)
      ("REMOVE {collar.name}", if was_worn { "OK" } else { "ERR unknown_collar" })
    }
    :mark(:camp, _) => {
      @listed.retain(one => one.0 != :camp)
      @listed.insert(0, (:camp, "camp, 2 km around {step}.0000,106.0000"))
      ("CAMP {step} 106", "OK")
    }
    :mark(ground, in_capitals) => {
      name = if in_capitals { ground.name.upper_ascii() } else { ground.name }
      line = "{name}, {step + 1} km around {step}.0000,106.0000"
      match @listed.find_where(one => one.0 == ground) {
        some(index) => @listed[index].1 = line
        none => @listed.push((ground, line))
      }

      ("PASTURE {name} {step} 106 {step + 1}", "OK")
    }
    :keep(ground, a, b) => ("KEEP {ground.name} {a.name} {b.name}", @move([a, b], ground))
    :free(a, b) => ("FREE {a.name} {b.name}", @move([a, b], none))
    :drop(ground) => ("DROP {ground.name}", @forget(ground))
    :restart => ("HISTORY", "No bands have formed.")
  }
}

fn Ledger.move(edit self, collars: [DrawnCollar], to: Ground?) -> Text {
  if to is not none and not @listed.any(one => one.0 == to) { return "ERR unknown_pasture" }
  if collars.any(collar => not @worn[Int(collar)]) { return "ERR unknown_collar" }
  for collar in collars { @kept_on[Int(collar)] = to }
  "OK"
}

fn Ledger.forget(edit self, ground: Ground) -> Text {
  if not @listed.any(one => one.0 == ground) { return "ERR unknown_pasture" }
  if ground is :camp or @kept_on.has(ground) { return "ERR pasture_in_use" }
  @listed.retain(one => one.0 != ground)
  "OK"
}

fn Ledger.listing(self) -> Text {
  if @listed.is_empty() { return "No pastures." }
  lines = @listed.map(((ground, line)) => {
    kept = DrawnCollar.all.filter(one => @kept_on[Int(one)] == ground).map(one => one.name)
    if kept.is_empty() { "{line}: no horses." } else { "{line}: {kept.join(", ")}." }
  })

  lines.join("\n")
}

test "whatever the family does, the replies and PASTURES match a plain model" (chores: Chores) {
  with_server(() => {
    for collar in DrawnCollar.all { tell("ADD {collar.name} {collar.name}") }
    var ledger = Ledger {}
    for step, chore in chores {
      if chore is :restart { crash_and_restart() }

      (command, reply) = ledger.note(chore, step)
      expect ask(command) == reply
      expect ask("PASTURES") == ledger.listing()
    }
  })
}
