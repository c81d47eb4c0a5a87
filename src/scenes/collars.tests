// ADD and REMOVE, and collars that move from one horse to another.
import tasks
import server/scenarios
import ../main { with_server }
import ./clients { ask, crash_and_restart, report_fix, seconds_ago, send_datagram, signed, tell }
import ./herd { DrawnCollar, graze_near_camp, line_of_five }

with scenarios

test "each horse has its own collar and its own name" {
  with_server(() => {
    tell("ADD c1 Хүрэн халзан")
    tell("ADD c1 Хүрэн халзан")
    expect ask("ADD c1 Bor") == "ERR collar_in_use"
    expect ask("ADD c2 хүрэн  ХАЛЗАН") == "ERR name_in_use"

    crash_and_restart()
    tell("REMOVE c1")
    expect ask("REMOVE c1") == "ERR unknown_collar"
    tell("ADD c1 Bor")
  })
}

test "when two phones give out one name at once, only one succeeds" {
  with_server(() => {
    replies = simulate(only: [], () => tasks.map_index(2, i => ask("ADD c{i} Bor", "phone-{i}")))
    expect replies.sorted() == ["ERR name_in_use", "OK"]
  })
}

test "a horse that was removed by mistake can be restored" {
  with_server(() => {
    graze_near_camp(line_of_five)
    expect ask("REMOVE c5") == "OK" and ask("ADD c5 kheer") == "OK"
    for round in 0..22 {
      at = seconds_ago(1h + 6h * round)
      expect send_datagram(signed("FIX c5 {at} 47.0140 106")) == "OK c5 {at}"
    }

    expect ask("REPORT") == "5 of 5 horses heard, 0 to fetch."
  })
}

test "a moved collar doesn't give its new horse the old one's positions" {
  with_server(() => {
    graze_near_camp(line_of_five)
    at = seconds_ago(13h)
    replay = signed("FIX c5 {at} 47.0140 106")
    for _ in 0..2 {
      expect ask("REMOVE c5") == "OK" and ask("ADD c5 Alag") == "OK"
      expect send_datagram(replay) == "ERR too_old c5 {at}"
      expect ask("BANDS").ends_with("\nUnheard: Alag, no position yet.")

      crash_and_restart()
      expect send_datagram(replay) == "ERR too_old c5 {at}"
    }

    report_fix("c5", 0.0, age: -1m)
  })
}

test "a position that arrives while its collar is being moved doesn't go to the new horse" {
  with_server(() => {
    tell("ADD c1 Kheer")
    at = seconds_ago(1h)
    _ = simulate(only: [], () => tasks.map_index(2, i => {
      if i == 0 {
        send_datagram(signed("FIX c1 {at} 47 106"))
      } else {
        ask("REMOVE c1") + ask("ADD c1 Alag")
      }
    }))

    expect ask("BANDS") == "Unheard: Alag, no position yet."
  })
}

type Wearer = kheer | alag
type Handling = give(DrawnCollar, Wearer, in_capitals: Bool) | take_off(DrawnCollar) | restart
type Handlings = List<Handling> where it.size <= 8

// A plain model of a collar. `first_step` is the first step that began after it was last moved.
type CollarStory { wearer: Wearer? = none, last_wearer: Wearer? = none, first_step: Int = 0 }

test "however collars change horses, each takes just the positions since it last moved" (
  handlings: Handlings,
) {
  with_server(() => {
    var stories = [CollarStory {}, CollarStory {}], times = List<Int>()
    for step, handling in handlings {
      times.push(seconds_ago(1s))
      match handling {
        :give(collar, wearer, in_capitals) => {
          _ = ask("REMOVE {collar.name}")
          name = if in_capitals { wearer.name.upper_ascii() } else { wearer.name }
          is_taken = stories[1 - Int(collar)].wearer == wearer
          expect ask("ADD {collar.name} {name}") == if is_taken { "ERR name_in_use" } else { "OK" }
          edit story = stories[Int(collar)]
          story.wearer = if is_taken { none } else { wearer }
          if not is_taken {
            if story.last_wearer is some(last) and last != wearer { story.first_step = step + 1 }
            story.last_wearer = wearer
          }
        }
        :take_off(collar) => {
          _ = ask("REMOVE {collar.name}")
          stories[Int(collar)].wearer = none
        }
        :restart => { crash_and_restart() }
      }

      for collar in DrawnCollar.all {
        story = stories[Int(collar)]
        if story.wearer is none { continue }
        for index, at in times {
          verdict = if index < story.first_step { "ERR too_old" } else { "OK" }
          fix = "{collar.name} {at}"
          expect send_datagram(signed("FIX {fix} 47 106")) == "{verdict} {fix}"
        }
      }

      scenarios.move_clock(1h)
    }
  })
}
