// What becomes of each fix, whatever else is happening and whatever fails.
import tasks
import server/scenarios { power_loss, start, write_bytes }
import ../main { with_server }
import ./clients { ask, crash_and_restart, seconds_ago, send_datagram, signed, tell }
import ./herd { add_herd, report_herd }

with scenarios

test "the gateway is told what became of each fix" {
  with_server(() => {
    tell("ADD c1 Bor")
    at = seconds_ago(1h)
    for _ in 0..2 {
      expect send_datagram(signed("FIX c1 {at} 47 106")) == "OK c1 {at}"
    }

    expect send_datagram(signed("FIX c1 {at} 48 106")) == "ERR too_soon c1 {at}"
    expect send_datagram(signed("FIX c2 {at} 47 106")) == "ERR unknown_collar c2 {at}"
    expect send_datagram(signed("FIX c1 5 47 106")) == "ERR too_old c1 5"
    expect send_datagram(signed("FIX c1 99999999999 47 106")) == "ERR in_future c1 99999999999"
    for message in ["FIX c1 {at} 0 0", "FIX c1 {at} 47", "FIX c1 {Int.max_value()} 47 106", ""] {
      expect send_datagram(signed(message)) == "ERR bad_request"
    }
  })
}

test "of two fixes for one time that arrive at once, only one is kept" {
  with_server(() => {
    tell("ADD c1 Bor")
    at = seconds_ago(1h)
    replies = simulate(only: [], () => {
      tasks.map_index(2, i => send_datagram(signed("FIX c1 {at} 47 10{i}"), "gateway-{i}"))
    })

    expect replies.sorted() == ["ERR too_soon c1 {at}", "OK c1 {at}"]
  })
}

test "whatever fails, a fix that was acknowledged is kept" {
  with_server(() => {
    tell("ADD c1 Bor")
    at = seconds_ago(1h)
    reply = simulate(() => send_datagram(signed("FIX c1 {at} 47 106")))
    crash_and_restart()

    is_kept = send_datagram(signed("FIX c1 {at} 48 106"), "later") == "ERR too_soon c1 {at}"
    expect is_kept or reply != "OK c1 {at}"
  })
}

test "a fix that's sent again isn't acknowledged before the first copy is on disk" {
  with_server(() => {
    tell("ADD c1 Bor")
    at = seconds_ago(1h)
    scenarios.set_disk_fault(:slow(3s))
    scenarios.udp_connect_to("gateway", 8090)
    for _ in 0..2 {
      expect write_bytes("gateway", signed("FIX c1 {at} 47 106"), 1s).bytes() == ""
    }

    expect write_bytes("gateway", "", 30s).bytes().starts_with("OK c1 {at}\n")
    power_loss()
    scenarios.set_disk_fault(:ok)
    start([])
    expect ask("BANDS") == "Alone: Bor, at 47.0000,106.0000, 1 h ago."
  })
}

test "a fix isn't acknowledged while the disk is full" {
  with_server(() => {
    tell("ADD c1 Bor")
    at = seconds_ago(1h)
    scenarios.set_disk_fault(:full)
    for _ in 0..2 {
      expect send_datagram(signed("FIX c1 {at} 47 106")) == "ERR try_again c1 {at}"
    }
  })
}

test "fixes that arrive while the family asks and changes the herd are all kept" {
  with_server(() => {
    add_herd()
    report_herd([0.0, 0.0, 0.0, 0.0, 0.0], age: 6h)
    at = seconds_ago(1h)
    _ = simulate(only: [], () => tasks.map_index(5, i => match i {
      0 => ask("REMOVE c1", "phone")
      1 => ask("REPORT", "tablet")
      else => send_datagram(signed("FIX c{i + 1} {at} 47.{i} 106"), "gateway-{i}")
    }))

    crash_and_restart(down_for: 24h)
    expect ask("BANDS") == """
      Unheard: Khar, last at 47.0000,106.0000, 30 h ago.
      Unheard: Saaral, last at 47.2000,106.0000, 25 h ago.
      Unheard: Zeerd, last at 47.3000,106.0000, 25 h ago.
      Unheard: Kheer, last at 47.4000,106.0000, 25 h ago.
      """
  })
}
