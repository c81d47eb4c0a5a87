import ./steppe { fix, now }

type HoursAgo = Int where 0 <= it <= 12

test "the order of arrival and repeats make no difference" (arrivals: List<HoursAgo>) {
  var track = Track()
  for hours in arrivals { track.add(fix(hours, F64(hours)), now) }

  oldest_first = Set.of(arrivals).keys().sorted().reversed()
  expect track.fixes == oldest_first.map(hours => fix(hours, F64(hours)))
}

test "a fix is refused if its time can't be right" {
  var track = Track()
  expect track.add(Fix { ..fix(0, 0.0), at: now + 301s }, now) fails :in_future
  expect track.add(fix(721, 0.0), now) fails :too_old
  track.add(Fix { ..fix(0, 0.0), at: now + 300s }, now)
  track.add(fix(720, 0.0), now)
  expect track.fixes.size == 2
}

test "a burst of fixes counts as one" {
  var track = Track()
  first = fix(2, 0.0)
  track.add(first, now)
  expect track.add(Fix { ..fix(2, 9.0), at: first.at + each(-29m, 0m, 29m) }, now) fails :too_soon
  track.add(Fix { ..first, at: first.at + each(-30m, 30m) }, now)
}

test "fixes are forgotten after 30 days" {
  var track = Track()
  for hours in [720, 719, 718] { track.add(fix(hours, 0.0), now) }
  track.add(fix(-2, 0.0), now + 2h)
  expect track.fixes == [fix(718, 0.0), fix(-2, 0.0)]
}

test "a fix that no horse could have reached isn't believed, wherever it comes" {
  wild = each(0..4)
  var track = Track()
  for i in 0..4 {
    track.add(fix(6 * i, if i == wild { 400.0 } else { 30.0 * F64(i) }), now)
  }

  expect track.possible() == track.fixes.filter(one => one != fix(6 * wild, 400.0))
}

test "of two fixes that disagree, neither can be ruled out" {
  var track = Track()
  for one in [fix(6, 0.0), fix(0, 400.0)] { track.add(one, now) }
  expect track.possible() == track.fixes
}
