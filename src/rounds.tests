// A claim says nothing about a herd that doesn't meet its conditions, so these show some that do.
import ./steppe { census_of, passing }

test "a horse has gone off at its second position over 2 km from the others" {
  grazing = passing([0.0, 0.0, 0.0])
  claim has_gone_off(census_of([passing([0.0, 2.1, 2.1]), grazing, grazing]), 0)
  claim not has_gone_off(census_of([passing([0.0, 0.0, 9.0]), grazing, grazing]), 0)
}

test "a horse has gone off though two collars have been silent for over two days" {
  silent = passing([0.0, 0.0], lag: 60)
  tracks = [passing([0.0, 6.0, 6.0]), passing([0.0, 0.0, 0.0]), silent, silent]
  claim has_gone_off(census_of(tracks), 0)
}

test "a line is a chain at one of its last two rounds, whichever has a wild position" {
  wild = each(1, 2)
  var middle = [0.9, 0.9, 0.9]
  middle[wild] = 30.0
  census = census_of([passing([0.0, 0.0, 0.0]), passing(middle), passing([1.8, 1.8, 1.8])])
  sound = census.possible[0][3 - wild]
  claim have_caught_up(census, 0, [1, 2]) and is_on_round(census, 0, sound)
  claim is_chain(census, 0, [0, 1, 2], [1, 2], sound.at)
  claim not is_chain(census, 0, [0, 1, 2], [1, 2], census.possible[0][wild].at)
}
