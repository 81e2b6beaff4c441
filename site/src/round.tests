import ./samples { round_of }

test "a burst is counted once, and only at a rate that the lamp has" {
  var round = round_of(:tea, 30, [3, 4, 7])
  for rate in [24, 12, 24, 37, 11] { round.fire(rate) }
  expect round.bursts == [24, 12]
}

test "the wheel stops only for a whole answer, which is then final" {
  var round = round_of(:tea, 30, [3, 4, 7])
  round.name_speed(30)
  round.name_count(0, 3)
  round.name_count(1, 4)
  round.stop()
  expect not round.is_stopped

  round.name_count(2, 14)
  round.stop()
  round.name_count(2, 7)
  expect round.is_stopped and not round.is_won()
}

test "a right answer wins once the wheel has stopped" {
  var round = round_of(:tea, 30, [3, 4, 7])
  round.name_speed(30)
  for band, count in [3, 4, 7] { round.name_count(band, count) }
  expect not round.is_won()
  round.stop()
  expect round.is_won()
}

expect [1, 3, 4, 5, 6, 25].map(stars_for) == [3, 3, 2, 2, 1, 1]
