import ./samples { answered, appraisal_after, round_of }

test "a burst is counted once, and only at a rate that the lamp has" {
  var round = round_of(:tea, 30, [3, 4, 7])
  for rate in [24, 12, 24, 37, 11] { round.fire(rate) }
  expect round.bursts == [24, 12]
}

test "the wheel stops only for a whole answer, which is then final" {
  var round = round_of(:tea, 30, [3, 4, 7])
  round.name_speed(30)
  round.name_count(0, 3)
  round.name_count(1, 4)
  round.stop()
  expect not round.is_stopped

  round.name_count(2, 14)
  round.stop()
  round.name_count(2, 7)
  expect round.is_stopped and not round.is_won()
}

test "a right answer wins once the wheel has stopped" {
  var round = round_of(:tea, 30, [3, 4, 7])
  round.name_speed(30)
  for band, count in [3, 4, 7] { round.name_count(band, count) }
  expect not round.is_won()
  round.stop()
  expect round.is_won()
}

test "an appraisal allows three bursts, at the rates of its own lamp" {
  expect appraisal_after([12, 13, 23, 12]).bursts == [12, 23]
  expect appraisal_after([12, 23]).rates_left() == [14, 25, 27, 28, 33, 34]
  expect appraisal_after([12, 14, 28, 23]).bursts == [12, 14, 28]
}

test "a lucky guess never wins an appraisal" {
  var round = answered(appraisal_after([]), 30, [3, 4, 7])
  round.stop()
  expect round.is_right() and not round.is_won()
}

expect [1, 3, 4, 5, 6, 25].map(stars_for) == [3, 3, 2, 2, 1, 1]
