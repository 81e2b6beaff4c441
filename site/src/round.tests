import ./level { Level }
import ./model
import ./plate { Plate }
import ./puzzle { Kind }
import ./samples {
  answered, appraisal_after, fired, one_speed_appraisal, round_of, stopped, tea_round,
}

test "a burst is counted once, and only at a rate that the lamp has" {
  expect fired(tea_round(), [24, 12, 24, 37, 11]).bursts == [24, 12]
}

test "the wheel stops only for a whole answer, which is then final" {
  var round = tea_round()
  round.name_speed(30)
  round.name_count(0, 3)
  round.name_count(1, 4)
  round.stop()
  expect not round.is_stopped

  round.name_count(2, 14)
  round.stop()
  round.name_count(2, 7)
  expect round.is_stopped and not round.is_won()
}

test "a right answer wins once the wheel has stopped" {
  var round = answered(tea_round(), 30, [3, 4, 7])
  expect not round.is_won()
  round.stop()
  expect round.is_won()
}

test "an appraisal allows three bursts, at the rates of its own lamp" {
  expect appraisal_after([12, 13, 23, 12]).bursts == [12, 23]
  expect appraisal_after([12, 23]).rates_left() == [14, 25, 27, 28, 33, 34]
  expect appraisal_after([12, 14, 28, 23]).bursts == [12, 14, 28]
}

test "a lucky guess never wins an appraisal" {
  round = stopped(answered(appraisal_after([]), 30, [3, 4, 7]))
  expect round.is_right() and not round.is_won()
}

expect [1, 3, 4, 5, 6, 25].map(stars_for) == [3, 3, 2, 2, 1, 1]

fn lost(round: Round) -> Round {
  stopped(answered(round, round.puzzle.level.slowest, List.filled(round.counts.size, Count(2))))
}

fn respin_speeds(round: Round) -> List<Speed> {
  round.respins().map(respun => respun.puzzle.secret().speed)
}

test "a plate has no respins until the wheel stops, and then one at each other speed" {
  round = answered(tea_round(), 30, [3, 4, 7])
  expect round.respins().is_empty()
  expect respin_speeds(stopped(round)) == Level.tea.speeds().filter(speed => speed != 30)
}

test "a charger isn't respun at a speed that the worn lamp can't tell from another" {
  speeds = respin_speeds(lost(round_of(:charger, 41, [2, 3, 5, 6, 8])))
  expect speeds.has(47) and not speeds.has(48) and not speeds.has(96)
}

test "an appraisal is only respun at the speeds that its lamp suits, which may be none" {
  expect respin_speeds(lost(appraisal_after([12]))) == [25, 27, 29, 31, 37, 39, 40, 41, 47, 59]
  expect respin_speeds(lost(one_speed_appraisal())) == []
}

test "a respin changes only the speed, and has the speeds that the model has" {
  set_time_limit(2m)

  dealt = puzzle.deal(each(Level.all), each(0..3), kind: each(Kind.all))
  plate = dealt.secret()
  round = lost(fired(Round(dealt), [dealt.rates()[0]]))
  expect respin_speeds(round)
    == model.respin_speeds(dealt.level, plate, dealt.rates(), round.is_appraisal())

  for respun in round.respins() {
    expect Plate { ..respun.puzzle.secret(), speed: plate.speed } == plate
    expect respun.puzzle.level == dealt.level and respun.puzzle.kind() == dealt.kind()
    expect respun.puzzle.rates() == dealt.rates()
    expect respun.counts == plate.bands.map(band => some(band.count))
    expect respun.bursts.is_empty() and respun.speed is none and not respun.is_stopped
  }
}
