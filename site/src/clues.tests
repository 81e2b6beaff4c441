import ./samples { counted, fired, tea_round }

fn speeds_left(round: Round) -> List<Speed> { possible_speeds(round.puzzle.level, gather(round)) }

test "each counted band narrows the speeds" {
  var round = fired(tea_round(), [24])
  expect speeds_left(round).size == 40

  // Four motifs freeze at 24 flashes a second when the speed is a multiple of 6.
  round.name_count(1, 4)
  expect speeds_left(round) == [24, 30, 36, 42, 48, 54]

  // At 20 they need a multiple of 5.
  round.fire(20)
  expect speeds_left(round) == [30]
}

test "a wrong count is taken at its word" {
  var round = fired(tea_round(), [24])
  round.name_count(1, 5)
  expect speeds_left(round) == [24, 48]
}

test "with every rate tried, just the true speed is left" (level: Level, seed: Int) {
  dealt = puzzle.deal(level, seed)
  plate = dealt.secret()
  round = counted(fired(Round(dealt), level.rates()), plate.bands.map(band => band.count))
  expect speeds_left(round) == [plate.speed]
}

test "the forecast goes by each band that has a count, and by no other" {
  speeds: List<Speed> = [24, 30, 36, 48]
  expect lookalikes(speeds, [none, none, none], 16) == [[24, 30, 36, 48]]
  expect lookalikes(speeds, [none, 4, none], 16) == [[24, 36, 48], [30]]
  expect lookalikes(speeds, [none, 4, 6], 16) == [[24, 48], [30], [36]]
  expect lookalikes([], [3, 4, 7], 16).is_empty()
}

// Four motifs crawl backward at all of these, at paces 5, 1, 3 and 1.
test "the forecast tells crawls apart by their pace" {
  expect lookalikes([25, 26, 43, 61], [4], 35) == [[25], [26, 61], [43]]
}
