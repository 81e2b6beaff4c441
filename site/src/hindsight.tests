import random
import ./level { Level }
import ./model
import ./puzzle { Puzzle }
import ./samples { appraisal_after, fired, plate_of, round_on, tea_plate }

fn way_after(bursts: [Rate]) -> BetterWay? { better_way(appraisal_after(bursts), tea_plate()) }

test "a better way keeps the bursts of a player who stopped early, and adds the fewest" {
  expect way_after([12]) == BetterWay { kept: [12], added: [23] }
  expect way_after([14]) == BetterWay { kept: [14], added: [12, 23] }
}

// Nothing settles this plate after 12 and 19. After 12 alone, nine pairs do.
test "a better way goes back to the first burst if the second was a dead end" {
  plate = plate_of(47, [3, 4, 7])
  round = fired(round_on(:tea, plate, lamp: [12, 13, 19, 20, 21, 22, 25, 34]), [12, 19, 34])
  expect better_way(round, plate) == BetterWay { kept: [12], added: [13, 21] }
}

test "there's always a better way, and it's the model's" (level: Level, seed: Int, bursts: u8) {
  var rng = random.new(seed)
  dealt = puzzle.deal(level, seed, kind: :appraisal)
  round = fired(Round(dealt), rng.sample(dealt.rates(), bursts % 4))
  plate = round.puzzle.secret()
  way = better_way(round, plate) else panic("there's no better way")
  expect model.better_way(level, plate, round.puzzle.rates(), round.bursts) == (way.kept, way.added)
  expect way.kept.first() == round.bursts.first()
}
