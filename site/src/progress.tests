import ./samples { solved_round, stopped }

test "each other speed is about as likely as the rest in a respin" {
  ended = Progress { round: stopped(solved_round(2)) }
  var tally = Map<Int, Int>()
  for seed in 0..39 * 100 {
    var after = copy ended
    after.respin(seed)
    respun = after.round else panic("there's always a round")
    tally.get_or_insert(respun.puzzle.secret().speed, 0) += 1
  }

  expect tally.size == 39 and not tally.has(30)
  expect tally.all((speed, times) => 20 <= speed <= 59 and 65 <= times <= 135)
}
