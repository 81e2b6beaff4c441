// The arithmetic that the speed chart does for the player. It works from what they saw and from the
// counts that they wrote down, right or wrong, so it knows no more than they do.
import ./evidence
import ./level { Level }
import ./plate { Plate }
import ./puzzle
import ./round { Round }
import ./strobe { Count, Motion, Rate, Speed }

// At `rate`, a band that the player believes to have `count` motifs had this look and pace.
pub data Clue { band: Size, count: Count, rate: Rate, seen: Motion }

pub fn Clue.allows(self, speed: Speed) -> Bool { strobe.motion(@count, speed, @rate) == @seen }

spec fn comes_from(clue: Clue, round: Round) -> Bool {
  round.bursts.has(clue.rate)
    and clue.band < round.counts.size
    and round.counts[clue.band] == clue.count
    and clue.seen == round.puzzle.secret().sighting(clue.band, clue.rate).motion
}

pub fn gather(round: Round) -> List<Clue> {
  // No clue is made up, and each burst gives one for each band that has a count.
  claim every clue in result { comes_from(clue, round) }
  claim every clue: Clue {
    if comes_from(clue, round) { result.has(clue) }
  }

  var clues = List<Clue>()
  for rate in round.bursts {
    for band, named in round.counts {
      count = named else continue
      sighted = evidence.sighting(round, band, rate) else panic("this burst was paid for")
      clues.push(Clue { band, count, rate, seen: sighted.motion })
    }
  }

  clues
}

pub fn possible_speeds(level: Level, clues: [Clue]) -> List<Speed> {
  claim every speed: Speed {
    result.has(speed)
      == (level.slowest <= speed <= level.fastest and every clue in clues { clue.allows(speed) })
  }

  level.speeds().filter(speed => clues.all(clue => clue.allows(speed)))
}

// At this speed, the bands as they were counted would have looked as they did in each burst.
spec fn fits_bursts(round: Round, speed: Speed) -> Bool {
  every rate in round.bursts {
    every band, named in round.counts {
      if named is some(count) {
        strobe.motion(count, speed, rate) == round.puzzle.secret().sighting(band, rate).motion
      }
    }
  }
}

// The chart leaves just the speeds that fit every burst.
pub proof fn fitting_speeds_survive(round: Round, speed: Speed) {
  spec level = round.puzzle.level
  claim possible_speeds(level, gather(round)).has(speed)
    == (level.slowest <= speed <= level.fastest and fits_bursts(round, speed))

  prove every rate in round.bursts {
    every band, named in round.counts {
      if named is some(count) {
        gather(round)
          .has(Clue { band, count, rate, seen: round.puzzle.secret().sighting(band, rate).motion })
      }
    }
  }
}

// The chart never crosses out the true speed unless the player has miscounted.
pub proof fn true_speed_survives(round: Round) {
  require every band, named in round.counts { named is none or round.has_right_count(band) }
  claim possible_speeds(round.puzzle.level, gather(round)).has(round.puzzle.secret().speed)
}

// Nor does it leave any other speed, once the counts are right and every rate has been tried.
pub proof fn only_true_speed_survives(round: Round, speed: Speed) {
  require every band in 0..round.counts.size { round.has_right_count(band) }
  require every rate in round.puzzle.rates() { round.bursts.has(rate) }
  require possible_speeds(round.puzzle.level, gather(round)).has(speed)
  claim speed == round.puzzle.secret().speed

  fitting_speeds_survive(round, speed)
  puzzle.only_one_answer_fits(round.puzzle, Plate { ..round.puzzle.secret(), speed })
}

pub spec fn look_alike(one: Speed, other: Speed, counts: [Count?], rate: Rate) -> Bool {
  every named in counts {
    if named is some(count) {
      strobe.motion(count, one, rate) == strobe.motion(count, other, rate)
    }
  }
}

// Groups the speeds at which bands of these counts would have the same looks and paces at `rate`.
pub fn lookalikes(speeds: [Speed], counts: [Count?], rate: Rate) -> List<List<Speed>> {
  // No speed is left out or made up, and no group is empty.
  claim every speed in speeds {
    any group in result { group.has(speed) }
  }

  claim every group in result {
    not group.is_empty() and every speed in group { speeds.has(speed) }
  }

  // Two speeds are in the same group just when they'd look alike.
  claim every i, group in result {
    every j, other_group in result {
      every one in group {
        every other in other_group { (i == j) == look_alike(one, other, counts, rate) }
      }
    }
  }

  var groups = Map<List<Motion?>, List<Speed>>()
  for speed in speeds {
    invariant every motions, group in groups {
      every member in group { motions_of(counts, member, rate) == motions }
    }

    groups.get_or_insert(motions_of(counts, speed, rate), []).push(speed)
  }

  prove every one in speeds {
    every other in speeds {
      (motions_of(counts, one, rate) == motions_of(counts, other, rate))
        == look_alike(one, other, counts, rate)
    }
  }

  groups.values()
}

fn motions_of(counts: [Count?], speed: Speed, rate: Rate) -> List<Motion?> {
  counts.map(named => named.map(count => strobe.motion(count, speed, rate)))
}

// The forecast comes true. Unless a count is wrong, the burst leaves just the group of speeds that
// has the wheel's own.
pub proof fn forecast_comes_true(
  before: Round,
  after: Round,
  rate: Rate,
  group: List<Speed>,
  speed: Speed,
) {
  spec level = before.puzzle.level

  require every band, named in before.counts { named is none or before.has_right_count(band) }
  require after.puzzle == before.puzzle and after.counts == before.counts
  require after.bursts == before.bursts + [rate]
  require lookalikes(possible_speeds(level, gather(before)), before.counts, rate).has(group)
  require group.has(before.puzzle.secret().speed)

  claim possible_speeds(level, gather(after)).has(speed) == group.has(speed)

  // The chart is the speeds that fit the bursts, both before this one and after it.
  fitting_speeds_survive(before, speed)
  fitting_speeds_survive(after, speed)
  prove fits_bursts(after, speed)
    == (fits_bursts(before, speed)
      and look_alike(speed, before.puzzle.secret().speed, before.counts, rate))
}
