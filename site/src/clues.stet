// The arithmetic that the speed chart does for the player. It works from what they saw and from the
// counts that they wrote down, right or wrong, so it knows no more than they do.
import ./level { Level }
import ./round { Round }
import ./strobe { Count, Look, Rate, Speed }

// At `rate`, a band that the player believes to have `count` motifs looked like this.
pub data Clue { band: Size, count: Count, rate: Rate, seen: Look }

pub fn Clue.allows(self, speed: Speed) -> Bool { strobe.look(@count, speed, @rate) == @seen }

spec fn comes_from(clue: Clue, round: Round) -> Bool {
  round.bursts.has(clue.rate)
    and clue.band < round.counts.size
    and round.counts[clue.band] == clue.count
    and clue.seen == round.puzzle.plate.sighting(clue.band, clue.rate).look
}

pub fn gather(round: Round) -> List<Clue> {
  claim every clue in result { comes_from(clue, round) }

  var clues = List<Clue>()
  for rate in round.bursts {
    for band, named in round.counts {
      count = named else continue
      clues.push(Clue { band, count, rate, seen: round.puzzle.plate.sighting(band, rate).look })
    }
  }

  clues
}

pub fn possible_speeds(level: Level, clues: [Clue]) -> List<Speed> {
  claim every speed: Speed {
    result.has(speed)
      == (level.slowest <= speed <= level.fastest and every clue in clues { clue.allows(speed) })
  }

  level.speeds().filter(speed => clues.all(clue => clue.allows(speed)))
}

// The chart never crosses out the true speed unless the player has miscounted.
pub proof fn true_speed_survives(round: Round) {
  require every band, named in round.counts { named is none or round.has_right_count(band) }
  claim possible_speeds(round.puzzle.level, gather(round)).has(round.puzzle.plate.speed)
}

// Groups the speeds at which bands of these counts would all look the same in a burst at `rate`.
pub fn lookalikes(speeds: [Speed], counts: [Count], rate: Rate) -> List<List<Speed>> {
  var groups = Map<List<Look>, List<Speed>>()
  for speed in speeds {
    groups.get_or_insert(counts.map(count => strobe.look(count, speed, rate)), []).push(speed)
  }

  groups.values()
}
