// One plate's game: the bursts that were fired, the player's answer, and the verdict.
import json { Json }
import ./puzzle { Puzzle }
import ./settling
import ./strobe { Count, Rate, Speed }

pub const three_star_bursts = 3
pub const two_star_bursts = 5
pub const appraisal_bursts = 3

pub type Round {
  pub readonly puzzle: Puzzle,
  // The rate of each burst, oldest first.
  pub readonly bursts: List<Rate> = [],
  // The player's answer so far.
  pub readonly counts: List<Count?>,
  pub readonly speed: Speed? = none,
  pub readonly is_stopped: Bool = false,
}
  claim @counts.size == @puzzle.band_count()
  claim every rate in @bursts { @puzzle.rates().has(rate) }
  // An appraisal never has a fourth burst.
  claim if @puzzle.kind() == :appraisal { @bursts.size <= 3 }
  // No move swaps the plate or takes a burst back, and none changes a round that's over.
  claim every method {
    @puzzle == old @puzzle and (old @bursts).is_prefix_of(@bursts)
  }
  claim every method {
    if old @is_stopped { identical(self, old self) }
  }

pub Round is Json

pub fn Round.new(take puzzle: Puzzle) -> Round {
  claim result.puzzle == puzzle and result.bursts.is_empty() and not result.is_stopped
  claim result.speed is none and every count in result.counts { count is none }

  counts: List<Count?> = List.filled(puzzle.band_count(), none)
  Round { puzzle, counts }
}

pub fn Round.is_appraisal(self) -> Bool { @puzzle.kind() == :appraisal }

// The rates at which a new burst can be fired.
pub fn Round.rates_left(self) -> List<Rate> {
  spec has_burst_left = not @is_stopped and (@puzzle.kind() == :ordinary or @bursts.size < 3)
  claim every rate: Rate {
    result.has(rate) == (has_burst_left and @puzzle.rates().has(rate) and not @bursts.has(rate))
  }

  if @is_stopped or (@is_appraisal() and @bursts.size >= appraisal_bursts) { return [] }
  @puzzle.rates().filter(rate => not @bursts.has(rate))
}

// Only a new rate costs a burst, so watching one again is free.
pub fn Round.fire(edit self, rate: Rate) {
  claim @bursts == if old @rates_left().has(rate) { old @bursts + [rate] } else { old @bursts }
  claim identical(self, Round { ..old self, bursts: @bursts })

  if @rates_left().has(rate) { @bursts.push(rate) }
}

// No first burst dooms an appraisal.
pub proof fn two_more_can_settle(round: Round, first: Rate) {
  require round.puzzle.kind() == :appraisal and round.bursts == [first] and not round.is_stopped

  claim any second in round.rates_left() {
    any third in round.rates_left() {
      second != third
        and settling.is_settled(round.puzzle.level, round.puzzle.secret(), [first, second, third])
    }
  }
}

pub fn Round.name_count(edit self, band: Size, count: Count?) {
  require band < @counts.size
  claim if old @is_stopped { identical(self, old self) } else { @counts[band] == count }
  claim every other, named in old @counts { other == band or @counts[other] == named }
  claim identical(self, Round { ..old self, counts: @counts })

  if not @is_stopped { @counts[band] = count }
}

pub fn Round.name_speed(edit self, speed: Speed) {
  claim if old @is_stopped { identical(self, old self) } else { @speed == speed }
  claim identical(self, Round { ..old self, speed: @speed })

  if not @is_stopped { @speed = speed }
}

pub fn Round.is_answered(self) -> Bool {
  claim result == not (@speed is none or @counts.has(none))

  @speed is not none and @counts.all(count => count is not none)
}

pub spec fn Round.is_stop_of(self, was: Round) -> Bool {
  identical(self, Round { ..was, is_stopped: was.is_stopped or was.is_answered() })
}

pub fn Round.stop(edit self) {
  claim @is_stop_of(old self)

  if @is_answered() { @is_stopped = true }
}

fn Round.has_right_speed(self) -> Bool { @speed == @puzzle.secret().speed }

pub fn Round.has_right_count(self, band: Size) -> Bool {
  require band < @counts.size

  @counts[band] == @puzzle.secret().bands[band].count
}

pub fn Round.is_right(self) -> Bool {
  spec bands = @puzzle.secret().bands
  spec counts_match = every band in 0..bands.size { @counts[band] == bands[band].count }
  claim result == (@is_stopped and @speed == @puzzle.secret().speed and counts_match)

  for band in 0..@counts.size {
    if not @has_right_count(band) { return false }
  }

  @is_stopped and @has_right_speed()
}

// A right answer only wins an appraisal if the bursts settled the plate.
pub fn Round.is_won(self) -> Bool {
  spec is_settled = settling.is_settled(@puzzle.level, @puzzle.secret(), @bursts)
  claim result == (@is_right() and (@puzzle.kind() == :ordinary or is_settled))

  if not @is_right() { return false }
  not @is_appraisal() or settling.settles(@puzzle.level, @puzzle.secret(), @bursts)
}

// The pattern and the lamp are those just seen, the speed isn't, and only the counts are filled in.
pub spec fn Round.is_respin_of(self, was: Round) -> Bool {
  plate = @puzzle.secret()
  seen = was.puzzle.secret()
  was.is_stopped
    and plate.bands == seen.bands
    and plate.ware == seen.ware
    and plate.speed != seen.speed
    and @puzzle.level == was.puzzle.level
    and @puzzle.kind() == was.puzzle.kind()
    and @puzzle.rates() == was.puzzle.rates()
    and @bursts.is_empty()
    and @speed is none
    and not @is_stopped
    and every i, band in seen.bands { @counts[i] == band.count }
}

// The same plate's next round, at a new speed. That gives the plate away, so it waits for the stop.
pub fn Round.respun_at(self, speed: Speed) -> Round? {
  claim (result is not none)
    == (@is_stopped and speed != @puzzle.secret().speed and @puzzle.at_speed(speed) is not none)
  claim if result is some(respun) {
    respun.is_respin_of(self) and respun.puzzle.secret().speed == speed
  }

  plate = @puzzle.secret()
  if not @is_stopped or speed == plate.speed { return none }
  Round { puzzle: try @puzzle.at_speed(speed), counts: plate.bands.map(band => some(band.count)) }
}

// The rounds that a respin draws from.
pub fn Round.respins(self) -> List<Round> {
  claim every respun in result { respun.is_respin_of(self) }
  claim every speed: Speed {
    result.any(respun => respun.puzzle.secret().speed == speed) == (@respun_at(speed) is not none)
  }

  @puzzle.level.speeds().filter_map(speed => @respun_at(speed))
}

// Judging an appraisal's lamp at every speed would hold up the debrief, so this stops at the first.
pub fn Round.can_respin(self) -> Bool {
  claim result == not @respins().is_empty()

  @puzzle.level.speeds().any(speed => @respun_at(speed) is not none)
}

// What a right answer earns in an ordinary round, after this many bursts.
pub fn stars_for(bursts: Int) -> Int {
  if bursts <= three_star_bursts { 3 } else if bursts <= two_star_bursts { 2 } else { 1 }
}
