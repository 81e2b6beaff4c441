// All that's kept between visits, and the rules for changing it.
import json { Json }
import random
import ./damage { Damage }
import ./level { Level }
import ./plate { Plate }
import ./round { Round, stars_for }
import ./settling

// A solved plate, and how many bursts it took. One that was proved in an appraisal has a seal.
pub data Trophy { level: Level, plate: Plate, bursts: Size, has_seal: Bool = false }

pub fn Trophy.stars(self) -> Int {
  if @has_seal { 0 } else { stars_for(@bursts) }
}

pub data Progress {
  round: Round? = none,
  // Whether the chart crosses out the speeds that don't fit.
  is_helped: Bool = true,
  // The oldest comes first.
  trophies: List<Trophy> = [],
  // The notices that haven't been dismissed. They're kept here, so that the write which replaces a
  // damaged save can't succeed without them.
  damages: List<Damage> = [],
}

Trophy is Json
Progress is Json

// Makes a move that the player chose while looking at `seen`. Another tab may have played since.
pub fn Progress.make_move(edit self, seen: Round?, move: pure fn(edit Progress)) {
  // A round that they haven't seen is never charged for a burst, written on, judged or thrown away.
  claim if old @round != seen { identical(self, old self) }

  // No move takes a plate from the cabinet.
  claim (old @trophies).is_prefix_of(@trophies)

  // Nor does one take a notice away.
  claim @damages == old @damages

  if @round == seen { move(edit self) }
}

// Only the notice that the player saw goes, since another tab may have added one.
pub fn Progress.dismiss(edit self, seen: Damage) {
  claim every damage: Damage {
    @damages.has(damage) == (old @damages.has(damage) and damage != seen)
  }

  claim identical(self, Progress { ..old self, damages: @damages })

  @damages.retain(damage => damage != seen)
}

pub fn Progress.stop_wheel(edit self) {
  // A plate is kept just when this stop wins it, so it's never kept twice.
  claim @trophies.size
    == old @trophies.size + (if @has_won() and not old @has_won() { 1 } else { 0 })

  // The older plates stay as they were, and the new one is this round's, with all of its bursts.
  claim (old @trophies).is_prefix_of(@trophies)
  claim if @has_won() and not old @has_won() {
    old @round is some(played)
      and @trophies.last() is some(kept)
      and kept.level == played.puzzle.level
      and kept.plate == played.puzzle.secret()
      and kept.bursts == played.bursts.size
      and kept.has_seal == played.is_appraisal()
  }

  // A seal is given just when an appraisal's answer is right and its bursts settled the plate.
  claim @seal_count() == old @seal_count() + (if old @deserves_seal() { 1 } else { 0 })

  // The wheel stops if the answer is whole, and that answer is judged as it was given.
  claim match old @round {
    some(was) => @round is some(now) and now.is_stop_of(was)
    none => @round is none
  }

  claim identical(self, Progress { ..old self, round: @round, trophies: @trophies })

  if edit @round is some(playing) {
    if playing.is_stopped { return }
    playing.stop()
    if playing.is_won() { @trophies.push(trophy_for(playing)) }
  }
}

pub fn Progress.respin(edit self, seed: Int) {
  // The cabinet is never touched.
  claim identical(self, Progress { ..old self, round: @round })

  // The plate is respun if it can be, and otherwise the round stays as it was.
  claim if old @round is some(was) and was.can_respin() {
    @round is some(now) and now.is_respin_of(was)
  } else {
    identical(self, old self)
  }

  seen = @round else return
  var rng = random.new(seed)
  if rng.choice(seen.respins()) is some(respun) { @round = respun }
}

pub fn Progress.seal_count(self) -> Int { @trophies.count(trophy => trophy.has_seal) }

spec fn Progress.deserves_seal(self) -> Bool {
  played = @round else return false
  plate = played.puzzle.secret()
  played.puzzle.kind() == :appraisal
    and not played.is_stopped
    and played.speed == plate.speed
    and settling.is_settled(played.puzzle.level, plate, played.bursts)
    and every i, band in plate.bands { played.counts[i] == band.count }
}

spec fn Progress.has_won(self) -> Bool { @round is some(playing) and playing.is_won() }

fn trophy_for(won: Round) -> Trophy {
  Trophy {
    level: won.puzzle.level,
    plate: won.puzzle.secret(),
    bursts: won.bursts.size,
    has_seal: won.is_appraisal(),
  }
}
