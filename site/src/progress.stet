// All that's kept between visits.
import json { Json, RawJson }
import random
import ./level { Level }
import ./plate { Plate }
import ./round { Round, stars_for }
import ./settling

// A solved plate, and how many bursts it took. One that was proved in an appraisal has a seal.
pub data Trophy { level: Level, plate: Plate, bursts: Size, has_seal: Bool = false }

pub fn Trophy.stars(self) -> Int {
  if @has_seal { 0 } else { stars_for(@bursts) }
}

pub data Progress {
  round: Round? = none,
  // Whether the chart crosses out the speeds that don't fit.
  is_helped: Bool = true,
  // The oldest comes first.
  trophies: List<Trophy> = [],
}

Trophy is Json
Progress is Json

pub fn open(text: Str) -> Progress { json.try_decode<Progress>(text) else salvage(text) }

// The parts of a save that can be read by themselves, so that one bad value doesn't cost the rest.
fn salvage(text: Str) -> Progress {
  var kept = Progress {}
  parts = json.try_decode<Map<Text, RawJson>>(text) else return kept
  kept.round = read_part<Round>(parts, "round")
  if read_part<Bool>(parts, "is_helped") is some(is_helped) { kept.is_helped = is_helped }
  if read_part<List<RawJson>>(parts, "trophies") is some(trophies) {
    kept.trophies = trophies.filter_map(trophy => json.try_decode<Trophy>(trophy.text()))
  }

  kept
}

fn read_part<T: Json + Owned>(parts: Map<Text, RawJson>, name: Str) -> T? {
  json.try_decode<T>((try parts.get(name)).text())
}

// Makes a move that the player chose while looking at `seen`. Another tab may have played since.
pub fn Progress.make_move(edit self, seen: Round?, move: pure fn(edit Progress)) {
  // A round that they haven't seen is never charged for a burst, written on, judged or thrown away.
  claim if old @round != seen { identical(self, old self) }

  // No move takes a plate from the cabinet.
  claim (old @trophies).is_prefix_of(@trophies)

  if @round == seen { move(edit self) }
}

pub fn Progress.stop_wheel(edit self) {
  // A plate is kept just when this stop wins it, so it's never kept twice.
  claim @trophies.size
    == old @trophies.size + (if @has_won() and not old @has_won() { 1 } else { 0 })

  // The older plates stay as they were, and the new one is this round's, with all of its bursts.
  claim (old @trophies).is_prefix_of(@trophies)
  claim if @has_won() and not old @has_won() {
    old @round is some(played)
      and @trophies.last() is some(kept)
      and kept.level == played.puzzle.level
      and kept.plate == played.puzzle.secret()
      and kept.bursts == played.bursts.size
      and kept.has_seal == played.is_appraisal()
  }

  // A seal is given just when an appraisal's answer is right and its bursts settled the plate.
  claim @seal_count() == old @seal_count() + (if old @deserves_seal() { 1 } else { 0 })

  // The wheel stops if the answer is whole, and that answer is judged as it was given.
  claim match old @round {
    some(was) => @round is some(now) and now.is_stop_of(was)
    none => @round is none
  }

  claim identical(self, Progress { ..old self, round: @round, trophies: @trophies })

  if edit @round is some(playing) {
    if playing.is_stopped { return }
    playing.stop()
    if playing.is_won() { @trophies.push(trophy_for(playing)) }
  }
}

pub fn Progress.respin(edit self, seed: Int) {
  // The cabinet is never touched.
  claim identical(self, Progress { ..old self, round: @round })

  // The plate is respun if it can be, and otherwise the round stays as it was.
  claim if old @round is some(was) and was.can_respin() {
    @round is some(now) and now.is_respin_of(was)
  } else {
    identical(self, old self)
  }

  seen = @round else return
  var rng = random.new(seed)
  if rng.choice(seen.respins()) is some(respun) { @round = respun }
}

pub fn Progress.seal_count(self) -> Int { @trophies.count(trophy => trophy.has_seal) }

spec fn Progress.deserves_seal(self) -> Bool {
  played = @round else return false
  plate = played.puzzle.secret()
  played.puzzle.kind() == :appraisal
    and not played.is_stopped
    and played.speed == plate.speed
    and settling.is_settled(played.puzzle.level, plate, played.bursts)
    and every i, band in plate.bands { played.counts[i] == band.count }
}

spec fn Progress.has_won(self) -> Bool { @round is some(playing) and playing.is_won() }

fn trophy_for(won: Round) -> Trophy {
  Trophy {
    level: won.puzzle.level,
    plate: won.puzzle.secret(),
    bursts: won.bursts.size,
    has_seal: won.is_appraisal(),
  }
}
