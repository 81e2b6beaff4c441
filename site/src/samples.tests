// Plates, rounds and saves for the other tests to use.
import json
import ./level { Level }
import ./progress { Progress, Trophy }
import ./plate { Band, Motif, Plate }
import ./puzzle { Puzzle }
import ./round { Round }
import ./strobe { Count, Rate, Speed }

// From the center out, its bands are tulips, fish, swallows, blossoms and fans.
pub fn plate_of(speed: Speed, counts: [Count]) -> Plate {
  Plate {
    speed,
    bands: List.filled_by(counts.size, i => Band { motif: Motif.all[i + 1], count: counts[i] }),
  }
}

// With a lamp, it's an appraisal.
pub fn round_on(level: Level, plate: Plate, lamp: List<Rate>? = none) -> Round {
  Round(Puzzle.of(level, plate, lamp: lamp) else panic("the sample can't be dealt"))
}

pub fn round_of(level: Level, speed: Speed, counts: [Count]) -> Round {
  round_on(level, plate_of(speed, counts))
}

pub fn fired(take round: Round, bursts: [Rate]) -> Round {
  for rate in bursts { round.fire(rate) }
  round
}

// The counts start from the center, and may stop short of the rim.
pub fn counted(take round: Round, counts: [Count]) -> Round {
  for band, count in counts { round.name_count(band, count) }
  round
}

pub fn answered(take round: Round, speed: Speed, counts: [Count]) -> Round {
  round.name_speed(speed)
  counted(round, counts)
}

pub fn stopped(take round: Round) -> Round {
  round.stop()
  round
}

// Most tests play this plate, which has 3 tulips, 4 fish and 7 swallows, at 30 turns a second.
pub fn tea_plate() -> Plate { plate_of(30, [3, 4, 7]) }

pub fn tea_round() -> Round { round_on(:tea, tea_plate()) }

// The tea plate after this many bursts, from 20 up, with the right answer written down.
pub fn solved_round(bursts: Size) -> Round {
  answered(fired(tea_round(), List.filled_by(bursts, i => Rate(20 + i))), 30, [3, 4, 7])
}

pub const tea_appraisal_lamp: List<Rate> = [12, 14, 23, 25, 27, 28, 33, 34]

pub fn appraisal_after(bursts: [Rate]) -> Round {
  fired(round_on(:tea, tea_plate(), lamp: tea_appraisal_lamp), bursts)
}

// A rare appraisal, whose lamp suits its saucer at no other speed.
pub fn one_speed_appraisal() -> Round {
  round_on(:saucer, plate_of(19, [1, 4, 8]), lamp: [12, 16, 18, 23, 25, 29, 32, 35])
}

pub fn tea_trophy(speed: Speed) -> Trophy {
  Trophy { level: :tea, plate: plate_of(speed, [3, 4, 7]), bursts: 2 }
}

pub fn save_of(round: Round?, trophies: List<Trophy> = []) -> Text {
  json.encode(Progress { round, trophies })
}
