// All that's kept between visits.
import json { Json }
import ./level { Level }
import ./plate { Plate }
import ./round { Round }

// A solved plate, and how many bursts it took.
pub data Trophy { level: Level, plate: Plate, bursts: Size }

pub data Progress {
  round: Round? = none,
  // Whether the chart crosses out the speeds that don't fit.
  is_helped: Bool = true,
  // The oldest comes first.
  trophies: List<Trophy> = [],
}

Trophy is Json
Progress is Json

pub fn Progress.stop_wheel(edit self) {
  // A plate is kept just when this stop wins it, so it's never kept twice.
  claim @trophies.size
    == old @trophies.size + (if @has_won() and not old @has_won() { 1 } else { 0 })

  if edit @round is some(playing) {
    if playing.is_stopped { return }
    playing.stop()
    if playing.is_won() { @trophies.push(trophy_for(playing)) }
  }
}

spec fn Progress.has_won(self) -> Bool { @round is some(playing) and playing.is_won() }

fn trophy_for(won: Round) -> Trophy {
  Trophy { level: won.puzzle.level, plate: won.puzzle.plate, bursts: won.bursts.size }
}
