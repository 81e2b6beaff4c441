// Plates for the other tests to use.
import ./level { Level }
import ./plate { Band, Motif, Plate }
import ./puzzle { Puzzle }
import ./round { Round }
import ./strobe { Count, Speed }

// From the center out, its bands are tulips, fish, swallows, blossoms and fans.
pub fn plate_of(speed: Speed, counts: [Count]) -> Plate {
  Plate {
    speed,
    bands: List.filled_by(counts.size, i => Band { motif: Motif.all[i + 1], count: counts[i] }),
  }
}

pub fn round_of(level: Level, speed: Speed, counts: [Count]) -> Round {
  Round(Puzzle.of(level, plate_of(speed, counts)) else panic("the sample isn't fair"))
}
