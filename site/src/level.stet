// The four levels of the game. The player is told a level's speeds and its lamp's rates.
import json { Json }
import ./strobe { Count, Rate, Speed }

pub table Level | title: Str     | slowest: Speed | fastest: Speed {
  saucer        | "Saucer"       | 15             | 34
  tea           | "Tea plate"    | 20             | 59
  dinner        | "Dinner plate" | 40             | 99
  charger       | "Charger"      | 40             | 119
}

Level is Json

pub const all_rates: List<Rate> = List.filled_by(25, step => Rate(12 + step))
const worn_lamp_rates: List<Rate> = [12, 15, 16, 18, 20, 24, 30, 36]

pub fn Level.next(self) -> Level? { Level.all.get(Int(self) + 1) }

// The lamp for an ordinary round. An appraisal has its own.
pub fn Level.rates(self) -> List<Rate> {
  if self == :charger { worn_lamp_rates } else { all_rates }
}

pub fn Level.speeds(self) -> List<Speed> {
  claim every speed: Speed { result.has(speed) == (@slowest <= speed <= @fastest) }

  var speeds = List<Speed>()
  for speed in @slowest..=@fastest { speeds.push(speed) }
  speeds
}

// The fewest and the most motifs that each band may have. Those near the center have less room.
pub fn Level.count_ranges(self) -> List<(Count, Count)> {
  match self {
    :saucer => [(1, 1), (3, 6), (5, 9)]
    :tea => [(2, 5), (4, 8), (6, 12)]
    :dinner => [(2, 4), (3, 7), (5, 10), (7, 14)]
    :charger => [(2, 4), (3, 7), (5, 9), (6, 12), (8, 16)]
  }
}
