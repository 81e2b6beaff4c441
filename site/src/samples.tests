// Plates for the other tests to use.
import ./plate { Band, Motif, Plate }
import ./strobe { Count, Speed }

// From the center out, its bands are tulips, fish, swallows, blossoms and fans.
pub fn plate_of(speed: Speed, counts: [Count]) -> Plate {
  Plate {
    speed,
    bands: List.filled_by(counts.size, i => Band { motif: Motif.all[i + 1], count: counts[i] }),
  }
}
