// Whether some bursts prove a plate. This goes by its true counts, and not by the player's.
import ./level { Level }
import ./plate { Band, Plate }
import ./strobe { Rate, Speed }

// Another speed on the level, which would have given the same looks and paces in every burst.
pub spec fn is_rival(level: Level, plate: Plate, bursts: [Rate], other: Speed) -> Bool {
  level.slowest <= other <= level.fastest and other != plate.speed and every rate in bursts {
    every band in plate.bands {
      strobe.motion(band.count, other, rate) == strobe.motion(band.count, plate.speed, rate)
    }
  }
}

// No rival is left, and every band has shown.
pub spec fn is_settled(level: Level, plate: Plate, bursts: [Rate]) -> Bool {
  (every other: Speed { not is_rival(level, plate, bursts, other) }) and every band in plate.bands {
    any rate in bursts { strobe.look(band.count, plate.speed, rate) != :blurred }
  }
}

pub fn tells_apart(plate: Plate, other: Speed, rate: Rate) -> Bool {
  plate.bands.any(band => {
    strobe.motion(band.count, other, rate) != strobe.motion(band.count, plate.speed, rate)
  })
}

// The bands that would each tell the two speeds apart, even alone on the plate.
pub fn telling_bands(plate: Plate, other: Speed, rate: Rate) -> List<Band> {
  plate.bands.filter(band => tells_apart(Plate { ..plate, bands: [band] }, other, rate))
}

// The slowest comes first.
pub fn rivals(level: Level, plate: Plate, bursts: [Rate]) -> List<Speed> {
  claim every other: Speed { result.has(other) == is_rival(level, plate, bursts, other) }

  level.speeds().filter(other => {
    other != plate.speed and not bursts.any(rate => tells_apart(plate, other, rate))
  })
}

pub fn settles(level: Level, plate: Plate, bursts: [Rate]) -> Bool {
  claim result == is_settled(level, plate, bursts)

  shows_every_band(plate, bursts) and rivals(level, plate, bursts).is_empty()
}

fn shows_every_band(plate: Plate, bursts: [Rate]) -> Bool {
  plate.bands.all(
    band => bursts.any(rate => strobe.look(band.count, plate.speed, rate) != :blurred)
  )
}
