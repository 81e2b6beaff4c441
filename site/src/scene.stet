// What one picture of the wheel has in it, before any of it is painted. Angles are in turns,
// clockwise from the top, which is the way that the wheel goes.
import ./plate { Band, Motif, Plate, Ware }
import ./strobe { Count, Flash, Look, Rate, Speed }

// One band as it's seen.
pub data Ring {
  motif: Motif,
  places: List<F64> = [],
  // How solid its motifs are, and how much of its paint has run into a plain ring, from 0 to 1.
  strength: F64 = 1.0,
  smear: F64 = 0.0,
  // This is 1 for a band that crawls forward, and -1 for one that crawls backward.
  drift: F64 = 0.0,
  // Where the motifs would be, going by the player's count.
  pins: List<F64> = [],
}

// `swirl` moves the streaks in a smear. It has nothing to do with the wheel's speed.
pub data Scene { ware: Ware, rings: List<Ring>, is_lamp_on: Bool = false, swirl: F64 = 0.0 }

fn spaced_evenly(count: Count, first: F64) -> List<F64> {
  List.filled_by(count, i => first + F64(i) / F64(count))
}

pub fn at_rest(plate: Plate) -> Scene {
  // This is what the player checks their answer against, so it has every motif, solid and in place.
  claim result.rings.size == plate.bands.size
  claim every i, band in plate.bands {
    ring = result.rings[i]
    ring.motif == band.motif
      and ring.is_drawn_as(:frozen)
      and ring.places.size == band.count
      and every motif, place in ring.places { is_place_of(place, motif, 0, band.count, 1) }
  }

  rings =
    plate.bands.map(band => Ring { motif: band.motif, places: spaced_evenly(band.count, 0.0) })
  Scene { ware: plate.ware, rings }
}

// In steady light, the picture gives away neither the speed nor any count.
pub fn spinning(plate: Plate, swirl: F64) -> Scene {
  Scene {
    ware: plate.ware,
    rings: plate.bands.map(band => Ring { motif: band.motif, smear: 1.0 }),
    swirl,
  }
}

// The wheel as it runs down, from a blur when `progress` is 0 to a standstill when it's 1. This
// comes after the answer is in, so it's for show and isn't evidence.
pub fn slowing(plate: Plate, progress: F64) -> Scene {
  left = 1.0 - progress
  smear = (2.0 * left - 0.8).clamp(0.0, 1.0)
  rings = plate.bands.map(band => {
    places = spaced_evenly(band.count, -1.5 * left * left * left)
    Ring { motif: band.motif, places, strength: 1.0 - smear, smear }
  })

  Scene { ware: plate.ware, rings, swirl: -30.0 * left }
}

// A band's first motif is `phase` past the top, and the rest are a repeat apart. Places are floats,
// so they're allowed a billionth of a turn for rounding.
spec fn is_place_of(place: F64, motif: Int, phase: Int, count: Count, rate: Rate) -> Bool {
  repeats = F64(motif) + F64(phase) / F64(rate)
  (place - repeats / F64(count)).abs() <= 1e-9
}

// There's a place for each motif at each of these phases, and no other.
spec fn are_places_of(places: [F64], phases: [Int], count: Count, rate: Rate) -> Bool {
  places.size == phases.size * count and every ghost, phase in phases {
    every motif in 0..count {
      places.get(ghost * count + motif) is some(place)
        and is_place_of(place, motif, phase, count, rate)
    }
  }
}

spec fn Ring.is_drawn_as(self, look: Look) -> Bool {
  match look {
    :frozen => @strength == 1.0 and @smear == 0.0 and @drift == 0.0
    :doubled => @strength == 0.5 and @smear == 0.0 and @drift == 0.0
    :tripled => @strength == 1.0 / 3.0 and @smear == 0.0 and @drift == 0.0
    :forward => @strength == 1.0 and @smear == 0.0 and @drift == 1.0
    :backward => @strength == 1.0 and @smear == 0.0 and @drift == -1.0
    :blurred => @smear == 1.0 and @drift == 0.0
  }
}

pub fn flashed(plate: Plate, rate: Rate, flash: Flash) -> Scene {
  claim result.rings.size == plate.bands.size
  claim every i, band in plate.bands {
    ring = result.rings[i]
    ring.motif == band.motif
      and are_places_of(
        ring.places,
        strobe.phases(band.count, plate.speed, rate, flash),
        band.count,
        rate,
      )
      and ring.is_drawn_as(plate.sighting(i, rate).motion.look)
  }

  // Someone who can't see the picture is told of as many motifs as it has.
  claim every i, ring in result.rings { ring.places.size == plate.sighting(i, rate).motifs }

  rings = plate.bands.map(band => flashed_ring(band, plate.speed, rate, flash))
  Scene { ware: plate.ware, rings, is_lamp_on: true, swirl: F64(flash) }
}

// The eye blends a doubled band's two flashes, or a tripled band's three, into one paler picture.
// They're blended here too, which also spares the screen from flickering.
fn flashed_ring(band: Band, speed: Speed, rate: Rate, flash: Flash) -> Ring {
  claim result.motif == band.motif
  claim are_places_of(
    result.places,
    strobe.phases(band.count, speed, rate, flash),
    band.count,
    rate,
  )
  claim result.is_drawn_as(strobe.look(band.count, speed, rate))

  look = strobe.look(band.count, speed, rate)
  if look == :blurred { return Ring { motif: band.motif, smear: 1.0 } }

  places = blended_places(strobe.phases(band.count, speed, rate, flash), band.count, rate)
  Ring { motif: band.motif, places, strength: 1.0 / F64(look.copies), drift: drift(look) }
}

fn blended_places(phases: [Int], count: Count, rate: Rate) -> List<F64> {
  claim are_places_of(result, phases, count, rate)

  var places = List<F64>()
  for phase in phases { places += places_at(phase, count, rate) }
  places
}

fn places_at(phase: Int, count: Count, rate: Rate) -> List<F64> {
  require 0 <= phase < rate
  claim result.size == count
  claim every motif, place in result { is_place_of(place, motif, phase, count, rate) }

  spaced_evenly(count, F64(phase) / F64(rate * count))
}

// At every flash, a frozen band has its motifs just where they are when the plate is at rest.
pub proof fn frozen_band_stands_still(plate: Plate, band: Size, rate: Rate, flash: Flash) {
  require band < plate.bands.size and plate.sighting(band, rate).motion.look == :frozen

  spec count = plate.bands[band].count
  spec places = flashed(plate, rate, flash).rings[band].places
  claim places.size == count
  claim every motif, place in places { is_place_of(place, motif, 0, count, rate) }

  prove strobe.phase(count, plate.speed, rate, flash) == 0
}

// A burst's pictures have nothing in them that `Plate.shows_like` leaves out.
pub proof fn alike_plates_are_drawn_alike(one: Plate, other: Plate, rate: Rate, flash: Flash) {
  require one.ware == other.ware and one.motifs() == other.motifs()
  require one.shows_like(other, rate)
  claim identical(flashed(one, rate, flash), flashed(other, rate, flash))

  prove every i, band in one.bands {
    identical(
      flashed_ring(band, one.speed, rate, flash),
      flashed_ring(other.bands[i], other.speed, rate, flash),
    )
  } by {
    if one.sighting(i, rate).motion.look != :blurred {
      prove band == other.bands[i]
      strobe.phases_follow_look(band.count, one.speed, other.speed, rate, flash)
    }
  }
}

table drift(look: Look) -> F64 {
  :forward  => 1.0
  :backward => -1.0
  else      => 0.0
}

// Spaces each count's pins round its band, starting from a motif. A blur has none to start from.
pub fn Scene.with_pins(take self, counts: [Count?]) -> Scene {
  // The pins are all that changes, and there are as many as the player counted.
  claim identical(result, Scene { ..old self, rings: result.rings })
  claim result.rings.size == old @rings.size
  claim every band, ring in old @rings {
    identical(result.rings[band], Ring { ..ring, pins: result.rings[band].pins })
  }

  claim every band, ring in result.rings {
    if counts.get(band) is some(some(count)) and not ring.places.is_empty() {
      ring.pins.size == count
    }
  }

  for band, named in counts {
    count = named else continue
    first = @rings[band].places.min() else continue
    @rings[band].pins = spaced_evenly(count, first)
  }

  self
}
