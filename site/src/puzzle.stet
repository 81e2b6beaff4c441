// Dealing. Chance proposes plates, and only one that the lamp can identify becomes a Puzzle.
import json { Json }
import random
import ./appraisal
import ./level { Level, all_rates }
import ./plate { Band, Motif, Plate, Ware }
import ./settling
import ./strobe { Count, Rate, Speed }

pub table Kind | title: Str {
  ordinary     | "Ordinary"
  appraisal    | "Appraisal"
}

pub type Puzzle {
  pub readonly level: Level,
  plate: Plate,
  // Only an appraisal has a lamp of its own.
  lamp: List<Rate>? = none,
}
  claim is_fair(@level, @plate, @lamp else @level.rates())
  claim if @lamp is some(rates) { appraisal.is_fit_lamp(@level, @plate, rates) }
  // There are several bands, each with its own count, and its own motif for the page to call it by.
  claim @plate.bands.size >= 3
  // allow(slow-guard): there are only eight motifs, so it ends by the ninth band
  claim every outer, band in @plate.bands {
    every inner in 0..outer {
      @plate.bands[inner].count != band.count and @plate.bands[inner].motif != band.motif
    }
  }

pub Puzzle is Json

pub fn Puzzle.of(level: Level, take plate: Plate, take lamp: List<Rate>? = none) -> Puzzle? {
  claim (result is not none) == (has_varied_bands(plate) and suits_lamp(level, plate, lamp))
  claim if result is some(puzzle) {
    puzzle.level == level and puzzle.plate == plate and puzzle.lamp == lamp
  }

  if not has_varied_bands(plate) or not suits_lamp(level, plate, lamp) { return none }
  Puzzle { level, plate, lamp }
}

pub fn Puzzle.kind(self) -> Kind {
  if @lamp is none { :ordinary } else { :appraisal }
}

pub fn Puzzle.rates(self) -> List<Rate> { @lamp else @level.rates() }

// The player is told the plate's ware and its motifs from the start.
pub fn Puzzle.ware(self) -> Ware { @plate.ware }
pub fn Puzzle.motifs(self) -> List<Motif> { @plate.motifs() }
pub fn Puzzle.band_count(self) -> Size { @plate.bands.size }

// This has to be the only way to its speed and its counts, since app.stet limits who may call it.
pub fn Puzzle.secret(self) -> read Plate { @plate }

// The same plate and lamp at this speed, if they could have been dealt so. It goes through `secret`
// and `of`, so that app.stet's limits on those cover it too.
pub fn Puzzle.at_speed(self, speed: Speed) -> Puzzle? {
  // Only the rules for dealing can refuse a speed.
  claim (result is not none) == suits_lamp(@level, Plate { ..@plate, speed }, @lamp)

  Puzzle.of(@level, Plate { ..@secret(), speed }, lamp: @lamp)
}

fn has_varied_bands(plate: Plate) -> Bool {
  for outer, band in plate.bands {
    for inner in plate.bands[..outer] {
      if inner.count == band.count or inner.motif == band.motif { return false }
    }
  }

  plate.bands.size >= 3
}

fn suits_lamp(level: Level, plate: Plate, lamp: List<Rate>?) -> Bool {
  match lamp {
    none => is_fair(level, plate, level.rates())
    some(rates) => is_fair(level, plate, rates) and appraisal.is_fit_lamp(level, plate, rates)
  }
}

// Some rate tells the plate's speed from each other one, and some rate lets each band be counted.
fn is_fair(level: Level, plate: Plate, rates: [Rate]) -> Bool {
  level.slowest <= plate.speed <= level.fastest
    and level.speeds().all(other => other == plate.speed or can_tell_from(rates, plate, other))
    and plate.bands.all(band => can_count(rates, band.count, plate.speed))
}

fn can_tell_from(rates: [Rate], plate: Plate, other: Speed) -> Bool {
  rates.any(rate => plate.bands.any(band => {
    strobe.look(band.count, plate.speed, rate) != strobe.look(band.count, other, rate)
  }))
}

fn can_count(rates: [Rate], count: Count, speed: Speed) -> Bool {
  rates.any(rate => strobe.look(count, speed, rate) != :blurred)
}

// The lamp tells the plate's speed from each other one on its level.
pub proof fn some_rate_tells_apart(puzzle: Puzzle, other: Speed) {
  require puzzle.level.slowest <= other <= puzzle.level.fastest and other != puzzle.plate.speed
  claim any rate in puzzle.rates() { settling.tells_apart(puzzle.plate, other, rate) }

  prove can_tell_from(puzzle.rates(), puzzle.plate, other)
}

// Nobody can fit all the evidence and still be wrong. A plate that looks like the puzzle's at every
// rate of the lamp has its speed, and all of its counts.
pub proof fn only_one_answer_fits(puzzle: Puzzle, rival: Plate) {
  require puzzle.level.slowest <= rival.speed <= puzzle.level.fastest
  require rival.bands.size == puzzle.plate.bands.size
  require every rate in puzzle.rates() {
    every band in 0..rival.bands.size {
      rival.sighting(band, rate) == puzzle.plate.sighting(band, rate)
    }
  }

  claim rival.speed == puzzle.plate.speed
  claim every band in 0..rival.bands.size {
    rival.bands[band].count == puzzle.plate.bands[band].count
  }

  // The counts come first, since each band shows at some rate.
  prove every band in 0..rival.bands.size {
    rival.bands[band].count == puzzle.plate.bands[band].count
  } by {
    prove can_count(puzzle.rates(), puzzle.plate.bands[band].count, puzzle.plate.speed)
  }

  prove not can_tell_from(puzzle.rates(), puzzle.plate, rival.speed)
}

// Nearly every ordinary plate is fair, and about one try in three makes an appraisal.
pub fn deal(level: Level, seed: Int, kind: Kind = :ordinary) -> Puzzle {
  claim result.level == level and result.kind() == kind

  var rng = random.new(seed)
  loop {
    lamp = if kind == :appraisal {
      some(rng.sample(all_rates, appraisal.lamp_size).sorted())
    } else {
      none
    }

    if Puzzle.of(level, paint_plate(level, edit rng), lamp: lamp) is some(puzzle) { return puzzle }
  }
}

fn paint_plate(level: Level, edit rng: random.Rng) -> Plate {
  // The moon is kept for the saucer's lone mark.
  var motifs = Motif.all.filter(motif => motif != :moon)
  rng.shuffle(edit motifs)

  var bands = List<Band>()
  for i, (fewest, most) in level.count_ranges() {
    var count = rng.between(fewest, most)
    while bands.any(band => band.count == count) { count = rng.between(fewest, most) }
    bands.push(Band { motif: if count == 1 { :moon } else { motifs[i] }, count })
  }

  Plate {
    speed: rng.between(level.slowest, level.fastest),
    bands,
    ware: Ware.all[rng.below(Ware.all.size)],
  }
}
