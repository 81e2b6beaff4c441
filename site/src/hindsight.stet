// What the debrief works out once the wheel has stopped, and the plate is no longer a secret.
import ./plate { Plate }
import ./puzzle
import ./round { Round, appraisal_bursts }
import ./settling
import ./strobe { Count, Rate, Speed }

// A speed to play beside the true one, and a rate that tells them apart.
pub data Comparison { speed: Speed, rate: Rate }

pub fn comparison(round: Round, plate: Plate) -> Comparison? {
  speed = try speed_to_compare(round, plate)
  Comparison { speed, rate: try telling_rate(round, plate, speed) }
}

// No wrong speed on the level goes unexplained.
pub proof fn wrong_speed_is_compared(round: Round, named: Speed) {
  spec plate = round.puzzle.secret()

  require round.speed == named and named != plate.speed
  require round.puzzle.level.slowest <= named <= round.puzzle.level.fastest

  claim comparison(round, plate) is some(compared)
    and compared.speed == named
    and round.puzzle.rates().has(compared.rate)
    and any band in plate.bands {
      strobe.motion(band.count, named, compared.rate)
        != strobe.motion(band.count, plate.speed, compared.rate)
    }

  puzzle.some_rate_tells_apart(round.puzzle, named)
}

fn speed_to_compare(round: Round, plate: Plate) -> Speed? {
  if round.speed is some(named) and named != plate.speed { return named }
  settling.rivals(round.puzzle.level, plate, round.bursts).min()
}

fn telling_rate(round: Round, plate: Plate, other: Speed) -> Rate? {
  claim match result {
    some(rate) => round.puzzle.rates().has(rate) and settling.tells_apart(plate, other, rate)
    none => every rate in round.puzzle.rates() { not settling.tells_apart(plate, other, rate) }
  }

  if round.bursts.first_where(rate => settling.tells_apart(plate, other, rate)) is some(fired) {
    return fired
  }

  round.puzzle.rates().filter(rate => settling.tells_apart(plate, other, rate)).min()
}

// The first burst that doubled or tripled a band to the count that the player named.
pub fn misleading_burst(plate: Plate, bursts: [Rate], band: Size, named: Count) -> Rate? {
  require band < plate.bands.size

  spec count = plate.bands[band].count
  claim result == bursts.first_where(rate => {
    look = strobe.look(count, plate.speed, rate)
    (look == :doubled and named == 2 * count) or (look == :tripled and named == 3 * count)
  })

  if named == plate.bands[band].count { return none }
  bursts.first_where(rate => plate.sighting(band, rate).motifs == named)
}

// The player's first few bursts, and the rates that would then have settled the plate.
pub data BetterWay { kept: List<Rate>, added: List<Rate> }

pub fn better_way(round: Round, plate: Plate) -> BetterWay? {
  // It would have worked.
  claim if result is some(way) {
    way.kept.is_prefix_of(round.bursts)
      and way.kept.size + way.added.size <= 3
      and settling.is_settled(round.puzzle.level, plate, way.kept + way.added)
      and every rate in way.added { round.puzzle.rates().has(rate) }
  }

  for size in reverse 0..=round.bursts.size {
    kept = round.bursts[..size]
    if shortest_finish(round, plate, kept) is some(added) { return BetterWay { kept, added } }
  }

  none
}

// The fewest rates that settle the plate after this opening, and the lowest on a tie.
fn shortest_finish(round: Round, plate: Plate, opening: [Rate]) -> List<Rate>? {
  for size in 0..=appraisal_bursts - opening.size {
    finishes = sequences(round.puzzle.rates(), size)
      .filter(added => { settling.settles(round.puzzle.level, plate, opening + added) })
    if finishes.min() is some(lowest) { return lowest }
  }

  none
}

// Every way to fire this many bursts.
fn sequences(rates: [Rate], size: Size) -> List<List<Rate>> {
  claim every bursts in result {
    bursts.size == size and every rate in bursts { rates.has(rate) }
  }

  if size == 0 { return [[]] }
  sequences(rates, size - 1).flat_map(start => rates.map(rate => start + [rate]))
}
