// A slow, plain version of the rules for settling and respins. It shares no code with the page's.
import ./level { Level }
import ./plate { Plate }
import ./strobe { Rate, Speed }

fn seen(count: Int, speed: Int, rate: Int) -> Text {
  var multiple = 0
  while 2 * (count * speed - multiple) > rate { multiple += rate }
  drift = count * speed - multiple
  if drift == 0 { return "frozen" }
  if 2 * drift.abs() == rate { return "doubled" }
  if 3 * drift.abs() == rate { return "tripled" }
  if 6 * drift.abs() <= rate { "crawling by {drift}" } else { "blurred" }
}

pub fn settles(level: Level, plate: Plate, bursts: [Rate]) -> Bool {
  for band in plate.bands {
    if bursts.all(rate => seen(band.count, plate.speed, rate) == "blurred") { return false }
  }

  for other in level.slowest..=level.fastest {
    is_alike = bursts.all(rate => plate.bands.all(band => {
      seen(band.count, other, rate) == seen(band.count, plate.speed, rate)
    }))

    if is_alike and other != plate.speed { return false }
  }

  true
}

// Ranks every way to keep some bursts and add a set of rates, and gives the best.
pub fn better_way(
  level: Level,
  plate: Plate,
  lamp: [Rate],
  bursts: [Rate],
) -> (List<Rate>, List<Rate>)? {
  var ways = List<(List<Rate>, List<Rate>)>()
  for kept in 0..=bursts.size {
    for choice in 0..(1 << lamp.size) {
      var added = List<Rate>()
      for i, rate in lamp {
        if (choice >> i) % 2 == 1 { added.push(rate) }
      }

      if kept + added.size <= 3 and settles(level, plate, bursts[..kept] + added) {
        ways.push((bursts[..kept], added))
      }
    }
  }

  ways.min_by(way => (-Int(way.0.size), way.1.size, way.1))
}

fn look(count: Int, speed: Int, rate: Int) -> Text {
  motion = seen(count, speed, rate)
  if not motion.starts_with("crawling") { return motion }
  if motion.contains("-") { "backward" } else { "forward" }
}

fn is_fair(level: Level, plate: Plate, lamp: [Rate]) -> Bool {
  for other in level.slowest..=level.fastest {
    is_alike = lamp.all(rate => plate.bands.all(band => {
      look(band.count, other, rate) == look(band.count, plate.speed, rate)
    }))

    if is_alike and other != plate.speed { return false }
  }

  plate.bands.all(band => lamp.any(rate => look(band.count, plate.speed, rate) != "blurred"))
}

fn suits_appraisal(level: Level, plate: Plate, lamp: [Rate]) -> Bool {
  var sets = List<List<Rate>>()
  for a in lamp {
    for b in lamp {
      for c in lamp {
        if a < b < c and settles(level, plate, [a, b, c]) { sets.push([a, b, c]) }
      }
    }
  }

  sets.size <= 28 and lamp.all(rate => sets.any(set => set.has(rate)))
}

pub fn respin_speeds(level: Level, plate: Plate, lamp: [Rate], is_appraisal: Bool) -> List<Speed> {
  var speeds = List<Speed>()
  for speed in level.slowest..=level.fastest {
    respun = Plate { ..plate, speed }
    if speed == plate.speed or not is_fair(level, respun, lamp) { continue }
    if not is_appraisal or suits_appraisal(level, respun, lamp) { speeds.push(speed) }
  }

  speeds
}
