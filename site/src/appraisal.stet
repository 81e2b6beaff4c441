// The lamps under which a plate can be proved in three bursts, but not by just any three.
import ./level { Level, all_rates }
import ./plate { Plate }
import ./settling
import ./strobe { Rate }

pub const lamp_size = 8

// That's half of the 56 sets of three.
const most_settling_sets = 28

pub fn is_fit_lamp(level: Level, plate: Plate, lamp: [Rate]) -> Bool {
  if not is_lamp(lamp) { return false }
  sets = settling_sets(level, plate, lamp)
  sets.size <= most_settling_sets and lamp.all(rate => sets.any(set => set.has(rate)))
}

// Its rates rise, as they do on the dial.
fn is_lamp(rates: [Rate]) -> Bool {
  for i in 1..rates.size {
    if rates[i - 1] >= rates[i] { return false }
  }

  rates.size == lamp_size and rates.all(rate => all_rates.has(rate))
}

fn settling_sets(level: Level, plate: Plate, lamp: [Rate]) -> List<List<Rate>> {
  var sets = List<List<Rate>>()
  for third in 0..lamp.size {
    for second in 0..third {
      for first in 0..second {
        set: List<Rate> = [lamp[first], lamp[second], lamp[third]]
        if settling.settles(level, plate, set) { sets.push(set) }
      }
    }
  }

  sets
}
