// The lamps under which a plate can be proved in three bursts, but not by just any three.
import ./level { Level, all_rates }
import ./plate { Plate }
import ./settling
import ./strobe { Rate }

pub const lamp_size = 8

// That's half of the 56 sets of three.
const most_settling_sets = 28

// After a burst at `first`, two other rates of the lamp settle the plate.
spec fn can_finish(level: Level, plate: Plate, lamp: [Rate], first: Rate) -> Bool {
  any second in lamp {
    any third in lamp {
      first != second
        and second != third
        and third != first
        and settling.is_settled(level, plate, [first, second, third])
    }
  }
}

spec fn is_settling_set(level: Level, plate: Plate, lamp: [Rate], set: [Rate]) -> Bool {
  set.size == 3
    and set[0] < set[1] < set[2]
    and settling.is_settled(level, plate, set)
    and every rate in set { lamp.has(rate) }
}

// The order of the bursts doesn't matter.
proof fn any_can_go_first(level: Level, plate: Plate, lamp: [Rate], set: [Rate]) {
  require is_settling_set(level, plate, lamp, set)
  claim every first in set { can_finish(level, plate, lamp, first) }

  prove settling.is_settled(level, plate, [set[0], set[1], set[2]])
  prove settling.is_settled(level, plate, [set[1], set[0], set[2]])
  prove settling.is_settled(level, plate, [set[2], set[0], set[1]])
}

pub fn is_fit_lamp(level: Level, plate: Plate, lamp: [Rate]) -> Bool {
  claim if result {
    is_lamp(lamp) and every first in lamp { can_finish(level, plate, lamp, first) }
  }

  if not is_lamp(lamp) { return false }
  sets = settling_sets(level, plate, lamp)
  prove every set in sets {
    every first in set { can_finish(level, plate, lamp, first) }
  } by {
    any_can_go_first(level, plate, lamp, set)
  }

  sets.size <= most_settling_sets and lamp.all(rate => sets.any(set => set.has(rate)))
}

// Its rates rise, as they do on the dial.
fn is_lamp(rates: [Rate]) -> Bool {
  claim if result {
    rates.size == 8 and every rate in rates { 12 <= rate <= 36 }
  }

  claim if result {
    every later, rate in rates {
      every earlier in 0..later { rates[earlier] < rate }
    }
  }

  for i in 1..rates.size {
    if rates[i - 1] >= rates[i] { return false }
  }

  rates.size == lamp_size and rates.all(rate => all_rates.has(rate))
}

fn settling_sets(level: Level, plate: Plate, lamp: [Rate]) -> List<List<Rate>> {
  proved require is_lamp(lamp)
  claim every set in result { is_settling_set(level, plate, lamp, set) }

  var sets = List<List<Rate>>()
  for third in 0..lamp.size {
    for second in 0..third {
      for first in 0..second {
        set: List<Rate> = [lamp[first], lamp[second], lamp[third]]
        if settling.settles(level, plate, set) { sets.push(set) }
      }
    }
  }

  sets
}
