import ./model
import ./puzzle { Puzzle }
import ./samples { plate_of, tea_appraisal_lamp, tea_plate }

fn sets_under(lamp: [Rate]) -> List<List<Rate>> { settling_sets(:tea, tea_plate(), lamp) }

fn may_be_dealt(lamp: List<Rate>) -> Bool { Puzzle.of(:tea, tea_plate(), lamp: lamp) is not none }

test "a lamp may be dealt if up to 28 sets settle the plate" {
  expect sets_under(tea_appraisal_lamp).size == 20 and may_be_dealt(tea_appraisal_lamp)

  at_limit: List<Rate> = [18, 19, 21, 22, 23, 24, 25, 32]
  expect sets_under(at_limit).size == 28 and may_be_dealt(at_limit)

  too_easy: List<Rate> = [12, 14, 16, 23, 27, 28, 33, 34]
  expect sets_under(too_easy).size == 29 and not may_be_dealt(too_easy)
}

test "a lamp is refused if one of its rates is a dead end" {
  lamp: List<Rate> = [21, 24, 26, 27, 28, 32, 33, 35]
  expect lamp.filter(rate => not sets_under(lamp).any(set => set.has(rate))) == [32, 33]
  expect not may_be_dealt(lamp)
}

test "a lamp is refused if it takes a pace to tell the plate's speed from another" {
  lamp: List<Rate> = [13, 18, 20, 21, 22, 28, 34, 35]
  expect is_fit_lamp(:tea, plate_of(24, [2, 7, 9]), lamp)
  expect Puzzle.of(:tea, plate_of(24, [2, 7, 9]), lamp: lamp) is none
}

test "a charger is judged under its own lamp, and not the worn one" {
  twin = plate_of(48, [2, 3, 5, 6, 8])
  expect Puzzle.of(:charger, twin) is none
  expect Puzzle.of(:charger, twin, lamp: [17, 18, 22, 27, 28, 30, 31, 35]) is not none
}

test "a lamp is eight rising rates from 12 to 36" {
  lamps: List<List<Rate>> = [
    [],
    [12, 14, 23, 25, 27, 28, 33],
    [12, 14, 23, 25, 27, 28, 33, 34, 35],
    [12, 14, 23, 25, 27, 28, 33, 33],
    [14, 12, 23, 25, 27, 28, 33, 34],
    [11, 12, 14, 23, 25, 27, 28, 33],
    [12, 14, 23, 25, 27, 28, 33, 37],
  ]
  for lamp in lamps { expect not is_lamp(lamp) and not may_be_dealt(lamp) }
}

test "by the model, a dealt lamp has no dead end and isn't too easy" (level: Level, seed: Int) {
  dealt = puzzle.deal(level, seed, kind: :appraisal)
  lamp = dealt.rates()
  var sets = 0, used = Set<Rate>()
  for a in lamp {
    for b in lamp {
      for c in lamp {
        if a < b < c and model.settles(level, dealt.secret(), [a, b, c]) {
          sets += 1
          for rate in [a, b, c] { _ = used.add(rate) }
        }
      }
    }
  }

  expect used.size == 8 and sets <= 28
}

test "lamps are drawn anew from all 25 rates, even for a charger" {
  level = each(Level.saucer, Level.charger)
  lamps = List.filled_by(40, seed => puzzle.deal(level, seed, kind: :appraisal).rates())
  expect Set.of(lamps).size == 40
  expect all_rates.all(rate => lamps.any(lamp => lamp.has(rate)))
}
