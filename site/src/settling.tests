import ./model
import ./puzzle
import ./samples { tea_plate }

test "a rival leaves the plate unsettled, though every band has shown" {
  expect rivals(:tea, tea_plate(), [12, 14, 28]) == [54]
  expect rivals(:tea, tea_plate(), [24, 18]) == [42]
  expect not settles(:tea, tea_plate(), [12, 14, 28])
}

test "a band that never showed leaves the plate unsettled, though it has no rival" {
  expect rivals(:tea, tea_plate(), [14, 23, 25]) == []
  expect not settles(:tea, tea_plate(), [14, 23, 25])
  expect settles(:tea, tea_plate(), [12, 23])
}

test "before any burst, each other speed on the level is a rival, from the slowest up" {
  expect rivals(:tea, tea_plate(), []) == Level.tea.speeds().filter(speed => speed != 30)
}

test "settling agrees with the model" (level: Level, seed: Int, notches: (u8, u8, u8)) {
  plate = copy puzzle.deal(level, seed).secret()
  bursts = [notches.0, notches.1, notches.2].map(notch => Rate(12 + notch % 25))
  for size in 0..=3 {
    expect settles(level, plate, bursts[..size]) == model.settles(level, plate, bursts[..size])
  }
}
