import ./samples { plate_of }

fn degrees(places: [F64]) -> List<F64> { places.map(place => (place * 360.0).round()).sorted() }

fn ring_at(count: Count, speed: Speed, rate: Rate, flash: Flash) -> Ring {
  flashed(plate_of(speed, [count]), rate, flash).rings[0]
}

test "a frozen band is drawn as it is at rest" {
  expect ring_at(4, 30, 24, each(0, 1, 45)) == at_rest(plate_of(30, [4])).rings[0]
}

test "a doubled band has twice the motifs, at half strength" {
  ring = ring_at(2, 30, 24, each(0, 1))
  expect degrees(ring.places) == [0.0, 90.0, 180.0, 270.0] and ring.strength == 0.5
}

test "a tripled band is still drawn at the open lamp's very last flash" {
  expect degrees(ring_at(1, 32, 24, u32.max_value()).places) == [0.0, 120.0, 240.0]
}

test "a tripled band doesn't tell a third over a whole repeat from a third under" {
  flash: Flash = each(0, 1, 2)
  expect ring_at(4, 26, 24, flash) == ring_at(4, 28, 24, flash)
}

test "a band crawls clockwise when the wheel gains on the lamp, and back when it loses" {
  expect degrees(ring_at(2, 25, 24, 1).places) == [15.0, 195.0]
  expect degrees(ring_at(2, 23, 24, 1).places) == [165.0, 345.0]
}

test "the picture has the motifs that are sighted" (
  count: Count,
  speed: Speed,
  rate: Rate,
  flash: Flash,
) {
  expect ring_at(count, speed, rate, flash).places.size
    == plate_of(speed, [count]).sighting(0, rate).motifs
}

test "plates look alike in steady light" (count: Count, speed: Speed) {
  expect spinning(plate_of(speed, [count]), 3.0) == spinning(plate_of(30, [4]), 3.0)
}

test "the right count pins every motif of a crawling band" {
  ring = flashed(plate_of(25, [3]), 24, each(0, 7, 45)).with_pins([3]).rings[0]
  expect ring.pins == ring.places
}

test "pins stay still on a doubled band, and a blur has none" {
  rings = flashed(plate_of(30, [2, 3]), 24, each(0, 1)).with_pins([2, 3]).rings
  expect degrees(rings[0].pins) == [0.0, 180.0] and rings[1].pins.is_empty()
}

expect slowing(plate_of(30, [3, 4]), 1.0) == at_rest(plate_of(30, [3, 4]))
