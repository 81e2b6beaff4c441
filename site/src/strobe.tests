test "a wagon wheel of twelve spokes, filmed at 24 frames a second" {
  expect look(12, 2, 24) == :frozen
  expect look(12, 1, 24) == :doubled
  expect look(11, 2, 24) == :backward
  expect look(13, 2, 24) == :forward
}

test "a lone mark stands still at the wheel's speed, and falsely at a half and a third of it" {
  expect look(1, 36, each(36, 18, 12)) == :frozen
  expect look(1, 12, 24) == :doubled
  expect look(1, each(12, 24), 36) == :tripled
}

test "a crawl ends at a sixth of a repeat" {
  expect look(1, 28, 24) == :forward and look(1, 29, 24) == :blurred
  expect look(1, 20, 24) == :backward and look(1, 19, 24) == :blurred
}

test "only a crawl has a pace, which is measured to the nearest multiple of the rate" {
  expect motion(4, 26, 35) == Motion { look: :backward, pace: 1 }
  expect motion(7, 30, 23) == Motion { look: :forward, pace: 3 }
  expect motion(1, each(24, 12, 8, 6), 24).pace is none
}

// Follows each motif round the wheel, and gives their places in (count × rate)ths of a turn.
fn places(count: Count, speed: Speed, rate: Rate, flash: Int) -> List<Int> {
  List.filled_by(count, motif => (motif * rate + flash * speed * count) % (count * rate)).sorted()
}

test "a standstill has as many motifs as a long exposure" (count: Count, speed: Speed, rate: Rate) {
  var lit = Set<Int>()
  for flash in 0..rate {
    for place in places(count, speed, rate, flash) { _ = lit.add(place) }
  }

  seen = look(count, speed, rate)
  if seen is :frozen | :doubled | :tripled {
    expect lit.size == count * seen.copies
  } else {
    expect lit.size > count * 3
  }
}

test "the phase is the first motif's place" (count: Count, speed: Speed, rate: Rate, flash: Flash) {
  expect phase(count, speed, rate, flash) == places(count, speed, rate, flash)[0]
}
