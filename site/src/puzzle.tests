import ./samples { plate_of, tea_plate }

fn evidence(level: Level, of: Plate) -> List<plate.Sighting> {
  level.rates().flat_map(rate => List.filled_by(of.bands.size, band => of.sighting(band, rate)))
}

test "a plate is refused if the worn lamp can't tell its speed from another" {
  twin = plate_of(48, [2, 3, 5, 6, 8])
  expect evidence(:charger, twin) == evidence(:charger, Plate { ..twin, speed: 96 })
  expect Puzzle.of(:charger, twin) is none
  expect Puzzle.of(:dinner, twin) is not none
}

test "a plate is refused if one of its bands is a blur at every rate" {
  hidden = plate_of(41, [2, 3, 5, 6, 13])
  expect Level.charger.rates().all(rate => hidden.sighting(4, rate).motion.look == :blurred)
  expect Level.charger.speeds()
      .count(other => not can_tell_from(Level.charger.rates(), hidden, other))
    == 1
  expect Puzzle.of(:charger, hidden) is none
}

test "a plate is refused if its speed isn't one of the level's" {
  expect Puzzle.of(:saucer, plate_of(each(14, 35), [1, 4, 7])) is none
  expect Puzzle.of(:saucer, plate_of(each(15, 34), [1, 4, 7])) is not none
}

test "a plate is refused if two of its bands share a count" {
  counts: List<Count> = each([4, 4, 4], [4, 4, 7], [4, 7, 4], [3, 7, 7])
  expect is_fair(:tea, plate_of(30, counts), all_rates)
  expect Puzzle.of(:tea, plate_of(30, counts)) is none
}

test "a plate is refused if it has only one or two bands" {
  few = each(plate_of(30, [4]), plate_of(30, [4, 7]))
  expect is_fair(:tea, few, all_rates)
  expect Puzzle.of(:tea, few) is none
}

test "a plate is refused if two of its bands share a motif" {
  var painted = tea_plate()
  expect Puzzle.of(:tea, painted) is not none
  painted.bands[2].motif = :tulip
  expect Puzzle.of(:tea, painted) is none
}

// So refusing such plates changes no deal, and can't make anyone's saved round unreadable.
test "the painter only proposes plates whose bands are varied" (level: Level, seed: Int) {
  var rng = random.new(seed)
  expect has_varied_bands(paint_plate(level, edit rng))
}

test "no two bands of a dealt plate share a count or a motif" (level: Level, seed: Int) {
  bands = deal(level, seed).secret().bands
  expect bands.size == level.count_ranges().size
  expect Set.of(bands.map(band => band.count)).size == bands.size
  expect Set.of(bands.map(band => band.motif)).size == bands.size
}

test "deals vary, and reach most of a level's speeds" {
  for level in Level.all {
    dealt = Set.of(List.filled_by(200, seed => deal(level, seed).secret().speed))
    expect dealt.size * 4 > level.speeds().size * 3
  }
}

// The motifs are told from the start, so they mustn't give a count away.
test "each count on a saucer's rim is dealt with every motif but the moon" {
  rims = Set.of(List.filled_by(600, seed => deal(:saucer, seed).secret().bands[2]))
  expect rims.size == 5 * 7 and rims.all(rim => rim.motif != :moon)
}
