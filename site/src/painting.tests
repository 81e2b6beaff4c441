// These find every motif of every band in the canvas's pixels, as a player has to.
import test_tabs { BrowserTab, wait }
import ./plate { Motif, Plate, Ware }
import ./samples { counted, fired, plate_of, round_on, save_of }
import ./steps { colors_on_plate, middle_of_band, open_round, put_save }
import ./strobe { Rate, Speed }

with test_tabs

fn brightness(tab: BrowserTab, radius: F64, first: F64, count: Int) -> List<Int> {
  places = List.filled_by(count, i => first + F64(i) / F64(count))
  colors_on_plate(tab, radius, places).map(color => color.r + color.g + color.b)
}

// Looks for `sought` evenly spaced motifs on each band, once the wheel has made `turns` turns, and
// counts those that are clearly darker than the gap on each side.
fn count_motifs(tab: BrowserTab, sought: [Int], turns: F64 = 0.0) -> List<Int> {
  List.filled_by(sought.size, band => {
    count = sought[band]

    // This is clear of the wakes. A line is scratched through some motifs, so it tries two spots.
    radius = middle_of_band(band, sought.size) + 0.9
    middles = brightness(tab, radius, turns, count)
    besides = brightness(tab, radius, turns + 0.04 / F64(max(count, 12)), count)
    gaps = brightness(tab, radius, turns - 0.5 / F64(count), count)

    var found = 0
    for i in 0..count {
      if min(middles[i], besides[i]) + 50 < min(gaps[i], gaps[(i + 1) % count]) { found += 1 }
    }

    found
  })
}

fn crowded_plate() -> Plate { plate_of(110, [4, 7, 8, 11, 16]) }

test "every ghost on a tripled charger stands alone, with 48 on the rim" {
  set_time_limit(2m)

  tab = open_round(fired(round_on(:charger, crowded_plate()), [15]))
  expect count_motifs(tab, [12, 21, 24, 33, 48]) == [12, 21, 24, 33, 48]

  // Looking for half as many finds none, since there's a ghost in each gap.
  expect count_motifs(tab, [6, 0, 12, 0, 24]) == [0, 0, 0, 0, 0]
}

test "each motif's 48 ghosts can be told apart on a phone" {
  set_time_limit(2m)

  var plate = crowded_plate()
  tab = open_round(fired(round_on(:charger, plate), [15]))
  tab.resize(390, 800, pixel_ratio: 2.0)
  wait(100ms)
  for shift in 0..7 {
    plate.ware = Ware.all[shift % 4]
    for band in 0..5 { plate.bands[band].motif = Motif.all[1 + (band + shift) % 7] }
    put_save(tab, save_of(fired(round_on(:charger, plate), [15])))
    expect count_motifs(tab, [12, 0, 0, 0, 48]) == [12, 0, 0, 0, 48]
  }
}

test "frozen and doubled bands show side by side" {
  tab = open_round(fired(round_on(:charger, crowded_plate()), [20]))
  expect count_motifs(tab, [4, 14, 8, 22, 16]) == [4, 14, 8, 22, 16]
}

test "a dinner plate's crawling bands are held where the wheel has turned them" {
  speed: Speed = each(71, 73)
  tab = open_round(fired(round_on(:dinner, plate_of(speed, [2, 3, 5, 6])), [36]))
  expect count_motifs(tab, [2, 3, 5, 6], turns: F64(speed) * 45.0 / 36.0) == [2, 3, 5, 6]
}

test "a blurred band shows no motif, even beside one that crawls" {
  tab = open_round(fired(round_on(:charger, crowded_plate()), [36]))
  expect count_motifs(tab, [4, 7, 8, 11, 16], turns: 110.0 * 45.0 / 36.0) == [0, 0, 0, 0, 16]
}

test "each band's pins go round that band" {
  tab = open_round(counted(fired(round_on(:charger, crowded_plate()), [20]), [1, 2, 3, 4, 6]))

  twelfths = List.filled_by(12, i => F64(i) / 12.0)
  pins = List.filled_by(5, band => {
    colors = colors_on_plate(tab, middle_of_band(band, 5) + 8.6, twelfths)
    colors.count(color => color.r > 200 and color.b < 80)
  })

  expect pins == [1, 2, 3, 4, 6]
}

test "a held picture's wakes trail behind the way that a band crawled" {
  // After 45 flashes, the two tulips are a quarter of a turn from the top.
  (speed, trailing) = each((Speed(73), -0.13), (Speed(71), 0.13))
  tab = open_round(fired(round_on(:dinner, plate_of(speed, [2, 3, 5, 6])), [36]))
  colors = colors_on_plate(tab, middle_of_band(0, 4), [0.25 + trailing, 0.25 - trailing])
  expect colors[0].r + 15 < colors[1].r
}
