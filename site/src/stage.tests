// These read the canvas's pixels, to check that the picture itself is the evidence it should be.
import test_tabs { BrowserTab, TestColor, css, wait }
import ./samples { fired, round_of, save_of, solved_round, tea_round }
import ./steps { colors_on_plate, fire_at, open_round, open_tea_plate, put_save, stop_wheel }

with test_tabs

const canvas = css("canvas")

fn colors_at(tab: BrowserTab, radius: F64, degrees: [Int]) -> List<TestColor> {
  colors_on_plate(tab, radius, degrees.map(degree => F64(degree) / 360.0))
}

// What's painted on the middle band of three, along a fish's back and clear of its scales.
fn paint_at(tab: BrowserTab, degrees: [Int]) -> List<Text> {
  colors_at(tab, 58.5, degrees).map(color => {
    if color.r < 100 { "solid" } else if color.r < 180 { "pale" } else { "bare" }
  })
}

fn solid_among(tab: BrowserTab, degrees: [Int]) -> List<Int> {
  var solid = List<Int>()
  for i, paint in paint_at(tab, degrees) {
    if paint == "solid" { solid.push(degrees[i]) }
  }

  solid
}

// A plain `wait` may run two frames. A hidden tab has none, and gets just one when it's shown.
fn show_frame_after(tab: BrowserTab, gap: Duration) {
  tab.hide()
  wait(gap)
  tab.show()
}

test "four frozen fish stay a quarter of a turn apart" {
  tab = open_tea_plate()
  fire_at(tab, 24)
  for _ in 0..3 {
    expect paint_at(tab, [0, 90, 180, 270]) == ["solid", "solid", "solid", "solid"]
    expect paint_at(tab, [30, 45, 315]) == ["bare", "bare", "bare"]
    wait(70ms)
  }
}

test "doubled and tripled fish are pale, and evenly spaced" {
  tab = open_tea_plate()
  fire_at(tab, 16)
  expect paint_at(tab, [0, 22, 45, 67, 90]) == ["pale", "bare", "pale", "bare", "pale"]
  fire_at(tab, 18)
  expect paint_at(tab, [0, 30, 44, 60, 90]) == ["pale", "pale", "bare", "pale", "pale"]
}

test "fish that crawl backward step counterclockwise" {
  tab = open_round(round_of(:tea, 35, [3, 4, 7]))
  fire_at(tab, 36)
  wait(180ms)  // By now they've taken two steps of 10°.
  expect paint_at(tab, [340, 0, 20]) == ["solid", "bare", "bare"]
}

test "a slow screen shows each flash in turn" {
  tab = open_round(round_of(:tea, 38, [2, 3, 7]))
  tab.set_frame_rate(4)
  fire_at(tab, 36)
  for place in [0, 20, 40, 60] {
    expect paint_at(tab, [place - 20, place, place + 20]) == ["bare", "solid", "bare"]
    wait(250ms)  // That's one frame, and nearly four flashes' worth of time.
  }
}

test "a whole burst shows each flash in turn, however uneven the frames are" {
  set_time_limit(2m)

  // These three fish gain 20° at each flash, so they come round to the top at every sixth.
  places = [0, 20, 40, 60, 80, 100]
  tab = open_round(round_of(:tea, 38, [2, 3, 7]))
  fire_at(tab, 36)

  var pictures: List<List<Int>> = [solid_among(tab, places)]
  for _ in 0..7 {
    for gap in [17ms, 500ms, 4ms, 65ms, 66ms, 67ms, 33ms, 133ms, 2h] {
      show_frame_after(tab, gap)
      picture = solid_among(tab, places)
      if pictures.last() != picture { pictures.push(picture) }
    }
  }

  expect tab.has_text(css(".caption"), "Last flash, held")
  expect pictures.size == 46
  for flash, picture in pictures { expect picture == [places[flash % 6]] }
}

test "a burst that's cut short doesn't change which flash is held of the next plate" {
  tab = open_round(solved_round(0))
  fire_at(tab, 36)
  wait(180ms)
  stop_wheel(tab)

  // Another tab deals a plate and fires at it. After 45 steps of 10°, a fish is at 90°.
  round = fired(round_of(:tea, 37, [2, 3, 7]), [36])
  put_save(tab, save_of(round))
  expect tab.has_text(css(".caption"), "Last flash, held")
  expect paint_at(tab, [20, 90]) == ["bare", "solid"]
}

test "a count puts that many pins round its band" {
  tab = open_tea_plate()
  fire_at(tab, 24)
  tab.type("Count of fish", "3")
  is_pinned = colors_at(tab, 68.8, [0, 90, 120, 180, 240]).map(color => color.b < 80)
  expect is_pinned == [true, false, true, false, true]
}

test "a burst ends on the same picture at any refresh rate" {
  set_time_limit(2m)

  // These fish gain 10° at each of 45 flashes, which leaves one of the three at 90°.
  tab = open_round(round_of(:tea, 37, [2, 3, 7]))
  tab.set_frame_rate(each(9, 36, 144))
  fire_at(tab, 36)
  wait(6s)
  expect paint_at(tab, [0, 90, 110, 210, 330]) == ["bare", "solid", "bare", "solid", "solid"]
}

test "a burst waits while its tab is hidden" {
  tab = open_tea_plate()
  fire_at(tab, 29)
  tab.hide()
  wait(1m)
  tab.show()
  wait(200ms)
  expect tab.has_text(css(".caption"), "In slow motion")
}

test "the picture is painted again for a smaller, sharper screen" {
  tab = open_round(fired(tea_round(), [24]))
  tab.resize(390, 800, pixel_ratio: 2.0)
  wait(100ms)
  expect tab.attribute(canvas, "width") == "{(tab.bounding_box(canvas).width * 2.0).to_fixed(0)}"
  expect paint_at(tab, [0, 45, 90]) == ["solid", "bare", "solid"]
}

test "the picture stays sharp when its window moves to another screen" {
  tab = open_round(solved_round(1))
  width = tab.bounding_box(canvas).width
  for ratio in [2.0, 3.0, 1.0] {
    tab.resize(1280, 800, pixel_ratio: ratio)
    wait(100ms)
    expect tab.attribute(canvas, "width") == (width * ratio).to_fixed(0)
  }
}
