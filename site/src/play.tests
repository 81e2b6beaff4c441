import test_tabs { css, open_tab, wait }
import ./samples { answered, appraisal_after, fired, round_of, tea_round }
import ./steps {
  entries, fire_at, notches, open_round, open_tea_plate, stop_wheel, switches, tune_to,
}

with test_tabs

const landmarks = css(".desk h3, .desk .spread > button")
const headings: List<Text> = ["Count each band", "Name the speed in turns a second", "Notebook"]
const spinning = "The plate, spinning too fast to see"

test "a newcomer goes from the lesson to a spinning saucer" {
  tab = open_tab("/")
  tab.click("Spin a mystery plate")
  expect tab.attribute("Saucer", "aria-pressed") == "true"
  expect tab.name_of(css("canvas")) == spinning
  expect tab.is_visible("Each burst that you fire is written down here.")
}

test "each burst is written down once, and can be watched again" {
  tab = open_tea_plate()
  for rate in [20, 18, 29, 31] { fire_at(tab, rate) }
  tab.click("Watch again")
  tab.click("Watch 20 again")
  expect tab.texts(css(".notebook th")) == ["Rate", "Tulips", "Fish", "Swallows"]
  expect tab.texts(entries) == [
    "20 Doubled Frozen Doubled",
    "18 Frozen Tripled Tripled",
    "29 Forward pace 3 Forward pace 4 Blurred",
    "31 Backward pace 3 Backward pace 4 Blurred",
  ]
  expect tab.texts(css(".caption")) == ["Burst at 20 In slow motion"]
  wait(3.1s)
  expect tab.texts(css(".caption")) == ["Burst at 20 Last flash, held"]
}

test "a crawl's pace is on its card, in the notebook, and told to a screen reader" {
  tab = open_round(round_of(:tea, 26, [3, 4, 7]))
  fire_at(tab, 35)
  expect tab.texts(css(".band-card .seen")) == ["Blurred", "Backward pace 1", "Blurred"]
  expect tab.texts(entries) == ["35 Blurred Backward pace 1 Blurred"]
  expect tab.name_of(css("canvas"))
    == "The plate at 35 flashes a second. Tulips: blurred. "
      + "Fish: backward at pace 1, 4 showing. Swallows: blurred."
}

test "turning the dial shows nothing until a burst is fired" {
  tab = open_tea_plate()
  fire_at(tab, 20)
  tab.click("Faster flashes")
  expect tab.name_of(css("canvas")).starts_with("The plate at 20 flashes")
}

test "a reload in the middle of a burst keeps it" {
  tab = open_tea_plate()
  fire_at(tab, 20)
  tab.reload()
  expect tab.texts(entries) == ["20 Doubled Frozen Doubled"]
}

test "leaving a plate that's begun asks first, and the dial moves to a rate that the new lamp has" {
  tab = open_tea_plate()
  fire_at(tab, 29)
  tab.click("Charger")
  tab.click("Cancel")
  expect tab.count(entries) == 1

  tab.click("Charger")
  tab.click("Leave it")
  expect tab.count(entries) == 0 and tab.name_of(css("canvas")) == spinning
  expect tab.texts(css(".readout strong")) == ["30"]
}

test "a plate that another tab deals isn't lit by this tab's burst" {
  tab = open_tea_plate()
  fire_at(tab, 20)
  other = open_tab("/")
  other.click("New plate")
  other.click("Leave it")
  expect tab.name_of(css("canvas")) == spinning
}

test "the largest plate and its notebook fit a phone" {
  tab = open_round(round_of(:charger, 58, [3, 6, 5, 12, 16]))
  tab.resize(375, 700)
  tab.click("Fire a burst")
  expect not tab.overflows_horizontally(css("html"))
  expect tab.bounding_box(css(".notebook table")).width <= 375.0 - 32.0
  expect not tab.bounding_box(css(".caption")).overlaps(tab.bounding_box(css("h1")))
}

test "on a phone the counts come straight after the dial, and the switches still work" {
  set_time_limit(2m)

  tab = open_tea_plate()
  tab.resize(390, 800)
  dial = tab.bounding_box(css(".dial"))
  gap = tab.bounding_box(css("h3", text: "Count each band")).y - (dial.y + dial.height)
  expect 0.0 <= gap <= 24.0
  expect tab.texts(landmarks) == headings + ["New plate"]

  tab.click("Charger")
  tab.click("Appraisal")
  expect tab.texts(switches) == ["Charger", "Appraisal"]
  lamp = tab.texts(notches)
  tab.click("Fire a burst")
  tab.click("New plate")
  tab.click("Leave it")
  expect tab.texts(notches) != lamp
  wait(1s)
  expect tab.bounding_box(css("canvas")).y >= 0.0  // The new plate is back in view.
}

test "the switches head the desk beside the wheel, and can move while their question is up" {
  tab = open_tea_plate()
  tab.resize(896, 400)
  expect tab.texts(landmarks) == ["New plate"] + headings
  fire_at(tab, 20)
  tab.click("Saucer")

  tab.resize(895, 400)
  tab.click("Leave it")
  expect tab.attribute("Saucer", "aria-pressed") == "true"
  expect tab.texts(landmarks) == headings + ["New plate"]
}

test "a charger's notebook shows its last band on a tablet" {
  tab = open_round(round_of(:charger, 58, [3, 6, 5, 12, 16]))
  tab.resize(900, 700)
  tab.click("Fire a burst")
  last = tab.bounding_box(css(".notebook td:last-child .seen"))
  expect last.x + last.width <= 900.0
}

// The table has no pager, so a burst beyond its first page would be out of reach.
test "the notebook has room for every rate of the lamp" {
  round = fired(tea_round(), Level.tea.rates())
  expect open_round(round).count(entries) == Level.tea.rates().size
}

test "switching to an appraisal or back deals afresh, and asks first if a burst was fired" {
  tab = open_tea_plate()
  fire_at(tab, 29)
  tab.click("Ordinary")
  tab.click("Appraisal")
  tab.click("Cancel")
  expect tab.count(entries) == 1 and tab.attribute("Ordinary", "aria-pressed") == "true"

  tab.click("Appraisal")
  tab.click("Leave it")
  expect tab.count(entries) == 0 and tab.count(notches) == 8 and tab.count(css(".stars")) == 0
  expect tab.texts(switches) == ["Tea plate", "Appraisal"]

  tab.click("Ordinary")
  expect tab.count(notches) == 25 and tab.count(css(".stars")) == 1
}

test "the plates after an appraisal are appraisals, each with a new lamp" {
  set_time_limit(2m)

  tab = open_round(answered(appraisal_after([12, 23]), 30, [3, 4, 7]))
  stop_wheel(tab)
  for button in [each("Spin another", "Move up to a dinner plate"), "Charger", "New plate"] {
    lamp = tab.texts(notches)
    tab.click(button)
    expect tab.texts(css(".brake strong")) == ["3 bursts left"]
    expect tab.count(notches) == 8 and tab.texts(notches) != lamp
  }
}

test "an appraisal counts its bursts down, and names the bands that haven't shown" {
  tab = open_round(answered(appraisal_after([]), 30, [3, 4, 7]))
  standing = css(".brake strong, .unseen")
  expect tab.texts(standing) == ["3 bursts left", "The tulips, fish and swallows haven't shown."]
  fire_at(tab, 12)
  expect tab.texts(standing) == ["2 bursts left", "Every band has shown."]
  fire_at(tab, 23)
  tune_to(tab, 12)
  tab.click("Watch again")
  expect tab.texts(standing) == ["1 burst left", "Every band has shown."]
  expect tab.texts(css(".dial .hint")) == ["1 burst left"]
  stop_wheel(tab)
  expect tab.texts(css("h2")) == ["Proved"]

  other = open_round(appraisal_after([14, 23]), browser: "other")
  expect other.texts(standing) == ["1 burst left", "The fish haven't shown."]
}

test "a reload keeps an appraisal's lamp, and doesn't give it a fourth burst" {
  tab = open_round(appraisal_after([]))
  for rate in [12, 14, 28] { fire_at(tab, rate) }
  tab.reload()
  expect tab.texts(notches) == ["12", "14", "23", "25", "27", "28", "33", "34"]

  tune_to(tab, 23)
  expect tab.is_disabled("No bursts left")
  tune_to(tab, 12)
  tab.click("Watch again")
  expect tab.texts(css(".caption")) == ["Burst at 12 In slow motion"]
  expect tab.texts(css(".brake strong")) == ["0 bursts left"] and tab.count(entries) == 3
}
