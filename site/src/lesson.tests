import test_tabs { css, open_blank_tab, open_tab }
import ./clues { Clue }

with test_tabs

test "each band's look is explained by how far it gets between flashes" {
  tab = open_tab("/")
  expect tab.texts(css(".bands li")) == [
    "3 blossoms 4 + 1/4 repeats a flash, too far out to follow Blurred",
    "5 fish 7 + 1/12 repeats a flash, just over a whole number Forward pace 2",
    "6 moths 8 + 1/2 repeats a flash, half a repeat out Doubled",
    "7 swallows 9 + 11/12 repeats a flash, just under a whole number Backward pace 2",
    "12 tulips 17 repeats a flash, a whole number Frozen",
  ]
}

test "each crawl's pace is worked out for the rate that's tuned" {
  tab = open_tab("/")
  expect tab.texts(css(".sums p")) == [
    "5 fish × 34 = 170, which is 2 over 7 × 24: forward at pace 2.",
    "7 swallows × 34 = 238, which is 2 under 10 × 24: backward at pace 2.",
  ]
  tab.click("Match the wheel")
  expect tab.texts(css(".sums p")) == ["No band crawls at 34. Turn the dial to see a pace."]
}

test "the experiments do what their buttons say" {
  tab = open_tab("/")
  for (button, rate) in [("Match the wheel", "34"), ("A false standstill", "17")] {
    tab.click(button)
    expect tab.texts(css(".readout strong")) == [rate]
    expect tab.count(css(".seen-frozen")) == 5
  }

  tab.click("Run it backward")
  expect tab.texts(css(".seen"))
    == ["Backward pace 3", "Backward pace 5", "Blurred", "Blurred", "Blurred"]
}

test "tuning turns the lamp on, and the dial stops at its ends" {
  tab = open_tab("/")
  tab.click("Spinning")
  expect tab.name_of(css("canvas")) == "The plate, spinning too fast to see"
  tab.type("Flash rate", "0")
  tab.click("Slower flashes")
  expect tab.name_of(css("canvas"))
    == "The plate at 12 flashes a second. Blossoms: doubled, 6 showing. "
      + "Fish: forward at pace 2, 5 showing. Moths: frozen, 6 showing. "
      + "Swallows: backward at pace 2, 7 showing. Tulips: frozen, 12 showing."
}

test "the plate starts at rest for someone who prefers less motion" {
  tab = open_blank_tab()
  tab.set_reduced_motion(true)
  tab.visit("/")
  expect tab.name_of(css("canvas")) == "The plate at rest"
}

test "the README's worked example leaves two speeds, and then the true one" {
  fish_at =
    [24, 17].map(rate => Clue { band: 1, count: 5, rate, seen: sample.sighting(1, rate).motion })
  expect clues.possible_speeds(:tea, fish_at[..1]) == [34, 58]
  expect clues.possible_speeds(:tea, fish_at[..]) == [34]
}
