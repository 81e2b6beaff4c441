import test_tabs { css, open_blank_tab, open_tab }

with test_tabs

test "each band's look is explained by how far it gets between flashes" {
  tab = open_tab("/")
  expect tab.texts(css(".bands li")) == [
    "3 blossoms 4 + 1/4 repeats a flash, too far out to follow Blurred",
    "5 fish 7 + 1/12 repeats a flash, just over a whole number Forward",
    "6 moths 8 + 1/2 repeats a flash, half a repeat out Doubled",
    "7 swallows 9 + 11/12 repeats a flash, just under a whole number Backward",
    "12 tulips 17 repeats a flash, a whole number Frozen",
  ]
}

test "the experiments do what their buttons say" {
  tab = open_tab("/")
  for (button, rate) in [("Match the wheel", "34"), ("A false standstill", "17")] {
    tab.click(button)
    expect tab.texts(css(".readout strong")) == [rate]
    expect tab.count(css(".seen-frozen")) == 5
  }

  tab.click("Run it backward")
  expect tab.texts(css(".seen")) == ["Backward", "Backward", "Blurred", "Blurred", "Blurred"]
}

test "tuning turns the lamp on, and the dial stops at its ends" {
  tab = open_tab("/")
  tab.click("Spinning")
  expect tab.name_of(css("canvas")) == "The plate, spinning too fast to see"
  tab.type("Flash rate", "0")
  tab.click("Slower flashes")
  expect tab.name_of(css("canvas"))
    == "The plate at 12 flashes a second. Blossoms: doubled, 6 showing. Fish: forward, 5 showing. "
      + "Moths: frozen, 6 showing. Swallows: backward, 7 showing. Tulips: frozen, 12 showing."
}

test "the plate starts at rest for someone who prefers less motion" {
  tab = open_blank_tab()
  tab.set_reduced_motion(true)
  tab.visit("/")
  expect tab.name_of(css("canvas")) == "The plate at rest"
}
