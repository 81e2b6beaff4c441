import test_tabs { css }
import ./steps { fire_at, open_tea_plate }

with test_tabs

test "each card says how to count its band in the burst that's showing" {
  tab = open_tea_plate()
  fire_at(tab, 18)
  expect tab.texts(css(".band-card p"))
    == ["Frozen count them all", "Tripled take a third", "Tripled take a third"]
  fire_at(tab, 36)
  expect tab.texts(css(".band-card p"))
    == ["Doubled halve them", "Tripled take a third", "Backward pace 6 count them all"]
}

test "a count is kept, can be rubbed out, and doesn't carry over to the next plate" {
  tab = open_tea_plate()
  tab.type("Count of fish", "4")
  tab.type("Count of swallows", "16")
  tab.type("Count of fish", "?")
  tab.reload()
  expect tab.value("Count of fish") == "0" and tab.value("Count of swallows") == "16"
  tab.click("New plate")
  expect tab.value(css(".band-card:last-child select")) == "0"
}
