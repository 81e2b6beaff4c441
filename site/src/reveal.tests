import test_tabs { css, open_tab, wait }
import ./samples { solved_round }
import ./steps { fire_at, open_round, open_tea_plate, stop_wheel }

with test_tabs

const marks = css(".marks li")

test "a plate is solved from its first burst to the next level" {
  tab = open_tea_plate()
  fire_at(tab, 15)
  tab.click("Speed 30")
  for (motifs, count) in [("tulips", "3"), ("fish", "4"), ("swallows", "7")] {
    expect tab.is_disabled("Stop the wheel")
    tab.type("Count of {motifs}", count)
  }

  stop_wheel(tab)
  expect tab.texts(css("h2")) == ["Solved in 1 burst"]
  expect tab.name_of(css(".stars")) == "3 of 3 stars"
  expect tab.texts(css("figcaption")) == ["True speed: 30", "Rival: 45"]
  tab.click("At rest")
  expect tab.name_of(css("figure:first-child canvas")) == "The plate at rest"
  tab.click("Move up to a dinner plate")
  expect tab.attribute("Dinner plate", "aria-pressed") == "true"
  expect tab.count(css("select")) == 4
}

test "a fourth burst costs a star, and watching one again doesn't" {
  tab = open_round(solved_round(3))
  tab.click("Watch 20 again")
  expect tab.name_of(css(".stars")) == "3 of 3 stars"
  fire_at(tab, 30)
  expect tab.name_of(css(".stars")) == "2 of 3 stars"
  expect tab.texts(css(".brake strong")) == ["4 bursts"]
  stop_wheel(tab)
  expect tab.is_visible("Solved in 4 bursts") and tab.name_of(css(".stars")) == "2 of 3 stars"
}

test "a wrong answer is marked part by part, and the lamp then explains it" {
  tab = open_round(solved_round(1))
  tab.click("Speed 50")
  tab.type("Count of tulips", "6")
  stop_wheel(tab)
  expect tab.is_visible("The lamp fooled you") and tab.count(css(".stars")) == 0
  expect tab.texts(marks)
    == ["30 turns a second You said 50", "3 tulips You said 6", "4 fish Right", "7 swallows Right"]
  tab.click("Watch 20 again")
  expect tab.is_visible("4 + 1/2 repeats a flash, half a repeat out")
}

test "a reload while the wheel runs down doesn't take the answer back" {
  tab = open_round(solved_round(1))
  tab.type("Count of fish", "5")
  tab.click("Stop the wheel")
  expect tab.is_visible("The wheel runs down…") and tab.count(marks) == 0
  tab.reload()
  expect tab.is_visible("The lamp fooled you")
}

test "a plate that another tab deals while this one runs down isn't given away" {
  tab = open_round(solved_round(1))
  tab.click("Stop the wheel")
  open_tab("/").click("Spin another")
  wait(100ms)
  expect tab.name_of(css("canvas")) == "The plate, spinning too fast to see"
}
