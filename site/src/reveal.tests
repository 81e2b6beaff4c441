import test_tabs { css, open_tab, wait }
import ./samples { answered, fired, round_of, solved_round }
import ./steps { fire_at, notches, open_round, open_tea_plate, stop_wheel, totals }
import ./strobe { Count }

with test_tabs

const marks = css(".marks li")
const explanations = css(".bands:not(.marks) .seen")
const lamp_is_free = "The lamp is free now. Turn its dial to see why each band looked as it did."

test "a plate is solved from its first burst to the next level" {
  tab = open_tea_plate()
  fire_at(tab, 15)
  tab.click("Speed 30")
  for (motifs, count) in [("tulips", "3"), ("fish", "4"), ("swallows", "7")] {
    expect tab.is_disabled("Stop the wheel")
    tab.type("Count of {motifs}", count)
  }

  stop_wheel(tab)
  expect tab.texts(css("h2")) == ["Solved in 1 burst"]
  expect tab.name_of(css(".stars")) == "3 of 3 stars"
  expect tab.texts(css("figcaption")) == ["True speed: 30", "Rival: 45"]
  tab.click("At rest")
  expect tab.name_of(css("figure:first-child canvas")) == "The plate at rest"
  tab.click("Move up to a dinner plate")
  expect tab.attribute("Dinner plate", "aria-pressed") == "true"
  expect tab.count(css("select")) == 4
}

test "a fourth burst costs a star, and watching one again doesn't" {
  tab = open_round(solved_round(3))
  tab.click("Watch 20 again")
  expect tab.name_of(css(".stars")) == "3 of 3 stars"
  fire_at(tab, 30)
  expect tab.name_of(css(".stars")) == "2 of 3 stars"
  expect tab.texts(css(".brake strong")) == ["4 bursts"]
  stop_wheel(tab)
  expect tab.is_visible("Solved in 4 bursts") and tab.name_of(css(".stars")) == "2 of 3 stars"
}

test "a wrong answer is marked part by part, and the lamp then explains it" {
  tab = open_round(solved_round(1))
  tab.click("Speed 50")
  tab.type("Count of tulips", "6")
  stop_wheel(tab)
  expect tab.is_visible("The lamp fooled you") and tab.count(css(".stars")) == 0
  expect tab.texts(marks)
    == ["30 turns a second You said 50", "3 tulips You said 6", "4 fish Right", "7 swallows Right"]
  tab.click("Watch 20 again")
  expect tab.is_visible("4 + 1/2 repeats a flash, half a repeat out")
}

test "for someone who prefers less motion, the verdict comes at once" {
  set_time_limit(2m)

  tab = open_round(solved_round(0))
  tab.set_reduced_motion(true)
  for rate in 20..=25 { fire_at(tab, rate) }
  tab.click("Stop the wheel")
  expect tab.texts(css("h2")) == ["Solved in 6 bursts"]
  expect totals(tab) == "1 plate, 1 star, 0 seals"
}

test "a charger that's won has no level above it, and its debrief has every rate" {
  counts: List<Count> = [2, 4, 9, 11, 13]
  tab = open_round(answered(fired(round_of(:charger, 43, counts), [12, 20]), 43, counts))
  stop_wheel(tab)
  expect tab.texts(css("h2")) == ["Solved in 2 bursts"]
  expect tab.texts(css(".desk > .row button:enabled")) == ["Spin another", "Respin this plate"]
  expect tab.count(notches) == 25
}

test "once the free lamp is lit, each band is explained" {
  tab = open_round(solved_round(2))
  stop_wheel(tab)
  expect tab.is_visible(lamp_is_free) and tab.count(explanations) == 0
  tab.click("Watch 20 again")
  expect tab.texts(explanations) == ["Doubled", "Frozen", "Doubled"]
  expect not tab.is_visible(lamp_is_free) and tab.texts(css("h3")) == ["Debrief", "Notebook"]
}

test "beside a wrong speed, the explanations say that they're for the true one" {
  tab = open_round(answered(solved_round(2), 42, [3, 4, 7]))
  stop_wheel(tab)
  tab.click("Watch 20 again")
  expect tab.texts(explanations) == ["Doubled", "Frozen", "Doubled"]
  expect tab.texts(css("h3")) == ["Debrief", "At the true speed", "Notebook"]
}

test "a reload while the wheel runs down doesn't take the answer back" {
  tab = open_round(solved_round(1))
  tab.type("Count of fish", "5")
  tab.click("Stop the wheel")
  expect tab.is_visible("The wheel runs down…") and tab.count(marks) == 0
  tab.reload()
  expect tab.is_visible("The lamp fooled you")
}

test "a plate that another tab deals while this one runs down isn't given away" {
  tab = open_round(solved_round(1))
  tab.click("Stop the wheel")
  open_tab("/").click("Spin another")
  wait(100ms)
  expect tab.name_of(css("canvas")) == "The plate, spinning too fast to see"
}
