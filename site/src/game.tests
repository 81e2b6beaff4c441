// Tabs share one saved round, which may change between the player's seeing it and their move.
import json
import test_tabs { BrowserTab, css, open_tab }
import ./samples { appraisal_after, fire_at, open_round, round_of, solved_round }

with test_tabs

const entries = css(".notebook tr:has(.seen)")

test "agreeing to leave one plate doesn't throw away the next" {
  set_time_limit(2m)

  tab = open_round(solved_round(2))
  tab.click("New plate")

  other = open_tab("/")
  other.click("Dinner plate")
  other.click("Leave it")
  fire_at(other, 17)

  tab.click("Leave it")
  expect other.count(entries) == 1 and tab.count(entries) == 1
}

test "watching a burst again in a tab that slept costs the next plate nothing" {
  tab = open_round(solved_round(2))
  next = Progress { round: round_of(:tea, 31, [2, 4, 7]) }
  tab.store(:local, "progress", json.encode(next), is_heard: false)
  tab.click("Watch 20 again")
  expect tab.texts(css(".brake strong")) == ["0 bursts"]
}

test "two tabs can't both fire an appraisal's last burst" {
  tab = open_round(appraisal_after([12, 14]))
  spent = json.encode(Progress { round: appraisal_after([12, 14, 28]) })
  tab.store(:local, "progress", spent, is_heard: false)
  fire_at(tab, 23)
  expect tab.stored(:local, "progress") == spent
  expect tab.name_of(css("canvas")).starts_with("The plate at 28 flashes")
}

fn stopped_round() -> Round {
  var round = solved_round(2)
  round.stop()
  round
}

fn use_control(tab: BrowserTab, control: Str) {
  if control.starts_with("Count") { tab.type(control, "9") } else { tab.click(control) }
}

test "whatever is done in a tab that slept, it catches up and leaves the newer round alone" {
  set_time_limit(3m)

  var next_plate = round_of(:tea, 31, [2, 4, 7])
  next_plate.fire(17)
  var new_answer = solved_round(3)
  new_answer.name_speed(50)
  newer = json.encode(Progress { round: each(next_plate, new_answer) })

  controls: List<(Round?, Text)> = [
    (none, "Spin a mystery plate"),
    (solved_round(0), "New plate"),
    (solved_round(0), "Charger"),
    (solved_round(0), "Appraisal"),
    (solved_round(0), "Speed 22"),
    (solved_round(2), "Fire a burst"),
    (solved_round(2), "Watch 20 again"),
    (round_of(:tea, 30, [3, 4, 7]), "Count of fish"),
    (solved_round(2), "Stop the wheel"),
    (stopped_round(), "Spin another"),
    (stopped_round(), "Respin this plate"),
    (stopped_round(), "Move up to a dinner plate"),
  ]

  tab = open_tab("/")
  tab.store(:local, "progress", newer)
  tab.reload()
  caught_up = written_down(tab)
  for (seen, control) in controls {
    tab.store(:local, "progress", json.encode(Progress { round: seen }), is_heard: false)
    tab.reload()
    tab.store(:local, "progress", newer, is_heard: false)
    use_control(tab, control)
    expect tab.stored(:local, "progress") == newer
    expect written_down(tab) == caught_up
  }
}

fn written_down(tab: BrowserTab) -> List<Text> {
  tab.texts(entries) + tab.texts(css(".chart label:has(:checked)")) + [tab.value("Count of fish")]
}
