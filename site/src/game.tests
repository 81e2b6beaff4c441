// Tabs share one saved round, which may change between the player's seeing it and their move.
import json
import test_tabs { BrowserTab, css, open_blank_tab, open_tab, wait }
import ./progress { Trophy }
import ./samples {
  appraisal_after, fire_at, fired, open_round, round_of, solved_round, stopped, tea_round,
  tea_trophy,
}

with test_tabs

const entries = css(".notebook tr:has(.seen)")

test "agreeing to leave one plate doesn't throw away the next" {
  set_time_limit(2m)

  tab = open_round(solved_round(2))
  tab.click("New plate")

  other = open_tab("/")
  other.click("Dinner plate")
  other.click("Leave it")
  fire_at(other, 17)

  tab.click("Leave it")
  expect other.count(entries) == 1 and tab.count(entries) == 1
}

test "watching a burst again in a tab that slept costs the next plate nothing" {
  tab = open_round(solved_round(2))
  next = Progress { round: round_of(:tea, 31, [2, 4, 7]) }
  tab.store(:unsent, "progress", json.encode(next), is_heard: false)
  tab.click("Watch 20 again")
  expect tab.texts(css(".brake strong")) == ["0 bursts"]
}

test "two tabs can't both fire an appraisal's last burst" {
  tab = open_round(appraisal_after([12, 14]))
  spent = json.encode(Progress { round: appraisal_after([12, 14, 28]) })
  tab.store(:unsent, "progress", spent, is_heard: false)
  fire_at(tab, 23)
  expect tab.stored(:unsent, "progress") == spent
  expect tab.name_of(css("canvas")).starts_with("The plate at 28 flashes")
}

fn use_control(tab: BrowserTab, control: Str) {
  if control.starts_with("Count") { tab.type(control, "9") } else { tab.click(control) }
}

test "whatever is done in a tab that slept, it catches up and leaves the newer round alone" {
  set_time_limit(3m)

  next_plate = fired(round_of(:tea, 31, [2, 4, 7]), [17])
  var new_answer = solved_round(3)
  new_answer.name_speed(50)
  newer = json.encode(Progress { round: each(next_plate, new_answer) })

  controls: List<(Round?, Text)> = [
    (none, "Spin a mystery plate"),
    (solved_round(0), "New plate"),
    (solved_round(0), "Charger"),
    (solved_round(0), "Appraisal"),
    (solved_round(0), "Speed 22"),
    (solved_round(2), "Fire a burst"),
    (solved_round(2), "Watch 20 again"),
    (tea_round(), "Count of fish"),
    (solved_round(2), "Stop the wheel"),
    (stopped(solved_round(2)), "Spin another"),
    (stopped(solved_round(2)), "Respin this plate"),
    (stopped(solved_round(2)), "Move up to a dinner plate"),
  ]

  tab = open_tab("/")
  tab.store(:unsent, "progress", newer)
  tab.reload()
  caught_up = written_down(tab)
  for (seen, control) in controls {
    tab.store(:unsent, "progress", json.encode(Progress { round: seen }), is_heard: false)
    tab.reload()
    tab.store(:unsent, "progress", newer, is_heard: false)
    use_control(tab, control)
    expect tab.stored(:unsent, "progress") == newer
    expect written_down(tab) == caught_up
  }
}

fn written_down(tab: BrowserTab) -> List<Text> {
  tab.texts(entries) + tab.texts(css(".chart label:has(:checked)")) + [tab.value("Count of fish")]
}

// The earlier page kept its save in :local.
fn open_earlier_save(earlier: Progress) -> BrowserTab {
  tab = open_blank_tab()
  tab.store(:local, "progress", json.encode(earlier))
  tab.visit("/")
  tab
}

test "the earlier page's save opens whole, and play goes on from it" {
  sealed = Trophy { ..tea_trophy(23), has_seal: true }
  earlier = Progress { round: appraisal_after([12]), trophies: [tea_trophy(22), sealed] }
  tab = open_earlier_save(earlier)
  expect tab.texts(css(".notches span")) == ["12", "14", "23", "25", "27", "28", "33", "34"]
  expect tab.texts(css(".notebook td button")) == ["12"] and tab.count(css(".damage")) == 0
  tab.click("Cabinet")
  expect tab.texts(css(".totals")) == ["2 plates, 3 stars, 1 seal"]

  tab.click("Play")
  fire_at(tab, 23)
  for (motifs, count) in [("tulips", 3), ("fish", 4), ("swallows", 7)] {
    tab.type("Count of {motifs}", "{count}")
  }

  tab.click("Speed 30")
  tab.click("Stop the wheel")
  tab.reload()
  tab.click("Cabinet")
  expect tab.texts(css(".totals")) == ["3 plates, 3 stars, 2 seals"]
}

test "a plate that the earlier page wins is kept, until this one makes its first move" {
  tab = open_earlier_save(Progress { round: solved_round(2) })
  won = Progress { round: stopped(solved_round(2)), trophies: [tea_trophy(30)] }
  is_heard = each(true, false)
  tab.store(:local, "progress", json.encode(won), is_heard: is_heard)
  tab.click(if is_heard { "Spin another" } else { "Stop the wheel" })
  tab.reload()
  tab.click("Cabinet")
  expect tab.texts(css(".totals")) == ["1 plate, 3 stars, 0 seals"]
}

test "another tab's first plate doesn't take this one away from the lesson" {
  tab = open_tab("/")
  wait(1s)
  open_tab("/").click("Play")
  wait(1s)
  expect tab.is_visible("Spin a mystery plate")
}
