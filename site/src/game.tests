// Tabs share one saved round, which may change between the player's seeing it and their move.
import test_tabs { BrowserTab, css, open_tab, wait }
import ./samples { appraisal_after, fired, round_of, save_of, solved_round, stopped, tea_round }
import ./steps { entries, fire_at, open_round, open_save, put_save, reopen_on, stored_save }

with test_tabs

test "agreeing to leave one plate doesn't throw away the next" {
  set_time_limit(2m)

  tab = open_round(solved_round(2))
  tab.click("New plate")

  other = open_tab("/")
  other.click("Dinner plate")
  other.click("Leave it")
  fire_at(other, 17)

  tab.click("Leave it")
  expect other.count(entries) == 1 and tab.count(entries) == 1
}

test "watching a burst again in a tab that slept costs the next plate nothing" {
  tab = open_round(solved_round(2))
  put_save(tab, save_of(round_of(:tea, 31, [2, 4, 7])), is_heard: false)
  tab.click("Watch 20 again")
  expect tab.texts(css(".brake strong")) == ["0 bursts"]
}

test "two tabs can't both fire an appraisal's last burst" {
  tab = open_round(appraisal_after([12, 14]))
  spent = save_of(appraisal_after([12, 14, 28]))
  put_save(tab, spent, is_heard: false)
  fire_at(tab, 23)
  expect stored_save(tab) == spent
  expect tab.name_of(css("canvas")).starts_with("The plate at 28 flashes")
}

fn use_control(tab: BrowserTab, control: Str) {
  if control.starts_with("Count") { tab.type(control, "9") } else { tab.click(control) }
}

test "whatever is done in a tab that slept, it catches up and leaves the newer round alone" {
  set_time_limit(3m)

  next_plate = fired(round_of(:tea, 31, [2, 4, 7]), [17])
  var new_answer = solved_round(3)
  new_answer.name_speed(50)
  newer = save_of(each(next_plate, new_answer))

  controls: List<(Round?, Text)> = [
    (none, "Spin a mystery plate"),
    (solved_round(0), "New plate"),
    (solved_round(0), "Charger"),
    (solved_round(0), "Appraisal"),
    (solved_round(0), "Speed 22"),
    (solved_round(2), "Fire a burst"),
    (solved_round(2), "Watch 20 again"),
    (tea_round(), "Count of fish"),
    (solved_round(2), "Stop the wheel"),
    (stopped(solved_round(2)), "Spin another"),
    (stopped(solved_round(2)), "Respin this plate"),
    (stopped(solved_round(2)), "Move up to a dinner plate"),
  ]

  tab = open_save(newer)
  caught_up = written_down(tab)
  for (seen, control) in controls {
    reopen_on(tab, save_of(seen))
    put_save(tab, newer, is_heard: false)
    use_control(tab, control)
    expect stored_save(tab) == newer
    expect written_down(tab) == caught_up
  }
}

fn written_down(tab: BrowserTab) -> List<Text> {
  tab.texts(entries) + tab.texts(css(".chart label:has(:checked)")) + [tab.value("Count of fish")]
}

test "another tab's first plate doesn't take this one away from the lesson" {
  tab = open_tab("/")
  wait(1s)
  open_tab("/").click("Play")
  wait(1s)
  expect tab.is_visible("Spin a mystery plate")
}
