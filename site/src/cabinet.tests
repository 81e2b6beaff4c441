import test_tabs { css, open_tab }
import ./progress { Progress }
import ./samples { answered, appraisal_after, plate_of, save_of, solved_round, tea_plate }
import ./steps { open_round, put_save, reopen_on, stop_wheel, stored_save, totals }

with test_tabs

test "a solved plate is kept once, even if the page is reloaded while the wheel runs down" {
  tab = open_round(solved_round(4))
  tab.click("Stop the wheel")
  tab.reload()
  tab.click("Spin another")
  expect totals(tab) == "1 plate, 2 stars, 0 seals"
  expect tab.texts(css(".shelves li")) == ["Delft tea plate 30 turns a second, 4 bursts"]
  expect tab.count(css(".shelves .earned")) == 2
  expect tab.name_of(css("canvas")) == "3 tulips, 4 fish, 7 swallows"
}

test "a plate that's solved in one of two tabs joins the older ones, once" {
  older = Trophy { level: :saucer, plate: plate_of(17, [1, 4, 9]), bursts: 6 }
  tab = open_tab("/")
  put_save(tab, save_of(solved_round(2), trophies: [older]))
  tab.click("Play")
  before = stored_save(tab)
  tab.click("Stop the wheel")
  after = stored_save(tab)

  // This tab was asleep, and hasn't heard that the wheel was stopped.
  reopen_on(tab, before)
  put_save(tab, after, is_heard: false)
  tab.click("Stop the wheel")
  tab.click("Cabinet")
  expect tab.texts(css(".shelves li"))
    == ["Delft tea plate 30 turns a second, 2 bursts", "Delft saucer 17 turns a second, 6 bursts"]
}

test "a plate that fooled the player isn't kept" {
  tab = open_round(solved_round(1))
  tab.click("Speed 50")
  stop_wheel(tab)
  expect totals(tab) == "0 plates, 0 stars, 0 seals"
  tab.click("Go to the wheel")
  expect tab.is_visible("Spin another")
}

test "the oldest of thirteen plates is on a second page" {
  trophies = List.filled_by(13, i => Trophy {
    level: :tea,
    plate: plate_of(20 + i, [3, 4, 7]),
    bursts: 1 + i,
  })

  tab = open_tab("/")
  put_save(tab, save_of(none, trophies: trophies))
  expect totals(tab) == "13 plates, 21 stars, 0 seals"
  expect tab.count(css(".shelves li")) == 12
  tab.click(css("nav button", text: "2"))
  expect tab.texts(css(".shelves li")) == ["Delft tea plate 20 turns a second, 1 burst"]
}

test "a cabinet that shrinks under its last page shows the last that's left" {
  set_time_limit(2m)

  trophy = Trophy { level: :tea, plate: tea_plate(), bursts: 1 }
  tab = open_tab("/")
  put_save(tab, save_of(none, trophies: List.filled(25, trophy)))
  tab.click("Cabinet")
  tab.click(css("nav button", text: "3"))
  for (kept, shown) in [(24, 12), (13, 1), (12, 12), (0, 0), (1, 1)] {
    put_save(tab, save_of(none, trophies: List.filled(kept, trophy)))
    expect tab.count(css(".shelves li")) == shown
  }
}

test "a proved plate is kept with a seal, and no stars" {
  tab = open_round(answered(appraisal_after([12, 23]), 30, [3, 4, 7]))
  stop_wheel(tab)
  expect tab.texts(css("h2")) == ["Proved"]
  expect tab.count(css(".seal")) == 1 and tab.count(css(".stars")) == 0

  tab.reload()
  expect totals(tab) == "1 plate, 0 stars, 1 seal"
  expect tab.texts(css(".shelves li")) == ["Delft tea plate 30 turns a second, 2 bursts"]
  expect tab.name_of(css(".seal")) == "Gold seal" and tab.count(css(".stars")) == 0
}

test "an appraisal that's unsettled or wrong isn't kept" {
  (round, verdict) = each(
    (answered(appraisal_after([12, 14, 28]), 30, [3, 4, 7]), "Right, but not proved"),
    (answered(appraisal_after([14, 23, 25]), 30, [3, 4, 7]), "Right, but not proved"),
    (answered(appraisal_after([12, 23]), 30, [6, 4, 7]), "The lamp fooled you"),
  )
  tab = open_round(round)
  stop_wheel(tab)
  expect tab.texts(css("h2")) == [verdict] and tab.count(css(".seal, .stars")) == 0
  expect not tab.is_visible("Move up to a dinner plate")
  expect totals(tab) == "0 plates, 0 stars, 0 seals"
}
