// The same plate at a new speed, from the button to the cabinet.
import test_tabs { BrowserTab, css, open_tab, wait }
import ./plate { Plate }
import ./samples {
  answered, appraisal_after, one_speed_appraisal, plate_of, round_on, save_of, solved_round,
  stopped, tea_appraisal_lamp, tea_plate,
}
import ./steps {
  entries, fire_at, notches, open_round, possible, put_save, saved, stop_wheel, switches, totals,
}
import ./strobe { Speed }

with test_tabs

const respin = "Respin this plate"
const kept = css(".shelves small")
const no_respin = "This plate can't be respun, since its lamp suits it at no other speed."

fn secret(tab: BrowserTab) -> Plate {
  saved(tab).round?.puzzle.secret() else panic("there's no round")
}

fn counts(tab: BrowserTab, motifs: [Str] = ["tulips", "fish", "swallows"]) -> List<Text> {
  motifs.map(motif => tab.value("Count of {motif}"))
}

fn name_true_speed(tab: BrowserTab) { tab.click("Speed {secret(tab).speed}") }

// The tea plate at 30 was stopped, and its respin drew this speed.
fn open_respun_at(speed: Speed) -> BrowserTab {
  open_round(stopped(solved_round(1)).respun_at(speed) else panic("no respin has that speed"))
}

test "a lost plate is respun with its true counts, and nothing else written down" {
  painted = Plate { ..tea_plate(), ware: :imari }
  tab = open_round(answered(round_on(:tea, painted), 30, [6, 4, 7]))
  fire_at(tab, 24)
  expect not tab.is_visible(respin)
  stop_wheel(tab)
  expect tab.is_visible("The lamp fooled you") and not tab.is_visible(no_respin)
  tab.click(respin)

  expect secret(tab).speed != 30 and Plate { ..secret(tab), speed: 30 } == painted
  expect tab.texts(switches) == ["Tea plate", "Ordinary"]
  expect tab.texts(css(".caption")) == ["Lamp off Too fast to see"]
  expect tab.count(notches) == 25 and tab.count(entries) == 0
  expect counts(tab) == ["3", "4", "7"]
  expect tab.count(possible) == 40 and tab.count(css(".chart :checked")) == 0
  expect tab.is_disabled("Stop the wheel") and not tab.is_visible(respin)
  tab.click("Speed 30")
  expect not tab.is_disabled("Stop the wheel")
}

test "each press draws its speed anew" {
  ended = stopped(solved_round(1))
  tab = open_round(ended)
  var speeds = Set<Speed>()
  for _ in 0..6 {
    put_save(tab, save_of(ended))
    tab.click(respin)
    _ = speeds.add(secret(tab).speed)
  }

  expect speeds.size > 3 and not speeds.has(30)
}

test "the chart goes by the counts that were filled in, and a reload keeps it all" {
  tab = open_respun_at(26)
  fire_at(tab, 35)
  for _ in 0..2 {
    expect tab.texts(entries) == ["35 Blurred Backward pace 1 Blurred"]
    expect counts(tab) == ["3", "4", "7"] and tab.texts(possible) == ["26"]
    tab.reload()
  }
}

test "the old speed is a rival like any other, and a second respin may go back to it" {
  tab = open_respun_at(42)
  for rate in [24, 18] { fire_at(tab, rate) }
  expect tab.texts(possible) == ["30", "42"]
  tab.click("Speed 42")
  stop_wheel(tab)
  expect tab.is_visible("Solved in 2 bursts") and tab.name_of(css(".stars")) == "3 of 3 stars"
  expect tab.texts(css(".debrief p"))
    == ["Your bursts didn't settle the plate. One rival speed fits them just as well: 30."]

  speeds = saved(tab).round?.respins().map(it => it.puzzle.secret().speed) else []
  expect speeds.has(30) and not speeds.has(42)
  tab.click(respin)
  expect speeds.has(secret(tab).speed) and counts(tab) == ["3", "4", "7"]
}

test "a respin leaves the cabinet alone, and winning it adds a plate with its own speed" {
  set_time_limit(2m)

  tab = open_round(solved_round(2))
  stop_wheel(tab)
  tab.click(respin)
  expect totals(tab) == "1 plate, 3 stars, 0 seals"
  expect tab.texts(kept) == ["30 turns a second, 2 bursts"]

  tab.click("Play")
  for rate in 20..24 { fire_at(tab, rate) }
  name_true_speed(tab)
  stop_wheel(tab)
  expect totals(tab) == "2 plates, 5 stars, 0 seals"
  expect tab.texts(kept)
    == ["{secret(tab).speed} turns a second, 4 bursts", "30 turns a second, 2 bursts"]
}

test "a count that's changed can lose a respin, and a fresh plate has no counts" {
  tab = open_round(stopped(solved_round(1)))
  tab.click(respin)
  button = each("Spin another", "New plate")
  if button == "Spin another" {
    tab.type("Count of tulips", "6")
    name_true_speed(tab)
    stop_wheel(tab)
    expect tab.is_visible("The lamp fooled you")
  }

  tab.click(button)
  expect tab.texts(css(".band-card option:checked")) == ["?", "?", "?"]
}

test "a saucer is respun with its moon" {
  var painted = plate_of(20, [1, 4, 7])
  painted.bands[0].motif = :moon
  tab = open_round(answered(round_on(:saucer, painted), 20, [1, 4, 7]))
  stop_wheel(tab)
  tab.click(respin)
  expect tab.texts(switches) == ["Saucer", "Ordinary"]
  expect counts(tab, motifs: ["moons", "fish", "swallows"]) == ["1", "4", "7"]
  expect 15 <= secret(tab).speed <= 34 and secret(tab).speed != 20
}

test "a respun appraisal has its lamp and three bursts, and its bands still have to show" {
  tab = open_round(stopped(answered(appraisal_after([12, 14, 28]), 30, [3, 4, 7])))
  tab.click(respin)
  tab.reload()
  expect tab.texts(switches) == ["Tea plate", "Appraisal"] and counts(tab) == ["3", "4", "7"]
  expect tab.texts(notches) == tea_appraisal_lamp.map(rate => "{rate}")
  expect tab.texts(css(".brake strong, .unseen"))
    == ["3 bursts left", "The tulips, fish and swallows haven't shown."]

  name_true_speed(tab)
  stop_wheel(tab)
  expect tab.is_visible("Right, but not proved")
}

test "a respun appraisal that's proved earns a seal" {
  ended = stopped(answered(appraisal_after([]), 31, [3, 4, 7]))
  tab = open_round(ended.respun_at(25) else panic("the lamp suits 25"))
  for rate in [25, 12] { fire_at(tab, rate) }
  tab.click("Speed 25")
  stop_wheel(tab)
  expect totals(tab) == "1 plate, 0 stars, 1 seal"
  expect tab.texts(kept) == ["25 turns a second, 2 bursts"]
}

test "a plate whose lamp suits no other speed can't be respun, and the page says why" {
  tab = open_round(stopped(answered(one_speed_appraisal(), 19, [1, 4, 8])))
  expect tab.is_disabled(respin) and tab.is_visible(no_respin)
  expect not tab.is_disabled("Spin another")
}

test "a plate that another tab respins while this one runs down isn't given away" {
  tab = open_round(solved_round(1))
  tab.click("Stop the wheel")
  expect not tab.is_visible(respin)
  open_tab("/").click(respin)
  wait(100ms)
  expect tab.name_of(css("canvas")) == "The plate, spinning too fast to see"
  expect counts(tab) == ["3", "4", "7"]
}
