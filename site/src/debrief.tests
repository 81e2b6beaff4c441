import test_tabs { BrowserTab, css }
import ./samples { answered, appraisal_after, open_round, round_of }
import ./strobe { Count, Rate, Speed }

with test_tabs

const findings = css(".debrief p")
const settled = "Your bursts settled the plate: every band showed, and no other speed fits."
const unsettled = "Your bursts didn't settle the plate. "

fn ordinary_after(bursts: [Rate]) -> Round {
  var round = round_of(:tea, 30, [3, 4, 7])
  for rate in bursts { round.fire(rate) }
  round
}

fn open_stopped(round: Round, speed: Speed, counts: [Count] = [3, 4, 7]) -> BrowserTab {
  var stopped = answered(round, speed, counts)
  stopped.stop()
  open_round(stopped)
}

test "a lucky answer keeps its stars, and its rival is named" {
  tab = open_stopped(ordinary_after([24, 18]), 30)
  expect tab.name_of(css(".stars")) == "3 of 3 stars"
  expect tab.texts(findings) == [unsettled + "One rival speed fits them just as well: 42."]
}

test "the ten slowest rivals are named, and the rest are counted" {
  expect open_stopped(ordinary_after([]), 30).texts(findings) == [
    unsettled
      + "39 rival speeds fit them just as well: 20, 21, 22, 23, 24, 25, 26, 27, 28, 29 and 29 more. "
      + "The tulips, fish and swallows never showed.",
  ]
}

test "an appraisal with a rival left is explained" {
  expect open_stopped(appraisal_after([12, 14, 28]), 30).texts(findings)
    == [unsettled + "One rival speed fits them just as well: 54."]
}

test "an appraisal with a band that never showed is explained" {
  expect open_stopped(appraisal_after([14, 23, 25]), 30).texts(findings)
    == [unsettled + "No rival speed is left. The fish never showed."]
}

test "a miscount on a settled plate is traced to the burst that doubled the band" {
  tab = open_stopped(appraisal_after([12, 23]), 30, counts: [6, 4, 7])
  expect tab.texts(findings) == [settled, "The burst at 12 doubled the 3 tulips to 6."]
}

// The tulips and swallows double at 20 and 12, and the tulips triple at 27. The fish do neither.
test "each miscount is traced to the first burst that matches it, if any does" {
  tab = open_stopped(ordinary_after([20, 27, 12]), 30, counts: [9, 8, 14])
  expect tab.texts(findings) == [
    settled,
    "The burst at 27 tripled the 3 tulips to 9.",
    "The burst at 20 doubled the 7 swallows to 14.",
  ]
}
