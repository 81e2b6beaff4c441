import test_tabs { BrowserTab, css, wait }
import ./samples { answered, appraisal_after, fired, round_of, save_of, stopped, tea_round }
import ./steps { notches, open_round, put_save, stop_wheel, tune_to }
import ./strobe { Count, Rate, Speed }

with test_tabs

const findings = css(".debrief p")
const labels = css("figcaption")
const differences = css(".differences p")
const settled = "Your bursts settled the plate: every band showed, and no other speed fits."
const unsettled = "Your bursts didn't settle the plate. "

fn open_stopped(round: Round, speed: Speed, counts: [Count] = [3, 4, 7]) -> BrowserTab {
  open_round(stopped(answered(round, speed, counts)))
}

test "a lucky answer keeps its stars, and its rival is named" {
  tab = open_stopped(fired(tea_round(), [24, 18]), 30)
  expect tab.name_of(css(".stars")) == "3 of 3 stars"
  expect tab.texts(findings) == [unsettled + "One rival speed fits them just as well: 42."]
}

test "the ten slowest rivals are named, and the rest are counted" {
  expect open_stopped(tea_round(), 30).texts(findings) == [
    unsettled
      + "39 rival speeds fit them just as well: 20, 21, 22, 23, 24, 25, 26, 27, 28, 29 and 29 more. "
      + "The tulips, fish and swallows never showed.",
  ]
}

test "an appraisal with a rival left is explained" {
  expect open_stopped(appraisal_after([12, 14, 28]), 30).texts(findings) == [
    unsettled + "One rival speed fits them just as well: 54.",
    "A better way: fire at 12, 14, then 23.",
  ]
}

test "an appraisal with a band that never showed is explained" {
  expect open_stopped(appraisal_after([14, 23, 25]), 30).texts(findings) == [
    unsettled + "No rival speed is left. The fish never showed.",
    "A better way: fire at 14, 23, then 12.",
  ]
}

test "a wrong guess with no burst at all is shown a better way too" {
  expect open_stopped(appraisal_after([]), 44).texts(findings)[1]
    == "A better way: fire at 12 and 23."
}

test "a miscount on a settled plate is traced to the burst that doubled the band" {
  tab = open_stopped(appraisal_after([12, 23]), 30, counts: [6, 4, 7])
  expect tab.texts(findings) == [settled, "The burst at 12 doubled the 3 tulips to 6."]
}

// The tulips and swallows double at 20 and 12, and the tulips triple at 27. The fish do neither.
test "each miscount is traced to the first burst that matches it, if any does" {
  tab = open_stopped(fired(tea_round(), [20, 27, 12]), 30, counts: [9, 8, 14])
  expect tab.texts(findings) == [
    settled,
    "The burst at 27 tripled the 3 tulips to 9.",
    "The burst at 20 doubled the 7 swallows to 14.",
  ]
}

test "the rival plays beside the truth, at the lamp's lowest rate that tells them apart" {
  tab = open_stopped(appraisal_after([12, 14, 28]), 30)
  expect tab.texts(labels) == ["True speed: 30", "Rival: 54"]
  expect tab.texts(differences) == [
    "At 23 flashes a second, the tulips and swallows differ.",
    "At speed 30 the tulips crawl backward at pace 2 and the swallows crawl forward at pace 3.",
    "At speed 54 the tulips crawl forward at pace 1 and the swallows blur.",
  ]
  expect tab.name_of(css("figure:last-child canvas"))
    == "The plate at 23 flashes a second. Tulips: forward at pace 1, 3 showing. "
      + "Fish: blurred. Swallows: blurred."
  expect tab.count(notches) == 8
}

test "of several rivals, the slowest is compared" {
  expect open_stopped(fired(tea_round(), [12]), 30).texts(labels) == ["True speed: 30", "Rival: 42"]
}

test "nothing is compared if the speed is right and has no rival" {
  tab = open_stopped(appraisal_after([14, 23, 25]), 30)
  expect tab.name_of(css("canvas")) == "The plate at rest" and tab.count(differences) == 0
  expect tab.texts(css(".tuned")) == ["12"]
}

test "a wrong speed that fit every burst is compared, and the dial retunes both plates" {
  tab = open_stopped(fired(tea_round(), [24, 18]), 42)
  expect tab.is_visible("The lamp fooled you")
  expect tab.texts(findings) == [unsettled + "One rival speed fits them just as well: 42."]
  expect tab.texts(labels) == ["True speed: 30", "Your answer: 42"]
  expect tab.texts(css(".readout strong")) == ["13"]

  tune_to(tab, 18)
  expect tab.texts(differences) == ["At 18 flashes a second, the two look alike."]
  expect tab.count(css(`canvas[aria-label^="The plate at 18 "]`)) == 2
}

// A burst at 13 tells them apart too, but it was fired later.
test "a wrong speed plays at the first burst that ruled it out" {
  bursts: List<Rate> = [24, 18, 13]
  tab = open_stopped(fired(tea_round(), bursts[..each(2, 3)]), 54)
  expect tab.texts(labels) == ["True speed: 30", "Your answer: 54"]
  expect tab.texts(differences) == [
    "At 18 flashes a second, the fish and swallows differ.",
    "At speed 30 the fish triple and the swallows triple.",
    "At speed 54 the fish freeze and the swallows freeze.",
  ]
}

// Some pixels from the innermost band of one of the two plates.
fn tulips_on(tab: BrowserTab, place: Int) -> List<Int> {
  canvas = css("figure:nth-child({place}) canvas")
  half = tab.bounding_box(canvas).width / 2.0
  List.filled_by(6, i => {
    angle = F64(i) * 0.35
    Int(tab.color_at(canvas, half + 0.27 * half * angle.sin(), half - 0.27 * half * angle.cos()).r)
  })
}

test "both plates move" {
  tab = open_stopped(appraisal_after([12, 14, 28]), 30)
  (left, right) = (tulips_on(tab, 1), tulips_on(tab, 2))
  wait(400ms)
  expect tulips_on(tab, 1) != left and tulips_on(tab, 2) != right
  expect tulips_on(tab, 1) != tulips_on(tab, 2)
}

test "the two plates start at rest for someone who prefers less motion" {
  tab = open_stopped(appraisal_after([12, 14, 28]), 30)
  tab.set_reduced_motion(true)
  tab.reload()
  expect tab.attribute("At rest", "aria-pressed") == "true" and tab.count(differences) == 3
}

test "the debrief starts over for a round that another tab has finished" {
  tab = open_stopped(fired(tea_round(), [24, 18]), 42)
  next = stopped(answered(appraisal_after([12, 14, 28]), 30, [3, 4, 7]))
  put_save(tab, save_of(next))
  expect tab.texts(css(".readout strong")) == ["23"]
}

test "a phone shows the verdict and both plates, and has room for all that differs" {
  set_time_limit(2m)

  // All five bands differ, which takes the most words.
  round = fired(round_of(:charger, 41, [2, 3, 5, 6, 8]), [20])
  tab = open_round(answered(round, 110, [2, 3, 5, 6, 8]))
  tab.resize(each(320, 390), 640)
  stop_wheel(tab)
  left = tab.bounding_box(css("figure:first-child"))
  right = tab.bounding_box(css("figure:last-child"))
  words = tab.bounding_box(css(".differences"))
  expect left.y == right.y and not left.overlaps(right) and left.width >= 140.0
  gist = tab.bounding_box(css(".gist"))
  expect 0.0 <= tab.bounding_box(css("h2")).y < left.y and gist.y + gist.height <= 640.0
  expect words.y + words.height - left.y <= 640.0
  expect not tab.overflows_horizontally(css("html"))
}
