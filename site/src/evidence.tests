import test_tabs { BrowserTab, css, wait }
import ./samples { appraisal_after, plate_of, round_of, round_on, solved_round, tea_appraisal_lamp }
import ./steps { colors_on_plate, fire_at, middle_of_band, open_round }
import ./strobe { Motion }

test "a rate that hasn't been paid for shows nothing, even once the answer is right" {
  round = solved_round(1)
  expect sighting(round, 1, 20) == Sighting { motion: Motion { look: :frozen }, motifs: 4 }
  expect picture(round, 20, 0).rings[1].places.size == 4

  expect sighting(round, 1, 24) is none and stopped_plate(round) is none
  expect picture(round, 24, 0).rings.all(ring => ring.places.is_empty())
}

// The page's words and controls, the speeds that it leaves, and some pixels from each band.
fn glance_at(tab: BrowserTab) -> Text {
  var seen = tab.screen() + tab.texts(css(".possible")).join(" ")
  places = List.filled_by(13, i => F64(i) / 13.0)
  for band in 0..3 {
    for color in colors_on_plate(tab, middle_of_band(band, 3), places) {
      seen.add(" {color.r},{color.g},{color.b}")
    }
  }

  seen
}

// Plays with these bursts, and gives what shows after each step.
fn investigate(tab: BrowserTab, bursts: [Rate]) -> List<Text> {
  tab.set_frame_rate(15)
  var glances: List<Text> = [glance_at(tab)]
  for rate in bursts {
    fire_at(tab, rate)
    glances.push(glance_at(tab))
    wait(4s)
    glances.push(glance_at(tab))
  }

  for (motifs, count) in [("fish", "4"), ("tulips", "3"), ("swallows", "7")] {
    tab.type("Count of {motifs}", count)
    glances.push(glance_at(tab))
  }

  tab.click(css(`[aria-label^="Speed 22"]`))
  glances.push(glance_at(tab))
  for button in ["Watch {bursts[0]} again", "Faster flashes"] {
    tab.click(button)
    glances.push(glance_at(tab))
  }

  tab.click("Cabinet")
  glances.push(tab.screen())
  tab.reload()
  glances.push(glance_at(tab))
  glances
}

// At 16 and 24, the tulips and the fish of these two plates crawl, double, triple and blur alike,
// and the swallows stay a blur. The answer that's written down is right for just one of them.
test "two plates give the same page until a burst tells them apart" with test_tabs {
  set_time_limit(2m)

  one = open_round(round_of(:tea, 22, [3, 4, 7]))
  glances = investigate(one, [16, 24])
  other = open_round(round_of(:tea, 38, [3, 4, 9]), browser: "other")
  for step, glance in investigate(other, [16, 24]) { expect glance == glances[step] }

  fire_at(one, 17)
  fire_at(other, 17)
  expect glance_at(one) != glance_at(other)
}

// These bursts show only the swallows. They leave the first plate no rival, and the second one.
test "an appraisal doesn't let on whether a rival is left" with test_tabs {
  set_time_limit(3m)

  bursts: List<Rate> = [14, 28, 33]
  twin = round_on(:tea, plate_of(58, [3, 5, 7]), lamp: tea_appraisal_lamp)
  glances = investigate(open_round(appraisal_after([])), bursts)
  other = open_round(twin, browser: "other")
  for step, glance in investigate(other, bursts) { expect glance == glances[step] }
}
