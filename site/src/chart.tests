import test_tabs { BrowserTab, css }
import ./samples { appraisal_after, counted, fired, round_of, tea_round }
import ./steps { fire_at, open_round, open_tea_plate, possible, tune_to }

with test_tabs

const reasoning = css(".reasoning p")

// Four fish that freeze at 24 flashes a second leave the multiples of 6.
fn open_with_fish_counted() -> BrowserTab {
  tab = open_tea_plate()
  fire_at(tab, 24)
  expect tab.count(possible) == 40
  tab.type("Count of fish", "4")
  tab
}

test "until a band is counted, the page says what to do next" {
  tab = open_tea_plate()
  expect tab.texts(css(".band-card p")) == ["not seen yet", "not seen yet", "not seen yet"]
  expect tab.texts(css(".brake small")) == ["Name every count and the speed first."]
  expect tab.texts(reasoning)
    == ["Fire a burst and count a band. Speeds that don't fit will be crossed out."]

  fire_at(tab, 24)
  expect tab.texts(css(".band-card small")) == ["can't count", "count them all", "can't count"]
  expect tab.texts(reasoning)
    == ["Now count a band that you can see. If they're all a blur, try another rate."]
}

test "with the help off, the chart gives the rule to work by" {
  tab = open_round(fired(tea_round(), [24]))
  tab.click("Cross out for me")
  expect tab.texts(reasoning) == [
    "A band freezes when its count × the speed is a multiple of the flash rate. "
      + "A crawl's pace is how far that is from the nearest multiple.",
  ]
}

test "the chart crosses speeds out, and forecasts what the next burst would tell" {
  tab = open_with_fish_counted()
  expect tab.texts(possible) == ["24", "30", "36", "42", "48", "54"]
  expect tab.has_text(
    reasoning,
    "6 speeds fit. At 24 the bands you've counted can't tell them apart. Turn the dial.",
  )

  tab.type("Flash rate", "4")
  expect tab.has_text(reasoning, "A burst at 16 would sort them into")
  expect tab.texts(css(".group")) == ["24, 36, 48", "30, 42, 54"]
  tab.click("Fire a burst")
  expect tab.texts(possible) == ["30", "42", "54"]

  fire_at(tab, 20)
  expect tab.texts(reasoning) == ["If your counts are right, only 30 fits."]
}

test "ten speeds are forecast" {
  tab = open_tea_plate()
  fire_at(tab, 16)
  tab.type("Count of fish", "4")
  tune_to(tab, 24)
  expect tab.has_text(reasoning, "10 speeds fit. A burst at 24 would sort them into")
  expect tab.texts(css(".group")) == ["22, 26, 34, 38, 46, 50, 58", "30, 42, 54"]
}

test "twenty speeds are too many to forecast" {
  tab = open_round(counted(fired(tea_round(), [24]), [3]))
  expect tab.texts(reasoning) == ["20 speeds fit. Count another band, or try another rate."]
}

test "the forecast uses the counts that were written down, even a wrong one" {
  tab = open_with_fish_counted()

  // The tulips are a blur at 24, as nine of them would be at 30, 42 or 54.
  tab.type("Count of tulips", "9")
  expect tab.texts(possible) == ["30", "42", "54"]

  // At 18 nine would freeze at all three speeds, and the fish would only freeze at 54.
  tab.type("Flash rate", "6")
  expect tab.texts(css(".group")) == ["30, 42", "54"]

  // At 16 the fish would double at all three, and nine would only crawl at 30.
  tab.type("Flash rate", "4")
  expect tab.texts(css(".group")) == ["30", "42, 54"]
}

test "once the speed is known, there's advice on a band that has always been a blur" {
  tab = open_with_fish_counted()
  fire_at(tab, 29)
  expect tab.has_text(reasoning, "only 30 fits. To see a band that's still a blur")
  expect tab.has_text(reasoning, "try a rate that divides the speed.")
}

// The rates that nearly divide 41 are 14, 20 and 21, and eight swallows are a blur at each.
test "a rate that divides the speed isn't advised if the lamp has none" {
  round = counted(fired(round_of(:tea, 41, [2, 3, 8]), [14, 20, 21]), [2, 3])
  expect open_round(round).texts(reasoning) == [
    "If your counts are right, only 41 fits. "
      + "No rate of this lamp divides it, so a band that's still a blur may take a few tries.",
  ]
}

test "turning the dial isn't advised if no rate would tell the speeds apart" {
  tab = open_round(counted(fired(round_of(:charger, 66, [2, 6, 5, 10, 11]), [30, 18, 24]), [2]))
  expect tab.texts(possible) == ["42", "66", "78", "102", "114"]
  expect tab.texts(reasoning) == [
    "5 speeds fit. At 24 the bands you've counted can't tell them apart. "
      + "Nor can they at any other rate, so count another band, or check your counts.",
  ]
}

test "a speed that's crossed out says why" {
  tab = open_with_fish_counted()
  tab.click("Speed 27, crossed out")
  expect tab.texts(reasoning)[1]
    == "Why not 27? In the burst at 24, a band of 4 would have doubled, but the fish had frozen."
}

test "a crawl's pace crosses out speeds that its look would leave" {
  tab = open_round(round_of(:tea, 26, [3, 4, 7]))
  fire_at(tab, 35)
  tab.type("Count of fish", "4")
  expect tab.texts(possible) == ["26"]

  tab.click("Speed 43, crossed out")
  expect tab.texts(reasoning)[1]
    == "Why not 43? In the burst at 35, the fish would have crawled backward at pace 3, not 1."

  // This has the right pace, but goes the other way.
  tab.click("Speed 44, crossed out")
  expect tab.texts(reasoning)[1]
    == "Why not 44? In the burst at 35, a band of 4 would have crawled forward at pace 1, "
      + "but the fish had crawled backward at pace 1."
}

test "counting a doubled band's ghosts is noticed when no speed fits" {
  tab = open_tea_plate()
  fire_at(tab, 14)
  fire_at(tab, 20)
  tab.type("Count of fish", "4")
  tab.type("Count of swallows", "14")
  fire_at(tab, 24)
  expect tab.count(possible) == 0 and tab.has_text(reasoning, "a count is wrong")
  expect tab.texts(css(".reasoning .danger"))
    == ["No speed fits, so a count is wrong. Was a pale band doubled or tripled?"]
}

test "the help can be turned off, and stays off" {
  tab = open_with_fish_counted()
  tab.click("Cross out for me")
  tab.reload()
  expect tab.count(possible) == 40 and not tab.is_checked("Cross out for me")
}

test "the arrow keys move through the speeds, and a new plate starts with none named" {
  tab = open_tea_plate()
  tab.click("Speed 29")
  tab.press("right")
  tab.reload()
  expect tab.is_checked("Speed 30")
  tab.click("New plate")
  expect not tab.is_checked("Speed 30")
}

fn advice_in_appraisal(bursts: [strobe.Rate], swallows: strobe.Count?) -> Text {
  var round = appraisal_after(bursts)
  round.name_count(2, swallows)
  open_round(round).texts(reasoning).join(" ")
}

test "an appraisal's forecast is for a rate of its own lamp" {
  expect advice_in_appraisal([12, 14], 7)
    == "3 speeds fit. A burst at 23 would sort them into 30 42, 54"
}

// The whole lamp has 15 and 30.
test "a rate that divides the speed isn't advised if the appraisal's lamp has none" {
  expect advice_in_appraisal([14, 23], 7)
    == "If your counts are right, only 30 fits. "
      + "No rate of this lamp divides it, so none is sure to freeze a band that's still a blur."
}

test "a rate that divides the speed isn't advised if it has been fired" {
  expect advice_in_appraisal([14, 23], 5)
    == "If your counts are right, only 42 fits. "
      + "But one of your bursts would then have frozen every band, so check your counts."
}

test "no burst is advised or forecast once an appraisal has had its three" {
  set_time_limit(2m)

  spent = "No bursts are left, so count what they showed and give your best answer."
  expect advice_in_appraisal([12, 14, 28], none) == spent
  expect advice_in_appraisal([12, 14, 28], 7) == "3 speeds fit. " + spent
  expect advice_in_appraisal([25, 33, 34], 7) == "8 speeds fit. " + spent
  expect advice_in_appraisal([25, 33, 34], 2) == "16 speeds fit. " + spent
  expect advice_in_appraisal([14, 23, 25], 7) == "If your counts are right, only 30 fits. " + spent
}
