// Saves that earlier versions of the page wrote.
import json
import test_tabs { css }
import ./damage
import ./progress { Progress, Trophy }
import ./samples { appraisal_after, save_of, solved_round, stopped, tea_trophy }
import ./steps { fire_at, notches, notices, open_older_save, put_older_save, totals, unread_copy }

const save_before_appraisals = `{"round":{"puzzle":{"level":"charger","plate":{"speed":66,"bands":[`
  + `{"motif":"tulip","count":2},{"motif":"fish","count":6},{"motif":"swallow","count":5},`
  + `{"motif":"blossom","count":10},{"motif":"fan","count":11}],"ware":"delft"}},`
  + `"bursts":[30,18],"counts":[2,null,null,null,null],"is_stopped":false},"is_helped":true,`
  + `"trophies":[{"level":"saucer","plate":{"speed":17,"bands":[{"motif":"moon","count":1},`
  + `{"motif":"fish","count":4},{"motif":"leaf","count":9}],"ware":"imari"},"bursts":4},`
  + `{"level":"tea","plate":{"speed":30,"bands":[{"motif":"tulip","count":3},`
  + `{"motif":"fish","count":4},{"motif":"swallow","count":7}],"ware":"delft"},"bursts":2}]}`

test "the oldest saves, which had no switch and no cabinet, are sound" {
  text = `{"round":` + json.encode(solved_round(2)) + each("}", `,"is_helped":true}`)
  expect damage.open(text) == Progress { round: solved_round(2) }
}

test "a save from before appraisals loads whole, with an ordinary round" with test_tabs {
  tab = open_older_save(save_before_appraisals)
  expect tab.texts(notches) == ["12", "15", "16", "18", "20", "24", "30", "36"]
  expect tab.texts(css(".notebook td button")) == ["30", "18"]
  expect tab.value("Count of tulips") == "2" and tab.name_of(css(".stars")) == "3 of 3 stars"

  tab.click("Fire a burst")
  expect unread_copy(tab) is none and tab.count(notices) == 0
  expect totals(tab) == "2 plates, 5 stars, 0 seals"
}

test "the earlier page's save opens whole, and play goes on from it" with test_tabs {
  sealed = Trophy { ..tea_trophy(23), has_seal: true }
  tab = open_older_save(save_of(appraisal_after([12]), trophies: [tea_trophy(22), sealed]))
  expect tab.texts(notches) == ["12", "14", "23", "25", "27", "28", "33", "34"]
  expect tab.texts(css(".notebook td button")) == ["12"] and tab.count(notices) == 0
  expect totals(tab) == "2 plates, 3 stars, 1 seal"

  tab.click("Play")
  fire_at(tab, 23)
  for (motifs, count) in [("tulips", 3), ("fish", 4), ("swallows", 7)] {
    tab.type("Count of {motifs}", "{count}")
  }

  tab.click("Speed 30")
  tab.click("Stop the wheel")
  tab.reload()
  expect totals(tab) == "3 plates, 3 stars, 2 seals"
}

test "a plate that the earlier page wins is kept, until this one makes its first move"
    with test_tabs {
  tab = open_older_save(save_of(solved_round(2)))
  won = save_of(stopped(solved_round(2)), trophies: [tea_trophy(30)])
  is_heard = each(true, false)
  put_older_save(tab, won, is_heard: is_heard)
  tab.click(if is_heard { "Spin another" } else { "Stop the wheel" })
  tab.reload()
  expect totals(tab) == "1 plate, 3 stars, 0 seals"
}
