import test_tabs { css, open_tab }
import ./samples { solved_round, stopped }
import ./steps { notches, notices, open_older_save, totals, unread_copy }

const save_before_appraisals = `{"round":{"puzzle":{"level":"charger","plate":{"speed":66,"bands":[`
  + `{"motif":"tulip","count":2},{"motif":"fish","count":6},{"motif":"swallow","count":5},`
  + `{"motif":"blossom","count":10},{"motif":"fan","count":11}],"ware":"delft"}},`
  + `"bursts":[30,18],"counts":[2,null,null,null,null],"is_stopped":false},"is_helped":true,`
  + `"trophies":[{"level":"saucer","plate":{"speed":17,"bands":[{"motif":"moon","count":1},`
  + `{"motif":"fish","count":4},{"motif":"leaf","count":9}],"ware":"imari"},"bursts":4},`
  + `{"level":"tea","plate":{"speed":30,"bands":[{"motif":"tulip","count":3},`
  + `{"motif":"fish","count":4},{"motif":"swallow","count":7}],"ware":"delft"},"bursts":2}]}`

test "a save from before appraisals loads whole, with an ordinary round" with test_tabs {
  tab = open_older_save(save_before_appraisals)
  expect tab.texts(notches) == ["12", "15", "16", "18", "20", "24", "30", "36"]
  expect tab.texts(css(".notebook td button")) == ["30", "18"]
  expect tab.value("Count of tulips") == "2" and tab.name_of(css(".stars")) == "3 of 3 stars"

  tab.click("Fire a burst")
  expect unread_copy(tab) is none and tab.count(notices) == 0
  expect totals(tab) == "2 plates, 5 stars, 0 seals"
}

test "each other speed is about as likely as the rest in a respin" {
  ended = Progress { round: stopped(solved_round(2)) }
  var tally = Map<Int, Int>()
  for seed in 0..39 * 100 {
    var after = copy ended
    after.respin(seed)
    respun = after.round else panic("there's always a round")
    tally.get_or_insert(respun.puzzle.secret().speed, 0) += 1
  }

  expect tally.size == 39 and not tally.has(30)
  expect tally.all((speed, times) => 20 <= speed <= 59 and 65 <= times <= 135)
}

test "the oldest saves, which had no switch and no cabinet, are sound" {
  text = `{"round":` + json.encode(solved_round(2)) + each("}", `,"is_helped":true}`)
  expect damage.open(text) == Progress { round: solved_round(2) }
}
