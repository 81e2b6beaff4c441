import test_tabs { css, open_tab }
import ./samples { appraisal_after, plate_of, save_of, solved_round, stopped, tea_trophy }
import ./steps { notches, notices, open_older_save, reopen_on, totals, unread_copy }

// The JSON with each of its values in turn, at any depth, replaced by one that can't be read.
fn damaged(text: Str) -> List<Text> {
  var versions = List<Text>()
  for at, byte in text.bytes {
    if byte == ':' { versions.push(text[..at] + `:"?","was"` + text[at..]) }
  }

  versions
}

test "damage to one part of a save loses that part, and no other" with test_tabs {
  set_time_limit(4m)

  sound: List<Text> = [
    json.encode(solved_round(2)),
    json.encode(Trophy { level: :saucer, plate: plate_of(17, [1, 4, 9]), bursts: 6 }),
    json.encode(Trophy { level: :tea, plate: plate_of(22, [3, 4, 7]), bursts: 1 }),
  ]
  (part, kept) = each(
    (0, "22 turns a second, 1 burst; 17 turns a second, 6 bursts"),
    (1, "22 turns a second, 1 burst"),
  )

  tab = open_tab("/")
  for damage in damaged(sound[part]) {
    var parts = copy sound
    parts[part] = damage
    save = `{"round":` + parts[0] + `,"is_helped":false,"trophies":[` + parts[1..].join(",") + `]}`
    reopen_on(tab, save)
    if part != 0 {
      expect tab.is_checked("Speed 30") and not tab.is_checked("Cross out for me")
    }

    tab.click("Cabinet")
    expect tab.texts(css(".shelves small")).join("; ") == kept
  }
}

test "nothing that's sound is left out" (is_helped: Bool, trophies: List<Trophy>, earlier: Text) {
  damages: List<Damage> = [Damage { text: earlier, losses: [:round] }]
  sound = Progress { round: each(none, some(solved_round(2))), is_helped, trophies, damages }
  expect open(json.encode(sound)) == sound

  text = `{"unknown":1,` + json.encode(sound)[1..]
  expect open(text) == Progress { ..sound, damages: damages + [Damage { text, losses: [:part] }] }
}

test "a save that isn't a JSON object is left out whole" {
  text = each("", "[]", "null", `{"round":{`)
  expect open(text) == Progress { damages: [Damage { text, losses: [:save] }] }
}

test "a cut or a changed character is told truly, and never lets a plate be won twice" {
  set_time_limit(2m)

  won = Progress { round: stopped(solved_round(2)), trophies: [tea_trophy(22), tea_trophy(30)] }
  sound = json.encode(won)
  for at in 0..sound.size {
    (before, after) = (sound[..at], sound[at + 1..])
    for text in ["{before}", "{before}?{after}", "{before}{after}", "{before}9{after}"] {
      var opened = open(text)
      var missing = List<Loss>()
      if opened.round is none { missing.push(:round) }
      if opened.trophies.size == 1 { missing.push(:plates(1)) }
      if opened.trophies.is_empty() { missing.push(:cabinet) }

      told = opened.damages.flat_map(damage => damage.losses)
      expect told == missing
        or (told == [:part] and missing.is_empty())
        or (told == [:save] and missing == [:round, :cabinet])

      kept = opened.trophies.size
      opened.stop_wheel()
      expect opened.trophies.size == kept
    }
  }
}

test "a saved appraisal is refused if it has a fourth burst, or a lamp that can't be dealt" {
  save = save_of(appraisal_after([12, 14, 28]))
  expect open(save).round == appraisal_after([12, 14, 28])
  expect open(save.replace("[12,14,28]", "[12,14,28,23]")).round is none
  expect open(save.replace("[12,14,28]", "[12,14,29]")).round is none
  expect open(save.replace("14,23,25,", "14,16,23,")).round is none
}

const save_before_appraisals = `{"round":{"puzzle":{"level":"charger","plate":{"speed":66,"bands":[`
  + `{"motif":"tulip","count":2},{"motif":"fish","count":6},{"motif":"swallow","count":5},`
  + `{"motif":"blossom","count":10},{"motif":"fan","count":11}],"ware":"delft"}},`
  + `"bursts":[30,18],"counts":[2,null,null,null,null],"is_stopped":false},"is_helped":true,`
  + `"trophies":[{"level":"saucer","plate":{"speed":17,"bands":[{"motif":"moon","count":1},`
  + `{"motif":"fish","count":4},{"motif":"leaf","count":9}],"ware":"imari"},"bursts":4},`
  + `{"level":"tea","plate":{"speed":30,"bands":[{"motif":"tulip","count":3},`
  + `{"motif":"fish","count":4},{"motif":"swallow","count":7}],"ware":"delft"},"bursts":2}]}`

test "a save from before appraisals loads whole, with an ordinary round" with test_tabs {
  tab = open_older_save(save_before_appraisals)
  expect tab.texts(notches) == ["12", "15", "16", "18", "20", "24", "30", "36"]
  expect tab.texts(css(".notebook td button")) == ["30", "18"]
  expect tab.value("Count of tulips") == "2" and tab.name_of(css(".stars")) == "3 of 3 stars"

  tab.click("Fire a burst")
  expect unread_copy(tab) is none and tab.count(notices) == 0
  expect totals(tab) == "2 plates, 5 stars, 0 seals"
}

test "each other speed is about as likely as the rest in a respin" {
  ended = Progress { round: stopped(solved_round(2)) }
  var tally = Map<Int, Int>()
  for seed in 0..39 * 100 {
    var after = copy ended
    after.respin(seed)
    respun = after.round else panic("there's always a round")
    tally.get_or_insert(respun.puzzle.secret().speed, 0) += 1
  }

  expect tally.size == 39 and not tally.has(30)
  expect tally.all((speed, times) => 20 <= speed <= 59 and 65 <= times <= 135)
}

test "the oldest saves, which had no switch and no cabinet, are sound" {
  text = `{"round":` + json.encode(solved_round(2)) + each("}", `,"is_helped":true}`)
  expect open(text) == Progress { round: solved_round(2) }
}
