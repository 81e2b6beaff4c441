// Damaged saves: what's rescued from them, and what the player is told.
import test_tabs { css, open_tab }
import ./samples { appraisal_after, plate_of, save_of, solved_round, stopped, tea_trophy }
import ./steps {
  entries, fire_at, notices, open_older_save, open_round, open_save, open_tea_plate, put_save,
  reopen_on, stop_wheel, stored_save, totals, unread_copy,
}

const download = "Download the damaged save"
const whole_save_lost = "Your save couldn't be read, so the whole save was left out."
const plate_lost = "Your save was damaged, and 1 plate was left out."
const plates_lost = "Your save was damaged, and 2 plates were left out."
const round_lost = "Your save was damaged, and the round was left out."

fn sound_save() -> Text {
  save_of(solved_round(2), trophies: [tea_trophy(22), tea_trophy(23)])
}

fn cut_save() -> Text { sound_save().first_bytes(sound_save().size - 9) }

fn without_speed(save: Str, speed: Int) -> Text {
  save.replace(`{"speed":` + "{speed}", `{"speed":"x"`)
}

test "nothing that's sound is left out" (is_helped: Bool, trophies: List<Trophy>, earlier: Text) {
  damages: List<Damage> = [Damage { text: earlier, losses: [:round] }]
  sound = Progress { round: each(none, some(solved_round(2))), is_helped, trophies, damages }
  expect open(json.encode(sound)) == sound

  text = `{"unknown":1,` + json.encode(sound)[1..]
  expect open(text) == Progress { ..sound, damages: damages + [Damage { text, losses: [:part] }] }
}

test "a save that isn't a JSON object is left out whole" {
  text = each("", "[]", "null", `{"round":{`)
  expect open(text) == Progress { damages: [Damage { text, losses: [:save] }] }
}

test "a cut or a changed character is told truly, and never lets a plate be won twice" {
  set_time_limit(2m)

  won = Progress { round: stopped(solved_round(2)), trophies: [tea_trophy(22), tea_trophy(30)] }
  sound = json.encode(won)
  for at in 0..sound.size {
    (before, after) = (sound[..at], sound[at + 1..])
    for text in ["{before}", "{before}?{after}", "{before}{after}", "{before}9{after}"] {
      var opened = open(text)
      var missing = List<Loss>()
      if opened.round is none { missing.push(:round) }
      if opened.trophies.size == 1 { missing.push(:plates(1)) }
      if opened.trophies.is_empty() { missing.push(:cabinet) }

      told = opened.damages.flat_map(damage => damage.losses)
      expect told == missing
        or (told == [:part] and missing.is_empty())
        or (told == [:save] and missing == [:round, :cabinet])

      kept = opened.trophies.size
      opened.stop_wheel()
      expect opened.trophies.size == kept
    }
  }
}

test "a saved appraisal is refused if it has a fourth burst, or a lamp that can't be dealt" {
  save = save_of(appraisal_after([12, 14, 28]))
  expect open(save).round == appraisal_after([12, 14, 28])
  expect open(save.replace("[12,14,28]", "[12,14,28,23]")).round is none
  expect open(save.replace("[12,14,28]", "[12,14,29]")).round is none
  expect open(save.replace("14,23,25,", "14,16,23,")).round is none
}

// The JSON with each of its values in turn, at any depth, replaced by one that can't be read.
fn damaged(text: Str) -> List<Text> {
  var versions = List<Text>()
  for at, byte in text.bytes {
    if byte == ':' { versions.push(text[..at] + `:"?","was"` + text[at..]) }
  }

  versions
}

test "damage to one part of a save loses that part, and no other" with test_tabs {
  set_time_limit(4m)

  sound: List<Text> = [
    json.encode(solved_round(2)),
    json.encode(Trophy { level: :saucer, plate: plate_of(17, [1, 4, 9]), bursts: 6 }),
    json.encode(Trophy { level: :tea, plate: plate_of(22, [3, 4, 7]), bursts: 1 }),
  ]
  (part, kept) = each(
    (0, "22 turns a second, 1 burst; 17 turns a second, 6 bursts"),
    (1, "22 turns a second, 1 burst"),
  )

  tab = open_tab("/")
  for version in damaged(sound[part]) {
    var parts = copy sound
    parts[part] = version
    save = `{"round":` + parts[0] + `,"is_helped":false,"trophies":[` + parts[1..].join(",") + `]}`
    reopen_on(tab, save)
    if part != 0 {
      expect tab.is_checked("Speed 30") and not tab.is_checked("Cross out for me")
    }

    tab.click("Cabinet")
    expect tab.texts(css(".shelves small")).join("; ") == kept
  }
}

test "the cabinet outlives a saved round that can't be read" with test_tabs {
  tab = open_round(solved_round(2))
  stop_wheel(tab)
  spoiled = stored_save(tab).replace("[20,21]", "[20,37]")
  put_save(tab, spoiled)

  // Either way, a new plate is saved over the damage.
  if each(true, false) {
    tab.click("Spin another")
  } else {
    tab.reload()
    tab.click("Play")
  }

  tab.reload()
  expect tab.is_visible("Fire a burst")
  expect totals(tab) == "1 plate, 3 stars, 0 seals"
  expect unread_copy(tab) == spoiled
}

test "a saved plate that isn't fair is replaced" with test_tabs {
  tab = open_tea_plate()
  put_save(tab, stored_save(tab).replace(`"speed":30`, `"speed":130`))
  expect tab.is_visible("Tulips")  // An open tab keeps the last plate that it could read.
  tab.reload()
  tab.click("Play")
  expect tab.attribute("Saucer", "aria-pressed") == "true"
}

test "a saved plate with two bands of one count is replaced" with test_tabs {
  tab = open_tea_plate()
  put_save(tab, stored_save(tab).replace(`"count":3`, `"count":4`))
  tab.reload()
  tab.click("Play")
  expect tab.attribute("Saucer", "aria-pressed") == "true"
}

test "a save that's cut short gets a notice on every screen, until that's dismissed"
    with test_tabs {
  set_time_limit(2m)

  is_older = each(true, false)
  tab = if is_older { open_older_save(cut_save()) } else { open_save(cut_save()) }
  expect tab.texts(notices) == [whole_save_lost]
  expect totals(tab) == "0 plates, 0 stars, 0 seals" and tab.texts(notices) == [whole_save_lost]
  tab.click("Play")
  fire_at(tab, 20)
  tab.reload()
  expect tab.texts(notices) == [whole_save_lost]
  tab.click(download)
  expect tab.downloads().map(file => file.text()) == [cut_save()]

  tab.click("Dismiss")
  expect tab.texts(notices) == []
  tab.reload()
  expect tab.texts(notices) == [] and tab.texts(css(".brake strong")) == ["1 burst"]
}

test "the notice says what was left out, even after an earlier one was dismissed" with test_tabs {
  set_time_limit(2m)

  tab = open_tab("/")
  for (save, notice, has_round, kept) in [
    (without_speed(sound_save(), 22), plate_lost, true, "1 plate, 3 stars, 0 seals"),
    (without_speed(sound_save(), 22), plate_lost, true, "1 plate, 3 stars, 0 seals"),
    (
      without_speed(without_speed(sound_save(), 22), 23),
      plates_lost,
      true,
      "0 plates, 0 stars, 0 seals",
    ),
    (without_speed(sound_save(), 30), round_lost, false, "2 plates, 6 stars, 0 seals"),
  ] {
    reopen_on(tab, save)
    expect tab.texts(notices) == [notice]
    tab.click("Dismiss")
    tab.reload()
    expect tab.texts(notices) == []
    expect tab.is_visible("Watch 21 again") == has_round
    expect totals(tab) == kept
  }
}

test "wherever a save is spoiled, and however the page meets it, the player is told and can have it"
    with test_tabs {
  set_time_limit(4m)

  sound = sound_save()
  meeting = each("on opening", "from another tab", "after sleeping")
  places = [3, sound.size - 20] + ["is_stopped", "is_helped", "trophies", "has_seal", "22"].map(
    word => sound.find_bytes(word) else panic("the save has no such word")
  )

  tab = open_tab("/")
  for i, at in places {
    reopen_on(tab, sound)
    expect tab.texts(notices) == []
    spoiled = "{sound[..at]}?{sound[at + 1..]}"
    put_save(tab, spoiled, is_heard: meeting == "from another tab")
    if meeting == "on opening" { tab.reload() }
    if meeting != "after sleeping" { expect tab.count(notices) == 1 }

    // This saves over the damage.
    tab.click("Play")
    tab.click("Cross out for me")
    tab.reload()
    tab.click(download)
    expect tab.downloads().size == i + 1 and tab.downloads()[i].text() == spoiled
  }
}

test "a notice names the round and the plates together, and each damaged save has its own"
    with test_tabs {
  tab = open_tab("/")
  expect tab.texts(notices) == []
  first = without_speed(without_speed(without_speed(sound_save(), 22), 23), 30)
  both_lost = "Your save was damaged, and the round and 2 plates were left out."
  reopen_on(tab, first)
  tab.click("Play")
  second = stored_save(tab).replace(`"trophies":[]`, `"trophies":7`)
  reopen_on(tab, second)
  cabinet_lost = "Your save was damaged, and every plate was left out."
  expect tab.texts(notices) == [both_lost, cabinet_lost]

  tab.click(css(".damage:nth-child(1) button", text: download))
  tab.click(css(".damage:nth-child(2) button", text: download))
  expect tab.downloads().map(file => file.text()) == [first, second]
  tab.click(css(".damage:nth-child(1) button", text: "Dismiss"))
  expect tab.texts(notices) == [cabinet_lost]
}

test "a switch that can't be read costs nothing else, and is on again" with test_tabs {
  save = save_of(solved_round(1), trophies: [tea_trophy(22), tea_trophy(23)])
  tab = open_save(save.replace(`"is_helped":true`, `"is_helped":7`))
  expect tab.texts(notices) == ["Your save was damaged, and part of it was left out."]
  expect tab.texts(entries) == ["20 Doubled Frozen Doubled"] and tab.is_checked("Cross out for me")
  expect totals(tab) == "2 plates, 6 stars, 0 seals"
}

test "an open tab keeps what it had, and one dismissal does for every tab" with test_tabs {
  tab = open_save(sound_save())
  put_save(tab, cut_save())
  other = open_tab("/")
  expect other.texts(notices) == [whole_save_lost]
  expect tab.texts(notices) == [
    "Your save couldn't be read, so its latest version was left out, and you're going on from the one before.",
  ]

  tab.click("Dismiss")
  expect tab.texts(notices) == [] and other.texts(notices) == []
  expect totals(other) == "2 plates, 6 stars, 0 seals"
}

test "when nothing can be saved, the damaged text stays where it is, and the notice comes back"
    with test_tabs {
  tab = open_save(cut_save())
  tab.set_storage_full(true)
  tab.click("Play")
  fire_at(tab, 20)
  expect tab.texts(notices) == [whole_save_lost]
  tab.click(css(".damage button", text: "Dismiss"))
  expect tab.texts(notices) == []
  tab.reload()
  expect tab.texts(notices) == [whole_save_lost]
}

test "the download is exact, whatever the save had turned into" with test_tabs {
  text = each("", "\u{feff}é\u{0}\r\n\"\\ 🍵 <b>")
  tab = open_save(text)
  tab.click("Play")
  tab.reload()
  tab.click(download)
  expect tab.downloads().size == 1 and tab.downloads()[0].body == text.bytes
}
