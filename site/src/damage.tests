// What the player is told when some of a save can't be read.
import test_tabs { BrowserTab, css, open_blank_tab, open_tab }
import ./samples { save_of, solved_round, tea_trophy }
import ./steps {
  entries, fire_at, notices, open_older_save, open_save, put_save, reopen_on, stored_save, totals,
}

with test_tabs

const download = "Download the damaged save"
const whole_save_lost = "Your save couldn't be read, so the whole save was left out."
const plate_lost = "Your save was damaged, and 1 plate was left out."
const round_lost = "Your save was damaged, and the round was left out."

fn sound_save() -> Text {
  save_of(solved_round(2), trophies: [tea_trophy(22), tea_trophy(23)])
}

fn cut_save() -> Text { sound_save().first_bytes(sound_save().size - 9) }

fn without_speed(save: Str, speed: Int) -> Text {
  save.replace(`{"speed":` + "{speed}", `{"speed":"x"`)
}

test "a save that's cut short gets a notice on every screen, until that's dismissed" {
  set_time_limit(2m)

  is_older = each(true, false)
  tab = if is_older { open_older_save(cut_save()) } else { open_save(cut_save()) }
  expect tab.texts(notices) == [whole_save_lost]
  expect totals(tab) == "0 plates, 0 stars, 0 seals" and tab.texts(notices) == [whole_save_lost]
  tab.click("Play")
  fire_at(tab, 20)
  tab.reload()
  expect tab.texts(notices) == [whole_save_lost]
  tab.click(download)
  expect tab.downloads().map(file => file.text()) == [cut_save()]

  tab.click("Dismiss")
  expect tab.texts(notices) == []
  tab.reload()
  expect tab.texts(notices) == [] and tab.texts(css(".brake strong")) == ["1 burst"]
}

test "the notice says what was left out, even after an earlier one was dismissed" {
  set_time_limit(2m)

  tab = open_tab("/")
  for (save, notice, has_round, kept) in [
    (without_speed(sound_save(), 22), plate_lost, true, "1 plate, 3 stars, 0 seals"),
    (without_speed(sound_save(), 22), plate_lost, true, "1 plate, 3 stars, 0 seals"),
    (without_speed(sound_save(), 30), round_lost, false, "2 plates, 6 stars, 0 seals"),
  ] {
    reopen_on(tab, save)
    expect tab.texts(notices) == [notice]
    tab.click("Dismiss")
    tab.reload()
    expect tab.texts(notices) == []
    expect tab.is_visible("Watch 21 again") == has_round
    expect totals(tab) == kept
  }
}

test "wherever a save is spoiled, and however the page meets it, the player is told and can have it" {
  set_time_limit(4m)

  sound = sound_save()
  meeting = each("on opening", "from another tab", "after sleeping")
  places = [3, sound.size - 20] + ["is_stopped", "is_helped", "trophies", "has_seal", "22"].map(
    word => sound.find_bytes(word) else panic("the save has no such word")
  )

  tab = open_tab("/")
  for i, at in places {
    reopen_on(tab, sound)
    expect tab.texts(notices) == []
    spoiled = "{sound[..at]}?{sound[at + 1..]}"
    put_save(tab, spoiled, is_heard: meeting == "from another tab")
    if meeting == "on opening" { tab.reload() }
    if meeting != "after sleeping" { expect tab.count(notices) == 1 }

    // This saves over the damage.
    tab.click("Play")
    tab.click("Cross out for me")
    tab.reload()
    tab.click(download)
    expect tab.downloads().size == i + 1 and tab.downloads()[i].text() == spoiled
  }
}

test "a notice names the round and the plates together, and each damaged save has its own" {
  tab = open_tab("/")
  expect tab.texts(notices) == []
  first = without_speed(without_speed(without_speed(sound_save(), 22), 23), 30)
  both_lost = "Your save was damaged, and the round and 2 plates were left out."
  reopen_on(tab, first)
  tab.click("Play")
  second = stored_save(tab).replace(`"trophies":[]`, `"trophies":7`)
  reopen_on(tab, second)
  cabinet_lost = "Your save was damaged, and every plate was left out."
  expect tab.texts(notices) == [both_lost, cabinet_lost]

  tab.click(css(".damage:nth-child(1) button", text: download))
  tab.click(css(".damage:nth-child(2) button", text: download))
  expect tab.downloads().map(file => file.text()) == [first, second]
  tab.click(css(".damage:nth-child(1) button", text: "Dismiss"))
  expect tab.texts(notices) == [cabinet_lost]
}

test "a switch that can't be read costs nothing else, and is on again" {
  save = save_of(solved_round(1), trophies: [tea_trophy(22), tea_trophy(23)])
  tab = open_save(save.replace(`"is_helped":true`, `"is_helped":7`))
  expect tab.texts(notices) == ["Your save was damaged, and part of it was left out."]
  expect tab.texts(entries) == ["20 Doubled Frozen Doubled"] and tab.is_checked("Cross out for me")
  expect totals(tab) == "2 plates, 6 stars, 0 seals"
}

test "an open tab keeps what it had, and one dismissal does for every tab" {
  tab = open_save(sound_save())
  put_save(tab, cut_save())
  other = open_tab("/")
  expect other.texts(notices) == [whole_save_lost]
  expect tab.texts(notices) == [
    "Your save couldn't be read, so its latest version was left out, and you're going on from the one before.",
  ]

  tab.click("Dismiss")
  expect tab.texts(notices) == [] and other.texts(notices) == []
  expect totals(other) == "2 plates, 6 stars, 0 seals"
}

test "when nothing can be saved, the damaged text stays where it is, and the notice comes back" {
  tab = open_save(cut_save())
  tab.set_storage_full(true)
  tab.click("Play")
  fire_at(tab, 20)
  expect tab.texts(notices) == [whole_save_lost]
  tab.click(css(".damage button", text: "Dismiss"))
  expect tab.texts(notices) == []
  tab.reload()
  expect tab.texts(notices) == [whole_save_lost]
}

test "the download is exact, whatever the save had turned into" {
  text = each("", "\u{feff}é\u{0}\r\n\"\\ 🍵 <b>")
  tab = open_save(text)
  tab.click("Play")
  tab.reload()
  tab.click(download)
  expect tab.downloads().size == 1 and tab.downloads()[0].body == text.bytes
}
