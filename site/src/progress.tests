import test_tabs { css, open_tab }
import ./samples { plate_of, solved_round }

// The JSON with each of its values in turn, at any depth, replaced by one that can't be read.
fn damaged(text: Str) -> List<Text> {
  var versions = List<Text>()
  for at, byte in text.bytes {
    if byte == ':' { versions.push(text[..at] + `:"?","was"` + text[at..]) }
  }

  versions
}

test "damage to one part of a save loses that part, and no other" with test_tabs {
  set_time_limit(4m)

  sound: List<Text> = [
    json.encode(solved_round(2)),
    json.encode(Trophy { level: :saucer, plate: plate_of(17, [1, 4, 9]), bursts: 6 }),
    json.encode(Trophy { level: :tea, plate: plate_of(22, [3, 4, 7]), bursts: 1 }),
  ]
  (part, kept) = each(
    (0, "22 turns a second, 1 burst; 17 turns a second, 6 bursts"),
    (1, "22 turns a second, 1 burst"),
  )

  tab = open_tab("/")
  for damage in damaged(sound[part]) {
    var parts = copy sound
    parts[part] = damage
    saved = `{"round":` + parts[0] + `,"is_helped":false,"trophies":[` + parts[1..].join(",") + `]}`
    tab.store(:local, "progress", saved, is_heard: false)
    tab.reload()
    if part != 0 {
      expect tab.is_checked("Speed 30") and not tab.is_checked("Cross out for me")
    }

    tab.click("Cabinet")
    expect tab.texts(css(".shelves small")).join("; ") == kept
  }
}

test "salvage leaves out nothing that's sound" (is_helped: Bool, trophies: List<Trophy>) {
  sound = Progress { round: each(none, some(solved_round(2))), is_helped, trophies }
  expect salvage(json.encode(sound)) == sound
}

expect salvage(each("", "[]", `{"round":{`)) == Progress {}
