// Opens a save's text. If it's damaged, this rescues what it can, and notes what was left out.
import json { Json, RawJson }
import ./progress { Progress, Trophy }
import ./round { Round }

pub type Loss =
  | save
  // A tab that was already open goes on from the save before.
  | latest_save
  | round
  | plates(Size)
  // Not even the number of plates could be read.
  | cabinet
  // Anything else, such as the chart's switch, or a name that the page doesn't know.
  | part

// A notice for the player. `text` is the save, just as it was found.
pub data Damage { text: Text, losses: List<Loss> }

Loss is Json
Damage is Json

// This is for a tab that has nothing else to go on, so it makes the best of any text at all.
pub fn open(text: Str) -> Progress {
  // A sound save opens as it is. Any other comes with a notice, which has its text.
  claim match read_whole<Progress>(text) {
    some(sound) => result == sound
    none => tells_of(result, text)
  }

  read_whole<Progress>(text) else salvage(text)
}

// This is for a tab that may already hold a good save, and should keep that if the new one has a
// value that can't be read. With `open`, it would deal over a round that a newer version of the
// page had saved. Neither calls the other, since that would read a large save once more.
pub fn try_open(text: Str) -> Progress? {
  claim if result is some(opened) { opened == open(text) }

  read_whole<Progress>(text) else salvage_if_only_misnamed(text)
}

fn salvage_if_only_misnamed(text: Str) -> Progress? {
  if json.try_decode<Progress>(text) is none { none } else { salvage(text) }
}

spec fn tells_of(opened: Progress, text: Str) -> Bool {
  opened.damages.last() is some(told) and told.text == text and not told.losses.is_empty()
}

// Reads each part of a save by itself, so that one bad value doesn't cost the rest.
fn salvage(text: Str) -> Progress {
  claim tells_of(result, text)

  var parts = json.try_decode<Map<Text, RawJson>>(text)
    else return Progress { damages: [Damage { text, losses: [:save] }] }

  round = parts.swap_remove("round")
  trophies = parts.swap_remove("trophies")
  is_helped = parts.swap_remove("is_helped")
  damages = parts.swap_remove("damages")
  misnamed = parts.values()

  var kept = Progress {}, losses = List<Loss>()
  kept.round = salvage_round(round, misnamed, edit losses)
  kept.trophies = salvage_cabinet(trophies, misnamed, edit losses)
  if read_part<Bool>(is_helped) is some(switch) { kept.is_helped = switch }
  if read_part<List<Damage>>(damages) is some(earlier) { kept.damages = earlier }

  if losses.is_empty() { losses.push(:part) }
  kept.damages.push(Damage { text, losses })
  kept
}

fn salvage_round(part: RawJson?, misnamed: [RawJson], edit losses: List<Loss>) -> Round? {
  round = if part is some(value) { read_round(value.text()) } else { none }
  if round is none and was_saved(part, :object, misnamed) { losses.push(:round) }
  round
}

// A damaged round has to say whether it was stopped, or its plate could be won a second time.
fn read_round(text: Str) -> Round? {
  fields = try json.try_decode<Map<Text, RawJson>>(text)
  is_stopped = read_part<Bool>(fields.get("is_stopped"))
  if is_stopped is none { read_whole<Round>(text) } else { json.try_decode<Round>(text) }
}

fn salvage_cabinet(part: RawJson?, misnamed: [RawJson], edit losses: List<Loss>) -> List<Trophy> {
  saved = read_part<List<RawJson>>(part) else {
    if was_saved(part, :list, misnamed) { losses.push(:cabinet) }
    return []
  }

  kept = saved.filter_map(trophy => json.try_decode<Trophy>(trophy.text()))
  lost = saved.size - kept.size
  if lost > 0 { losses.push(:plates(lost)) }
  kept
}

table Shape | opening: Str {
  object    | "\{"
  list      | "["
}

// A part that's missing was there all the same, if a value of its shape has a damaged name.
fn was_saved(part: RawJson?, shape: Shape, misnamed: [RawJson]) -> Bool {
  match part {
    some(value) => value.text() != "null"
    none => misnamed.any(value => value.text().starts_with(shape.opening))
  }
}

// Unlike `try_decode`, this doesn't skip a name that it doesn't know, which may be a damaged one.
fn read_whole<T: Json + Owned>(text: Str) -> T? {
  json.decode_strict<T>(text) catch _ { none }
}

fn read_part<T: Json + Owned>(part: RawJson?) -> T? { json.try_decode<T>((try part).text()) }
