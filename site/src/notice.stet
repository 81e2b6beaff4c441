// Says what was left out of each damaged save, until the player dismisses it.
import ./damage { Loss }
import ./game
import ./saving
import ./wording

pub view DamageNotices() {
  for i, damage in saving.notices key i {
    <div class="alert warning damage" role="alert">
      <p>{describe(damage.losses)}</p>
      <div class="row">
        <button class="small" on.click={download(damage.text)}>"Download the damaged save"</button>
        <button class="small" on.click={game.dismiss(copy damage)}>"Dismiss"</button>
      </div>
    </div>
  }
}

fn download(text: Str) {
  Files.download(Files.from_bytes("damaged-save.txt", "text/plain", text))
}

fn describe(losses: [Loss]) -> Text {
  verb = if losses is [only] and is_singular(only) { "was" } else { "were" }
  left_out = "{wording.listed(losses.map(name_of))} {verb} left out"
  match losses {
    [:save] => "Your save couldn't be read, so {left_out}."
    [:latest_save] =>
      "Your save couldn't be read, so {left_out}, and you're going on from the one before."
    else => "Your save was damaged, and {left_out}."
  }
}

fn is_singular(loss: Loss) -> Bool {
  if loss is :plates(count) { count == 1 } else { true }
}

fn name_of(loss: Loss) -> Text {
  match loss {
    :save => "the whole save"
    :latest_save => "its latest version"
    :round => "the round"
    :plates(count) => count.with_noun("plate", "plates")
    :cabinet => "every plate"
    :part => "part of it"
  }
}
