// Says what was left out of each damaged save, until the player dismisses it.
import ./game
import ./saving
import ./wording

pub view DamageNotices() {
  for i, damage in saving.notices key i {
    <div class="alert warning damage" role="alert">
      <p>{wording.losses(damage.losses)}</p>
      <div class="row">
        <button class="small" on.click={download(damage.text)}>"Download the damaged save"</button>
        <button class="small" on.click={game.dismiss(copy damage)}>"Dismiss"</button>
      </div>
    </div>
  }
}

fn download(text: Str) {
  Files.download(Files.from_bytes("damaged-save.txt", "text/plain", text))
}
