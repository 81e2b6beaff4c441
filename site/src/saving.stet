// Keeps the player's progress in the browser, and the same in every tab.
//
// The truth is the last save that `slot` could read, or `fallback` until there is one.
// - On a first visit there's no text at all, so the fallback is a fresh start.
// - An older page's save is the fallback, until the first `save` writes it to the slot.
// - A save that's unreadable as the page opens is rescued as the fallback, with its notice.
// - If it turns unreadable under an open tab, the slot keeps what it had. See `unsaved_notices`.
// - After a kill, the slot is out of date for a moment, and then gets the lost save by itself.
import storage
import ./damage { Damage }
import ./progress { Progress }

const key = "progress"

// This is only kept up to date while the slot has no text that it can read.
var fallback_text = stored_text()
live fallback = @fallback_text.map(damage.open) else Progress {}

// Only this area outlasts a killed browser.
live slot = storage.slot(key, @fallback, from_text: damage.try_open, area: :unsent)

// Declaring this starts it, so nothing has to read it. The slot's own handler wouldn't do, since
// that's silent about a save that it can't read, or an older page's.
live watcher = storage.watch(key, on.outside_change: catch_up())

// The notice of a save that turned unreadable under this tab, which the slot's value knows nothing
// of. `save` puts it there, so after a write that failed it mustn't be shown from here as well.
live unsaved_notices: List<Damage> = match @fallback_text {
  some(text) if @slot.is_unreadable and @slot.found is not none and not @slot.has_failed => {
    [Damage { text, losses: [:latest_save] }]
  }
  else => []
}

pub live latest = @slot.value
pub live notices = @slot.value.damages + @unsaved_notices

// Changes the newest save. app.stet limits who may call this.
pub fn save(change: pure fn(edit Progress)) {
  catch_up()

  // This write replaces any damaged text, so the notice that holds that text has to be saved too.
  unsaved = copy @unsaved_notices
  if not unsaved.is_empty() { @slot.change(it => it.damages.extend(unsaved)) }
  @slot.change(change)
}

// Waits until whatever a killed browser took has been put back.
pub fn wait_for_recovery() {
  // Stet has no call for that, but it holds up its files until then. So this asks for a file that's
  // never written, just for the wait. Its guide doesn't promise that, and test/killed.mjs checks
  // it.
  _ = await Storage.get_file(key)
  catch_up()
}

fn catch_up() {
  @slot.read_again()
  if @slot.found is none or @slot.is_unreadable { @fallback_text = stored_text() }
}

// Older versions of the page saved in :local.
fn stored_text() -> Text? { Storage.get(:unsent, key) else Storage.get(:local, key) }
