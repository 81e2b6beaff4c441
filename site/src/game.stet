// The game's state: the saved round, and what the lamp is doing in this tab.
import storage
import ./damage { Damage }
import ./frames
import ./level { Level, all_rates }
import ./playback { last_flash_of_burst }
import ./progress { Progress }
import ./puzzle { Kind }
import ./round { Round }
import ./strobe { Count, Rate, Speed }

const braking_ms = 2400.0
const storage_key = "progress"

// The saved text, which is only kept up to date while the slot has none that it can read.
var unread_text = saved_text()

// This stands in until the slot has read a save.
live stand_in = @unread_text.map(damage.open) else Progress {}

// Only this area outlasts a killed browser.
live saved = storage.slot(storage_key, @stand_in, from_text: damage.try_open, area: :unsent)
live other_tabs = storage.watch(storage_key, on.outside_change: catch_up())

// An open tab goes on from the last save that it read, and its next move replaces the damaged one.
// If that write fails, the slot's own value has the notice.
live passed_over: List<Damage> = match @unread_text {
  some(text) if @saved.is_unreadable and @saved.found is not none and not @saved.has_failed => {
    [Damage { text, losses: [:latest_save] }]
  }
  else => []
}

pub live damages = @saved.value.damages + @passed_over
pub live current = @saved.value.round
pub live is_helped = @saved.value.is_helped
pub live trophies = @saved.value.trophies
pub live seal_count = @saved.value.seal_count()

var wanted_rate: Rate = 24
var watched_rate: Rate? = none
pub var flash = last_flash_of_burst

tested claim fire.running or @flash == last_flash_of_burst

// How far the wheel has run down, from 0 to 1.
pub var braked = 0.0

// The lamp may have changed since it was tuned, so this is the nearest rate that it has.
pub live tuned_rate = nearest_rate(@current?.puzzle.rates() else all_rates, @wanted_rate)

// The picture is always of one of this round's bursts, even if another tab has dealt a new plate.
pub live shown_rate = if @bursts.any(rate => rate == @watched_rate) {
  @watched_rate
} else {
  @bursts.last()
}

live bursts: List<Rate> = @current?.bursts else []

// Earlier versions of the page saved in :local. Their save moves over with the player's first move.
fn saved_text() -> Text? {
  Storage.get(:unsent, storage_key) else Storage.get(:local, storage_key)
}

fn catch_up() {
  @saved.read_again()
  if @saved.found is none or @saved.is_unreadable { @unread_text = saved_text() }
}

// Waits until whatever a killed browser took has been put back, which files have to wait for too.
pub fn wait_for_recovery() {
  _ = await Storage.get_file(storage_key)
  catch_up()
}

fn nearest_rate(rates: [Rate], wanted: Rate) -> Rate {
  rates.min_by(rate => (rate - wanted).abs()) else panic("every lamp has a rate")
}

fn save(change: pure fn(edit Progress)) {
  catch_up()
  unsaved = copy @passed_over
  if not unsaved.is_empty() { @saved.change(it => it.damages.extend(unsaved)) }
  @saved.change(change)
}

fn save_move(seen: Round?, move: pure fn(edit Progress)) { save(it => it.make_move(seen, move)) }

fn change_round(change: pure fn(edit Round)) {
  save_move(@current, it => {
    if edit it.round is some(playing) { change(edit playing) }
  })
}

pub fn deal(level: Level, kind: Kind, replacing: Round?) {
  dealt = Round(puzzle.deal(level, Random.below(1 << 32), kind: kind))
  save_move(replacing, it => it.round = copy dealt)
  Window.scroll_into_view("top")
}

pub fn respin(seen: Round?) {
  seed = Random.below(1 << 32)
  save_move(seen, it => it.respin(seed))
  Window.scroll_into_view("top")
}

pub fn tune(rate: Rate) { @wanted_rate = rate }

// The burst is written down before it's shown, so leaving halfway doesn't make it free.
pub action fire(rate: Rate) {
  restart if running

  change_round(it => it.fire(rate))
  @wanted_rate = rate
  @watched_rate = rate
  await frames.play(next => @flash = next, last: last_flash_of_burst)
}

pub fn name_count(band: Size, count: Count?) {
  // Another tab may have just dealt a plate with fewer bands.
  change_round(it => {
    if band < it.counts.size { it.name_count(band, count) }
  })
}

pub fn name_speed(speed: Speed) { change_round(it => it.name_speed(speed)) }

pub fn set_helped(wanted: Bool) { save(it => it.is_helped = wanted) }

pub fn dismiss(seen: Damage) { save(it => it.dismiss(seen)) }

// The answer is made final first, since the plate can be read before it has quite stopped.
pub action stop_wheel() {
  restart if running

  save_move(@current, it => it.stop_wheel())
  fire.stop()
  @flash = last_flash_of_burst  // That's the one to hold, even if a burst was just cut short.
  Window.scroll_into_view("top")
  if frames.prefers_stillness() { return }

  @braked = 0.0
  start = await Window.next_frame()
  while @braked < 1.0 {
    now = await Window.next_frame()
    @braked = min((now - start) / braking_ms, 1.0)
  }
}
