// The player's moves, and what the lamp is doing in this tab.
import ./damage { Damage }
import ./frames
import ./level { Level, all_rates }
import ./playback { last_flash_of_burst }
import ./progress { Progress }
import ./puzzle { Kind }
import ./round { Round }
import ./saving
import ./strobe { Count, Rate, Speed }

const braking_ms = 2400.0

pub live current = saving.latest.round
pub live is_helped = saving.latest.is_helped
pub live trophies = saving.latest.trophies
pub live seal_count = saving.latest.seal_count()

var wanted_rate: Rate = 24
var watched_rate: Rate? = none
pub var flash = last_flash_of_burst

tested claim fire.running or @flash == last_flash_of_burst

// How far the wheel has run down, from 0 to 1.
pub var braked = 0.0

// The lamp may have changed since it was tuned, so this is the nearest rate that it has.
pub live tuned_rate = nearest_rate(@current?.puzzle.rates() else all_rates, @wanted_rate)

// The picture is always of one of this round's bursts, even if another tab has dealt a new plate.
pub live shown_rate = if @bursts.any(rate => rate == @watched_rate) {
  @watched_rate
} else {
  @bursts.last()
}

live bursts: List<Rate> = @current?.bursts else []

fn nearest_rate(rates: [Rate], wanted: Rate) -> Rate {
  rates.min_by(rate => (rate - wanted).abs()) else panic("every lamp has a rate")
}

// The move is dropped if another tab has changed the round since the player saw it.
fn save_move(seen: Round?, move: pure fn(edit Progress)) {
  saving.save(it => it.make_move(seen, move))
}

fn change_round(change: pure fn(edit Round)) {
  save_move(@current, it => {
    if edit it.round is some(playing) { change(edit playing) }
  })
}

pub fn deal(level: Level, kind: Kind, replacing: Round?) {
  dealt = Round(puzzle.deal(level, Random.below(1 << 32), kind: kind))
  save_move(replacing, it => it.round = copy dealt)
  Window.scroll_into_view("top")
}

pub fn respin(seen: Round?) {
  seed = Random.below(1 << 32)
  save_move(seen, it => it.respin(seed))
  Window.scroll_into_view("top")
}

pub fn tune(rate: Rate) { @wanted_rate = rate }

// The burst is written down before it's shown, so leaving halfway doesn't make it free.
pub action fire(rate: Rate) {
  restart if running

  change_round(it => it.fire(rate))
  @wanted_rate = rate
  @watched_rate = rate
  await frames.play(next => @flash = next, last: last_flash_of_burst)
}

pub fn name_count(band: Size, count: Count?) {
  // Another tab may have just dealt a plate with fewer bands.
  change_round(it => {
    if band < it.counts.size { it.name_count(band, count) }
  })
}

pub fn name_speed(speed: Speed) { change_round(it => it.name_speed(speed)) }

pub fn set_helped(wanted: Bool) { saving.save(it => it.is_helped = wanted) }

pub fn dismiss(seen: Damage) { saving.save(it => it.dismiss(seen)) }

// The answer is made final first, since the plate can be read before it has quite stopped.
pub action stop_wheel() {
  restart if running

  save_move(@current, it => it.stop_wheel())
  fire.stop()
  @flash = last_flash_of_burst  // That's the one to hold, even if a burst was just cut short.
  Window.scroll_into_view("top")
  if frames.prefers_stillness() { return }

  @braked = 0.0
  start = await Window.next_frame()
  while @braked < 1.0 {
    now = await Window.next_frame()
    @braked = min((now - start) / braking_ms, 1.0)
  }
}
