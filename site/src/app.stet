import site
import widgets/dialog
import widgets/tabs
import ./cabinet { Cabinet }
import ./evidence
import ./frames
import ./game
import ./lesson { Lesson }
import ./notice { DamageNotices }
import ./play { Play }
import ./progress { Progress }
import ./puzzle { Puzzle }
import ./round { Round }
import ./saving
import ./wheel

const config = site.Config { base: "./" }

// Nothing else moves with the screen's frames, and the wheel only runs down after the answer is in.
// Wheel is let off because any call of the browser's own API counts, and it has to paint.
claim never uses Window.next_frame except [frames.play, game.stop_wheel, wheel.Wheel]

// No view or handler gets at the secret plate, except by functions that are proved to keep it.
claim never uses Puzzle.secret except [
  evidence.sighting,
  evidence.picture,
  evidence.stopped_plate,
  Round.is_right,
  Round.is_won,
  Round.respun_at,
  Progress.stop_wheel,
]

// Nor can one peek by firing at a copy of the round, by stopping one, or by making a guess into a
// Puzzle to compare.
claim never uses Round.fire except [game.fire]
claim never uses Round.stop except [game.stop_wheel]
claim never uses Puzzle.of except [game.deal, Round.respun_at]

// Apart from the chart's switch and the notices, all that's saved goes through
// `Progress.make_move`.
claim never uses Storage.set except [game.save_move, game.set_helped, game.dismiss]

table Screen | title: Str {
  lesson     | "The trick"
  play       | "Play"
  cabinet    | "Cabinet"
}

// Someone who has played before goes straight back to their plate.
var screen = if game.current is none { Screen.lesson } else { Screen.play }

// After a killed browser, that plate may only come back a moment after the page has opened.
task resume_play {
  if game.current is not none { return }
  await saving.wait_for_recovery()
  if game.current is not none and @screen == :lesson { @screen = :play }
}

view Page() {
  <div class="studio dark">
    <header class="masthead" id="top">
      <h1>"Flashes on the Wheel"</h1>
      <tabs.Tabs
        id="screens"
        aria-label="Screens"
        items={Screen.all}
        selected={@screen}
        on.select={@screen = value}
      >
        view label(screen) { {screen.title} }
      </tabs.Tabs>
    </header>
    <main>
      <DamageNotices/>
      <tabs.Panel id="screens">
        match @screen {
          :lesson => <Lesson on.play={start_playing()}/>
          :play => <Play/>
          :cabinet => <Cabinet on.play={start_playing()}/>
        }
      </tabs.Panel>
    </main>
    <dialog.ConfirmDialog/>
  </div>
}

fn start_playing() {
  @screen = :play
  Window.scroll_into_view("top")
}
