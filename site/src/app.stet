import site
import widgets/dialog
import widgets/tabs
import ./cabinet { Cabinet }
import ./game
import ./lesson { Lesson }
import ./play { Play }

const config = site.Config { base: "./" }

table Screen | title: Str {
  lesson     | "The trick"
  play       | "Play"
  cabinet    | "Cabinet"
}

// Someone who has played before goes straight back to their plate.
var screen = if game.current is none { Screen.lesson } else { Screen.play }

view Page() {
  <div class="studio dark">
    <header class="masthead" id="top">
      <h1>"Flashes on the Wheel"</h1>
      <tabs.Tabs
        id="screens"
        aria-label="Screens"
        items={Screen.all}
        selected={@screen}
        on.select={@screen = value}
      >
        view label(screen) { {screen.title} }
      </tabs.Tabs>
    </header>
    <main>
      <tabs.Panel id="screens">
        match @screen {
          :lesson => <Lesson on.play={start_playing()}/>
          :play => <Play/>
          :cabinet => <Cabinet on.play={start_playing()}/>
        }
      </tabs.Panel>
    </main>
    <dialog.ConfirmDialog/>
  </div>
}

fn start_playing() {
  @screen = :play
  Window.scroll_into_view("top")
}
