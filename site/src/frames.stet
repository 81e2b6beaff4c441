// The only place where the screen's frames meet the lamp's flashes.
import ./playback { Playback }
import ./strobe { Flash }

// Shows the flashes from the first to `last`, in order, and each for at least one frame.
pub fn play(show: fn(Flash), last: Flash = u32.max_value()) {
  // It starts at the first flash, and then shows the same one again or the next, up to the last.
  claim before show_flash(flash, _) {
    flash <= last
      and if show_flash called {
        last show_flash(latest) returned _ and (flash == latest or flash == latest + 1)
      } else {
        flash == 0
      }
  }

  // The screen gets a frame between each picture and the next.
  claim before show_flash(_, _) {
    after show_flash(_, _) returned _ { Window.next_frame returned _ }
  }

  // A burst that's played to its end has shown every flash, and holds the last.
  claim every flash: Flash {
    if flash <= last { show_flash(flash) called }
  }

  claim last show_flash(held) returned _ and held == last

  var playback = Playback()
  show_flash(playback.flash, show)
  var previous_frame = await Window.next_frame()
  while playback.flash < last {
    frame = await Window.next_frame()
    playback.advance(u32(((frame - previous_frame) * 1000.0).to_int_clamped(0, 1_000_000)))
    previous_frame = frame
    show_flash(playback.flash, show)
  }
}

// A claim can't name the calls of a function parameter, so `play` makes them all through this.
fn show_flash(flash: Flash, show: fn(Flash)) { show(flash) }

pub fn prefers_stillness() -> Bool { Window.matches_media("(prefers-reduced-motion: reduce)") }
