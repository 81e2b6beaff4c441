// The only place where the screen's frames meet the lamp's flashes.
import ./playback { Playback }
import ./strobe { Flash }

// Shows the flashes from the first to `last`, in order, and each for at least one frame.
pub fn play(show: fn(Flash), last: Flash = u32.max_value()) {
  var playback = Playback()
  show(playback.flash)
  var previous_frame = await Window.next_frame()
  while playback.flash < last {
    frame = await Window.next_frame()
    playback.advance(u32(((frame - previous_frame) * 1000.0).to_int_clamped(0, 1_000_000)))
    previous_frame = frame
    show(playback.flash)
  }
}

pub fn prefers_stillness() -> Bool { Window.matches_media("(prefers-reduced-motion: reduce)") }
