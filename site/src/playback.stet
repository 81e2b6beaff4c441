// Plays flashes in slow motion. A screen is a strobe too, and one that sampled the wheel at its own
// refresh rate would add standstills of its own. So the clock only decides *when* the next flash is
// shown, and never *which*: a slow screen takes longer, and shows the same pictures.
import ./strobe { Flash }

// That's about 15 flashes a second, which makes a burst last three seconds.
const flash_micros = 66_000
pub const last_flash_of_burst: Flash = 45

pub type Playback { pub readonly flash: Flash = 0, waited_micros: Int = 0 }
  claim 0 <= @waited_micros < flash_micros

pub fn Playback.new() -> Playback { Playback {} }

// Call this once for each frame of the screen, with the time since the one before.
pub fn Playback.advance(edit self, micros: u32) {
  // However long the frame took, no flash is skipped and none is shown out of turn.
  claim @flash == old @flash or @flash == old @flash + 1
  claim if micros >= flash_micros { @flash == old @flash + 1 }

  // A shorter frame's time all counts, so a fast screen neither hurries a burst nor stalls it.
  claim if micros < flash_micros {
    @flash * flash_micros + @waited_micros
      == old @flash * flash_micros + old @waited_micros + micros
  }

  @waited_micros += min(Int(micros), flash_micros)
  if @waited_micros >= flash_micros {
    @waited_micros -= flash_micros
    @flash += 1
  }
}
