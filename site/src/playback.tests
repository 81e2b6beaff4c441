fn seconds_for_burst(frames_a_second: u32) -> F64 {
  var playback = Playback(), frames = 0
  while playback.flash < last_flash_of_burst {
    playback.advance(1_000_000 / frames_a_second)
    frames += 1
  }

  F64(frames) / F64(frames_a_second)
}

test "a burst takes three seconds on any ordinary screen" {
  expect 2.95 < seconds_for_burst(each(24, 30, 60, 75, 144, 240)) < 3.05
}

test "a screen that can't keep up gets one flash a frame" { expect seconds_for_burst(5) == 9.0 }
