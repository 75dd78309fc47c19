// The clock. The whole hour is worked out in advance, so this only chooses which moment is shown.
import ./pours { hour }

const minutes_a_second = 1.5

pub var now = 0.0
pub var is_playing = not prefers_stillness()

pub live minute = @now.round().to_int_clamped(0, hour)
pub live last_minute = hour

pub fn prefers_stillness() -> Bool { Window.matches_media("(prefers-reduced-motion: reduce)") }

// Stops the clock at a whole minute.
pub fn seek(to: Int) {
  @now = F64(to.clamp(0, @last_minute))
  @is_playing = false
}

pub fn play_from(start: Int) {
  seek(start)
  @is_playing = true
}

pub fn toggle() {
  if @is_playing {
    seek(@minute)
  } else {
    play_from(if @minute >= @last_minute { 0 } else { @minute })
  }
}

task tick {
  run while @is_playing

  var last_frame = await Window.next_frame()
  while @now < F64(@last_minute) {
    frame = await Window.next_frame()

    // A hidden tab gets no frames, so a long gap counts as a short one.
    seconds = min(frame - last_frame, 250.0) / 1000.0
    @now = min(@now + seconds * minutes_a_second, F64(@last_minute))
    last_frame = frame
  }

  @is_playing = false
}
