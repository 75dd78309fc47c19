// The clock. The whole hour is worked out in advance, so this only chooses which moment is shown.
import ./act
import ./pours { hour }
import ./show { posting_minute }

var position = 0.0
pub var is_playing = not prefers_stillness()

// The clock can't go past 10:15 until the crowd has been given its times.
live last_minute = if act.current is :waiting { posting_minute } else { hour }

pub live now = min(@position, F64(@last_minute))
pub live minute = @now.round().to_int_clamped(0, hour)

pub fn prefers_stillness() -> Bool { Window.matches_media("(prefers-reduced-motion: reduce)") }

// Stops the clock at a whole minute.
pub fn seek(to: Int) {
  @position = F64(to.clamp(0, @last_minute))
  @is_playing = false
}

pub fn play_from(start: Int) {
  seek(start)
  @is_playing = true
}

pub fn start_over() {
  if prefers_stillness() { seek(0) } else { play_from(0) }
}

pub fn toggle() {
  if @is_playing {
    seek(@minute)
  } else {
    play_from(if @minute >= @last_minute { 0 } else { @minute })
  }
}

task tick {
  run while @is_playing

  var last_frame = await Window.next_frame()
  while @now < F64(@last_minute) {
    frame = await Window.next_frame()

    // A hidden tab gets no frames, so a long gap counts as a short one.
    seconds = min(frame - last_frame, 250.0) / 1000.0
    @position = @now + seconds * act.current.minutes_a_second
    last_frame = frame
  }

  @is_playing = false
}
