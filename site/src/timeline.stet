// The timeline, with the controls that move through it.
import browser
import icons { Icon }
import ./chart { Chart }
import ./pen { fitted }
import ./playback
import ./pours { hour }
import ./readings { Lane, first_difference }
import ./session
import ./showtime
import ./tick { Tick }
import ./tray
import ./words { clock }

live lanes_top = chart.lanes_top(session.is_in_clockwork)

pub view Timeline() {
  <div class="timeline">
    <Transport/>
    <input
      type="range"
      aria-label="Time"
      aria-valuetext={clock(playback.minute)}
      min="0"
      max={hour}
      value={playback.minute}
      on.input={playback.seek(value)}
    />
    <ul class="lanes" style.padding-top="{@lanes_top}px">
      for lane in Lane.all { <LaneName lane={lane}/> }
    </ul>
    <Plot/>
  </div>
}

view Transport() {
  <div class="transport">
    <button class="plain" aria-label="Rewind" on.click={playback.seek(0)}>
      <Icon name={icons.skip_back}/>
    </button>
    <button
      class="plain"
      aria-label={if playback.is_playing { "Pause" } else { "Play" }}
      on.click={playback.toggle()}
    >
      <Icon name={if playback.is_playing { icons.pause } else { icons.play }}/>
    </button>
    <span role="timer">{clock(playback.minute)}</span>
  </div>
}

view LaneName(lane: Lane) {
  <li style.height="{chart.lane_height(lane)}px">
    <span class="name">{lane.label}</span>
    // A tick would give away whether the forecast is right.
    if showtime.known_until == hour and not session.is_in_clockwork {
      <Tick is_matched={first_difference(session.real_hour, session.drawn_hour, lane) is none}/>
    }
  </li>
}

fn minute_under(event: PointerEvent) -> Int { chart.minute_at(event.x, event.width) }

view Plot() {
  // The minute at which the pointer went down, for as long as it's held.
  var pressed_at: Int? = none

  live shown = Chart {
    real: session.real_hour,
    drawn: session.drawn_hour,
    untouched: session.untouched_hour,
    marks_delays: session.is_studying,
    lanes_top: @lanes_top,
    cups: session.cups,
    known_until: showtime.known_until,
    flags: if session.is_in_clockwork { tray.marks } else { showtime.marks },
  }

  fn press(minute: Int) {
    @pressed_at = minute
    playback.seek(minute)
  }

  fn let_go(minute: Int) {
    if @pressed_at.take() == minute { showtime.pin(minute) }
  }

  task repaint {
    restart on @shown, playback.now

    await next_draw()
    loop {
      canvas = document.element("canvas#timeline")
      (width, height) = (F64(canvas.client_width), F64(canvas.client_height))
      if fitted(canvas, width) is some(pen) {
        chart.paint(pen, width, height, @shown, playback.now)
      }

      await Window.wait_for(["resize"])
    }
  }

  <canvas
    id="timeline"
    role="img"
    aria-label="The timeline"
    on.pointerdown={if event.button == 0 { press(minute_under(event)) }}
    on.pointermove={if @pressed_at is not none { playback.seek(minute_under(event)) }}
    on.pointerup={let_go(minute_under(event))}
    on.pointercancel={@pressed_at = none}
  ></canvas>
}
