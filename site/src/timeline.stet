// The timeline, with the controls that move through it.
import browser
import icons { Icon }
import ./act
import ./chart { Chart }
import ./chart_paint
import ./display
import ./lanes
import ./pen { fitted }
import ./playback
import ./pours { hour }
import ./readings { Lane, first_difference }
import ./showtime
import ./tick { Tick }
import ./touch { Press }
import ./words { clock }

live lanes_top = lanes.lanes_top(display.has_flag_row)

pub view Timeline() {
  <div class="timeline">
    <Transport/>
    <Slider/>
    <ul class="lanes" style.padding-top="{@lanes_top}px">
      for lane in Lane.all { <LaneName lane={lane}/> }
    </ul>
    <Plot/>
  </div>
}

view Transport() {
  <div class="transport">
    <button class="plain" aria-label="Rewind" on.click={playback.seek(0)}>
      <Icon name={icons.skip_back}/>
    </button>
    <button
      class="plain"
      aria-label={if playback.is_playing { "Pause" } else { "Play" }}
      on.click={playback.toggle()}
    >
      <Icon name={if playback.is_playing { icons.pause } else { icons.play }}/>
    </button>
    <span role="timer">{clock(playback.minute)}</span>
  </div>
}

// The browser moves a slider to wherever a finger lands, so the clock waits to see what it does.
view Slider() {
  var held: Press? = none
  var asked_for: Int? = none

  fn obey() {
    if @asked_for.take() is some(minute) { playback.seek(minute) }
  }

  fn slide(minute: Int) {
    @asked_for = minute
    if @held?.is_sure else true { obey() }
  }

  // A finger that's scrolling can go on moving the slider, so it's held until the touch ends.
  fn forget() {
    @held = none
    @asked_for = none
  }

  <input
    type="range"
    aria-label="Time"
    aria-valuetext={clock(playback.minute)}
    min="0"
    max={hour}
    value={playback.minute}
    on.input={slide(value)}
    on.pointerdown={@held = Press(event)}
    on.pointermove={if edit @held is some(press) and press.follow(event) { obey() }}
    on.pointerup={obey()}
    on.touchend={forget()}
    on.touchcancel={forget()}
    on.keydown={forget()}
  />
}

view LaneName(lane: Lane) {
  <li style.height="{lanes.lane_height(lane)}px">
    <span class="name">{lane.label}</span>
    // A tick would give away whether the forecast is right.
    if showtime.known_until == hour and act.current.has_cutaway {
      <Tick is_matched={first_difference(display.real_hour, display.drawn_hour, lane) is none}/>
    }
  </li>
}

fn minute_under(event: PointerEvent) -> Int { lanes.minute_at(event.x, event.width) }

view Plot() {
  var held: Press? = none
  var pressed_at = 0

  live shown = Chart {
    real: display.real_hour,
    drawn: display.drawn_hour,
    untouched: display.untouched_hour,
    has_delays: display.has_delays,
    lanes_top: @lanes_top,
    cups: display.cups,
    known_until: showtime.known_until,
    flags: display.flags,
  }

  fn press(event: PointerEvent) {
    @held = Press(event)
    @pressed_at = minute_under(event)
    move(event)
  }

  fn move(event: PointerEvent) {
    if edit @held is some(it) and it.follow(event) { playback.seek(minute_under(event)) }
  }

  fn let_go(event: PointerEvent) {
    if @held?.pointer != event.id { return }
    minute = minute_under(event)
    if @held.take()?.is_sure == false { playback.seek(minute) }
    if minute == @pressed_at { showtime.pin(minute) }
  }

  task repaint {
    restart on @shown, playback.now

    await next_draw()
    loop {
      canvas = document.element("canvas#timeline")
      (width, height) = (F64(canvas.client_width), F64(canvas.client_height))
      if fitted(canvas, width) is some(pen) {
        chart_paint.paint(pen, width, height, @shown, playback.now)
      }

      await Window.wait_for(["resize"])
    }
  }

  <canvas
    id="timeline"
    role="img"
    aria-label="The timeline"
    on.pointerdown={if event.button == 0 { press(event) }}
    on.pointermove={move(event)}
    on.pointerup={let_go(event)}
    on.pointercancel={@held = none}
  ></canvas>
}
