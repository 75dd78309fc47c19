// The picture of the ranger's model.
import browser
import widgets/toasts
import ./act
import ./chalkboard
import ./display
import ./drafting
import ./experiments { VentPlates }
import ./layout
import ./pen { Pen, Point, fitted }
import ./playback
import ./plumbing { Chamber, Site }
import ./scene
import ./session
import ./touch { Press }

// A press that began on a site. Letting go there digs it, and elsewhere cuts a channel.
data Pull { press: Press, from: Site, to: Point }

var pull: Pull? = none
var hovered: Site? = none

fn point_of(event: PointerEvent) -> Point {
  Point(event.x, event.y) * (layout.width / event.width)
    - Point(0.0, layout.headroom(event.width, event.height))
}

fn site_under(event: PointerEvent) -> Site? {
  if act.current is :bench { layout.site_at(point_of(event), drafting.sites) } else { none }
}

fn press(event: PointerEvent) {
  if event.button != 0 { return }
  from = site_under(event) else return
  @pull = Pull { press: Press(event), from, to: point_of(event) }
  move(event)
}

fn move(event: PointerEvent) {
  @hovered = site_under(event)
  if edit @pull is some(held) and held.press.follow(event) {
    drafting.choose(held.from)
    held.to = point_of(event)
  }
}

fn let_go(event: PointerEvent) {
  if @pull?.press.pointer != event.id { return }
  from = @pull.take()?.from else return
  drafting.choose(from)
  target = site_under(event)
  if target == from {
    if not session.current.cutaway.has(from) { drafting.dig(from, Chamber {}) }
  } else if target is not none or layout.is_on_gutter(point_of(event)) {
    if not drafting.connect(from, target) {
      toasts.show("Water only spills downhill, to the right.")
    }
  }
}

fn paint_pointer(pen: Pen) {
  if @hovered is some(site) { chalkboard.paint_ring(pen, session.current.cutaway, site) }
  if @pull is some(held) and held.press.is_sure and held.from != @hovered {
    chalkboard.paint_pull(pen, session.current.cutaway, held.from, held.to)
  }
}

pub view Tabletop() {
  task repaint {
    restart on scene.description,
      display.uncovered,
      session.current,
      display.cups,
      drafting.site,
      playback.now,
      @pull,
      @hovered

    await next_draw()
    loop {
      canvas = document.element("canvas#tabletop")
      if fitted(canvas, layout.width) is some(pen) {
        headroom = layout.headroom(F64(canvas.client_width), F64(canvas.client_height))
        pen.translate(0, headroom)
        scene.paint(pen, headroom)
        paint_pointer(pen)
      }

      await Window.wait_for(["resize"])
    }
  }

  <div class="tabletop">
    <canvas
      id="tabletop"
      role="img"
      aria-label={scene.description}
      class.pointing={@hovered is not none}
      on.pointerdown={press(event)}
      on.pointermove={move(event)}
      on.pointerup={let_go(event)}
      on.pointercancel={@pull = none}
      on.pointerleave={@hovered = none}
    ></canvas>
    <VentPlates/>
  </div>
}
