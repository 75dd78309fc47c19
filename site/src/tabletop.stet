// The picture of the ranger's model.
import browser
import ./chalkboard
import ./drafting
import ./experiments { VentPlates }
import ./landscape
import ./layout
import ./pen { Pen, fitted }
import ./playback
import ./plumes
import ./section { Section }
import ./session

fn paint(pen: Pen) {
  landscape.paint_backdrop(pen)
  plumes.paint(pen, session.real_hour, session.drawn_hour, playback.now)
  for cup in session.cups { plumes.paint_cup(pen, cup, playback.now) }
  landscape.paint_ground(pen)
  chalkboard.paint(pen, session.current.cutaway, drafting.sites, drafting.site)
  Section { geyser: session.current.cutaway, frames: session.drawn_hour, now: playback.now }.paint(
    pen
  )
  landscape.paint_table(pen)
}

pub view Tabletop() {
  task repaint {
    restart on session.current, session.cups, drafting.site, playback.now

    await next_draw()
    loop {
      if fitted(document.element("canvas#tabletop"), layout.width) is some(pen) { paint(pen) }
      await Window.wait_for(["resize"])
    }
  }

  <div class="tabletop">
    <canvas id="tabletop" role="img" aria-label="The model geyser"></canvas>
    <VentPlates/>
  </div>
}
