// Paints the timeline. The model's readings are solid, and the cutaway's are outlines.
import browser
import ./chart { Chart }
import ./chart_plan { Plan, plan }
import ./lanes { Strip, cup_radius, cup_tip, flag_size, roomy_width, ruler_height, x_of }
import ./lettering { Caption }
import ./pen {
  Pen, Point, box, cup_color, delay_color, faint_chalk, line, outline, shape, slate, teardrop,
  water_blue, width_of, write, yellow_chalk,
}
import ./pours { hour }
import ./readings { Burst, Lane }
import ./show { Outcome, Posting }
import ./words { clock }

const secret_color = "#141f24"

pub fn paint(pen: Pen, width: F64, height: F64, chart: Chart, now: F64) {
  planned = plan(chart, width, height, (text, size) => width_of(pen, text, size))
  secret_from = if chart.known_until < hour {
    x_of(F64(chart.known_until) + 0.5, width)
  } else {
    width
  }

  box(pen, Point(0.0, 0.0), width, height, slate)
  box(pen, Point(secret_from, ruler_height), width, height, secret_color)
  paint_ruler(pen, width, height)
  for strip in planned.strips {
    line(pen, [Point(0.0, strip.ceiling), Point(width, strip.ceiling)], "#ffffff22", 1.0)
  }

  paint_poles(pen, planned, chart.flags)
  for strip in planned.strips { paint_lane(pen, strip, chart) }

  x = x_of(now, width)
  line(pen, [Point(x, ruler_height), Point(x, height)], "#ffffff99", 1.0)
  for nth, area in planned.flags { paint_flag(pen, area.corner(), chart.flags[nth].outcome) }

  for it in planned.captions { paint_caption(pen, it, secret_from) }
}

// Lettering goes on last, on a patch of bare board, so that nothing is drawn through it.
fn paint_caption(pen: Pen, it: Caption, secret_from: F64) {
  area = it.area
  edge = secret_from.clamp(area.left, area.right())
  box(pen, area.corner(), edge - area.left, area.height, slate)
  box(pen, Point(edge, area.top), area.right() - edge, area.height, secret_color)
  write(pen, it.text, area.center(), it.size, it.color)
}

fn paint_ruler(pen: Pen, width: F64, height: F64) {
  minutes_between_labels = if width < roomy_width { 15 } else { 5 }
  for minute in 0..=hour {
    x = x_of(F64(minute), width)
    color = if minute % 5 == 0 { "#ffffff22" } else { "#ffffff0a" }
    line(pen, [Point(x, ruler_height), Point(x, height)], color, 1.0)
    if minute % minutes_between_labels == 0 {
      write(pen, clock(minute), Point(x.clamp(17.0, width - 17.0), 12.0), 11.0, faint_chalk)
    }
  }
}

fn paint_lane(pen: Pen, strip: Strip, chart: Chart) {
  for burst in chart.known_bursts(strip.lane) {
    paint_real(pen, strip, burst)
    if chart.has_delays and strip.lane.vent is not none { paint_delay(pen, strip, burst) }
  }

  for burst in chart.drawn_bursts(strip.lane) { paint_drawn(pen, strip, burst) }
  for pour in chart.cups_in(strip.lane) {
    teardrop(pen, strip.cup(pour), cup_radius, cup_color(pour.cup), height: cup_tip)
  }
}

table flag_color(outcome: Outcome) -> Str {
  :awaited or :on_time => "#8fe0a0"
  else                 => "#ff9d85"
}

const pole_width = 2.0

// A pole stops short of any lettering in its way, and goes on below it. The margins allow for its
// width and its round ends.
fn paint_poles(pen: Pen, planned: Plan, flags: [Posting]) {
  last = planned.strips[Int(Lane.old_tardy)]
  for flag in flags {
    (x, color) = (last.x(flag.minute), flag_color(flag.outcome))
    var top = ruler_height + 2.0
    in_the_way =
      planned.captions.map(it => it.area).filter(it => it.left - 1.5 < x < it.right() + 1.5)
    for area in in_the_way.sorted_by(it => it.top) {
      above = area.top - 3.0
      if top < above {
        line(pen, [Point(x, top), Point(x, above)], color, pole_width)
      }

      top = area.bottom() + 2.0
    }

    line(pen, [Point(x, top), Point(x, last.floor())], color, pole_width)
  }
}

// It's a pennant until its time is marked, and then has a tick or a cross.
fn paint_flag(pen: Pen, corner: Point, outcome: Outcome) {
  color = flag_color(outcome)
  if outcome is :awaited {
    shape(pen, [Point(0.0, 1.0), Point(14.0, 7.0), Point(0.0, 13.0)].map(it => corner + it), color)
    return
  }

  box(pen, corner, flag_size, flag_size, color, radius: 2.0)
  if outcome is :on_time {
    line(
      pen,
      [Point(3.5, 8.0), Point(6.5, 11.5), Point(12.0, 3.5)].map(it => corner + it),
      slate,
      2.2,
    )
  } else {
    line(pen, [corner + Point(3.5, 3.5), corner + Point(11.5, 11.5)], slate, 2.2)
    line(pen, [corner + Point(3.5, 11.5), corner + Point(11.5, 3.5)], slate, 2.2)
  }
}

table bar_color(lane: Lane) -> Str {
  :rumbles => "#c9a0f0"
  :drain   => "#5a93a8"
  else     => water_blue
}

fn paint_real(pen: Pen, strip: Strip, burst: Burst) {
  bar = strip.bar(burst)
  box(pen, bar.corner(), bar.width, bar.height, bar_color(strip.lane), radius: 1.5)
}

// A line from where the eruption would have been, had nothing been poured.
fn paint_delay(pen: Pen, strip: Strip, burst: Burst) {
  delay = burst.delay else return
  if delay == 0 { return }

  (usual, x, y) = (strip.x(burst.minute - delay), strip.x(burst.minute), strip.floor() + 1.0)
  line(pen, [Point(usual, y - 7.0), Point(usual, y), Point(x, y)], delay_color, 2.0)
}

fn paint_drawn(pen: Pen, strip: Strip, burst: Burst) {
  ring = strip.outline(burst)
  pen.begin_path()
  pen.round_rect(ring.left, ring.top, ring.width, ring.height, 3)
  outline(pen, yellow_chalk, strip.outline_thickness())
}
