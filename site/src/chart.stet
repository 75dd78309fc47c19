// Paints the timeline, in CSS pixels. The model's readings are solid, and the cutaway's are
// outlines.
import browser
import ./pen {
  Pen, Point, box, chalk, cup_color, faint_chalk, line, outline, shape, slate, teardrop, water_blue,
  width_of, write, yellow_chalk,
}
import ./pours { Pour, hour }
import ./readings { Burst, Lane, bursts, times }
import ./show { Outcome, Posting }
import ./water { Hour }
import ./words { clock }

const delay_color = "#ffa9c0"
const figure_size = 11.0
const flag_size = 15.0
const margin = 12.0
const ruler_height = 22.0

// In Clockwork a cup can be poured at any flag's minute, so the flags fly above the lanes.
pub fn lanes_top(is_clockwork: Bool) -> F64 {
  ruler_height + (if is_clockwork { flag_size + 3.0 } else { 0.0 })
}

// A chart that's narrower than this, as on a phone, has fewer labels.
const roomy_width = 480.0

pub table lane_height(lane: Lane) -> F64 {
  :rumbles => 24.0
  :drain   => 32.0
  else     => 38.0
}

pub data Chart {
  real: Hour,
  drawn: Hour,
  untouched: Hour,
  // In a show, the delays from the untouched hour would read as a verdict on the posted times.
  marks_delays: Bool,
  lanes_top: F64,
  cups: List<Pour>,
  // In a show, the model's readings after this minute are still a secret.
  known_until: Int,
  // The posted times in order, with the marks that they've been given so far.
  flags: List<Posting>,
}

pub fn minute_at(x: F64, width: F64) -> Int {
  ((x - margin) / (width - 2.0 * margin) * F64(hour)).round().to_int_clamped(0, hour)
}

// The part of the canvas that one lane has.
data Strip { lane: Lane, top: F64, width: F64 }

fn x_of(minute: F64, width: F64) -> F64 { margin + minute / F64(hour) * (width - 2.0 * margin) }

fn Strip.x(self, minute: Int) -> F64 { x_of(F64(minute), @width) }
fn Strip.floor(self) -> F64 { @top + lane_height(@lane) - 4.0 }
fn Strip.bar_width(self) -> F64 { (@x(1) - @x(0)) * 0.5 }
fn Strip.is_roomy(self) -> Bool { @width >= roomy_width }

fn Strip.bar_height(self, amount: Int) -> F64 {
  match @lane {
    :rumbles => 8.0 * F64(amount)
    // The drain usually takes a unit or two, but a pocket can flush twenty down it at once.
    :drain => 32.0 * F64(amount) / F64(amount + 5)
    else => 3.3 * F64(amount)
  }
}

pub fn paint(pen: Pen, width: F64, height: F64, chart: Chart, now: F64) {
  box(pen, Point(0.0, 0.0), width, height, slate)
  if chart.known_until < hour {
    box(
      pen,
      Point(x_of(F64(chart.known_until) + 0.5, width), ruler_height),
      width,
      height,
      "#0d1519aa",
    )
  }

  paint_ruler(pen, width, height)

  // On a phone the canvas is taller, since each lane has its name in a row above it.
  name_height = (height - chart.lanes_top - Lane.all.sum(lane_height)) / F64(Lane.all.size)
  var strips = List<Strip>(), top = chart.lanes_top
  for lane in Lane.all {
    line(pen, [Point(0.0, top), Point(width, top)], "#ffffff22", 1.0)
    strips.push(Strip { lane, top: top + name_height, width })
    top += name_height + lane_height(lane)
  }

  paint_poles(pen, strips, chart)
  for strip in strips { paint_lane(pen, strip, chart) }

  x = x_of(now, width)
  line(pen, [Point(x, ruler_height), Point(x, height)], "#ffffff99", 1.0)
  paint_flags(pen, width, chart.flags)
}

fn paint_ruler(pen: Pen, width: F64, height: F64) {
  minutes_between_labels = if width < roomy_width { 15 } else { 5 }
  for minute in 0..=hour {
    x = x_of(F64(minute), width)
    color = if minute % 5 == 0 { "#ffffff22" } else { "#ffffff0a" }
    line(pen, [Point(x, ruler_height), Point(x, height)], color, 1.0)
    if minute % minutes_between_labels == 0 {
      write(pen, clock(minute), Point(x.clamp(17.0, width - 17.0), 12.0), 11.0, faint_chalk)
    }
  }
}

fn Chart.known_bursts(self, lane: Lane) -> List<Burst> {
  bursts(@real, @untouched, lane).filter(it => it.minute <= @known_until)
}

// The lettering to the left of an eruption, which ends at `end`.
data Figure { text: Text, end: Point, color: Text }

// Each of the model's eruptions has its size, and each that the cutaway still expects has its time.
fn figures(strip: Strip, chart: Chart) -> List<Figure> {
  if strip.lane.vent is none { return [] }

  // Any higher, and a show's flags would touch those in the top lane.
  y = strip.floor() - 12.0
  sizes = chart.known_bursts(strip.lane).map(burst => {
    end = Point(strip.x(burst.minute) - strip.bar_width() / 2.0 - 5.0, y)
    Figure { text: "{burst.amount}", end, color: chalk }
  })

  if strip.lane != :old_tardy { return sizes }
  sizes + times(chart.drawn, :old_tardy).filter(it => it > chart.known_until).map(minute => {
    text = if strip.is_roomy() { clock(minute) } else { ":{(minute % 60).zero_pad(2)}" }
    Figure { text, end: Point(strip.x(minute) - strip.bar_width() - 2.0, y), color: yellow_chalk }
  })
}

fn paint_lane(pen: Pen, strip: Strip, chart: Chart) {
  real = chart.known_bursts(strip.lane)
  for nth, burst in real {
    paint_real(pen, strip, burst)
    if chart.marks_delays and strip.lane.vent is not none {
      paint_delay(pen, strip, burst, real.get(nth + 1)?.minute)
    }
  }

  for burst in bursts(chart.drawn, chart.untouched, strip.lane) { paint_drawn(pen, strip, burst) }
  for figure in figures(strip, chart) {
    write(pen, figure.text, figure.end, figure_size, figure.color, align: :right)
  }

  for pour in chart.cups {
    if pour.vent == strip.lane.vent {
      teardrop(pen, Point(strip.x(pour.minute), strip.top + 10.0), 5.0, cup_color(pour.cup))
    }
  }
}

table flag_color(outcome: Outcome) -> Str {
  :awaited or :on_time => "#8fe0a0"
  else                 => "#ff9d85"
}

// A pole stops short of each figure in its way, and goes on below it.
fn paint_poles(pen: Pen, strips: [Strip], chart: Chart) {
  if chart.flags.is_empty() { return }
  lettering = strips.flat_map(strip => figures(strip, chart))
  last = strips[Int(Lane.old_tardy)]
  for flag in chart.flags {
    (x, color) = (last.x(flag.minute), flag_color(flag.outcome))
    var top = ruler_height + 2.0
    for figure in lettering.filter(it => is_in_the_way(pen, it, x)) {
      above = figure.end.y - 9.0
      if top < above { line(pen, [Point(x, top), Point(x, above)], color, 2.0) }
      top = figure.end.y + 8.0
    }

    line(pen, [Point(x, top), Point(x, last.floor())], color, 2.0)
  }
}

fn is_in_the_way(pen: Pen, figure: Figure, pole: F64) -> Bool {
  -2.5 < figure.end.x - pole < width_of(pen, figure.text, figure_size) + 2.5
}

// A flag flies lower if the one before it would hide its mark.
fn paint_flags(pen: Pen, width: F64, flags: [Posting]) {
  var above = List<Point>()
  for flag in flags {
    var corner = Point(min(x_of(F64(flag.minute), width), width - flag_size), ruler_height + 1.0)
    while above.any(it => it.y == corner.y and corner.x - it.x <= flag_size) {
      corner.y += flag_size + 1.0
    }

    paint_flag(pen, corner, flag.outcome)
    above.push(corner)
  }
}

// It's a pennant until its time is marked, and then has a tick or a cross.
fn paint_flag(pen: Pen, corner: Point, outcome: Outcome) {
  color = flag_color(outcome)
  if outcome is :awaited {
    shape(pen, [Point(0.0, 1.0), Point(14.0, 7.0), Point(0.0, 13.0)].map(it => corner + it), color)
    return
  }

  box(pen, corner, flag_size, flag_size, color, radius: 2.0)
  if outcome is :on_time {
    line(
      pen,
      [Point(3.5, 8.0), Point(6.5, 11.5), Point(12.0, 3.5)].map(it => corner + it),
      slate,
      2.2,
    )
  } else {
    line(pen, [corner + Point(3.5, 3.5), corner + Point(11.5, 11.5)], slate, 2.2)
    line(pen, [corner + Point(3.5, 11.5), corner + Point(11.5, 3.5)], slate, 2.2)
  }
}

table bar_color(lane: Lane) -> Str {
  :rumbles => "#c9a0f0"
  :drain   => "#5a93a8"
  else     => water_blue
}

fn paint_real(pen: Pen, strip: Strip, burst: Burst) {
  (width, height) = (strip.bar_width(), strip.bar_height(burst.amount))
  corner = Point(strip.x(burst.minute) - width / 2.0, strip.floor() - height)
  box(pen, corner, width, height, bar_color(strip.lane), radius: 1.5)
}

// A line from where the eruption would have been, had nothing been poured.
fn paint_delay(pen: Pen, strip: Strip, burst: Burst, next: Int?) {
  delay = burst.delay else return
  if delay == 0 { return }

  (usual, x, y) = (strip.x(burst.minute - delay), strip.x(burst.minute), strip.floor() + 1.0)
  line(pen, [Point(usual, y - 7.0), Point(usual, y), Point(x, y)], delay_color, 2.0)

  // The label goes below the cups, and has to end before the next eruption's figure.
  start = Point(x + (if strip.is_roomy() { 8.0 } else { 5.0 }), y - 12.0)
  end = next.map(minute => strip.x(minute) - strip.bar_width() / 2.0 - 14.0) else strip.width
  labels = [words.delay(delay), words.short_delay(delay)]
  if labels.first_where(it => start.x + width_of(pen, it, 10.0) <= end) is some(label) {
    write(pen, label, start, 10.0, delay_color, align: :left)
  }
}

fn paint_drawn(pen: Pen, strip: Strip, burst: Burst) {
  gap = if strip.is_roomy() { 2.0 } else { 1.0 }
  (width, height) = (strip.bar_width() + 2.0 * gap, strip.bar_height(burst.amount) + 2.0 * gap)
  pen.begin_path()
  pen.round_rect(
    strip.x(burst.minute) - width / 2.0,
    strip.floor() + gap - height,
    width,
    height,
    3,
  )
  outline(pen, yellow_chalk, gap * 0.75)
}
