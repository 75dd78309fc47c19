// Paints the timeline, in CSS pixels. The model's readings are solid, and the cutaway's are
// outlines.
import browser
import ./area { Area }
import ./lettering { Caption, Mark, Request, line_height }
import ./pen {
  Pen, Point, box, chalk, cup_color, faint_chalk, line, outline, shape, slate, teardrop, water_blue,
  width_of, write, yellow_chalk,
}
import ./pours { Pour, hour }
import ./readings { Burst, Lane, bursts, times }
import ./show { Outcome, Posting }
import ./water { Hour }
import ./words { clock }

const delay_color = "#ffa9c0"
const secret_color = "#141f24"
const figure_size = 11.0
const label_size = 10.0
const flag_size = 15.0
const margin = 12.0
const ruler_height = 22.0

pub fn lanes_top(has_flag_row: Bool) -> F64 {
  ruler_height + (if has_flag_row { flag_size + 3.0 } else { 0.0 })
}

// A chart that's narrower than this, as on a phone, has fewer labels.
const roomy_width = 480.0

pub table lane_height(lane: Lane) -> F64 {
  :rumbles => 24.0
  :drain   => 32.0
  else     => 38.0
}

pub data Chart {
  real: Hour,
  drawn: Hour,
  untouched: Hour,
  // Whether to show how far each eruption moved from the untouched hour.
  marks_delays: Bool,
  lanes_top: F64,
  cups: List<Pour>,
  // In a show, the model's readings after this minute are still a secret.
  known_until: Int,
  // The posted times in order, with the marks that they've been given so far.
  flags: List<Posting>,
}

pub fn minute_at(x: F64, width: F64) -> Int {
  ((x - margin) / (width - 2.0 * margin) * F64(hour)).round().to_int_clamped(0, hour)
}

// The part of the canvas that one lane has. On a phone, its name is in a row between `ceiling` and
// `top`.
data Strip { lane: Lane, ceiling: F64, top: F64, width: F64 }

fn x_of(minute: F64, width: F64) -> F64 { margin + minute / F64(hour) * (width - 2.0 * margin) }

fn Strip.x(self, minute: Int) -> F64 { x_of(F64(minute), @width) }
fn Strip.floor(self) -> F64 { @top + lane_height(@lane) - 4.0 }
fn Strip.bar_width(self) -> F64 { (@x(1) - @x(0)) * 0.5 }
fn Strip.is_roomy(self) -> Bool { @width >= roomy_width }

fn Strip.bar_height(self, amount: Int) -> F64 {
  match @lane {
    :rumbles => 8.0 * F64(amount)
    // The drain usually takes a unit or two, but a pocket can flush twenty down it at once.
    :drain => 32.0 * F64(amount) / F64(amount + 5)
    else => 3.3 * F64(amount)
  }
}

fn Strip.bar(self, burst: Burst) -> Area {
  (width, height) = (@bar_width(), @bar_height(burst.amount))
  Area { left: @x(burst.minute) - width / 2.0, top: @floor() - height, width, height }
}

// How far a cutaway's outline is from the bar that it would match.
fn Strip.gap(self) -> F64 {
  if @is_roomy() { 2.0 } else { 1.0 }
}

fn Strip.cup(self, pour: Pour) -> Point { Point(@x(pour.minute), @top + 10.0) }

fn Chart.known_bursts(self, lane: Lane) -> List<Burst> {
  bursts(@real, @untouched, lane).filter(it => it.minute <= @known_until)
}

// Where everything goes. `flags` has an area for each of the chart's.
data Plan { strips: List<Strip>, flags: List<Area>, captions: List<Caption> }

// `measure` gives the width of some text in a size.
fn plan(chart: Chart, width: F64, height: F64, measure: fn(Str, F64) -> F64) -> Plan {
  // On a phone the canvas is taller, since each lane has its name in a row above it.
  name_height = (height - chart.lanes_top - Lane.all.sum(lane_height)) / F64(Lane.all.size)
  var strips = List<Strip>(), ceiling = chart.lanes_top
  for lane in Lane.all {
    strips.push(Strip { lane, ceiling, top: ceiling + name_height, width })
    ceiling += name_height + lane_height(lane)
  }

  flags = place_flags(strips, chart.flags)
  var captions = List<Caption>()
  for strip in strips {
    if strip.lane.vent is none { continue }
    requests = sizes_and_delays(strip, chart, measure) + forecasts(strip, chart, measure)
    captions.append(lettering.arrange(requests, marks(strip, chart, flags, measure)))
  }

  Plan { strips, flags, captions }
}

// A flag flies a lane lower if the one before it would hide its mark. The top of a lane is clear of
// its lettering, and of all but the tallest bars.
fn place_flags(strips: [Strip], flags: [Posting]) -> List<Area> {
  var placed = List<Area>()
  for flag in flags {
    left = min(strips[0].x(flag.minute), strips[0].width - flag_size)
    var top = ruler_height + 1.0, lane = 0
    while placed.any(it => it.top == top and left - it.left <= flag_size) {
      lane += 1
      top = strips[lane].ceiling + 1.0
    }

    placed.push(Area { left, top, width: flag_size, height: flag_size })
  }

  placed
}

// All that a lane's lettering has to keep clear of.
fn marks(strip: Strip, chart: Chart, flags: [Area], measure: fn(Str, F64) -> F64) -> List<Mark> {
  var found = flags.map(area => Mark { kind: :flag, area })
  for burst in chart.known_bursts(strip.lane) {
    found.push(Mark { kind: :bar, area: strip.bar(burst).grown(0.5) })
  }

  for burst in bursts(chart.drawn, chart.untouched, strip.lane) {
    found.push(Mark { kind: :outline, area: strip.bar(burst).grown(1.4 * strip.gap() + 0.5) })
  }

  for pour in chart.cups.filter(it => it.vent == strip.lane.vent) {
    area = Area { left: strip.cup(pour).x - 5.5, top: strip.top, width: 11.0, height: 15.5 }
    found.push(Mark { kind: :cup, area })
  }

  // The page lays the lane's name and its tick over the canvas.
  (width, height) = (measure(strip.lane.label, 12.0) + 20.0, strip.top - strip.ceiling)
  found + [Mark { kind: :words, area: Area { left: 0.0, top: strip.ceiling, width, height } }]
}

// Lettering that starts at a point, with a pixel to spare at each end.
fn caption(text: Str, size: F64, color: Str, start: Point, width: F64) -> Caption {
  top = start.y - line_height / 2.0
  area = Area { left: start.x - 1.0, top, width: width + 2.0, height: line_height }
  Caption { text, size, color, area }
}

// Lettering that ends at `end`. Any higher, and a show's flags would touch it in the top lane.
fn Strip.figure(self, text: Str, color: Str, end: F64, measure: fn(Str, F64) -> F64) -> Caption {
  width = measure(text, figure_size)
  caption(text, figure_size, color, Point(end - width, @floor() - 12.0), width)
}

// Lettering can move up as far as the lane above.
fn Strip.room(self, left: F64, right: F64) -> Area {
  top = @ceiling + 1.0
  Area { left, top, width: min(right, @width + 1.0) - left, height: @floor() - top }
}

// Each of the model's eruptions has its size to its left, and may have a pink label to its right.
fn sizes_and_delays(strip: Strip, chart: Chart, measure: fn(Str, F64) -> F64) -> List<Request> {
  real = chart.known_bursts(strip.lane)
  var requests = List<Request>()
  for nth, burst in real {
    x = strip.x(burst.minute)

    // Both have to end before the next eruption's size.
    end = real.get(nth + 1).map(next => strip.bar(next).left - 14.0) else strip.width
    delay = if chart.marks_delays { burst.delay else 0 } else { 0 }
    start = Point(x + (if strip.is_roomy() { 8.0 } else { 5.0 }), strip.floor() - 11.0)
    texts: List<Text> = if delay == 0 { [] } else { [words.delay(delay), words.short_delay(delay)] }
    labels = texts
      .map(text => caption(text, label_size, delay_color, start, measure(text, label_size)))
      .filter(label => label.area.right() - 1.0 <= end)

    // The size can cross to the far side of its bar, so long as that leaves room for the label.
    size = strip.figure("{burst.amount}", chalk, strip.bar(burst).left - 5.0, measure)
    limit = end + 1.0 - (labels.last()?.area.width else 0.0)
    room = strip.room(size.area.left, min(2.0 * x - size.area.left, limit))
    requests.push(Request { choices: [size], x, room })
    if not labels.is_empty() {
      requests.push(Request { choices: labels, x, room: strip.room(x, end + 1.0) })
    }
  }

  requests
}

// Each of Old Tardy's eruptions that the cutaway still expects has its time beside its outline. The
// latest chooses first, since the canvas's edge leaves it the least room.
fn forecasts(strip: Strip, chart: Chart, measure: fn(Str, F64) -> F64) -> List<Request> {
  if strip.lane != :old_tardy { return [] }
  times(chart.drawn, :old_tardy).filter(it => it > chart.known_until).reversed().map(minute => {
    (x, short) = (strip.x(minute), ":{(minute % 60).zero_pad(2)}")
    texts: List<Text> = if strip.is_roomy() { [clock(minute), short] } else { [short] }
    choices = texts.map(it => strip.figure(it, yellow_chalk, x - strip.bar_width() - 2.0, measure))
    Request { choices, x, room: strip.room(choices[0].area.left, 2.0 * x - choices[0].area.left) }
  })
}

pub fn paint(pen: Pen, width: F64, height: F64, chart: Chart, now: F64) {
  planned = plan(chart, width, height, (text, size) => width_of(pen, text, size))
  secret_from = if chart.known_until < hour {
    x_of(F64(chart.known_until) + 0.5, width)
  } else {
    width
  }

  box(pen, Point(0.0, 0.0), width, height, slate)
  box(pen, Point(secret_from, ruler_height), width, height, secret_color)
  paint_ruler(pen, width, height)
  for strip in planned.strips {
    line(pen, [Point(0.0, strip.ceiling), Point(width, strip.ceiling)], "#ffffff22", 1.0)
  }

  paint_poles(pen, planned, chart.flags)
  for strip in planned.strips { paint_lane(pen, strip, chart) }

  x = x_of(now, width)
  line(pen, [Point(x, ruler_height), Point(x, height)], "#ffffff99", 1.0)
  for nth, area in planned.flags { paint_flag(pen, area.corner(), chart.flags[nth].outcome) }

  for it in planned.captions { paint_caption(pen, it, secret_from) }
}

// Lettering goes on last, on a patch of bare board, so that nothing is drawn through it.
fn paint_caption(pen: Pen, it: Caption, secret_from: F64) {
  area = it.area
  edge = secret_from.clamp(area.left, area.right())
  box(pen, area.corner(), edge - area.left, area.height, slate)
  box(pen, Point(edge, area.top), area.right() - edge, area.height, secret_color)
  write(pen, it.text, area.center(), it.size, it.color)
}

fn paint_ruler(pen: Pen, width: F64, height: F64) {
  minutes_between_labels = if width < roomy_width { 15 } else { 5 }
  for minute in 0..=hour {
    x = x_of(F64(minute), width)
    color = if minute % 5 == 0 { "#ffffff22" } else { "#ffffff0a" }
    line(pen, [Point(x, ruler_height), Point(x, height)], color, 1.0)
    if minute % minutes_between_labels == 0 {
      write(pen, clock(minute), Point(x.clamp(17.0, width - 17.0), 12.0), 11.0, faint_chalk)
    }
  }
}

fn paint_lane(pen: Pen, strip: Strip, chart: Chart) {
  for burst in chart.known_bursts(strip.lane) {
    paint_real(pen, strip, burst)
    if chart.marks_delays and strip.lane.vent is not none { paint_delay(pen, strip, burst) }
  }

  for burst in bursts(chart.drawn, chart.untouched, strip.lane) { paint_drawn(pen, strip, burst) }
  for pour in chart.cups {
    if pour.vent == strip.lane.vent { teardrop(pen, strip.cup(pour), 5.0, cup_color(pour.cup)) }
  }
}

table flag_color(outcome: Outcome) -> Str {
  :awaited or :on_time => "#8fe0a0"
  else                 => "#ff9d85"
}

// A pole stops short of any lettering in its way, and goes on below it.
fn paint_poles(pen: Pen, planned: Plan, flags: [Posting]) {
  last = planned.strips[Int(Lane.old_tardy)]
  for flag in flags {
    (x, color) = (last.x(flag.minute), flag_color(flag.outcome))
    var top = ruler_height + 2.0
    in_the_way =
      planned.captions.map(it => it.area).filter(it => it.left - 1.5 < x < it.right() + 1.5)
    for area in in_the_way.sorted_by(it => it.top) {
      above = area.top - 3.0
      if top < above { line(pen, [Point(x, top), Point(x, above)], color, 2.0) }
      top = area.bottom() + 2.0
    }

    line(pen, [Point(x, top), Point(x, last.floor())], color, 2.0)
  }
}

// It's a pennant until its time is marked, and then has a tick or a cross.
fn paint_flag(pen: Pen, corner: Point, outcome: Outcome) {
  color = flag_color(outcome)
  if outcome is :awaited {
    shape(pen, [Point(0.0, 1.0), Point(14.0, 7.0), Point(0.0, 13.0)].map(it => corner + it), color)
    return
  }

  box(pen, corner, flag_size, flag_size, color, radius: 2.0)
  if outcome is :on_time {
    line(
      pen,
      [Point(3.5, 8.0), Point(6.5, 11.5), Point(12.0, 3.5)].map(it => corner + it),
      slate,
      2.2,
    )
  } else {
    line(pen, [corner + Point(3.5, 3.5), corner + Point(11.5, 11.5)], slate, 2.2)
    line(pen, [corner + Point(3.5, 11.5), corner + Point(11.5, 3.5)], slate, 2.2)
  }
}

table bar_color(lane: Lane) -> Str {
  :rumbles => "#c9a0f0"
  :drain   => "#5a93a8"
  else     => water_blue
}

fn paint_real(pen: Pen, strip: Strip, burst: Burst) {
  bar = strip.bar(burst)
  box(pen, bar.corner(), bar.width, bar.height, bar_color(strip.lane), radius: 1.5)
}

// A line from where the eruption would have been, had nothing been poured.
fn paint_delay(pen: Pen, strip: Strip, burst: Burst) {
  delay = burst.delay else return
  if delay == 0 { return }

  (usual, x, y) = (strip.x(burst.minute - delay), strip.x(burst.minute), strip.floor() + 1.0)
  line(pen, [Point(usual, y - 7.0), Point(usual, y), Point(x, y)], delay_color, 2.0)
}

fn paint_drawn(pen: Pen, strip: Strip, burst: Burst) {
  ring = strip.bar(burst).grown(strip.gap())
  pen.begin_path()
  pen.round_rect(ring.left, ring.top, ring.width, ring.height, 3)
  outline(pen, yellow_chalk, strip.gap() * 0.75)
}
