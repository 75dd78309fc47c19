// Works out where the timeline's flags and lettering go. It needs no canvas, so tests can check
// thousands of charts.
import ./area { Area }
import ./chart { Chart }
import ./lanes { Strip, flag_size, lane_height, ruler_height }
import ./lettering { Caption, Mark, Request, line_height }
import ./pen { Point, chalk, delay_color, yellow_chalk }
import ./readings { Lane, bursts, times }
import ./show { Posting }
import ./words { clock }

const figure_size = 11.0
const label_size = 10.0

// Where everything goes. `flags` has an area for each of the chart's.
pub data Plan { strips: List<Strip>, flags: List<Area>, captions: List<Caption> }

// `measure` gives the width of some text in a size.
pub fn plan(chart: Chart, width: F64, height: F64, measure: fn(Str, F64) -> F64) -> Plan {
  // On a phone the canvas is taller, since each lane has its name in a row above it.
  name_height = (height - chart.lanes_top - Lane.all.sum(lane_height)) / F64(Lane.all.size)
  var strips = List<Strip>(), ceiling = chart.lanes_top
  for lane in Lane.all {
    strips.push(Strip { lane, ceiling, top: ceiling + name_height, width })
    ceiling += name_height + lane_height(lane)
  }

  flags = place_flags(strips, chart.flags)
  var captions = List<Caption>()
  for strip in strips {
    if strip.lane.vent is none { continue }
    requests = sizes_and_delays(strip, chart, measure) + forecasts(strip, chart, measure)
    captions.append(lettering.arrange(requests, marks(strip, chart, flags, measure)))
  }

  Plan { strips, flags, captions }
}

// A flag flies a lane lower if the one before it would hide its mark. The top of a lane is clear of
// its lettering, and of all but the tallest bars.
fn place_flags(strips: [Strip], flags: [Posting]) -> List<Area> {
  var placed = List<Area>()
  for flag in flags {
    left = min(strips[0].x(flag.minute), strips[0].width - flag_size)
    var top = ruler_height + 1.0, lane = 0
    while placed.any(it => it.top == top and left - it.left <= flag_size) {
      lane += 1
      top = strips[lane].ceiling + 1.0
    }

    placed.push(Area { left, top, width: flag_size, height: flag_size })
  }

  placed
}

// All that a lane's lettering has to keep clear of.
fn marks(strip: Strip, chart: Chart, flags: [Area], measure: fn(Str, F64) -> F64) -> List<Mark> {
  var found = flags.map(area => Mark { kind: :flag, area })
  for burst in chart.known_bursts(strip.lane) {
    found.push(Mark { kind: :bar, area: strip.bar(burst).grown(0.5) })
  }

  for burst in bursts(chart.drawn, chart.untouched, strip.lane) {
    found.push(Mark { kind: :outline, area: strip.bar(burst).grown(1.4 * strip.gap() + 0.5) })
  }

  for pour in chart.cups.filter(it => it.vent == strip.lane.vent) {
    area = Area { left: strip.cup(pour).x - 5.5, top: strip.top, width: 11.0, height: 15.5 }
    found.push(Mark { kind: :cup, area })
  }

  // The page lays the lane's name and its tick over the canvas.
  (width, height) = (measure(strip.lane.label, 12.0) + 20.0, strip.top - strip.ceiling)
  found + [Mark { kind: :words, area: Area { left: 0.0, top: strip.ceiling, width, height } }]
}

// Lettering that starts at a point, with a pixel to spare at each end.
fn caption(text: Str, size: F64, color: Str, start: Point, width: F64) -> Caption {
  top = start.y - line_height / 2.0
  area = Area { left: start.x - 1.0, top, width: width + 2.0, height: line_height }
  Caption { text, size, color, area }
}

// Lettering that ends at `end`. Any higher, and a show's flags would touch it in the top lane.
fn figure(strip: Strip, text: Str, color: Str, end: F64, measure: fn(Str, F64) -> F64) -> Caption {
  width = measure(text, figure_size)
  caption(text, figure_size, color, Point(end - width, strip.floor() - 12.0), width)
}

// Lettering can move up as far as the lane above.
fn room_in(strip: Strip, left: F64, right: F64) -> Area {
  top = strip.ceiling + 1.0
  Area { left, top, width: min(right, strip.width + 1.0) - left, height: strip.floor() - top }
}

// Each of the model's eruptions has its size to its left, and may have a pink label to its right.
fn sizes_and_delays(strip: Strip, chart: Chart, measure: fn(Str, F64) -> F64) -> List<Request> {
  real = chart.known_bursts(strip.lane)
  var requests = List<Request>()
  for nth, burst in real {
    x = strip.x(burst.minute)

    // Both have to end before the next eruption's size.
    end = real.get(nth + 1).map(next => strip.bar(next).left - 14.0) else strip.width
    delay = if chart.marks_delays { burst.delay else 0 } else { 0 }
    start = Point(x + (if strip.is_roomy() { 8.0 } else { 5.0 }), strip.floor() - 11.0)
    texts: List<Text> = if delay == 0 { [] } else { [words.delay(delay), words.short_delay(delay)] }
    labels = texts
      .map(text => caption(text, label_size, delay_color, start, measure(text, label_size)))
      .filter(label => label.area.right() - 1.0 <= end)

    // The size can cross to the far side of its bar, so long as that leaves room for the label.
    size = figure(strip, "{burst.amount}", chalk, strip.bar(burst).left - 5.0, measure)
    limit = end + 1.0 - (labels.last()?.area.width else 0.0)
    room = room_in(strip, size.area.left, min(2.0 * x - size.area.left, limit))
    requests.push(Request { choices: [size], x, room })
    if not labels.is_empty() {
      requests.push(Request { choices: labels, x, room: room_in(strip, x, end + 1.0) })
    }
  }

  requests
}

// Each of Old Tardy's eruptions that the cutaway still expects has its time beside its outline. The
// latest chooses first, since the canvas's edge leaves it the least room.
fn forecasts(strip: Strip, chart: Chart, measure: fn(Str, F64) -> F64) -> List<Request> {
  if strip.lane != :old_tardy { return [] }
  times(chart.drawn, :old_tardy).filter(it => it > chart.known_until).reversed().map(minute => {
    (x, short) = (strip.x(minute), ":{(minute % 60).zero_pad(2)}")
    texts: List<Text> = if strip.is_roomy() { [clock(minute), short] } else { [short] }
    choices = texts.map(it => figure(strip, it, yellow_chalk, x - strip.bar_width() - 2.0, measure))
    Request {
      choices,
      x,
      room: room_in(strip, choices[0].area.left, 2.0 * x - choices[0].area.left),
    }
  })
}
