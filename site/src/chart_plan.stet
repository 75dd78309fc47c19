// Works out where the timeline's flags and lettering go. It needs no canvas, so tests can check
// thousands of charts.
import ./area { Area }
import ./chart { Chart }
import ./chart_words { Eruption, Forecast, Wording }
import ./lanes { Strip, flag_size, ruler_height }
import ./lettering { Caption, Obstacle, Request, padding }
import ./show { Posting }

// How far above its lane's floor the middle of the lettering usually is. Any higher, and a show's
// flags would touch it in the top lane. A label is in smaller type, so it sits a pixel lower.
const figure_rise = 12.0
const label_rise = 11.0

// A size ends this far from its bar, which leaves room for an outline between them.
const size_gap = 5.0

// What a size takes up before its bar: that gap, one figure, and a space before the figure.
const size_room = size_gap + 9.0

// A forecast's time ends this far before its minute, and a bar's width further, to clear its
// outline.
const forecast_gap = 2.0

// A label starts this far after its minute, to clear the bar and an outline.
fn label_indent(strip: Strip) -> F64 {
  if strip.is_roomy() { 8.0 } else { 5.0 }
}

// Where everything goes. `flags` has an area for each of the chart's.
pub data Plan { strips: List<Strip>, flags: List<Area>, captions: List<Caption> }

// `measure` gives the width of some text in a size.
pub fn plan(chart: Chart, width: F64, height: F64, measure: fn(Str, F64) -> F64) -> Plan {
  strips = lanes.strips(chart.lanes_top, width, height)
  flags = place_flags(strips, chart.flags)
  var captions = List<Caption>()
  for strip in strips {
    if strip.lane.vent is none { continue }
    wording = Wording(strip, chart, measure)
    in_the_way = obstacles(strip, chart, flags, wording.name_width)
    captions.append(lettering.arrange(requests(strip, wording), in_the_way))
  }

  Plan { strips, flags, captions }
}

// A flag flies a lane lower if the one before it would hide its mark. The top of a lane is clear of
// its lettering, and of all but the tallest bars.
fn place_flags(strips: [Strip], flags: [Posting]) -> List<Area> {
  var placed = List<Area>()
  for flag in flags {
    left = min(strips[0].x(flag.minute), strips[0].width - flag_size)
    var top = ruler_height + 1.0, lane = 0
    while placed.any(it => it.top == top and left - it.left <= flag_size) {
      lane += 1
      top = strips[lane].ceiling + 1.0
    }

    placed.push(Area { left, top, width: flag_size, height: flag_size })
  }

  placed
}

// All that a lane's lettering has to keep clear of.
fn obstacles(strip: Strip, chart: Chart, flags: [Area], name_width: F64) -> List<Obstacle> {
  var found = flags.map(area => Obstacle { kind: :flag, area })
  for burst in chart.known_bursts(strip.lane) {
    found.push(Obstacle { kind: :bar, area: strip.bar_ink(burst) })
  }

  for burst in chart.drawn_bursts(strip.lane) {
    found.push(Obstacle { kind: :outline, area: strip.outline_ink(burst) })
  }

  for pour in chart.cups_in(strip.lane) {
    found.push(Obstacle { kind: :cup, area: strip.cup_ink(pour) })
  }

  // On a phone, the page lays the lane's name and its tick over the canvas.
  height = strip.top - strip.ceiling
  name = Area { left: 0.0, top: strip.ceiling, width: name_width, height }
  found + [Obstacle { kind: :words, area: name }]
}

// A lane's lettering, in the order in which it gets to choose its places.
fn requests(strip: Strip, wording: Wording) -> List<Request> {
  var found = List<Request>()
  for nth, eruption in wording.eruptions {
    // An eruption's lettering has to end before the next one's size.
    end = match wording.eruptions.get(nth + 1) {
      some(next) => strip.bar(next.burst).left - size_room
      none => strip.width
    }

    label = label_request(strip, eruption, end)

    // Its own size has to leave room for the shortest label too.
    label_width = label?.choices.last()?.area.width else 0.0
    found.push(size_request(strip, eruption, end + padding - label_width))
    if label is some(request) { found.push(request) }
  }

  // The latest forecast chooses first, since the canvas's edge leaves it the least room.
  found + wording.forecasts.reversed().map(forecast => forecast_request(strip, forecast))
}

// A size is usually to the left of its bar, and can cross to the far side as far as `limit`.
fn size_request(strip: Strip, eruption: Eruption, limit: F64) -> Request {
  x = strip.x(eruption.burst.minute)
  end = strip.bar(eruption.burst).left - size_gap
  size = eruption.size.ending_at(end, strip.floor() - figure_rise)
  left = size.area.left
  Request { choices: [size], x, room: room(strip, left, min(mirrored(left, x), limit)) }
}

// A pink label is to the right of its bar. There's none if no way of saying it fits before `end`.
fn label_request(strip: Strip, eruption: Eruption, end: F64) -> Request? {
  x = strip.x(eruption.burst.minute)
  choices = eruption.labels
    .map(label => label.starting_at(x + label_indent(strip), strip.floor() - label_rise))
    .filter(label => label.area.right() - padding <= end)
  if choices.is_empty() { return none }
  Request { choices, x, room: room(strip, x, end + padding) }
}

// A forecast's time is usually to the left of its outline, and can cross to the far side.
fn forecast_request(strip: Strip, forecast: Forecast) -> Request {
  x = strip.x(forecast.minute)
  end = x - strip.bar_width() - forecast_gap
  choices = forecast.times.map(time => time.ending_at(end, strip.floor() - figure_rise))
  left = choices[0].area.left
  Request { choices, x, room: room(strip, left, mirrored(left, x)) }
}

// As far to the right of `x` as `left` is to its left.
fn mirrored(left: F64, x: F64) -> F64 { 2.0 * x - left }

// Lettering can move up as far as the line under the lane above. Only its padding may go past the
// canvas's edge.
fn room(strip: Strip, left: F64, right: F64) -> Area {
  top = strip.ceiling + 1.0
  Area { left, top, width: min(right, strip.width + padding) - left, height: strip.floor() - top }
}
