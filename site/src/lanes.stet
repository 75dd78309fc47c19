// Where the timeline's minutes, lanes, bars and cups are, in CSS pixels.
import ./area { Area }
import ./pen { Point }
import ./pours { Pour, hour }
import ./readings { Burst, Lane }

const margin = 12.0
pub const ruler_height = 22.0
pub const flag_size = 15.0

// A flag has a pixel above it and two below.
const flag_row_height = flag_size + 3.0

pub fn lanes_top(has_flag_row: Bool) -> F64 {
  ruler_height + (if has_flag_row { flag_row_height } else { 0.0 })
}

// A chart that's narrower than this, as on a phone, has fewer labels.
pub const roomy_width = 480.0

pub table lane_height(lane: Lane) -> F64 {
  :rumbles => 24.0
  :drain   => 32.0
  else     => 38.0
}

pub fn minute_at(x: F64, width: F64) -> Int {
  ((x - margin) / (width - 2.0 * margin) * F64(hour)).round().to_int_clamped(0, hour)
}

// The part of the canvas that one lane has. On a phone, its name is in a row between `ceiling` and
// `top`.
pub data Strip { lane: Lane, ceiling: F64, top: F64, width: F64 }

pub fn x_of(minute: F64, width: F64) -> F64 { margin + minute / F64(hour) * (width - 2.0 * margin) }

// On a phone the canvas is taller, since each lane has its name in a row above it.
pub fn strips(top: F64, width: F64, height: F64) -> List<Strip> {
  name_height = (height - top - Lane.all.sum(lane_height)) / F64(Lane.all.size)
  var found = List<Strip>(), ceiling = top
  for lane in Lane.all {
    found.push(Strip { lane, ceiling, top: ceiling + name_height, width })
    ceiling += name_height + lane_height(lane)
  }

  found
}

pub fn Strip.x(self, minute: Int) -> F64 { x_of(F64(minute), @width) }
pub fn Strip.floor(self) -> F64 { @top + lane_height(@lane) - 4.0 }
pub fn Strip.bar_width(self) -> F64 { (@x(1) - @x(0)) * 0.5 }
pub fn Strip.is_roomy(self) -> Bool { @width >= roomy_width }

fn Strip.bar_height(self, amount: Int) -> F64 {
  match @lane {
    :rumbles => 8.0 * F64(amount)
    // The drain usually takes a unit or two, but a pocket can flush twenty down it at once.
    :drain => 32.0 * F64(amount) / F64(amount + 5)
    else => 3.3 * F64(amount)
  }
}

pub fn Strip.bar(self, burst: Burst) -> Area {
  (width, height) = (@bar_width(), @bar_height(burst.amount))
  Area { left: @x(burst.minute) - width / 2.0, top: @floor() - height, width, height }
}

// How far a cutaway's outline is from the bar that it would match.
fn Strip.gap(self) -> F64 {
  if @is_roomy() { 2.0 } else { 1.0 }
}

// The thickness of an outline's stroke, and how far from the bar its outer edge gets, in gaps.
const outline_stroke = 0.75
const outline_reach = 1.4

expect outline_reach >= 1.0 + outline_stroke / 2.0

pub fn Strip.outline(self, burst: Burst) -> Area { @bar(burst).grown(@gap()) }
pub fn Strip.outline_thickness(self) -> F64 { @gap() * outline_stroke }

// A cup is a teardrop whose tip touches the top of its lane, this many radii above its center.
pub const cup_radius = 5.0
pub const cup_tip = 2.0

pub fn Strip.cup(self, pour: Pour) -> Point { Point(@x(pour.minute), @top + cup_tip * cup_radius) }

// A shape's smoothed edge tints this much beyond it. Each `ink` is all that a shape can tint.
const fringe = 0.5

pub fn Strip.bar_ink(self, burst: Burst) -> Area { @bar(burst).grown(fringe) }

pub fn Strip.outline_ink(self, burst: Burst) -> Area {
  @bar(burst).grown(outline_reach * @gap() + fringe)
}

pub fn Strip.cup_ink(self, pour: Pour) -> Area {
  reach = cup_radius + fringe
  height = cup_tip * cup_radius + reach
  Area { left: @cup(pour).x - reach, top: @top, width: 2.0 * reach, height }
}
