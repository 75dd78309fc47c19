// Where the timeline's minutes, lanes, bars and cups are, in CSS pixels.
import ./area { Area }
import ./pen { Point }
import ./pours { Pour, hour }
import ./readings { Burst, Lane }

pub const flag_size = 15.0
const margin = 12.0
pub const ruler_height = 22.0

pub fn lanes_top(has_flag_row: Bool) -> F64 {
  ruler_height + (if has_flag_row { flag_size + 3.0 } else { 0.0 })
}

// A chart that's narrower than this, as on a phone, has fewer labels.
pub const roomy_width = 480.0

pub table lane_height(lane: Lane) -> F64 {
  :rumbles => 24.0
  :drain   => 32.0
  else     => 38.0
}

pub fn minute_at(x: F64, width: F64) -> Int {
  ((x - margin) / (width - 2.0 * margin) * F64(hour)).round().to_int_clamped(0, hour)
}

// The part of the canvas that one lane has. On a phone, its name is in a row between `ceiling` and
// `top`.
pub data Strip { lane: Lane, ceiling: F64, top: F64, width: F64 }

pub fn x_of(minute: F64, width: F64) -> F64 { margin + minute / F64(hour) * (width - 2.0 * margin) }

pub fn Strip.x(self, minute: Int) -> F64 { x_of(F64(minute), @width) }
pub fn Strip.floor(self) -> F64 { @top + lane_height(@lane) - 4.0 }
pub fn Strip.bar_width(self) -> F64 { (@x(1) - @x(0)) * 0.5 }
pub fn Strip.is_roomy(self) -> Bool { @width >= roomy_width }

fn Strip.bar_height(self, amount: Int) -> F64 {
  match @lane {
    :rumbles => 8.0 * F64(amount)
    // The drain usually takes a unit or two, but a pocket can flush twenty down it at once.
    :drain => 32.0 * F64(amount) / F64(amount + 5)
    else => 3.3 * F64(amount)
  }
}

pub fn Strip.bar(self, burst: Burst) -> Area {
  (width, height) = (@bar_width(), @bar_height(burst.amount))
  Area { left: @x(burst.minute) - width / 2.0, top: @floor() - height, width, height }
}

// How far a cutaway's outline is from the bar that it would match.
pub fn Strip.gap(self) -> F64 {
  if @is_roomy() { 2.0 } else { 1.0 }
}

pub fn Strip.cup(self, pour: Pour) -> Point { Point(@x(pour.minute), @top + 10.0) }
