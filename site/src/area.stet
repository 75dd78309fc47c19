// A rectangle on either canvas.
import ./pen { Point }

pub data Area { left: F64, top: F64, width: F64, height: F64 }

pub fn Area.right(self) -> F64 { @left + @width }
pub fn Area.bottom(self) -> F64 { @top + @height }
pub fn Area.corner(self) -> Point { Point(@left, @top) }
pub fn Area.center(self) -> Point { Point(@left + @width / 2.0, @top + @height / 2.0) }

pub fn Area.grown(self, margin: F64) -> Area {
  (width, height) = (@width + 2.0 * margin, @height + 2.0 * margin)
  Area { left: @left - margin, top: @top - margin, width, height }
}

// The square pixels that two areas share. Those that only touch share none, however they're
// rounded.
pub fn Area.overlap(self, other: Area) -> F64 {
  across = min(@right(), other.right()) - max(@left, other.left)
  down = min(@bottom(), other.bottom()) - max(@top, other.top)
  if across > 0.01 and down > 0.01 { across * down } else { 0.0 }
}
