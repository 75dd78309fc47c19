// Where things are in the picture of the tabletop, which is scaled to fit its canvas.
import ./pen { Point, mix, progress }
import ./plumbing { Site }

pub const width = 960.0
pub const height = 480.0
pub const table_top = 468.0

// How thick the ground is, above the board that hides the chambers.
pub const crust = 40.0

pub fn center_x(site: Site) -> F64 { 100.0 + 140.0 * F64(Int(site)) }

// The hill has three terraces, one for each vent.
pub fn ground_at(x: F64) -> F64 { 138.0 + step_down(x, 205.0) + step_down(x, 485.0) }

fn step_down(x: F64, edge: F64) -> F64 {
  share = progress(x, edge, edge + 70.0)
  mix(0.0, 25.0, share * share * (3.0 - 2.0 * share))
}

// The outline of all that's at least `depth` below the ground.
pub fn below_ground(depth: F64) -> List<Point> {
  surface = List.filled_by(97, nth => Point(10.0 * F64(nth), ground_at(10.0 * F64(nth)) + depth))
  surface + [Point(width, height), Point(0.0, height)]
}

pub fn cone_height(vent: Site) -> F64 {
  if vent == :old_tardy { 24.0 } else { 15.0 }
}

pub fn mouth(vent: Site) -> Point {
  Point(center_x(vent), ground_at(center_x(vent)) - cone_height(vent))
}
