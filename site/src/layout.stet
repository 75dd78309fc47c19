// Where things are in the picture of the tabletop, which is scaled to fit its canvas.
import ./area { Area }
import ./pen { Point, mix, progress }
import ./plumbing { Capacity, Plumbing, Site }

pub const width = 960.0
pub const height = 480.0
pub const table_top = 468.0

// On a phone the canvas is taller than the picture, and has this much more sky above it.
pub fn headroom(canvas_width: F64, canvas_height: F64) -> F64 {
  extra = canvas_height * width / canvas_width - height

  // A canvas is a whole number of pixels, so it's seldom just the picture's shape.
  if extra > 10.0 { extra } else { 0.0 }
}

// Lettering of this size comes out at 11 pixels on a phone that's 390 across.
pub const phone_lettering = 29.0

// How thick the ground is, above the board that hides the chambers.
pub const crust = 40.0

pub fn center_x(site: Site) -> F64 { 100.0 + 140.0 * F64(Int(site)) }

// The hill has three terraces, one for each vent.
pub fn ground_at(x: F64) -> F64 { 138.0 + step_down(x, 205.0) + step_down(x, 485.0) }

fn step_down(x: F64, edge: F64) -> F64 {
  share = progress(x, edge, edge + 70.0)
  mix(0.0, 25.0, share * share * (3.0 - 2.0 * share))
}

// The outline of all that's at least `depth` below the ground.
pub fn below_ground(depth: F64) -> List<Point> {
  surface = List.filled_by(97, nth => Point(10.0 * F64(nth), ground_at(10.0 * F64(nth)) + depth))
  surface + [Point(width, height), Point(0.0, height)]
}

pub fn cone_height(vent: Site) -> F64 {
  if vent == :old_tardy { 24.0 } else { 15.0 }
}

pub fn mouth(vent: Site) -> Point {
  Point(center_x(vent), ground_at(center_x(vent)) - cone_height(vent))
}

pub const gutter_y = 455.0

// The space that a chamber takes up.
pub fn cavity(site: Site, capacity: Capacity = 4) -> Area {
  across = 48.0 + 5.0 * F64(capacity)
  Area {
    left: center_x(site) - across / 2.0,
    top: 204.0 + 28.0 * F64(Int(site)),
    width: across,
    height: 22.0 + 7.0 * F64(capacity),
  }
}

// The same for a site that may not have been dug.
pub fn cavity_in(geyser: Plumbing, site: Site) -> Area {
  chamber = geyser.at(site) else return cavity(site)
  cavity(site, capacity: chamber.capacity)
}

// A site answers to the pointer well beyond its walls, so that a finger can hit it.
pub fn site_at(point: Point, sites: [Site]) -> Site? {
  sites.first_where(
    site => (point.x - center_x(site)).abs() < 62.0 and -18.0 < point.y - cavity(site).top < 100.0
  )
}

pub fn is_on_gutter(point: Point) -> Bool {
  (point.y - gutter_y).abs() < 25.0 and 0.0 < point.x < width
}

// A channel leaves from a chamber's brim, slopes over those in between, and drops into its target.
// Those from further uphill drop further along, so that two into the same chamber don't cross.
pub fn channel(site: Site, capacity: Capacity, outlet: Site?) -> List<Point> {
  from = cavity(site, capacity: capacity)
  brim = Point(from.right() - 3.0, from.top + 10.0)
  end = match outlet {
    some(target) =>
      Point(center_x(target) + drop_offset(Int(target) - Int(site)), cavity(target).top + 5.0)
    none => Point(brim.x + 17.0, gutter_y)
  }

  [brim, Point(end.x, brim.y + 0.07 * (end.x - brim.x)), end]
}

table drop_offset(sites_apart: Int) -> F64 {
  1    => -23.0
  2    => -13.0
  3    => 13.0
  else => 23.0
}
