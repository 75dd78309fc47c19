// Paints the board that hides the model's chambers, on which the player draws a cutaway.
import browser
import ./layout { cavity }
import ./pen {
  Pen, Point, chalk, disc, faint_chalk, line, outline, scatter, shape, slate, write, yellow_chalk,
}
import ./plumbing { Plumbing, Site }
import ./section

pub fn paint(pen: Pen, cutaway: Plumbing, sites: [Site], chosen: Site?) {
  shape(pen, layout.below_ground(layout.crust), slate)
  for nth in 0..140 {
    dust = Point(layout.width * scatter(nth, 20), 235.0 + 230.0 * scatter(nth, 21))
    disc(pen, dust, 0.5 + scatter(nth, 22), "#ffffff14")
  }

  paint_key(pen)
  for site in sites {
    if not cutaway.has(site) { paint_undug(pen, site) }
  }

  if chosen is some(site) { paint_ring(pen, cutaway, site) }
}

fn paint_undug(pen: Pen, site: Site) {
  section.follow_walls(pen, cavity(site))
  outline(pen, faint_chalk, 1.5, dashes: [4.0, 7.0])
  write(pen, "?", cavity(site).center(), 24.0, faint_chalk)
}

fn paint_ring(pen: Pen, cutaway: Plumbing, site: Site) {
  space = match cutaway.at(site) {
    some(chamber) => cavity(site, capacity: chamber.capacity)
    none => cavity(site)
  }

  section.follow_walls(pen, space)
  outline(pen, "#ffd95e44", 13.0)
}

fn paint_key(pen: Pen) {
  write(pen, "Your cutaway", Point(790.0, 272.0), 21.0, yellow_chalk, align: :left)
  line(pen, [Point(790.0, 289.0), Point(928.0, 287.0)], yellow_chalk, 1.5)
  section.paint_spring(pen, Point(803.0, 322.0), 1)
  section.paint_flames(pen, Point(803.0, 354.0), 2, 0.0)
  section.paint_pipe(pen, [Point(792.0, 380.0), Point(815.0, 382.0)], 1, 0.0)
  for nth, meaning in ["springs fill", "flames warm", "channels spill"] {
    write(pen, meaning, Point(828.0, 319.0 + 31.0 * F64(nth)), 14.0, chalk, align: :left)
  }
}
