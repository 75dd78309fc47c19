// Paints the board that hides the model's chambers, on which the player draws a cutaway.
import browser
import ./layout { cavity }
import ./pen {
  Pen, Point, box, chalk, disc, faint_chalk, line, outline, scatter, shape, slate, write,
  yellow_chalk,
}
import ./plumbing { Plumbing, Site }
import ./section

pub fn paint(pen: Pen, cutaway: Plumbing, sites: [Site], chosen: Site?) {
  shape(pen, layout.below_ground(layout.crust), slate)
  for nth in 0..140 {
    dust = Point(layout.width * scatter(nth, 20), 235.0 + 230.0 * scatter(nth, 21))
    disc(pen, dust, 0.5 + scatter(nth, 22), "#ffffff14")
  }

  paint_key(pen)
  for site in sites {
    if not cutaway.has(site) { paint_undug(pen, site) }
  }

  if chosen is some(site) { paint_ring(pen, cutaway, site) }
}

fn paint_undug(pen: Pen, site: Site) {
  section.follow_walls(pen, cavity(site))
  outline(pen, faint_chalk, 1.5, dashes: [4.0, 7.0])
  write(pen, "?", cavity(site).center(), 24.0, faint_chalk)
}

pub fn paint_ring(pen: Pen, cutaway: Plumbing, site: Site) {
  section.follow_walls(pen, layout.cavity_in(cutaway, site))
  outline(pen, "#ffd95e55", 13.0)
}

// The channel that the pointer is pulling out of a chamber.
pub fn paint_pull(pen: Pen, cutaway: Plumbing, from: Site, to: Point) {
  line(pen, [layout.cavity_in(cutaway, from).center(), to], yellow_chalk, 3.0, dashes: [8.0, 8.0])
  disc(pen, to, 7.0, yellow_chalk)
}

pub fn paint_advice(pen: Pen, cutaway: Plumbing) {
  advice = if cutaway.sites().is_empty() {
    [
      "Why can't Old Tardy keep time? The answer is behind this board.",
      "Click a ? to chalk in a chamber where you think there is one.",
    ]
  } else if cutaway.sites().all(site => cutaway.at(site)?.outlet is none) {
    ["To cut an overflow channel,", "drag from one chamber to a lower one."]
  } else {
    return
  }

  box(pen, Point(160.0, 396.0), 340.0, 44.0, "#22333be0", radius: 8.0)
  for nth, words in advice {
    write(pen, words, Point(330.0, 408.0 + 20.0 * F64(nth)), 15.0, chalk)
  }
}

fn paint_key(pen: Pen) {
  write(pen, "Your cutaway", Point(790.0, 272.0), 21.0, yellow_chalk, align: :left)
  line(pen, [Point(790.0, 289.0), Point(928.0, 287.0)], yellow_chalk, 1.5)
  section.paint_spring(pen, Point(803.0, 322.0), 1)
  section.paint_flames(pen, Point(803.0, 354.0), 2, 0.0)
  section.paint_pipe(pen, [Point(792.0, 380.0), Point(815.0, 382.0)], 1, 0.0)
  for nth, meaning in ["springs fill", "flames warm", "channels spill"] {
    write(pen, meaning, Point(828.0, 319.0 + 31.0 * F64(nth)), 14.0, chalk, align: :left)
  }
}
