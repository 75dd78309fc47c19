// Paints the parts of the tabletop that never change.
import browser
import ./layout { below_ground, ground_at, height, mouth, table_top, width }
import ./pen { Pen, Point, box, disc, line, scatter, shape, write }
import ./plumbing { Site }

pub fn paint_backdrop(pen: Pen, headroom: F64) {
  sky = pen.create_linear_gradient(0, 0, 0, 190)
  sky.add_color_stop(0, "#3f8fb0")
  sky.add_color_stop(0.6, "#8fc0bd")
  sky.add_color_stop(1, "#f2d49b")
  pen.fill_style = sky
  pen.fill_rect(0, -headroom, width, height + headroom)
  disc(pen, Point(520.0, 52.0), 38.0, "#ffeab033")
  disc(pen, Point(520.0, 52.0), 25.0, "#ffe9ac")

  paint_ridge(pen, 58.0, 42.0, 14, "#7595a8")
  paint_ridge(pen, 96.0, 22.0, 11, "#557f86")
  for nth in 0..64 {
    paint_pine(
      pen,
      15.0 * F64(nth) + 12.0 * scatter(nth, 1),
      20.0 + 16.0 * scatter(nth, 2),
      "#3f6b62",
    )
  }

  for nth, x in [14.0, 34.0, 186.0, 292.0, 312.0, 462.0, 566.0, 586.0, 948.0] {
    paint_pine(pen, x, 44.0 + 24.0 * scatter(nth, 3), "#24493c")
  }
}

fn paint_ridge(pen: Pen, summit: F64, relief: F64, spans: Int, color: Str) {
  skyline = List.filled_by(spans + 1, nth => {
    x = width * F64(nth) / F64(spans)
    dip = 0.55 * F64(nth % 2) + 0.45 * scatter(nth, spans)
    Point(x, summit + 0.04 * x + relief * dip)
  })

  shape(pen, skyline + [Point(width, height), Point(0.0, height)], color)
}

fn paint_pine(pen: Pen, x: F64, tall: F64, color: Str) {
  for tier in [0.0, 1.0, 2.0] {
    base = ground_at(x) + 3.0 - tall * 0.25 * tier
    reach = tall * (0.26 - 0.055 * tier)
    shape(pen, [Point(x - reach, base), Point(x, base - tall * 0.5), Point(x + reach, base)], color)
  }
}

pub fn paint_ground(pen: Pen) {
  for vent in plumbing.vents { paint_cone(pen, vent) }
  for (depth, color) in [(0.0, "#f6ecd4"), (8.0, "#e9bf7c"), (19.0, "#d38c4a"), (31.0, "#a55a31")] {
    shape(pen, below_ground(depth), color)
  }
}

fn paint_cone(pen: Pen, vent: Site) {
  (top, tall) = (mouth(vent), layout.cone_height(vent))
  profile = [
    (-3.0, 1.05), (-1.6, 0.75), (-1.0, 0.4), (-0.6, 0.0), (0.6, 0.0), (1.1, 0.5), (1.8, 0.8),
    (3.0, 1.05),
  ]
  shape(pen, profile.map(((x, y)) => top + Point(x, y) * tall), "#f6ecd4")
  for lean in [-0.9, 0.15, 1.0] {
    line(pen, [top + Point(lean * 0.4, 0.3) * tall, top + Point(lean, 0.9) * tall], "#e9bf7c", 2.5)
  }

  box(pen, top - Point(0.45 * tall, 1.0), 0.9 * tall, 4.0, "#6b4a35", radius: 2.0)
}

// The rock behind the chalkboard.
pub fn paint_bedrock(pen: Pen) {
  for nth, color in ["#6e3f2a", "#5f3827", "#53332a", "#482e29", "#3c2825"] {
    shape(pen, below_ground(layout.crust + 55.0 * F64(nth)), color)
  }

  for nth in 0..120 {
    pebble = Point(width * scatter(nth, 40), 235.0 + 230.0 * scatter(nth, 41))
    box(pen, pebble, 4.0 + 9.0 * scatter(nth, 42), 4.0, "#ffffff10", radius: 2.0)
  }

  write(pen, "What was really", Point(858.0, 322.0), 20.0, "#f0c987")
  write(pen, "down there", Point(858.0, 348.0), 20.0, "#f0c987")
}

pub fn paint_table(pen: Pen) {
  box(pen, Point(0.0, table_top), width, height - table_top, "#6d4428")
  box(pen, Point(0.0, table_top), width, 3.0, "#96643a")
}
