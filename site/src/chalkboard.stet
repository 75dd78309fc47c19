// Paints the board that hides the model's chambers, on which the player draws a cutaway.
import browser
import ./layout { cavity, phone_lettering }
import ./pen {
  Pen, Point, box, chalk, disc, faint_chalk, line, outline, scatter, shape, slate, width_of, write,
  yellow_chalk,
}
import ./plumbing { Plumbing, Site }
import ./section

const backing = "#22333be0"

pub fn paint(pen: Pen, cutaway: Plumbing, sites: [Site], chosen: Site?, is_phone: Bool) {
  shape(pen, layout.below_ground(layout.crust), slate)
  for nth in 0..140 {
    dust = Point(layout.width * scatter(nth, 20), 235.0 + 230.0 * scatter(nth, 21))
    disc(pen, dust, 0.5 + scatter(nth, 22), "#ffffff14")
  }

  paint_key(pen, if is_phone { phone_key } else { desk_key })
  for site in sites {
    if not cutaway.has(site) { paint_undug(pen, site) }
  }

  if chosen is some(site) { paint_ring(pen, cutaway, site) }
}

fn paint_undug(pen: Pen, site: Site) {
  section.follow_walls(pen, cavity(site))
  outline(pen, faint_chalk, 1.5, dashes: [4.0, 7.0])
  write(pen, "?", cavity(site).center(), 24.0, faint_chalk)
}

pub fn paint_ring(pen: Pen, cutaway: Plumbing, site: Site) {
  section.follow_walls(pen, layout.cavity_in(cutaway, site))
  outline(pen, "#ffd95e55", 13.0)
}

// The channel that the pointer is pulling out of a chamber.
pub fn paint_pull(pen: Pen, cutaway: Plumbing, from: Site, to: Point) {
  line(pen, [layout.cavity_in(cutaway, from).center(), to], yellow_chalk, 3.0, dashes: [8.0, 8.0])
  disc(pen, to, 7.0, yellow_chalk)
}

// The same words, broken for a phone so as to fit under the sites, which get lower to the right.
data Advice { desk: List<Text>, phone: List<Text> }

const how_to_dig = Advice {
  desk: [
    "Why can't Old Tardy keep time? The answer is behind this board.",
    "Click a ? to chalk in a chamber where you think there is one.",
  ],
  phone: [
    "Why can't Old Tardy keep time?",
    "The answer is behind this board. Click a ? to",
    "chalk in a chamber where you think there is one.",
  ],
}

const how_to_cut = Advice {
  desk: ["To cut an overflow channel,", "drag from one chamber to a lower one."],
  phone: ["To cut an", "overflow channel, drag", "from one chamber to a lower one."],
}

pub fn paint_advice(pen: Pen, cutaway: Plumbing, is_phone: Bool) {
  advice = if cutaway.sites().is_empty() {
    how_to_dig
  } else if cutaway.sites().all(site => cutaway.at(site)?.outlet is none) {
    how_to_cut
  } else {
    return
  }

  if is_phone {
    paint_phone_advice(pen, advice.phone)
    return
  }

  box(pen, Point(160.0, 396.0), 340.0, 44.0, backing, radius: 8.0)
  for nth, words in advice.desk {
    write(pen, words, Point(330.0, 408.0 + 20.0 * F64(nth)), 15.0, chalk)
  }
}

// It's yellow, so as not to run into the white figures and the drain's name beside it.
fn paint_phone_advice(pen: Pen, advice: [Text]) {
  for nth, words in advice {
    start = Point(14.0, 358.0 + 33.0 * F64(nth))
    box(pen, start - Point(4.0, 17.0), width_of(pen, words, phone_lettering) + 8.0, 33.0, backing)
    write(pen, words, start, phone_lettering, yellow_chalk, align: :left)
  }
}

data Key { left: F64, title_size: F64, word_size: F64, indent: F64, row_height: F64 }

const desk_key = Key {
  left: 790.0,
  title_size: 21.0,
  word_size: 14.0,
  indent: 38.0,
  row_height: 31.0,
}

const phone_key = Key {
  left: 730.0,
  title_size: 31.0,
  word_size: phone_lettering,
  indent: 32.0,
  row_height: 42.0,
}

fn paint_key(pen: Pen, key: Key) {
  title = Point(key.left, 272.0)
  write(pen, "Your cutaway", title, key.title_size, yellow_chalk, align: :left)
  underline = [Point(0.0, 0.8), Point(6.6, 0.7)].map(it => title + it * key.title_size)
  line(pen, underline, yellow_chalk, 1.5)

  rows = [0.0, 1.0, 2.0].map(nth => Point(key.left, 288.0 + key.row_height * (1.0 + nth)))
  section.paint_spring(pen, rows[0] + Point(13.0, 3.0), 1)
  section.paint_flames(pen, rows[1] + Point(13.0, 4.0), 2, 0.0)
  section.paint_pipe(pen, [rows[2] + Point(2.0, -1.0), rows[2] + Point(25.0, 1.0)], 1, 0.0)

  // A phone has no room to spare, and its font may be a wide one.
  meanings = ["springs fill", "flames warm", "channels spill"]
  room = layout.width - 6.0 - key.left - key.indent
  size = key.word_size * min(room / width_of(pen, meanings[2], key.word_size), 1.0)
  for nth, meaning in meanings {
    write(pen, meaning, rows[nth] + Point(key.indent, 0.0), size, chalk, align: :left)
  }
}
