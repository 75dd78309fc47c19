// Paints the ranger, the posted schedule and the people who are holding her to it.
import browser
import ./layout
import ./pen { Pen, Point, box, chalk, disc, line, scatter, shape, write }
import ./show { Outcome, Posting }
import ./words { clock }

const feet_y = 194.0
const coats = ["#d1495b", "#edae49", "#00798c", "#7a5c9e", "#e07a3f", "#30638e", "#f2f0e6"]
const skins = ["#f3c9a5", "#8d5a3b", "#d9a066", "#5e3b28", "#eab892"]
const hairs = ["#2b1d16", "#b5651d", "#d8d4cc", "#4a2e1c"]

// `cheer` runs from 0 to 1, and lifts their arms.
pub fn paint(pen: Pen, visitors: Int, cheer: F64, now: F64) {
  box(pen, Point(738.0, feet_y - 6.0), layout.width - 738.0, 22.0, "#a87b4f", radius: 2.0)
  box(pen, Point(738.0, feet_y + 14.0), layout.width - 738.0, 5.0, "#6d4428")
  paint_ranger(pen, Point(756.0, feet_y + 6.0))
  for nth in 0..visitors {
    (row, place) = (F64(nth / 9), F64(nth * 4 % 9))
    hop = 7.0 * cheer * (6.0 * now + F64(nth)).sin().abs()
    feet = Point(790.0 + 19.0 * place + 8.0 * row, feet_y + 11.0 * row - hop)
    paint_visitor(pen, feet, nth, cheer)
  }
}

table outcome_color(outcome: Outcome) -> Str {
  :awaited => chalk
  :on_time => "#a5eeb0"
  else     => "#ffb199"
}

// The sign's board grows upward from `bottom`, as far as `ceiling`.
data Sign {
  left: F64,
  width: F64,
  bottom: F64,
  ceiling: F64,
  row_height: F64,
  time_size: F64,
  word_size: F64,
}

const desk_sign = Sign {
  left: 800.0,
  width: 152.0,
  bottom: 140.0,
  ceiling: 4.0,
  row_height: 22.0,
  time_size: 17.0,
  word_size: 12.5,
}

const phone_sign = Sign {
  left: 688.0,
  width: 268.0,
  bottom: 90.0,
  ceiling: -116.0,
  row_height: 31.0,
  time_size: 31.0,
  word_size: 24.0,
}

pub fn paint_sign(pen: Pen, schedule: [Posting], is_phone: Bool) {
  sign = if is_phone { phone_sign } else { desk_sign }
  height = 18.0 + sign.row_height * F64(1 + max(schedule.size, 3))
  corner = Point(sign.left, max(sign.bottom - height, sign.ceiling))
  for x in [818.0, 928.0] { box(pen, Point(x, 80.0), 7.0, 110.0, "#4a2e1c") }
  box(pen, corner, sign.width, height, "#96643a", radius: 9.0)
  box(pen, corner + Point(4.0, 4.0), sign.width - 8.0, height - 8.0, "#4a2e1c", radius: 6.0)

  title = corner + Point(sign.width / 2.0, 9.0 + sign.row_height / 2.0)
  write(pen, "OLD TARDY ERUPTS", title, sign.word_size, "#f0c987")
  for nth, posting in schedule {
    (y, color) = (title.y + 1.0 + sign.row_height * F64(1 + nth), outcome_color(posting.outcome))
    write(
      pen,
      clock(posting.minute),
      Point(sign.left + 13.0, y),
      sign.time_size,
      chalk,
      align: :left,
    )
    mark = Point(sign.left + sign.width - 12.0, y)
    write(pen, words.outcome(posting.outcome), mark, sign.word_size, color, align: :right)
  }
}

// Paints a figure up to the neck, and returns where its head goes.
fn paint_body(pen: Pen, feet: Point, tall: F64, coat: Str, cheer: F64) -> Point {
  neck = feet - Point(0.0, tall)
  for side in [-1.0, 1.0] {
    line(pen, [feet + Point(2.5 * side, 0.0), feet + Point(2.5 * side, -10.0)], "#2f3640", 4.0)
    shoulder = neck + Point(5.0 * side, 3.0)
    line(
      pen,
      [shoulder, shoulder + Point((2.0 + 3.0 * cheer) * side, 10.0 - 22.0 * cheer)],
      coat,
      3.5,
    )
  }

  box(pen, neck - Point(6.0, 0.0), 12.0, tall - 8.0, coat, radius: 4.0)
  neck - Point(0.0, 5.0)
}

fn paint_visitor(pen: Pen, feet: Point, nth: Int, cheer: F64) {
  head = paint_body(pen, feet, 20.0 + 10.0 * scatter(nth, 30), coats[nth % coats.size], cheer)
  disc(pen, head + Point(1.0, -1.0), 6.0, hairs[nth % hairs.size])
  disc(pen, head + Point(-0.5, 0.5), 5.0, skins[nth % skins.size])
}

fn paint_ranger(pen: Pen, feet: Point) {
  head = paint_body(pen, feet, 33.0, "#8a9a5b", 0.0)
  disc(pen, head, 6.0, skins[2])
  disc(pen, head + Point(2.5, 11.0), 1.8, "#ffd95e")
  box(pen, head - Point(5.5, 11.0), 11.0, 8.0, "#e0b872", radius: 3.0)
  line(pen, [head + Point(-11.0, -3.5), head + Point(11.0, -3.5)], "#e0b872", 2.5)
}

data Bubble {
  corner: Point,
  width: F64,
  height: F64,
  tail: [Point; 3],
  word_size: F64,
  row_height: F64,
}

const desk_bubble = Bubble {
  corner: Point(702.0, 94.0),
  width: 94.0,
  height: 42.0,
  tail: [Point(746.0, 135.0), Point(755.0, 146.0), Point(759.0, 135.0)],
  word_size: 12.5,
  row_height: 15.0,
}

// It fits between the sign and the crowd, and clear of Old Tardy's plume.
const phone_bubble = Bubble {
  corner: Point(768.0, 90.0),
  width: 188.0,
  height: 61.0,
  tail: [Point(769.0, 120.0), Point(753.0, 148.0), Point(769.0, 138.0)],
  word_size: layout.phone_lettering,
  row_height: 28.0,
}

pub fn paint_remark(pen: Pen, lines: [Text], is_phone: Bool) {
  if lines.is_empty() { return }
  bubble = if is_phone { phone_bubble } else { desk_bubble }
  box(pen, bubble.corner, bubble.width, bubble.height, "#fffbf1", radius: 10.0)
  shape(pen, bubble.tail, "#fffbf1")
  middle = bubble.corner + Point(bubble.width, bubble.height + 1.0) * 0.5
  for nth, said in lines {
    at = middle + Point(0.0, bubble.row_height * (F64(nth) - 0.5))
    write(pen, said, at, bubble.word_size, "#33200f")
  }
}
