// Puts the tabletop's picture together, from the back to the front.
import browser
import ./act
import ./chalkboard
import ./display
import ./drafting
import ./landscape
import ./layout
import ./onlookers
import ./pen { Pen, Point, write }
import ./playback
import ./plumbing { Site }
import ./plumes
import ./section { Section }
import ./session
import ./words

pub live description =
  "The model geyser. The sign says: {display.sign.map(words.posting).join(", ")}"

fn strength(site: Site) -> F64 { plumes.strength_at(display.real_hour, site, playback.now) }

pub fn paint(pen: Pen, headroom: F64) {
  is_phone = headroom > 0.0
  landscape.paint_backdrop(pen, headroom)
  paint_surface(pen, is_phone)
  if display.uncovered > 0.0 { paint_real_chambers(pen, is_phone) }
  pen.save()
  pen.translate(0, display.uncovered * layout.height)
  paint_cutaway(pen, is_phone)
  pen.restore()
  landscape.paint_table(pen)
}

fn paint_surface(pen: Pen, is_phone: Bool) {
  plumes.paint(pen, display.real_hour, display.drawn_hour, playback.now)
  for cup in display.cups { plumes.paint_cup(pen, cup, playback.now) }
  landscape.paint_ground(pen)
  visitors = if act.current is :bench { 3 } else { 18 }
  onlookers.paint_sign(pen, display.sign, is_phone)
  onlookers.paint(pen, visitors, strength(:old_tardy), playback.now)
  onlookers.paint_remark(pen, words.remark(display.sign, playback.minute), is_phone)
  paint_rumble(pen)
}

// It shows in the same place for both pockets, so as not to give away which one boiled.
fn paint_rumble(pen: Pen) {
  loudness = max(strength(:upper_pocket), strength(:lower_pocket))
  for nth, letter in ["R", "U", "M", "B", "L", "E"] {
    shake = 4.0 * (14.0 * playback.now + 2.2 * F64(nth)).sin()
    write(
      pen,
      letter,
      Point(190.0 + 20.0 * F64(nth), 44.0 + shake),
      22.0,
      "rgb(58 30 94 / {loudness})",
    )
  }
}

fn paint_real_chambers(pen: Pen, is_phone: Bool) {
  geyser = session.current.model.geyser
  landscape.paint_bedrock(pen)
  Section { geyser, frames: display.real_hour, now: playback.now, is_phone }.paint(pen)
}

fn paint_cutaway(pen: Pen, is_phone: Bool) {
  cutaway = session.current.cutaway
  chalkboard.paint(
    pen,
    cutaway,
    drafting.sites,
    if act.current is :bench { drafting.site } else { none },
    is_phone,
  )
  Section { geyser: cutaway, frames: display.drawn_hour, now: playback.now, is_phone }.paint(pen)
  if act.current is :bench { chalkboard.paint_advice(pen, cutaway, is_phone) }
}
