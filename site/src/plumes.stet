// Paints what comes out of the vents. It all follows from the clock, so it rewinds with it.
import browser
import math { pi }
import ./layout { mouth }
import ./pen { Pen, Point, box, cup_color, disc, line, outline, progress, scatter, yellow_chalk }
import ./plumbing { Site }
import ./pours { Pour, hour }
import ./water { Hour }

// A boil that's under way. Its age is in minutes, and is 0 at its own minute, when it's tallest.
pub data Boil { units: Int, age: F64 }

pub fn boil_at(frames: Hour, site: Site, now: F64) -> Boil? {
  latest = now.round().to_int_clamped(0, hour)
  for minute in reverse max(latest - 2, 0)..=latest {
    units = frames[minute].pool(site).boiled
    if units > 0 { return Boil { units, age: now - F64(minute) } }
  }

  none
}

pub fn Boil.strength(self) -> F64 {
  (progress(@age, -0.5, 0.0) * progress(@age, 1.0, 0.4)).sqrt()
}

fn Boil.full_height(self) -> F64 { 24.0 + 14.0 * F64(@units) }
fn Boil.height(self) -> F64 { @full_height() * @strength() }
fn Boil.spread(self) -> F64 { (8.0 + 1.9 * F64(@units)) * @strength() }

pub fn paint(pen: Pen, real: Hour, drawn: Hour, now: F64) {
  for vent in plumbing.vents {
    if boil_at(real, vent, now) is some(boil) {
      paint_steam(pen, mouth(vent), boil)
      if boil.strength() > 0.0 { paint_jet(pen, mouth(vent), boil) }
    }

    // The cutaway's eruption is a chalk outline, which the real one fills if they agree.
    if boil_at(drawn, vent, now) is some(boil) and boil.strength() > 0.0 {
      follow_jet(pen, mouth(vent), boil.height() + 9.0, boil.spread() + 12.0)
      outline(pen, "#22333b88", 5.0)
      outline(pen, yellow_chalk, 2.5, dashes: [7.0, 6.0])
    }
  }
}

fn follow_jet(pen: Pen, base: Point, tall: F64, spread: F64) {
  (x, top) = (base.x, base.y - tall)
  pen.begin_path()
  pen.move_to(x - spread * 0.25, base.y)
  pen.bezier_curve_to(x - spread * 0.3, top + tall * 0.5, x - spread * 1.7, top, x, top)
  pen.bezier_curve_to(
    x + spread * 1.7,
    top,
    x + spread * 0.3,
    top + tall * 0.5,
    x + spread * 0.25,
    base.y,
  )
}

fn paint_jet(pen: Pen, base: Point, boil: Boil) {
  (tall, spread) = (boil.height(), boil.spread())
  follow_jet(pen, base, tall, spread)
  pen.fill_style = "#d4f2ff"
  pen.fill()

  for nth in 0..14 * boil.units {
    flight = (scatter(nth, 4) + boil.age + 1.0) % 1.0
    side = 2.0 * scatter(nth, 5) - 1.0
    foam = Point(side * spread * 0.7 * flight, -tall * 0.93 * flight.sqrt())
    disc(pen, base + foam, 1.5 + 0.3 * spread * flight, "#ffffffaa")
    drop = Point(
      side * spread * 2.4 * flight,
      -tall * (2.0 + 2.0 * scatter(nth, 6)) * flight * (1.0 - flight),
    )
    disc(pen, base + drop, 0.8 + scatter(nth, 7), "#eaf9ff")
  }
}

fn paint_steam(pen: Pen, base: Point, boil: Boil) {
  drift = boil.age + 0.5
  opacity = 0.2 * progress(boil.age, -0.5, 0.2) * progress(boil.age, 2.5, 0.5)
  for nth in 0..3 * boil.units {
    rise = 0.3 + 0.7 * scatter(nth, 8)
    offset = Point(
      rise * drift * (10.0 + 40.0 * scatter(nth, 9)),
      -boil.full_height() * rise - 7.0 * drift,
    )
    disc(
      pen,
      base + offset,
      (8.0 + 2.0 * F64(boil.units)) * rise + 4.0 * drift,
      "rgb(255 255 255 / {opacity})",
    )
  }
}

// A mug that tips over its vent, around the minute at which it's poured.
pub fn paint_cup(pen: Pen, pour: Pour, now: F64) {
  nearness = progress((now - F64(pour.minute)).abs(), 1.2, 0.4)
  if nearness == 0.0 { return }

  (vent, color) = (mouth(pour.vent), cup_color(pour.cup))
  if nearness > 0.6 {
    line(pen, [vent - Point(2.0, 38.0), vent - Point(0.0, 28.0), vent], color, 4.0)
  }

  pen.save()
  pen.global_alpha = min(2.0 * nearness, 1.0)
  pen.translate(vent.x - 3.0, vent.y - 38.0)
  pen.rotate(1.3 * nearness)
  pen.begin_path()
  pen.arc(-22, 13, 7, pi / 2.0, -pi / 2.0)
  outline(pen, "white", 3.5)
  box(pen, Point(-22.0, 0.0), 22.0, 26.0, "white", radius: 4.0)
  box(pen, Point(-22.0, 6.0), 22.0, 12.0, color)
  pen.restore()
}

// How hard a site is boiling, from 0 to 1.
pub fn strength_at(frames: Hour, site: Site, now: F64) -> F64 {
  boil_at(frames, site, now)?.strength() else 0.0
}
