// Paints the inside of a geyser, with its water as it is at one moment.
import browser
import ./area { Area }
import ./layout { cavity, gutter_y }
import ./pen {
  Pen, Point, box, chalk, disc, line, mix, outline, progress, scatter, teardrop, water_blue, write,
}
import ./plumbing { Chamber, Plumbing, Site }
import ./pours { hour }
import ./water { Frame, Hour, boiling, cold }

const hollow = "#152228"

pub data Section { geyser: Plumbing, frames: Hour, now: F64, is_phone: Bool }

fn Section.frame_at(self, minute: F64) -> read Frame { @frames[minute.to_int_clamped(0, hour)] }

// The frame for the minute that the clock shows.
fn Section.frame(self) -> read Frame { @frame_at(@now.round()) }

// The units of water in a chamber, which rise and fall smoothly from one minute to the next.
fn Section.level(self, site: Site) -> F64 {
  (before, after) = (@frame_at(@now.floor()).pool(site), @frame_at(@now.ceil()).pool(site))
  start = if after.boiled > 0 { 0.5 } else { 0.0 }
  mix(F64(before.water), F64(after.water), progress(@now - @now.floor(), start, 1.0))
}

pub fn Section.paint(self, pen: Pen) {
  for site in Site.all {
    if @geyser.at(site) is some(chamber) { @paint_pipes(pen, site, chamber) }
  }

  paint_pipe(pen, [Point(130.0, gutter_y), Point(layout.width, gutter_y)], @frame().runoff, @now)
  label_size = if @is_phone { layout.phone_lettering } else { 14.0 }
  write(pen, "drain", Point(117.0, gutter_y), label_size, chalk, align: :right)
  for site in Site.all {
    if @geyser.at(site) is some(chamber) { @paint_chamber(pen, site, chamber) }
  }
}

fn Section.paint_pipes(self, pen: Pen, site: Site, chamber: Chamber) {
  pool = @frame().pool(site)
  if site.has_vent {
    x = layout.center_x(site)
    throat = [Point(x, cavity(site).top), Point(x, layout.ground_at(x) + layout.crust)]
    paint_pipe(pen, throat, pool.boiled, @now, bore: 7.0)
  }

  flow = pool.spilled + (if site.has_vent { 0 } else { pool.boiled })
  paint_pipe(pen, layout.channel(site, chamber.capacity, chamber.outlet), flow, @now)
}

pub fn paint_pipe(pen: Pen, route: [Point], flow: Int, now: F64, bore: F64 = 5.0) {
  line(pen, route, "#c5cdc6", bore + 2.5)
  line(pen, route, if flow > 0 { "#2f8fc4" } else { hollow }, bore)
  if flow > 0 {
    pen.line_dash_offset = -45.0 * now
    line(pen, route, "#7fe0ff", bore - 1.5, dashes: [2.0 * F64(flow), 11.0])
    pen.line_dash_offset = 0
  }
}

pub fn follow_walls(pen: Pen, space: Area) {
  pen.begin_path()
  pen.round_rect(space.left, space.top, space.width, space.height, [9.0, 9.0, 20.0, 20.0])
}

fn Section.paint_chamber(self, pen: Pen, site: Site, chamber: Chamber) {
  (space, pool) = (cavity(site, capacity: chamber.capacity), @frame().pool(site))
  pen.save()
  follow_walls(pen, space)
  pen.clip()
  @paint_water(pen, site, space, chamber.capacity)
  pen.restore()

  follow_walls(pen, space)
  outline(pen, chalk, 2.5)
  size = if @is_phone { 31.0 } else { 16.0 }
  write(pen, "{pool.water}/{chamber.capacity}", space.center(), size, "white")

  hearth = Point(space.center().x, space.bottom() + 16.0)
  paint_flames(pen, hearth, Int(chamber.flame) + 1, @now)
  write(
    pen,
    if pool.boiled > 0 { "boils!" } else { "{pool.degrees}°" },
    hearth + Point(0.0, if @is_phone { 22.0 } else { 19.0 }),
    size - 1.0,
    chalk,
  )
  paint_spring(pen, Point(space.left - 14.0, space.center().y + 3.0), chamber.spring)
}

fn Section.paint_water(self, pen: Pen, site: Site, space: Area, capacity: Int) {
  pool = @frame().pool(site)
  heat = if pool.boiled > 0 { 1.0 } else { progress(F64(pool.degrees), F64(cold), F64(boiling)) }
  color = "rgb({mix(36.0, 236.0, heat)} {mix(136.0, 92.0, heat)} {mix(204.0, 60.0, heat * heat)})"
  unit = space.height / F64(capacity)
  depth = unit * @level(site)
  box(pen, space.corner(), space.width, space.height, hollow)
  box(pen, Point(space.left, space.bottom() - depth), space.width, depth, color)
  for level in 1..capacity {
    box(pen, Point(space.left, space.top + unit * F64(level)), space.width, 1.0, "#ffffff1c")
  }

  for nth in 0..(pool.degrees - cold) / 8 {
    rise = (scatter(nth, 10) + 0.8 * @now) % 1.0
    disc(
      pen,
      Point(space.left + space.width * scatter(nth, 11), space.bottom() - depth * rise),
      1.0 + 2.0 * rise,
      "#ffffff55",
    )
  }
}

pub fn paint_flames(pen: Pen, at: Point, count: Int, now: F64) {
  for nth in 0..count {
    base = at + Point(13.0 * (F64(nth) - F64(count - 1) / 2.0), 0.0)
    flicker = 2.2 + 0.3 * (7.0 * now + 2.0 * F64(nth)).sin()
    teardrop(pen, base, 5.5, "#ff8a3d", height: flicker)
    teardrop(pen, base + Point(0.0, 2.0), 2.8, "#ffe08a", height: flicker)
  }
}

// A drop for each unit a minute.
pub fn paint_spring(pen: Pen, at: Point, flow: Int) {
  for nth in 0..flow {
    teardrop(pen, at + Point(0.0, 18.0 * (F64(nth) - F64(flow - 1) / 2.0)), 5.0, water_blue)
  }
}
