// Reads back what's painted on the two canvases. A row of the timeline is given by its lane, and by
// how many pixels it's `up` from the floor that the lane's bars stand on.
import test_tabs { BrowserTab, TestColor, css }
import ./readings { Lane }

pub fn is_water(color: TestColor) -> Bool { color.r < 120 and color.b > 200 }
pub fn is_yellow(color: TestColor) -> Bool { color.r > 100 and color.g > color.b + 15 }

// This takes in the faint edges of lettering, but not a hot cup's orange or a rumble's violet.
pub fn is_pink(color: TestColor) -> Bool { color.r > 120 and color.r > color.b > color.g + 5 }

pub fn is_chalk(color: TestColor) -> Bool {
  min(color.r, min(color.g, color.b)) > 150 and color.r < color.g + 10
}

// A wide screen and a phone. An outline is `half_outline` pixels to each side of its minute.
pub data Screen { width: Int, height: Int, half_outline: Int }

pub const screens = [
  Screen { width: 1366, height: 768, half_outline: 5 },
  Screen { width: 390, height: 800, half_outline: 2 },
]

pub fn timeline_x(tab: BrowserTab, minute: Int) -> F64 {
  12.0 + F64(minute) * (tab.bounding_box(css("#timeline")).width - 24.0) / 60.0
}

// How far down the timeline a lane's floor is. This goes by the lane's row in the page's list of
// names, so it's right on a phone and in Clockwork too.
pub fn floor_of(tab: BrowserTab, lane: Lane) -> F64 {
  row = tab.bounding_box(css(".lanes li:nth-child({Int(lane) + 1})"))
  row.y + row.height - 4.0 - tab.bounding_box(css("#timeline")).y
}

pub fn timeline_color(tab: BrowserTab, x: F64, y: F64) -> TestColor {
  tab.color_at(css("#timeline"), x, y)
}

// Whether a row of the timeline has a color, between `from` and `to` pixels to the right of `x`.
pub fn has_color(
  tab: BrowserTab,
  x: F64,
  from: Int,
  to: Int,
  y: F64,
  is_wanted: fn(TestColor) -> Bool,
) -> Bool {
  any step in from..=to { is_wanted(timeline_color(tab, x + F64(step), y)) }
}

pub fn minutes_painted(
  tab: BrowserTab,
  lane: Lane,
  up: F64,
  is_wanted: fn(TestColor) -> Bool,
) -> List<Int> {
  (start, step) = (timeline_x(tab, 0), timeline_x(tab, 1) - timeline_x(tab, 0))
  y = floor_of(tab, lane) - up
  var found = List<Int>()
  for minute in 0..=60 {
    // This looks just beside the minute's own line, where the playhead may be.
    if is_wanted(timeline_color(tab, start + F64(minute) * step + 2.0, y)) { found.push(minute) }
  }

  found
}

// Even the smallest eruption's bar reaches this high.
const bar_foot = 4.0

// The minutes at which a vent's lane has a bar.
pub fn bars(tab: BrowserTab, lane: Lane) -> List<Int> {
  minutes_painted(tab, lane, bar_foot, is_water)
}

pub fn has_bar(tab: BrowserTab, lane: Lane, minute: Int, up: F64 = bar_foot) -> Bool {
  is_water(timeline_color(tab, timeline_x(tab, minute), floor_of(tab, lane) - up))
}

// Flags fly just under the ruler, whatever the lanes do.
pub const flag_top = 23.0

// How the flag at a minute looks, going by the shapes on it and not by its color. `drop` is how
// many lanes lower it flies.
pub fn flag(tab: BrowserTab, minute: Int, drop: Int = 0) -> Text {
  left = min(timeline_x(tab, minute), tab.bounding_box(css("#timeline")).width - 15.0)
  top = flag_top + F64(drop) * tab.bounding_box(css(".lanes li:first-child")).height
  is_light = [(13.0, 13.5), (4.0, 4.0), (6.5, 11.0), (3.0, 7.0)].map(((x, y)) => {
    timeline_color(tab, left + x, top + y).g > 120
  })

  match is_light {
    [false, true, _, true] => "pennant"
    [true, true, false, _] => "tick"
    [true, false, _, _] => "cross"
    else => "none"
  }
}

// The color at a point of the tabletop's picture, which is 960 across whatever its size on screen.
pub fn tabletop_color(tab: BrowserTab, x: F64, y: F64) -> TestColor {
  scale = tab.bounding_box(css("#tabletop")).width / 960.0
  tab.color_at(css("#tabletop"), x * scale, y * scale)
}
