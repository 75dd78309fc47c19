import test_tabs { BrowserTab, TestColor, css, wait }
import ./player {
  dig, flag, is_water, minutes_painted, open_clockwork, open_game, open_saved, open_show, post,
  pour, time_shown, timeline_x,
}
import ./samples { solved }

with test_tabs

test "each eruption is a bar at its minute, and a larger one is taller" {
  tab = open_game()
  expect minutes_painted(tab, 52.0, is_water) == [8, 16, 24, 32, 40, 48, 56]
  expect minutes_painted(tab, 42.0, is_water) == []
  expect minutes_painted(tab, 90.0, is_water) == []
  expect minutes_painted(tab, 108.0, is_water) == [12, 22, 34, 44, 54]
}

test "the clock plays, pauses, stops at 11:00 and then starts over" {
  tab = open_game()
  tab.click("Play")
  wait(4200ms)
  tab.click("Pause")
  wait(2s)
  expect time_shown(tab) == "10:06"

  tab.type("Time", "58")
  tab.click("Play")
  wait(3s)
  expect time_shown(tab) == "11:00"
  tab.click("Play")
  expect time_shown(tab) == "10:00" and tab.is_visible("Pause")
}

test "dragging on the timeline moves the clock, until the button is let go" {
  tab = open_game()
  tab.point_at(css("#timeline"), timeline_x(tab, 20), 80.0)
  tab.pointer_down()
  expect time_shown(tab) == "10:20"
  tab.point_at(css("#timeline"), timeline_x(tab, 41), 80.0)
  tab.pointer_up()
  tab.point_at(css("#timeline"), timeline_x(tab, 5), 80.0)
  expect time_shown(tab) == "10:41"
}

test "on a phone, a cup at 10:01 is clear of its lane's name" {
  tab = open_show()
  tab.resize(390, 800)
  top = tab.bounding_box(css("#timeline")).y
  name = tab.bounding_box(css(".lanes .name", text: "Old Tardy"))
  next = tab.bounding_box(css(".lanes .name", text: "Rumbles"))
  cup = List
    .filled_by(270, y => top + F64(y))
    .filter(y => tab.color_at(css("#timeline"), timeline_x(tab, 1), y - top).b > 250)
  expect cup.size >= 12 and cup.all(y => name.y + name.height <= y < next.y)
}

// A pole is green or salmon, where the figures are white or yellow.
fn is_pole(color: TestColor) -> Bool {
  is_green = color.g > 170 and color.g > color.r + 40 and color.g > color.b + 30
  is_green or (color.r > 190 and color.r > color.g + 60)
}

// Whether the pole at this minute shows above a figure, over any of its height, and below it.
fn pole_around(tab: BrowserTab, minute: Int, figure_y: Int) -> List<Bool> {
  x = timeline_x(tab, minute)
  [(-12, -11), (-5, 5), (10, 11)].map(((from, to)) => {
    any down in from..=to {
      is_pole(tab.color_at(css("#timeline"), x, F64(figure_y + down)))
    }
  })
}

const broken = [true, false, true]
const whole = [true, true, true]

test "on a phone, a pole leaves the figure of Old Tardy's next eruption clear" {
  tab = open_clockwork(:geologist, 28)
  tab.resize(390, 800)
  pour(tab, "hot", "Pipsqueak", 1)
  expect is_water(tab.color_at(css("#timeline"), timeline_x(tab, 33), 184.0))
  expect pole_around(tab, 31, 186) == broken and pole_around(tab, 31, 78) == whole
}

test "a pole leaves another vent's figure clear, but has no gap for one that's still a secret" {
  tab = open_show()
  post(tab, ["10:20", "10:32", "10:42"])
  tab.type("Time", "16")
  expect pole_around(tab, 20, 44) == whole
  tab.click("Skip to the result")
  expect is_water(tab.color_at(css("#timeline"), timeline_x(tab, 21), 52.0))
  expect pole_around(tab, 20, 44) == broken and pole_around(tab, 20, 82) == whole
}

test "a pole leaves the time of a forecast eruption clear" {
  tab = open_show()
  tab.type("First", "10:30")
  expect pole_around(tab, 30, 120) == broken
}

// A wide screen and a phone, and how far down the timeline two of their lanes have their floors.
data Screen { width: Int, height: Int, pipsqueak: F64, old_tardy: F64, half_outline: Int }

const screens = [
  Screen { width: 1366, height: 768, pipsqueak: 56.0, old_tardy: 132.0, half_outline: 5 },
  Screen { width: 390, height: 800, pipsqueak: 72.0, old_tardy: 180.0, half_outline: 2 },
]

fn is_pink(color: TestColor) -> Bool { color.r > 120 and color.r > color.b > color.g + 5 }
fn is_yellow(color: TestColor) -> Bool { color.r > 100 and color.g > color.b + 15 }

fn is_chalk(color: TestColor) -> Bool {
  min(color.r, min(color.g, color.b)) > 150 and color.r < color.g + 10
}

// Whether a row of the timeline has a color, between `from` and `to` pixels to the right of `x`.
fn has(
  tab: BrowserTab,
  x: F64,
  from: Int,
  to: Int,
  y: F64,
  is_wanted: fn(TestColor) -> Bool,
) -> Bool {
  any step in from..=to { is_wanted(tab.color_at(css("#timeline"), x + F64(step), y)) }
}

test "every eruption has its size and its pink label, and no outline runs through either" {
  set_time_limit(120s)
  screen = screens[each(0, 1)]
  (tab, floor, half) = (open_game(), screen.pipsqueak, screen.half_outline)
  tab.resize(screen.width, screen.height)
  dig(tab, "Pipsqueak", ["Holds 3"])
  pour(tab, "hot", "Pipsqueak", 4)
  for minute in 7..=52 by 9 {
    x = timeline_x(tab, minute)
    expect has(tab, x, -half - 1, 0, floor - 8.0, is_yellow)
      and has(tab, x, 0, half + 1, floor - 8.0, is_yellow)
    expect not has(tab, x, -half, half, floor - 10.0, it => is_pink(it) or is_chalk(it))
  }

  for minute in 6..=54 by 8 {
    x = timeline_x(tab, minute)
    expect [12.0, 18.0].any(up => has(tab, x, -16, 3, floor - up, is_chalk))
    expect [11.0, 18.0].any(up => has(tab, x, 3, 8 * half + 4, floor - up, is_pink))
  }
}

test "a flag that flies lower hides neither an eruption nor its size" {
  set_time_limit(120s)
  screen = screens[each(0, 1)]
  (tab, floor) = (open_show(), screen.pipsqueak)
  tab.resize(screen.width, screen.height)
  (posted, drops, marks) = each(
    ([18, 19, 42], [0, 1, 0], "cross cross tick"),
    ([19, 20, 21], [0, 1, if screen.width == 390 { 2 } else { 0 }], "cross cross cross"),
  )
  post(tab, ["10:{posted[0]}", "10:{posted[1]}", "10:{posted[2]}"])
  tab.click("Skip to the result")
  x = timeline_x(tab, 21)
  for up in [2.0, 5.0, 8.0] {
    expect is_water(tab.color_at(css("#timeline"), x, floor - up))
  }

  for up in [10.0, 13.0, 16.0] {
    expect has(tab, x, -14, -6, floor - up, is_chalk)
      and not has(tab, x, -13, -8, floor - up, is_pole)
  }

  expect [0, 1, 2].map(nth => flag(tab, posted[nth], drop: drops[nth])).join(" ") == marks
}

test "a forecast time keeps off the eruption and the cup before it" {
  set_time_limit(120s)
  screen = screens[each(0, 1)]
  (tab, floor) = (open_saved(solved(:naturalist, 662)), screen.old_tardy)
  tab.resize(screen.width, screen.height)
  tab.click("Call the crowd")
  bar = timeline_x(tab, 13)
  for up in 2..=21 {
    expect is_water(tab.color_at(css("#timeline"), bar, floor - F64(up)))
  }

  expect has(tab, bar, -14, -6, floor - 12.0, is_chalk)
  expect tab.color_at(css("#timeline"), timeline_x(tab, 14), floor - 24.0).r == 255

  // It's above the line of the other forecasts, and further right than its outline.
  clear_of_outline = screen.half_outline + 3
  expect [24.0, 31.0].any(
    up => has(tab, timeline_x(tab, 16), clear_of_outline, 20, floor - up, is_yellow)
  )
}

fn column(tab: BrowserTab, x: F64) -> List<TestColor> {
  List.filled_by(9, nth => tab.color_at(css("#timeline"), x, 116.0 + F64(nth)))
}

test "the playhead isn't drawn through an eruption's size" {
  tab = open_game()
  x = timeline_x(tab, 11)
  before = column(tab, x)
  tab.type("Time", "11")
  expect before.any(is_chalk) and column(tab, x) == before
}
