import json
import test_tabs { BrowserTab, TestColor, css, wait }
import ./pixels {
  bars, flag, floor_of, has_bar, has_color, is_chalk, is_water, is_yellow, minutes_painted, screens,
  timeline_color, timeline_x,
}
import ./player {
  open_clockwork, open_game, open_saved, open_show, point_at_minute, post, pour, time_shown,
}
import ./readings { Lane }
import ./samples { solved, won }

with test_tabs

fn floors(tab: BrowserTab) -> List<F64> { Lane.all.map(lane => floor_of(tab, lane)) }

test "the lanes are further apart on a phone, and lower in Clockwork to make room for the flags" {
  (screen, usual) = each(
    (screens[0], [56.0, 94.0, 132.0, 156.0, 188.0]),
    (screens[1], [72.0, 126.0, 180.0, 220.0, 268.0]),
  )
  tab = open_game()
  tab.resize(screen.width, screen.height)
  expect floors(tab) == usual
  tab.store(:local, "game", json.encode(won(:junior, 1)))
  tab.click("Make it punctual")
  expect floors(tab) == usual.map(floor => floor + 18.0)
  tab.click("Back to the show")
  expect floors(tab) == usual
}

test "each eruption is a bar at its minute, and a larger one is taller" {
  tab = open_game()
  expect bars(tab, :pipsqueak) == [8, 16, 24, 32, 40, 48, 56]
  expect minutes_painted(tab, :pipsqueak, 14.0, is_water) == []
  expect bars(tab, :sputter) == []
  expect minutes_painted(tab, :old_tardy, 24.0, is_water) == [12, 22, 34, 44, 54]
}

test "the clock plays, pauses, stops at 11:00 and then starts over" {
  tab = open_game()
  tab.click("Play")
  wait(4200ms)
  tab.click("Pause")
  wait(2s)
  expect time_shown(tab) == "10:06"

  tab.type("Time", "58")
  tab.click("Play")
  wait(3s)
  expect time_shown(tab) == "11:00"
  tab.click("Play")
  expect time_shown(tab) == "10:00" and tab.is_visible("Pause")
}

test "dragging on the timeline moves the clock, until the button is let go" {
  tab = open_game()
  point_at_minute(tab, 20)
  tab.pointer_down()
  expect time_shown(tab) == "10:20"
  point_at_minute(tab, 41)
  tab.pointer_up()
  point_at_minute(tab, 5)
  expect time_shown(tab) == "10:41"
}

test "on a phone, a cup at 10:01 is clear of its lane's name" {
  tab = open_show()
  tab.resize(390, 800)
  top = tab.bounding_box(css("#timeline")).y
  name = tab.bounding_box(css(".lanes .name", text: "Old Tardy"))
  next = tab.bounding_box(css(".lanes .name", text: "Rumbles"))
  cup = List
    .filled_by(270, y => top + F64(y))
    .filter(y => timeline_color(tab, timeline_x(tab, 1), y - top).b > 250)
  expect cup.size >= 12 and cup.all(y => name.y + name.height <= y < next.y)
}

// A pole is green or salmon, where the figures are white or yellow.
fn is_pole(color: TestColor) -> Bool {
  is_green = color.g > 170 and color.g > color.r + 40 and color.g > color.b + 30
  is_green or (color.r > 190 and color.r > color.g + 60)
}

// Whether the pole at this minute shows above a lane's figures, over any of their height, and below
// them.
fn pole_around(tab: BrowserTab, minute: Int, lane: Lane) -> List<Bool> {
  (x, figures_y) = (timeline_x(tab, minute), floor_of(tab, lane) - 12.0)
  [(-12, -11), (-5, 5), (10, 11)].map(((from, to)) => {
    any down in from..=to { is_pole(timeline_color(tab, x, figures_y + F64(down))) }
  })
}

const broken = [true, false, true]
const whole = [true, true, true]

test "on a phone, a pole leaves the figure of Old Tardy's next eruption clear" {
  tab = open_clockwork(:geologist, 28)
  tab.resize(390, 800)
  pour(tab, "hot", "Pipsqueak", 1)
  expect has_bar(tab, :old_tardy, 33, up: 14.0)
  expect pole_around(tab, 31, :old_tardy) == broken and pole_around(tab, 31, :pipsqueak) == whole
}

test "a pole leaves another vent's figure clear, but has no gap for one that's still a secret" {
  tab = open_show()
  post(tab, ["10:20", "10:32", "10:42"])
  tab.type("Time", "16")
  expect pole_around(tab, 20, :pipsqueak) == whole
  tab.click("Skip to the result")
  expect has_bar(tab, :pipsqueak, 21)
  expect pole_around(tab, 20, :pipsqueak) == broken and pole_around(tab, 20, :sputter) == whole
}

test "a pole leaves the time of a forecast eruption clear" {
  tab = open_show()
  tab.type("First", "10:30")
  expect pole_around(tab, 30, :old_tardy) == broken
}

test "a flag that flies lower hides neither an eruption nor its size" {
  set_time_limit(120s)
  screen = screens[each(0, 1)]
  tab = open_show()
  tab.resize(screen.width, screen.height)
  (posted, drops, marks) = each(
    ([18, 19, 42], [0, 1, 0], "cross cross tick"),
    ([19, 20, 21], [0, 1, if screen.width == 390 { 2 } else { 0 }], "cross cross cross"),
  )
  post(tab, ["10:{posted[0]}", "10:{posted[1]}", "10:{posted[2]}"])
  tab.click("Skip to the result")
  for up in [2.0, 5.0, 8.0] { expect has_bar(tab, :pipsqueak, 21, up: up) }

  (x, floor) = (timeline_x(tab, 21), floor_of(tab, :pipsqueak))
  for up in [10.0, 13.0, 16.0] {
    expect has_color(tab, x, -14, -6, floor - up, is_chalk)
      and not has_color(tab, x, -13, -8, floor - up, is_pole)
  }

  expect [0, 1, 2].map(nth => flag(tab, posted[nth], drop: drops[nth])).join(" ") == marks
}

test "a forecast time keeps off the eruption and the cup before it" {
  set_time_limit(120s)
  screen = screens[each(0, 1)]
  tab = open_saved(solved(:naturalist, 662))
  tab.resize(screen.width, screen.height)
  tab.click("Call the crowd")
  (bar, floor) = (timeline_x(tab, 13), floor_of(tab, :old_tardy))
  for up in 2..=21 { expect is_water(timeline_color(tab, bar, floor - F64(up))) }

  expect has_color(tab, bar, -14, -6, floor - 12.0, is_chalk)
  expect timeline_color(tab, timeline_x(tab, 14), floor - 24.0).r == 255

  // It's above the line of the other forecasts, and further right than its outline.
  clear_of_outline = screen.half_outline + 3
  expect [24.0, 31.0].any(
    up => has_color(tab, timeline_x(tab, 16), clear_of_outline, 20, floor - up, is_yellow)
  )
}

// A column of pixels through the figures in Old Tardy's lane.
fn column(tab: BrowserTab, x: F64) -> List<TestColor> {
  top = floor_of(tab, :old_tardy) - 16.0
  List.filled_by(9, nth => timeline_color(tab, x, top + F64(nth)))
}

test "the playhead isn't drawn through an eruption's size" {
  tab = open_game()
  x = timeline_x(tab, 11)
  before = column(tab, x)
  tab.type("Time", "11")
  expect before.any(is_chalk) and column(tab, x) == before
}
