import test_tabs { BrowserTab, TestColor, css, wait }
import ./player {
  is_water, minutes_painted, open_clockwork, open_game, open_show, post, pour, time_shown,
  timeline_x,
}

with test_tabs

test "each eruption is a bar at its minute, and a larger one is taller" {
  tab = open_game()
  expect minutes_painted(tab, 52.0, is_water) == [8, 16, 24, 32, 40, 48, 56]
  expect minutes_painted(tab, 42.0, is_water) == []
  expect minutes_painted(tab, 90.0, is_water) == []
  expect minutes_painted(tab, 108.0, is_water) == [12, 22, 34, 44, 54]
}

test "the clock plays, pauses, stops at 11:00 and then starts over" {
  tab = open_game()
  tab.click("Play")
  wait(4200ms)
  tab.click("Pause")
  wait(2s)
  expect time_shown(tab) == "10:06"

  tab.type("Time", "58")
  tab.click("Play")
  wait(3s)
  expect time_shown(tab) == "11:00"
  tab.click("Play")
  expect time_shown(tab) == "10:00" and tab.is_visible("Pause")
}

test "dragging on the timeline moves the clock, until the button is let go" {
  tab = open_game()
  tab.point_at(css("#timeline"), timeline_x(tab, 20), 80.0)
  tab.pointer_down()
  expect time_shown(tab) == "10:20"
  tab.point_at(css("#timeline"), timeline_x(tab, 41), 80.0)
  tab.pointer_up()
  tab.point_at(css("#timeline"), timeline_x(tab, 5), 80.0)
  expect time_shown(tab) == "10:41"
}

test "on a phone, a cup at 10:01 is clear of its lane's name" {
  tab = open_show()
  tab.resize(390, 800)
  top = tab.bounding_box(css("#timeline")).y
  name = tab.bounding_box(css(".lanes .name", text: "Old Tardy"))
  next = tab.bounding_box(css(".lanes .name", text: "Rumbles"))
  cup = List
    .filled_by(270, y => top + F64(y))
    .filter(y => tab.color_at(css("#timeline"), timeline_x(tab, 1), y - top).b > 250)
  expect cup.size >= 12 and cup.all(y => name.y + name.height <= y < next.y)
}

// A pole is green or salmon, where the figures are white or yellow.
fn is_pole(color: TestColor) -> Bool {
  is_green = color.g > 170 and color.g > color.r + 40 and color.g > color.b + 30
  is_green or (color.r > 190 and color.r > color.g + 60)
}

// Whether the pole at this minute shows above a figure, over any of its height, and below it.
fn pole_around(tab: BrowserTab, minute: Int, figure_y: Int) -> List<Bool> {
  x = timeline_x(tab, minute)
  [(-12, -11), (-5, 5), (10, 11)].map(((from, to)) => {
    any down in from..=to {
      is_pole(tab.color_at(css("#timeline"), x, F64(figure_y + down)))
    }
  })
}

const broken = [true, false, true]
const whole = [true, true, true]

test "on a phone, a pole leaves the figure of Old Tardy's next eruption clear" {
  tab = open_clockwork(:geologist, 28)
  tab.resize(390, 800)
  pour(tab, "hot", "Pipsqueak", 1)
  expect is_water(tab.color_at(css("#timeline"), timeline_x(tab, 33), 184.0))
  expect pole_around(tab, 31, 186) == broken and pole_around(tab, 31, 78) == whole
}

test "a pole leaves another vent's figure clear, but has no gap for one that's still a secret" {
  tab = open_show()
  post(tab, ["10:20", "10:32", "10:42"])
  tab.type("Time", "16")
  expect pole_around(tab, 20, 44) == whole
  tab.click("Skip to the result")
  expect is_water(tab.color_at(css("#timeline"), timeline_x(tab, 21), 52.0))
  expect pole_around(tab, 20, 44) == broken and pole_around(tab, 20, 82) == whole
}

test "a pole leaves the time of a forecast eruption clear" {
  tab = open_show()
  tab.type("First", "10:30")
  expect pole_around(tab, 30, 120) == broken
}
