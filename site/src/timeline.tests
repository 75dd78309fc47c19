import test_tabs { css, wait }
import ./player { is_water, minutes_painted, open_game, open_show, time_shown, timeline_x }

with test_tabs

test "each eruption is a bar at its minute, and a larger one is taller" {
  tab = open_game()
  expect minutes_painted(tab, 52.0, is_water) == [8, 16, 24, 32, 40, 48, 56]
  expect minutes_painted(tab, 42.0, is_water) == []
  expect minutes_painted(tab, 90.0, is_water) == []
  expect minutes_painted(tab, 108.0, is_water) == [12, 22, 34, 44, 54]
}

test "the clock plays, pauses, stops at 11:00 and then starts over" {
  tab = open_game()
  tab.click("Play")
  wait(4200ms)
  tab.click("Pause")
  wait(2s)
  expect time_shown(tab) == "10:06"

  tab.type("Time", "58")
  tab.click("Play")
  wait(3s)
  expect time_shown(tab) == "11:00"
  tab.click("Play")
  expect time_shown(tab) == "10:00" and tab.is_visible("Pause")
}

test "dragging on the timeline moves the clock, until the button is let go" {
  tab = open_game()
  tab.point_at(css("#timeline"), timeline_x(tab, 20), 80.0)
  tab.pointer_down()
  expect time_shown(tab) == "10:20"
  tab.point_at(css("#timeline"), timeline_x(tab, 41), 80.0)
  tab.pointer_up()
  tab.point_at(css("#timeline"), timeline_x(tab, 5), 80.0)
  expect time_shown(tab) == "10:41"
}

test "on a phone, a cup at 10:01 is clear of its lane's name" {
  tab = open_show()
  tab.resize(390, 800)
  top = tab.bounding_box(css("#timeline")).y
  name = tab.bounding_box(css(".lanes .name", text: "Old Tardy"))
  next = tab.bounding_box(css(".lanes .name", text: "Rumbles"))
  cup = List
    .filled_by(270, y => top + F64(y))
    .filter(y => tab.color_at(css("#timeline"), timeline_x(tab, 1), y - top).b > 250)
  expect cup.size >= 12 and cup.all(y => name.y + name.height <= y < next.y)
}
