import test_tabs { BrowserTab, css }
import ./player { dig, draw_true_cutaway, open_game, sign, tabletop_color }

with test_tabs

fn is_spray(tab: BrowserTab, x: F64, y: F64) -> Bool {
  color = tabletop_color(tab, x, y)
  color.r > 205 and color.b > 245
}

test "each vent erupts at its own minutes, and more water goes higher" {
  tab = open_game()
  for (minute, pipsqueak, old_tardy) in [
    (7, false, false), (8, true, false), (12, false, true), (13, false, false),
  ] {
    tab.type("Time", "{minute}")
    expect is_spray(tab, 100.0, 80.0) == pipsqueak and not is_spray(tab, 100.0, 25.0)
    expect is_spray(tab, 660.0, 45.0) == old_tardy
  }
}

fn is_wet(tab: BrowserTab, x: F64, y: F64) -> Bool {
  color = tabletop_color(tab, x, y)
  color.b > 150 and color.r < 130
}

test "the cutaway's chambers fill, warm and empty as the clock goes" {
  tab = open_game()
  draw_true_cutaway(tab)

  // Old Tardy's chamber runs from y = 316 to 394. It has 3 of its 8 units at 10:03, and 7 at 10:05.
  for (minute, wet_depths) in [(0, 0), (3, 1), (5, 2), (6, 3), (12, 0)] {
    tab.type("Time", "{minute}")
    expect [321.0, 340.0, 380.0].count(y => is_wet(tab, 680.0, y)) == wet_depths
  }

  tab.type("Time", "11")
  expect tabletop_color(tab, 680.0, 380.0).r > 190
}

test "the chalkboard shows the cutaway's water, and never the model's" {
  tab = open_game()
  dig(tab, "Old Tardy", ["Holds 8", "Spring none"])
  tab.type("Time", "6")
  expect not is_wet(tab, 680.0, 380.0)
  tab.click("Spring 1 a min")
  expect is_wet(tab, 680.0, 380.0) and not is_wet(tab, 680.0, 321.0)
}

test "a channel is drawn to the chamber that it feeds, and is wet only while it spills" {
  tab = open_game()
  draw_true_cutaway(tab)
  expect not is_wet(tab, 500.0, 240.0)
  tab.type("Time", "4")
  expect is_wet(tab, 500.0, 240.0) and not is_wet(tab, 145.5, 400.0)
  tab.type("Spills into", "The drain")
  expect not is_wet(tab, 500.0, 240.0) and is_wet(tab, 145.5, 400.0)
}

fn scale(tab: BrowserTab) -> F64 { tab.bounding_box(css("#tabletop")).width / 960.0 }

fn pull_between(tab: BrowserTab, from: (F64, F64), to: (F64, F64)) {
  tab.point_at(css("#tabletop"), from.0 * scale(tab), from.1 * scale(tab))
  tab.pointer_down()
  tab.point_at(css("#tabletop"), to.0 * scale(tab), to.1 * scale(tab))
  tab.pointer_up()
}

const pipsqueak_spot = (100.0, 230.0)
const sputter_spot = (380.0, 285.0)

test "a click digs a chamber, and a second click leaves it as it was set" {
  tab = open_game()
  pull_between(tab, sputter_spot, sputter_spot)
  expect tab.texts(css("aside [aria-selected=true]")) == ["Sputter"]
  tab.click("Holds 7")
  pull_between(tab, sputter_spot, sputter_spot)
  expect tab.attribute("Holds 7", "aria-pressed") == "true"
}

test "a drag cuts a channel to a chamber or the drain, and one that ends nowhere does nothing" {
  tab = open_game()
  pull_between(tab, pipsqueak_spot, sputter_spot)
  pull_between(tab, pipsqueak_spot, (500.0, 60.0))
  pull_between(tab, pipsqueak_spot, (300.0, 600.0))
  expect tab.value("Spills into") == "sputter"
  pull_between(tab, pipsqueak_spot, (300.0, 455.0))
  expect tab.value("Spills into") == "drain"
}

test "a drag uphill changes nothing, and says why" {
  tab = open_game()
  pull_between(tab, sputter_spot, pipsqueak_spot)
  expect tab.is_visible("Water only spills downhill, to the right.") and tab.is_disabled("Undo")
}

test "a touch that's interrupted digs nothing, then or later" {
  tab = open_game()
  tab.finger_down(css("#tabletop"), 100.0 * scale(tab), 230.0 * scale(tab))
  tab.cancel_touch()
  tab.finger_down(css("#tabletop"), 300.0 * scale(tab), 455.0 * scale(tab))
  tab.finger_up()
  expect tab.is_disabled("Undo")
}

test "Old Tardy embarrasses the ranger's schedule" {
  tab = open_game()
  expect sign(tab) == "10:12, 10:22, 10:32"
  tab.type("Time", "33")
  expect sign(tab) == "10:12 on time, 10:22 on time, 10:32 overdue"
  tab.type("Time", "34")
  expect sign(tab) == "10:12 on time, 10:22 on time, 10:32 2 min late"
}
