import test_tabs { BrowserTab }
import ./player { draw_true_cutaway, open_game, tabletop_color }

with test_tabs

fn is_spray(tab: BrowserTab, x: F64, y: F64) -> Bool {
  color = tabletop_color(tab, x, y)
  color.r > 205 and color.b > 245
}

test "each vent erupts at its own minutes, and more water goes higher" {
  tab = open_game()
  for (minute, pipsqueak, old_tardy) in [
    (7, false, false), (8, true, false), (12, false, true), (13, false, false),
  ] {
    tab.type("Time", "{minute}")
    expect is_spray(tab, 100.0, 80.0) == pipsqueak and not is_spray(tab, 100.0, 25.0)
    expect is_spray(tab, 660.0, 45.0) == old_tardy
  }
}

fn is_wet(tab: BrowserTab, x: F64, y: F64) -> Bool {
  color = tabletop_color(tab, x, y)
  color.b > 150 and color.r < 130
}

test "the cutaway's chambers fill, warm and empty as the clock goes" {
  tab = open_game()
  draw_true_cutaway(tab)

  // Old Tardy's chamber runs from y = 316 to 394. It has 3 of its 8 units at 10:03, and 7 at 10:05.
  for (minute, wet_depths) in [(0, 0), (3, 1), (5, 2), (6, 3), (12, 0)] {
    tab.type("Time", "{minute}")
    expect [321.0, 340.0, 380.0].count(y => is_wet(tab, 680.0, y)) == wet_depths
  }

  tab.type("Time", "11")
  expect tabletop_color(tab, 680.0, 380.0).r > 190
}

test "a channel is drawn to the chamber that it feeds, and is wet only while it spills" {
  tab = open_game()
  draw_true_cutaway(tab)
  expect not is_wet(tab, 500.0, 240.0)
  tab.type("Time", "4")
  expect is_wet(tab, 500.0, 240.0) and not is_wet(tab, 145.5, 400.0)
  tab.type("Spills into", "The drain")
  expect not is_wet(tab, 500.0, 240.0) and is_wet(tab, 145.5, 400.0)
}
