import test_tabs { BrowserTab }
import ./player { open_game, tabletop_color }

with test_tabs

fn is_spray(tab: BrowserTab, x: F64, y: F64) -> Bool {
  color = tabletop_color(tab, x, y)
  color.r > 205 and color.b > 245
}

test "each vent erupts at its own minutes, and more water goes higher" {
  tab = open_game()
  for (minute, pipsqueak, old_tardy) in [
    (7, false, false), (8, true, false), (12, false, true), (13, false, false),
  ] {
    tab.type("Time", "{minute}")
    expect is_spray(tab, 100.0, 80.0) == pipsqueak and not is_spray(tab, 100.0, 25.0)
    expect is_spray(tab, 660.0, 45.0) == old_tardy
  }
}
