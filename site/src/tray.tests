import json
import test_tabs { BrowserTab, css, open_tab, wait }
import ./player { open_clockwork, open_game, open_saved, open_show, post, time_shown }
import ./samples { won }

with test_tabs

fn is_stopped_at(tab: BrowserTab, time: Str) -> Bool {
  wait(3s)
  time_shown(tab) == time and tab.is_visible("Play")
}

test "Clockwork's clock is stopped at 10:00 after a reload, and in a new tab" {
  tab = open_clockwork()
  tab.reload()
  expect is_stopped_at(tab, "10:00")
  other = open_tab("/")
  other.set_frame_rate(5)
  expect is_stopped_at(other, "10:00")
}

test "a tab that follows another into Clockwork arrives at 10:00, and then keeps its own time" {
  (first, second) = (open_saved(won(:junior, 1)), open_game())
  second.type("Time", "42")
  first.click("Make it punctual")
  expect is_stopped_at(second, "10:00")
  second.type("Time", "30")
  player.pour(first, "hot", "Pipsqueak", 26)
  expect second.is_visible("Gold medal") and is_stopped_at(second, "10:30")
}
