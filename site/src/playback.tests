import test_tabs { BrowserTab, open_blank_tab, wait }
import ./player { draw_true_cutaway, marks, open_clockwork, post, pour, sign, time_shown }

with test_tabs

fn open_with_motion(is_reduced: Bool) -> BrowserTab {
  tab = open_blank_tab()
  tab.set_reduced_motion(is_reduced)
  tab.set_frame_rate(5)
  tab.visit("/")
  tab
}

test "the clock starts by itself, unless less motion has been asked for" {
  is_reduced = each(true, false)
  tab = open_with_motion(is_reduced)
  wait(2s)
  expect time_shown(tab) == if is_reduced { "10:00" } else { "10:03" }
}

test "with less motion, the clock runs by itself only for the crowd" {
  tab = open_with_motion(true)
  draw_true_cutaway(tab)
  pour(tab, "cold", "Pipsqueak", 5)
  tab.click("Call the crowd")
  wait(7s)
  expect time_shown(tab) == "10:15"
  post(tab, ["10:20", "10:32", "10:42"])
  wait(12s)
  expect tab.is_visible("Right on time!")
  for name in ["Try another geyser", "Set it on the table"] { tab.click(name) }
  wait(3s)
  expect time_shown(tab) == "10:00"
}

test "a tab that opened in Clockwork finds the show at 11:00, and each act plays at its own pace" {
  tab = open_clockwork()
  tab.type("Time", "30")
  tab.reload()
  tab.click("Back to the show")
  expect time_shown(tab) == "11:00" and tab.is_visible("Play")
  expect marks(tab) == "10:20 on time, 10:32 on time, 10:42 on time" and sign(tab) == marks(tab)

  tab.press("p")
  wait(4s)
  expect time_shown(tab) == "10:10"
  tab.press("p")
  wait(2s)
  expect time_shown(tab) == "10:10"

  tab.click("Make it punctual")
  tab.press("p")
  wait(4s)
  expect time_shown(tab) == "10:06"
}
