import test_tabs { css, open_blank_tab, role, wait }
import ./player { dig, open_game, open_show, time_shown }

with test_tabs

test "the keys move the clock and undo the cutaway, but not from behind the guide" {
  tab = open_game()
  dig(tab, "Sputter", [])
  for key in [",", ".", ".", ".", ",", "ctrl+z"] { tab.press(key) }
  expect time_shown(tab) == "10:02" and tab.is_visible("Dig a chamber here")

  tab.click("How to play")
  tab.press("r")
  expect tab.is_visible(role(:dialog, "How to play"))
  tab.press("escape")
  expect time_shown(tab) == "10:02"
  tab.press("r")
  expect time_shown(tab) == "10:00"
}

test "Undo's key does nothing in front of the crowd" {
  tab = open_show()
  tab.press("ctrl+z")
  tab.click("Send them away for now")
  expect tab.is_enabled("Call the crowd") and tab.is_disabled("Redo")
}

test "the clock starts by itself, unless less motion has been asked for" {
  is_reduced = each(true, false)
  tab = open_blank_tab()
  tab.set_reduced_motion(is_reduced)
  tab.set_frame_rate(5)
  tab.visit("/")
  wait(2s)
  expect time_shown(tab) == if is_reduced { "10:00" } else { "10:03" }
}

test "the page fits a phone, even with five sites and many trials" {
  tab = open_game()
  tab.resize(360, 740)
  tab.click("New geyser")
  tab.click("Geologist")
  tab.click("Set it on the table")
  for _ in 0..8 { tab.click("New trial") }
  expect not tab.overflows_horizontally(css("html"))
}

test "clicking about at random breaks nothing" {
  set_time_limit(120s)
  tab = if each(true, false) { open_show() } else { open_game() }
  tab.run_random_steps(60)
}
