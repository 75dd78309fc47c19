import json
import test_tabs { BrowserTab, css, open_tab, role, wait }
import ./pixels { bars }
import ./player {
  choose_tab, dig, draw_true_cutaway, matched_lanes, open_clockwork, open_game, open_saved,
  open_show, point_at_minute, post, saved_game, time_shown,
}
import ./samples { solved }

with test_tabs

test "README.md's first game wins three stars" {
  tab = open_tab("/")
  tab.set_frame_rate(5)
  expect bars(tab, :pipsqueak)[0] == 8
  point_at_minute(tab, 5)
  tab.pointer_down()
  tab.pointer_up()
  tab.click("Pour cold water into Pipsqueak")
  expect bars(tab, :pipsqueak)[0] == 10

  draw_true_cutaway(tab)
  expect matched_lanes(tab).size == 5
  tab.click("Call the crowd")
  post(tab, ["10:20", "10:32", "10:42"])
  wait(12s)
  expect tab.is_visible("Right on time!") and tab.is_visible(role(:img, "3 of 3 stars"))
}

test "the keys move the clock and undo the cutaway, but not from behind the guide" {
  tab = open_game()
  dig(tab, "Sputter", [])
  for key in [",", ".", ".", ".", ",", "ctrl+z"] { tab.press(key) }
  expect time_shown(tab) == "10:02" and tab.is_visible("Dig a chamber here")

  tab.click("How to play")
  tab.press("r")
  expect tab.is_visible(role(:dialog, "How to play"))
  tab.press("escape")
  expect time_shown(tab) == "10:02"
  tab.press("r")
  expect time_shown(tab) == "10:00"
}

test "How to play explains Clockwork" {
  tab = open_game()
  tab.click("How to play")
  for word in [
    "Make it punctual", "timetable", "Par", "tray", "gold", "Show me how", "Undo", "Redo",
  ] {
    expect tab.has_text(css("dialog .last-act"), word)
  }
}

test "Undo's key does nothing in front of the crowd" {
  tab = open_show()
  tab.press("ctrl+z")
  tab.click("Send them away for now")
  expect tab.is_enabled("Call the crowd") and tab.is_disabled("Redo")
}

// The buttons that Tab stops at, from the first in the header round to that one again.
fn buttons(tab: BrowserTab) -> List<Text> {
  var names: List<Text> = ["How to play"]
  tab.focus(names[0])
  loop {
    tab.press("tab")
    if tab.count(css("button:focus:not([role=tab])")) == 0 { continue }
    name = tab.name_of(css(":focus"))
    if name == names[0] { return names }
    names.push(name)
  }
}

test "one Enter too many, on any button, costs no work, star or show" {
  set_time_limit(120s)
  var game = solved(:junior, 1)
  scene = each("Stuck? Drill a core sample", "Send them away for now", "Back to the bench")
  is_at_bench = scene == "Stuck? Drill a core sample"
  if is_at_bench { game.redraw(game.cutaway.without(:old_tardy)) } else { game.call_crowd() }
  if scene == "Back to the bench" { game.post([16, 17, 18]) }

  tab = open_saved(game)
  if is_at_bench { choose_tab(tab, "Trial 1") }
  names = buttons(tab)
  expect names.has("New geyser") and names.has(scene)
  for name in names {
    tab.store(:local, "game", json.encode(game))
    if is_at_bench { choose_tab(tab, "Trial 1") }
    tab.press_in(name, "enter")
    once = saved_game(tab)
    tab.press("enter")
    twice = saved_game(tab)
    expect (name, twice.model.serial, twice.stars()) == (name, once.model.serial, once.stars())
    expect twice.cutaway == once.cutaway and twice.stage == once.stage
    expect once.notebook.trials.all(trial => twice.notebook.trials.has(trial))
    tab.press("escape")
  }
}

test "the page fits a phone, even with five sites and many trials" {
  tab = open_game()
  tab.resize(360, 740)
  tab.click("New geyser")
  tab.click("Geologist")
  tab.click("Set it on the table")
  for _ in 0..8 { tab.click("New trial") }
  expect not tab.overflows_horizontally(css("html"))
}

test "clicking about at random breaks nothing" {
  set_time_limit(120s)
  tab = match each(0..3) {
    0 => open_show()
    1 => open_game()
    else => open_clockwork()
  }

  tab.run_random_steps(60)
}
