// Undo and Redo in Clockwork, on Junior ranger No. 1. The cutaway's are in editor.tests.
import json
import test_tabs { BrowserTab, css, wait }
import ./par { Par }
import ./pixels { bars, flag }
import ./player {
  cups, draw_true_cutaway, medal, open_clockwork, open_game, post, pour, said, saved_game, sign,
  time_shown,
}
import ./pours { Pour }
import ./samples { solved, won }

with test_tabs

fn left(tab: BrowserTab) -> Text { said(tab, ".tray .left") }
fn lit(tab: BrowserTab) -> Text { ["Undo", "Redo"].filter(it => tab.is_enabled(it)).join(" ") }

fn marks_without_times(tab: BrowserTab) -> Text {
  tab.texts(css(".outcomes li")).map(row => "{row[6..]}").join(", ")
}

fn early(minutes: [Int]) -> Text { minutes.map(it => "{it} min early").join(", ") }

const cold_cup = "cold in Old Tardy at 10:23"
const both_cups = "cold in Old Tardy at 10:23, hot in Sputter at 10:58"

test "a pour is undone and redone, and the clock isn't moved" {
  tab = open_clockwork()
  expect lit(tab) == ""
  pour(tab, "cold", "Old Tardy", 23)
  expect marks_without_times(tab) == "on time, on time, on time, 2 min late, 2 min late"
  expect left(tab) == "3 cups left"

  tab.click("Undo")
  expect cups(tab) == "" and left(tab) == "4 cups left" and lit(tab) == "Redo"
  expect marks_without_times(tab) == "on time, on time, 2 min late, 2 min late, 2 min late"
  expect time_shown(tab) == "10:23"

  tab.click("Redo")
  expect cups(tab) == cold_cup and lit(tab) == "Undo" and time_shown(tab) == "10:23"
}

test "pouring over a cup is a move, and pouring the same cup again isn't" {
  tab = open_clockwork()
  for cup in ["cold", "cold", "hot"] { pour(tab, cup, "Old Tardy", 23) }
  expect marks_without_times(tab) == "on time, on time, 2 min early, on time, on time"
  tab.click("Undo")
  expect cups(tab) == cold_cup and left(tab) == "3 cups left"
  pour(tab, "cold", "Old Tardy", 23)
  expect lit(tab) == "Undo Redo"
  tab.click("Undo")
  expect cups(tab) == "" and lit(tab) == "Redo"
}

test "the keys undo taking a cup back, and a new move leaves nothing to redo" {
  tab = open_clockwork()
  for minute in [1, 2, 3] { pour(tab, "hot", "Old Tardy", minute) }
  tab.click("Take back hot in Old Tardy at 10:02")
  expect marks_without_times(tab) == early([7, 5, 4, 4, 2])
  tab.press("ctrl+z")
  expect tab.count(css(".cups li")) == 3 and marks_without_times(tab) == early([9, 9, 7, 6, 6])

  pour(tab, "hot", "Old Tardy", 4)
  expect marks_without_times(tab) == early([9, 12, 12, 12, 10]) and lit(tab) == "Undo"
  before = saved_game(tab)
  tab.press("ctrl+shift+z")
  expect saved_game(tab) == before
}

test "the keys work from the slider, and from a button that has just been grayed out" {
  tab = open_clockwork()
  pour(tab, "cold", "Old Tardy", 23)
  tab.click("Undo")
  tab.press("ctrl+shift+z")
  expect cups(tab) == cold_cup
  tab.press_in("Time", "ctrl+z")
  expect cups(tab) == ""
}

test "a refused pour isn't a move" {
  tab = open_clockwork()
  for minute in [58, 59, 60] { pour(tab, "hot", "Sputter", minute) }
  pour(tab, "cold", "Old Tardy", 23)
  pour(tab, "cold", "Old Tardy", 5)
  expect tab.is_visible("The tray has no cups left. Take one back to pour another.")
  tab.click("Undo")
  expect cups(tab) == "hot in Sputter at 10:58, hot in Sputter at 10:59, hot in Sputter at 11:00"
  expect left(tab) == "1 cup left"
  tab.type("Time", "60")
  expect said(tab, ".ledger p")
    == "By 11:00 the model has had 120 units from springs and 9 from cups."
}

test "the timeline, the picture and the logbook follow an Undo" {
  tab = open_clockwork()
  pour(tab, "hot", "Pipsqueak", 26)
  tab.type("Time", "35")
  expect bars(tab, :old_tardy) == [12, 22, 32, 42, 52] and flag(tab, 32) == "tick"
  tab.click("Undo")
  expect bars(tab, :old_tardy) == [12, 22, 34, 44, 54] and flag(tab, 32) == "cross"
  expect sign(tab) == "10:12 on time, 10:22 on time, 10:32 2 min late, 10:42, 10:52"
  tab.click("Logbook")
  tab.type(css("dialog input[type=search]"), "Tardy")
  wait(1s)
  expect tab.texts(css("tbody tr")) == [12, 22, 34, 44, 54].map(it => "10:{it} Old Tardy 8 units")
}

test "the moves outlast going back to the show, where the keys do nothing, but not a reload" {
  tab = open_clockwork()
  pour(tab, "cold", "Old Tardy", 23)
  pour(tab, "hot", "Sputter", 58)
  tab.click("Back to the show")
  before = saved_game(tab)
  tab.press("ctrl+z")
  expect saved_game(tab) == before

  tab.click("Make it punctual")
  expect cups(tab) == both_cups
  tab.click("Undo")
  tab.click("Back to the show")
  tab.press("ctrl+shift+z")
  tab.click("Make it punctual")
  expect cups(tab) == cold_cup and lit(tab) == "Undo Redo"
  tab.reload()
  expect cups(tab) == cold_cup and lit(tab) == ""
}

test "a new geyser forgets the moves, and each Undo keeps to its own act" {
  set_time_limit(120s)
  tab = open_clockwork()
  pour(tab, "cold", "Old Tardy", 23)
  pour(tab, "hot", "Sputter", 58)
  tab.click("Undo")
  tab.click("New geyser")
  tab.click("Junior ranger")
  tab.type("Model number", "1")
  tab.click("Set it on the table")
  pour(tab, "cold", "Pipsqueak", 5)
  tab.press("ctrl+z")
  expect cups(tab) == "cold in Pipsqueak at 10:05" and lit(tab) == ""

  draw_true_cutaway(tab)
  tab.click("Call the crowd")
  post(tab, ["10:20", "10:32", "10:42"])
  tab.click("Skip to the result")
  tab.click("Make it punctual")
  before = saved_game(tab)
  tab.press("ctrl+z")
  expect lit(tab) == "" and saved_game(tab) == before
}

test "Undo takes back neither a medal nor having been shown how" {
  tab = open_clockwork()
  for minute in [23, 33] { pour(tab, "cold", "Old Tardy", minute) }
  tab.click("Undo")
  expect cups(tab) == cold_cup and medal(tab) == "Silver medal"

  tab.click("Show me how")
  tab.click("Show me")
  tab.click("Undo")
  expect cups(tab) == cold_cup and tab.screen().contains("You've been shown how")
  tab.click("Redo")
  expect cups(tab) == "hot in Pipsqueak at 10:26" and medal(tab) == "Silver medal"

  for _ in 0..2 { tab.click("Undo") }
  pour(tab, "hot", "Pipsqueak", 26)
  expect medal(tab) == "Silver medal"
}

test "a move in a second tab grays out the first's Undo, and is undone in both" {
  (first, second) = (open_clockwork(), open_game())
  pour(first, "cold", "Old Tardy", 23)
  pour(second, "hot", "Sputter", 58)
  expect lit(first) == ""
  first.press("ctrl+z")
  expect cups(first) == both_cups and cups(second) == both_cups
  second.click("Undo")
  expect cups(first) == cold_cup and cups(second) == cold_cup
  expect lit(first) == "" and lit(second) == "Redo"
}

// Saves another tab's cup in Sputter, which this tab doesn't hear of, as if it had been frozen.
fn pour_unheard(tab: BrowserTab) {
  var game = saved_game(tab)
  _ = game.pour_from_tray(Par(game.model.geyser), Pour { minute: 58, vent: :sputter, cup: :hot })
  tab.store(:local, "game", json.encode(game), is_heard: false)
}

test "neither button erases a cup or a new geyser that this tab hasn't heard of" {
  set_time_limit(120s)
  tab = open_clockwork()
  for minute in [23, 40] { pour(tab, "cold", "Old Tardy", minute) }
  tab.click("Undo")
  match each(0..3) {
    0 => pour_unheard(tab)
    1 => tab.store(:local, "game", json.encode(won(:junior, 2)), is_heard: false)
    else => tab.store(:local, "game", json.encode(solved(:junior, 1)), is_heard: false)
  }

  theirs = saved_game(tab)
  tab.click(each("Undo", "Redo"))
  expect saved_game(tab) == theirs
  if theirs.is_in_clockwork { expect cups(tab) == both_cups and lit(tab) == "" }
}

test "a move on top of a cup that this tab hadn't heard of is undone as far as that cup" {
  tab = open_clockwork()
  pour(tab, "cold", "Old Tardy", 23)
  pour_unheard(tab)
  pour(tab, "cold", "Old Tardy", 40)
  tab.click("Undo")
  expect cups(tab) == both_cups and lit(tab) == "Redo"
}

test "Undo and Redo work while the browser can't save" {
  tab = open_clockwork()
  tab.set_storage_full(true)
  pour(tab, "cold", "Old Tardy", 23)
  pour(tab, "hot", "Sputter", 58)
  tab.click("Undo")
  expect cups(tab) == cold_cup
  tab.click("Redo")
  expect cups(tab) == both_cups
}
