import json
import random
import test_tabs { BrowserTab, css }
import ./dealer { deal }
import ./game { Game }
import ./pixels { minutes_painted }
import ./player {
  choose_tab, dig, draw_true_cutaway, matched_lanes, open_game, open_saved, post, pour, saved_game,
  take_hint, time_shown,
}
import ./samples { built, thief }

with test_tabs

fn comparison(tab: BrowserTab) -> Text { tab.texts(css(".comparison")).join("") }
fn settings(tab: BrowserTab) -> List<Text> { tab.texts(css(".setting [aria-pressed=true]")) }

test "the page names the first difference, until there is none" {
  tab = open_game()
  expect comparison(tab)
    == "At 10:08 Pipsqueak throws 3 units, but your cutaway has nothing. Show me"
  expect matched_lanes(tab) == ["Sputter", "Rumbles"]

  dig(tab, "Pipsqueak", ["Holds 3", "Boils in 3 min"])
  expect comparison(tab)
    == "At 10:06 Pipsqueak throws nothing, but your cutaway has 3 units. Show me"
  tab.click("Show me")
  expect time_shown(tab) == "10:06"

  tab.click("Fill in")
  draw_true_cutaway(tab)
  expect matched_lanes(tab).size == 5
  expect comparison(tab) == "Your cutaway behaves just like the model, in every trial so far."
}

test "the cutaway's own eruptions are outlined on the timeline" {
  tab = open_game()
  dig(tab, "Sputter", ["Holds 5", "Boils in 9 min"])
  expect minutes_painted(tab, :sputter, 19.0, color => color.r > 180 and color.b < 120)
    == [14, 28, 42, 56]
}

test "a cutaway that matches the untouched hour can still be caught out by a trial" {
  tab = open_game()
  draw_true_cutaway(tab)
  dig(tab, "Sputter", ["Spring none"])
  pour(tab, "hot", "Sputter", 3)
  expect comparison(tab)
    == "At 10:03 the drain takes 3 units, but your cutaway has nothing. Show me"
  expect tab.texts(css(".trials [role=tab]:has(.matched)")) == ["Untouched"]

  choose_tab(tab, "Untouched")
  expect comparison(tab) == "This hour matches, but “Trial 1” doesn't. Show me"
  tab.click("Show me")
  expect tab.texts(css(".trials [aria-selected=true]")) == ["Trial 1"]
}

test "a channel is offered only downhill, and digs the chamber that it ends in" {
  tab = open_game()
  dig(tab, "Sputter", [])
  expect tab.count(css("#outlet option")) == 2
  tab.type("Spills into", "Old Tardy")
  choose_tab(tab, "Old Tardy")
  expect settings(tab) == ["4", "1 a min", "6 min"] and tab.value("Spills into") == "drain"
}

test "arrowing down the list to Old Tardy digs nothing under Sputter" {
  tab = open_game()
  dig(tab, "Pipsqueak", [])
  for _ in 0..2 { tab.press_in("Spills into", "down") }
  expect tab.value("Spills into") == "old_tardy"
  choose_tab(tab, "Sputter")
  expect tab.is_visible("Dig a chamber here")
}

test "by whatever way the list reaches an outlet, only that channel and its end are dug" {
  set_time_limit(120s)
  from = Site.all[each(0..4)]
  others: List<Site> = each([], [:upper_pocket, :lower_pocket], [:sputter, :old_tardy])
  var game = Game(deal(:geologist, 1)), before = plumbing.Plumbing()

  // These are as plain as the chamber that a channel digs, and have to stay all the same.
  for site in others + [from] { before.dig(site, Chamber {}) }
  game.redraw(before)
  tab = open_saved(game)
  choose_tab(tab, from.label)
  for key in ["down", "down", "down", "down", "up", "home", "end", "up", "up", "up", "up"] {
    tab.press_in("Spills into", key)
    outlet = Site.from_name(tab.value("Spills into"))
    cutaway = saved_game(tab).cutaway
    expect cutaway.at(from) == Chamber { outlet }
    expect cutaway.sites() == Site.all.filter(site => before.has(site) or site == outlet)
  }
}

test "a channel's end stays once the list is left, and the list erases no other change" {
  tab = open_game()
  dig(tab, "Pipsqueak", [])
  tab.press_in("Spills into", "down")
  is_in_another_tab = each(true, false)
  if is_in_another_tab { open_game().click("Holds 7") } else { tab.focus("Holds 7") }
  tab.press_in("Spills into", "down")
  cutaway = saved_game(tab).cutaway
  expect cutaway.sites() == [:pipsqueak, :sputter, :old_tardy]
  expect cutaway.at(:pipsqueak)?.capacity == if is_in_another_tab { 7 } else { 4 }
}

test "Undo takes back a whole walk through the list, and digs nothing that it passed" {
  tab = open_game()
  dig(tab, "Pipsqueak", [])
  for key in ["down", "down", "tab"] { tab.press_in("Spills into", key) }
  tab.click("Undo")
  expect saved_game(tab).cutaway.sites() == [:pipsqueak] and tab.value("Spills into") == "drain"
  tab.click("Redo")
  expect saved_game(tab).cutaway.sites() == [:pipsqueak, :old_tardy]
  expect tab.value("Spills into") == "old_tardy"
}

test "a walk through the list that ends where it began is nothing to undo" {
  tab = open_game()
  dig(tab, "Pipsqueak", [])
  for key in ["down", "up", "tab"] { tab.press_in("Spills into", key) }
  tab.click("Undo")
  expect saved_game(tab).cutaway.sites() == []
}

test "a walk goes on after an Undo and a Redo, unless the list went away meanwhile" {
  (steps, outlet) = each((1, "drain"), (2, "sputter"))
  tab = open_game()
  dig(tab, "Pipsqueak", [])
  tab.press_in("Spills into", "down")
  for _ in 0..steps { tab.press("ctrl+z") }
  expect tab.is_visible("Spills into") == (steps == 1)
  for _ in 0..steps { tab.press("ctrl+shift+z") }
  tab.press_in("Spills into", "down")
  tab.click("Undo")
  expect tab.value("Spills into") == outlet
}

test "Undo and Redo go through just the cutaways that the player left standing" {
  set_time_limit(120s)
  var rng = random.new(each(1..=3))
  tab = open_saved(Game(deal(:geologist, 1)))
  dig(tab, "Pipsqueak", [])
  var standing: List<plumbing.Plumbing> = [saved_game(tab).cutaway], at = 0
  for _ in 0..30 {
    match rng.below(6) {
      0 | 1 if at > 0 => {
        tab.click("Undo")
        at -= 1
      }
      2 if at + 1 < standing.size => {
        tab.click("Redo")
        at += 1
      }
      kind => {
        if kind == 3 { tab.click("Holds {2 + rng.below(8)}") }
        for _ in 0..if kind == 3 { 0 } else { 2 + rng.below(3) } {
          tab.press_in("Spills into", ["down", "down", "up", "home"][rng.below(4)])
        }

        tab.press("tab")
        if saved_game(tab).cutaway != standing[at] {
          at += 1
          standing = standing[..at] + [saved_game(tab).cutaway]
        }
      }
    }

    expect saved_game(tab).cutaway == standing[at]
    expect tab.is_enabled("Redo") == (at + 1 < standing.size)
  }
}

test "a walk through the list brings back no step that another tab's save has made Undo forget" {
  tab = open_game()
  dig(tab, "Pipsqueak", [])
  tab.press_in("Spills into", "down")
  pour(open_game(), "hot", "Sputter", 9)
  tab.press_in("Spills into", "down")
  tab.click("Undo")
  expect saved_game(tab).cutaway.sites() == [:pipsqueak] and tab.is_disabled("Undo")
}

test "undo brings back a chamber with its channel, and skips a choice that changed nothing" {
  tab = open_game()
  expect tab.is_disabled("Undo")
  draw_true_cutaway(tab)
  choose_tab(tab, "Old Tardy")
  tab.click("Fill in")
  choose_tab(tab, "Pipsqueak")
  tab.click("Holds 3")
  expect tab.value("Spills into") == "drain"
  tab.click("Undo")
  expect tab.value("Spills into") == "old_tardy" and matched_lanes(tab).size == 5
  tab.click("Redo")
  expect matched_lanes(tab) == ["Pipsqueak", "Sputter", "Rumbles"]
}

test "a core sample asks first, puts one site right and costs a star" {
  tab = open_game()
  draw_true_cutaway(tab)
  tab.click("Holds 9")
  tab.click("Stuck? Drill a core sample")
  tab.click("Cancel")
  expect settings(tab) == ["9", "2 a min", "6 min"]
  tab.click("Stuck? Drill a core sample")
  tab.click("Drill")
  expect settings(tab) == ["3", "2 a min", "6 min"]
  expect tab.is_disabled("Stuck? Drill a core sample")

  pour(tab, "hot", "Sputter", 3)
  tab.click("Call the crowd")
  post(tab, ["10:20", "10:32", "10:42"])
  tab.click("Skip to the result")
  expect tab.texts(css(".stars")) == ["★★☆"]
}

test "a hint can be undone and redone, and its star stays lost" {
  tab = open_game()
  take_hint(tab)
  mended = built([
    (:pipsqueak, Chamber { capacity: 3, spring: 2, flame: :medium, outlet: :old_tardy }),
    (:old_tardy, Chamber {}),
  ])
  expect saved_game(tab).cutaway == mended and settings(tab) == ["3", "2 a min", "6 min"]
  tab.press("ctrl+z")
  expect saved_game(tab).cutaway.sites() == []
  tab.press("ctrl+shift+z")
  expect saved_game(tab).cutaway == mended

  take_hint(tab)
  pour(tab, "cold", "Pipsqueak", 5)
  tab.click("Call the crowd")
  post(tab, ["10:20", "10:32", "10:42"])
  tab.click("Skip to the result")
  expect tab.texts(css(".stars")) == ["★☆☆"]
}

test "a hint on top of a save that this tab hadn't heard of leaves nothing to undo" {
  tab = open_game()
  dig(tab, "Sputter", [])
  var theirs = saved_game(tab)
  if each(true, false) { theirs.redraw(thief()) } else { _ = theirs.begin_trial() }
  tab.store(:local, "game", json.encode(theirs), is_heard: false)
  take_hint(tab)
  theirs.drill()
  expect saved_game(tab) == theirs and tab.is_disabled("Undo")
}
