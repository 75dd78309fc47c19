import test_tabs { css, open_blank_tab }
import ./player { choose_tab, draw_true_cutaway, matched_lanes, open_game, open_saved, open_show }
import ./samples { fooled }

with test_tabs

test "the cutaway and the trials outlast a reload" {
  tab = open_game()
  draw_true_cutaway(tab)
  player.pour(tab, "hot", "Sputter", 9)
  tab.reload()
  tab.click("Rewind")
  choose_tab(tab, "Trial 1")
  expect tab.texts(css(".cups li")) == ["hot in Sputter at 10:09"] and matched_lanes(tab).size == 5
}

test "reloading neither changes the crowd's cups nor takes back a wrong schedule" {
  tab = open_show()
  pranks = tab.texts(css(".pranks li"))
  tab.reload()
  expect tab.texts(css(".pranks li")) == pranks
  player.post(tab, ["10:21", "10:32", "10:42"])
  tab.reload()
  expect tab.is_visible("The crowd is not impressed")
}

test "a time that's been picked outlasts a reload" {
  tab = open_show()
  tab.type("First", "10:20")
  tab.reload()
  expect tab.value("First") == "20"
}

test "a time that was picked for one crowd isn't offered to the next, which another tab calls" {
  (first, second) = (open_show(), open_game())
  first.type("First", "10:20")
  second.click("Send them away for now")
  second.click("Call the crowd")
  expect first.value("First") == ""
}

test "a game that the first release saved still opens" {
  text = `{"model":{"rank":"junior","serial":1,"geyser":{"chambers":[{"capacity":3,`
    + `"flame":"medium","spring":2,"outlet":"old_tardy"},null,null,null,{"capacity":8,`
    + `"flame":"medium","spring":0}]}},"cutaway":{"chambers":[{"capacity":3,"flame":"medium",`
    + `"spring":2,"outlet":"old_tardy"},null,null,null,{"capacity":8,"flame":"medium",`
    + `"spring":0}]},"notebook":{"trials":[{"number":0,"pours":[]},{"number":1,"pours":[`
    + `{"minute":5,"vent":"pipsqueak","cup":"cold"}]}]},"stage":{"posted":[[{"minute":1,`
    + `"vent":"old_tardy","cup":"cold"},{"minute":10,"vent":"pipsqueak","cup":"hot"},{"minute":15,`
    + `"vent":"pipsqueak","cup":"cold"}],[20,32,42]]},"hints":0,"misses":0,"crowds":1}`
  tab = open_blank_tab()
  tab.store(:local, "game", text)
  tab.visit("/")
  expect tab.is_visible("Right on time!")
}

test "two tabs work on one game, and neither can undo the other's work" {
  (first, second) = (open_game(), open_game())
  draw_true_cutaway(first)
  player.pour(first, "hot", "Sputter", 9)
  player.pour(second, "cold", "Pipsqueak", 4)
  second.click("Holds 7")
  expect first.count(css(".trials [role=tab]")) == 3 and first.is_disabled("Undo")

  choose_tab(second, "Trial 1")
  second.click("Discard trial")
  expect first.texts(css(".trials [aria-selected=true]")) == ["Untouched"]
}

test "a hint that's accepted after another tab has called the crowd gives nothing away" {
  (first, second) = (open_saved(fooled()), open_game())
  player.pour(first, "cold", "Pipsqueak", 10)
  first.click("Stuck? Drill a core sample")
  choose_tab(second, "Trial 2")
  second.click("Discard trial")
  is_called = each(true, false)
  if is_called { second.click("Call the crowd") }
  first.click("Drill")
  expect first.has_text(css("body"), "Pipsqueak is now just as it is in the model.")
    == not is_called
}

test "a saved model that breaks the rules isn't played" {
  tab = open_game()
  player.pour(tab, "hot", "Sputter", 9)
  text = tab.stored(:local, "game") else panic("nothing was saved")

  // One has no water to erupt, and the other has a channel that doesn't run downhill.
  (sound, broken) =
    each((`"spring":2`, `"spring":0`), (`"outlet":"old_tardy"`, `"outlet":"pipsqueak"`))
  expect text.contains(sound)
  tab.store(:local, "game", text.replace(sound, broken))
  tab.reload()
  expect tab.texts(css(".trials [role=tab]")) == ["Untouched"]
}
