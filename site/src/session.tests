import json
import test_tabs { BrowserTab, css }
import ./dealer { Rank, deal }
import ./game { Game }
import ./player {
  choose_tab, draw_true_cutaway, matched_lanes, open_game, open_saved, open_saved_text, open_show,
}
import ./samples { fooled }

with test_tabs

test "the cutaway and the trials outlast a reload" {
  tab = open_game()
  draw_true_cutaway(tab)
  player.pour(tab, "hot", "Sputter", 9)
  tab.reload()
  tab.click("Rewind")
  choose_tab(tab, "Trial 1")
  expect tab.texts(css(".cups li")) == ["hot in Sputter at 10:09"] and matched_lanes(tab).size == 5
}

test "reloading neither changes the crowd's cups nor takes back a wrong schedule" {
  tab = open_show()
  pranks = tab.texts(css(".pranks li"))
  tab.reload()
  expect tab.texts(css(".pranks li")) == pranks
  player.post(tab, ["10:21", "10:32", "10:42"])
  tab.reload()
  expect tab.is_visible("The crowd is not impressed")
}

test "a time that's been picked outlasts a reload" {
  tab = open_show()
  tab.type("First", "10:20")
  tab.reload()
  expect tab.value("First") == "20"
}

test "a time that was picked for one crowd isn't offered to the next, which another tab calls" {
  (first, second) = (open_show(), open_game())
  first.type("First", "10:20")
  second.click("Send them away for now")
  second.click("Call the crowd")
  expect first.value("First") == ""
}

test "a game that the first release saved still opens" {
  text = `{"model":{"rank":"junior","serial":1,"geyser":{"chambers":[{"capacity":3,`
    + `"flame":"medium","spring":2,"outlet":"old_tardy"},null,null,null,{"capacity":8,`
    + `"flame":"medium","spring":0}]}},"cutaway":{"chambers":[{"capacity":3,"flame":"medium",`
    + `"spring":2,"outlet":"old_tardy"},null,null,null,{"capacity":8,"flame":"medium",`
    + `"spring":0}]},"notebook":{"trials":[{"number":0,"pours":[]},{"number":1,"pours":[`
    + `{"minute":5,"vent":"pipsqueak","cup":"cold"}]}]},"stage":{"posted":[[{"minute":1,`
    + `"vent":"old_tardy","cup":"cold"},{"minute":10,"vent":"pipsqueak","cup":"hot"},{"minute":15,`
    + `"vent":"pipsqueak","cup":"cold"}],[20,32,42]]},"hints":0,"misses":0,"crowds":1}`
  tab = open_saved_text(text)
  expect tab.is_visible("Right on time!")
  tab.click("Make it punctual")
  expect tab.is_visible("4 cups left")
}

test "two tabs work on one game, and neither can undo the other's work" {
  (first, second) = (open_game(), open_game())
  draw_true_cutaway(first)
  player.pour(first, "hot", "Sputter", 9)
  player.pour(second, "cold", "Pipsqueak", 4)
  second.click("Holds 7")
  expect first.count(css(".trials [role=tab]")) == 3 and first.is_disabled("Undo")

  choose_tab(second, "Trial 1")
  second.click("Discard trial")
  expect first.texts(css(".trials [aria-selected=true]")) == ["Untouched"]
}

// All that the page says, with the clock, the trial and the site put to the same place in every
// tab.
fn work_shown(tab: BrowserTab) -> Text {
  tab.click("Rewind")
  if tab.is_visible("New trial") {
    tab.click(css(".trials [role=tab]:last-child"))
    choose_tab(tab, "Pipsqueak")
  }

  // Each tab has its own steps to undo.
  tab.screen().replace("[Undo]", "[Undo, disabled]")
}

type Move = draw | pour | call | pick(field: Text, time: Text) | send_away | post | return_to_bench

fn make(tab: BrowserTab, move: Move) {
  match move {
    :draw => draw_true_cutaway(tab)
    :pour => player.pour(tab, "hot", "Sputter", 9)
    :call => tab.click("Call the crowd")
    :pick(field, time) => tab.type(field, time)
    :send_away => tab.click("Send them away for now")
    :post => {
      tab.click("Post these times")
      tab.click("Skip to the result")
    }
    :return_to_bench => tab.click("Back to the bench")
  }
}

test "after each move of a game, another tab shows the same work, and so does a reload" {
  set_time_limit(120s)
  tabs = [open_game(), open_game()]
  moves: List<Move> = [
    :draw, :pour, :call, :pick("First", "10:20"), :send_away, :pour, :call, :pick("Third", "10:18"),
    :pick("First", "10:16"), :pick("Second", "10:17"), :post, :return_to_bench, :call,
  ]
  for nth, move in moves {
    (mover, other) = (tabs[nth % 2], tabs[1 - nth % 2])
    make(mover, move)
    shown = work_shown(mover)
    expect work_shown(other) == shown
    mover.reload()
    expect work_shown(mover) == shown
  }
}

test "a hint that's accepted after another tab has called the crowd gives nothing away" {
  (first, second) = (open_saved(fooled()), open_game())
  player.pour(first, "cold", "Pipsqueak", 10)
  first.click("Stuck? Drill a core sample")
  choose_tab(second, "Trial 2")
  second.click("Discard trial")
  is_called = each(true, false)
  if is_called { second.click("Call the crowd") }
  first.click("Drill")
  expect first.has_text(css("body"), "Pipsqueak is now just as it is in the model.")
    == not is_called
}

test "a hint that was asked of one geyser costs no star in the next, which another tab deals" {
  (first, second) = (open_game(), open_game())
  first.click("Stuck? Drill a core sample")
  second.click("New geyser")
  second.click("Geologist")
  second.click("Set it on the table")
  first.click("Drill")
  expect player.saved_game(first).stars() == 3
}

test "whatever is saved while the hint's question is open, only its own geyser is drilled" {
  set_time_limit(120s)
  (rank, serial) = each((Rank.ranger, 28), (Rank.ranger, 29), (Rank.junior, 28))
  var meanwhile = Game(deal(rank, serial))
  if each(true, false) { _ = meanwhile.begin_trial() }
  tab = open_saved(Game(deal(:ranger, 28)))
  tab.click("Stuck? Drill a core sample")
  tab.store(:local, "game", json.encode(meanwhile))
  tab.click("Drill")

  is_same_geyser = (rank, serial) == (Rank.ranger, 28)
  if is_same_geyser { meanwhile.drill() }
  expect player.saved_game(tab) == meanwhile
  expect tab.has_text(css("body"), "is now just as it is in the model.") == is_same_geyser
}

test "a saved model that breaks the rules isn't played" {
  tab = open_game()
  player.pour(tab, "hot", "Sputter", 9)
  text = tab.stored(:local, "game") else panic("nothing was saved")

  // One has no water to erupt, and the other has a channel that doesn't run downhill.
  (sound, broken) =
    each((`"spring":2`, `"spring":0`), (`"outlet":"old_tardy"`, `"outlet":"pipsqueak"`))
  expect text.contains(sound)
  tab.store(:local, "game", text.replace(sound, broken))
  tab.reload()
  expect tab.texts(css(".trials [role=tab]")) == ["Untouched"]
}
