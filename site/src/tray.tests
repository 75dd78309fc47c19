import json
import test_tabs { BrowserTab, css, open_tab, wait }
import ./player { open_clockwork, open_game, open_saved, open_show, post, time_shown }
import ./samples { won }

with test_tabs

fn is_stopped_at(tab: BrowserTab, time: Str) -> Bool {
  wait(3s)
  time_shown(tab) == time and tab.is_visible("Play")
}

test "Clockwork's clock is stopped at 10:00 after a reload, and in a new tab" {
  tab = open_clockwork()
  tab.reload()
  expect is_stopped_at(tab, "10:00")
  other = open_tab("/")
  other.set_frame_rate(5)
  expect is_stopped_at(other, "10:00")
}

test "a tab that follows another into Clockwork arrives at 10:00, and then keeps its own time" {
  (first, second) = (open_saved(won(:junior, 1)), open_game())
  second.type("Time", "42")
  first.click("Make it punctual")
  expect is_stopped_at(second, "10:00")
  second.type("Time", "30")
  player.pour(first, "hot", "Pipsqueak", 26)
  expect second.is_visible("Gold medal") and is_stopped_at(second, "10:30")
}

type Route = button | following | following_unseen | reloading | second_visit | another_geyser

test "by every route, and whatever its clock was doing, a tab gets to Clockwork stopped at 10:00" {
  set_time_limit(120s)
  route = Route.all[each(0..Route.all.size)]
  (tab, other) = (open_saved(won(:junior, 1)), open_game())
  if route is :reloading | :second_visit | :another_geyser { other.click("Make it punctual") }
  tab.type("Time", "37")
  if each(false, true) { tab.click("Play") }
  match route {
    :button => tab.click("Make it punctual")
    :following => other.click("Make it punctual")
    :following_unseen => {
      tab.hide()
      other.click("Make it punctual")
      tab.show()
    }
    :reloading => tab.reload()
    :second_visit => for name in ["Back to the show", "Make it punctual"] { other.click(name) }
    :another_geyser => {
      var next = won(:junior, 2)
      next.enter_clockwork()
      tab.store(:local, "game", json.encode(next))
    }
  }

  expect tab.is_visible("Show me how") and is_stopped_at(tab, "10:00")
}

test "a show that ends while another tab is in Clockwork gets there stopped at 10:00" {
  tab = open_show()
  post(tab, ["10:20", "10:32", "10:42"])
  open_game().click("Make it punctual")
  if each(false, true) { tab.click("Skip to the result") } else { wait(12s) }
  expect tab.is_visible("Show me how") and is_stopped_at(tab, "10:00")
}

test "whichever tab goes in and whichever comes out, each gets its own minute of the show back" {
  tabs = [open_saved(won(:junior, 1)), open_game()]
  tabs[0].type("Time", "42")
  tabs[1].type("Time", "50")
  tabs[0].click("Make it punctual")
  for tab in tabs { tab.type("Time", "30") }
  tabs[each(0, 1)].click("Back to the show")
  expect tabs.map(time_shown) == ["10:42", "10:50"]
}

test "a new geyser that's dealt in Clockwork starts its hour as usual" {
  tab = open_saved(won(:junior, 1))
  tab.type("Time", "42")
  for name in ["Make it punctual", "New geyser", "Set it on the table"] { tab.click(name) }
  expect time_shown(tab) == "10:00" and tab.is_visible("Pause")
}
