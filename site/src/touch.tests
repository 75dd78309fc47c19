// A touch that scrolls the page does nothing else.
import test_tabs { BrowserTab, css, wait }
import ./game { Game }
import ./dealer { deal }
import ./player { open_phone, post, saved_game, time_shown, timeline_x }
import ./samples { solved, won }

with test_tabs

const timeline = "#timeline"
const slider = "input[type=range]"
const picture = "#tabletop"

fn scrolled(tab: BrowserTab) -> F64 { -tab.bounding_box(css("html")).y }

fn scroll_to_foot(tab: BrowserTab) { tab.scroll_by(css(picture), 0.0, 5000.0) }

fn tap_at(tab: BrowserTab, part: Str, x: F64, y: F64) {
  tab.finger_down(css(part), x, y)
  tab.finger_up()
}

// The finger goes straight down by `drop` pixels, or up if that's negative.
fn swipe(tab: BrowserTab, part: Str, x: F64, y: F64, drop: F64) {
  before = scrolled(tab)
  tab.finger_down(css(part), x, y)
  tab.finger_move(css(part), x, y + drop)
  tab.finger_up()
  expect (before - scrolled(tab)) * drop > 0.0
}

fn chosen_site(tab: BrowserTab) -> Text { tab.texts(css("aside [aria-selected=true]")).join("") }

test "a swipe from the timeline leaves the minute that was tapped, so the cup earns gold" {
  tab = open_phone(won(:junior, 1))
  tab.tap("Make it punctual")
  scroll_to_foot(tab)
  tap_at(tab, timeline, timeline_x(tab, 26), 200.0)
  swipe(tab, timeline, timeline_x(tab, 52), 200.0, 200.0)
  expect time_shown(tab) == "10:26"
  tab.tap("Pour hot water into Pipsqueak")
  expect tab.texts(css(".standing b")) == ["Gold medal"]
}

test "a swipe from the slider moves neither the clock nor the thumb" {
  tab = open_phone(Game(deal(:junior, 1)))
  track = tab.bounding_box(css(slider))
  swipe(tab, slider, track.width / 2.0, track.height / 2.0, -100.0)
  expect time_shown(tab) == "10:00" and tab.value("Time") == "0"
}

test "a swipe from a site on the chalkboard neither chooses it nor digs it" {
  tab = open_phone(Game(deal(:junior, 1)))
  swipe(tab, picture, 257.0, 180.0, -100.0)
  expect chosen_site(tab) == "Pipsqueak" and saved_game(tab).cutaway.sites() == []
}

test "a swipe from the timeline lets a show play on" {
  tab = open_phone(solved(:junior, 1))
  tab.tap("Call the crowd")
  post(tab, ["10:20", "10:32", "10:42"])
  swipe(tab, timeline, timeline_x(tab, 49), 200.0, 100.0)
  expect time_shown(tab) == "10:15"
  wait(10400ms)
  expect time_shown(tab) == "10:41" and not tab.is_visible("Right on time!")
  wait(1s)
  expect tab.is_visible("Right on time!")
}

test "a finger that's dragged sideways on the timeline or the slider takes the clock along" {
  tab = open_phone(Game(deal(:junior, 1)))
  (part, y, margin) = each((timeline, 100.0, 12.0), (slider, 8.0, 8.0))
  step = (tab.bounding_box(css(part)).width - 2.0 * margin) / 60.0
  tab.tap("Play")
  tab.finger_down(css(part), margin + 10.0 * step, y)
  for minute in [40, 11, 10, 40] {
    tab.finger_move(css(part), margin + F64(minute) * step, y)
    expect time_shown(tab) == "10:{minute}"
  }

  tab.finger_up()
  wait(2s)
  expect time_shown(tab) == "10:40"
}

test "a tap on the timeline or the slider stops the clock there" {
  tab = open_phone(Game(deal(:junior, 1)))
  (part, y, margin) = each((timeline, 100.0, 12.0), (slider, 8.0, 8.0))
  step = (tab.bounding_box(css(part)).width - 2.0 * margin) / 60.0
  tab.tap("Play")
  tap_at(tab, part, margin + 30.0 * step, y)
  wait(2s)
  expect time_shown(tab) == "10:30"
}

test "a very short drag on the timeline leaves the clock where the finger lifts" {
  tab = open_phone(Game(deal(:junior, 1)))
  tab.finger_down(css(timeline), timeline_x(tab, 45), 100.0)
  tab.finger_move(css(timeline), timeline_x(tab, 47), 100.0)
  tab.finger_up()
  expect time_shown(tab) == "10:47"
}

test "a tap plants a flag, and a drag doesn't" {
  tab = open_phone(solved(:junior, 1))
  tab.tap("Call the crowd")
  tap_at(tab, timeline, timeline_x(tab, 20), 200.0)
  tab.finger_down(css(timeline), timeline_x(tab, 30), 200.0)
  tab.finger_move(css(timeline), timeline_x(tab, 40), 200.0)
  tab.finger_up()
  expect saved_game(tab).picks == [20, none, none]
}

test "a tap on the chalkboard digs a site, and a sideways drag chooses one and cuts its channel" {
  tab = open_phone(Game(deal(:junior, 1)))
  tap_at(tab, picture, 257.0, 180.0)
  expect chosen_site(tab) == "Old Tardy" and saved_game(tab).cutaway.sites() == [:old_tardy]
  tab.finger_down(css(picture), 148.0, 158.0)
  tab.finger_move(css(picture), 257.0, 180.0)
  expect chosen_site(tab) == "Sputter"
  tab.finger_up()
  expect tab.value("Spills into") == "old_tardy"
}
