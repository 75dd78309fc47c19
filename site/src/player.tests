// Steps that the page tests share. Most of them play Junior ranger No. 1, which is this:
//
// - Pipsqueak holds 3, has a medium flame and a spring of 2, and spills into Old Tardy.
// - Old Tardy holds 8, has a medium flame and no spring.
//
// So Pipsqueak fills in 2 minutes and erupts every 8. It spills 1 unit in minute 2, and then 2 a
// minute, which fills Old Tardy in minute 6. That erupts in minutes 12, 22, 34, 44 and 54.
import json
import test_tabs { BrowserTab, css, open_blank_tab, open_tab, role }
import ./dealer { Rank, Serial }
import ./game { Game }
import ./pixels { floor_of, timeline_x }
import ./pours { Minute, Pour }
import ./samples { solved, won }

// The page with its clock stopped at 10:00.
pub fn open_game() -> BrowserTab {
  tab = open_tab("/")
  tab.set_frame_rate(5)
  tab.click("Rewind")
  tab
}

// A tab whose browser has this text as its saved game. The clock is left as the page sets it.
pub fn open_saved_text(text: Str, browser: Str = "tab", is_phone: Bool = false) -> BrowserTab {
  tab = open_blank_tab(browser: browser)
  if is_phone {
    tab.add_touch_screen()
    tab.resize(390, 800)
  }

  tab.store(:local, "game", text)
  tab.set_frame_rate(5)
  tab.visit("/")
  tab
}

// A game that's already under way, with its clock stopped at 10:00.
pub fn open_saved(saved: Game) -> BrowserTab {
  tab = open_saved_text(json.encode(saved))
  tab.click("Rewind")
  tab
}

// The same on a phone, which is worked by touch.
pub fn open_phone(saved: Game) -> BrowserTab {
  tab = open_saved_text(json.encode(saved), is_phone: true)
  tab.tap("Rewind")
  tab
}

pub fn saved_game(tab: BrowserTab) -> Game {
  text = tab.stored(:local, "game") else panic("nothing was saved")
  json.try_decode<Game>(text) else panic("the saved game can't be read")
}

// The words of every part of the page that a selector finds, with commas between.
pub fn said(tab: BrowserTab, selector: Str) -> Text { tab.texts(css(selector)).join(", ") }

pub fn cups(tab: BrowserTab) -> Text { said(tab, ".cups li") }
pub fn medal(tab: BrowserTab) -> Text { said(tab, ".standing b") }

// The panel's posted times, each with its mark, as in "10:20 on time, 10:32 2 min late".
pub fn marks(tab: BrowserTab) -> Text { said(tab, ".outcomes li") }

pub fn time_shown(tab: BrowserTab) -> Text { tab.texts(role(:timer)).join("") }

pub fn point_at_minute(tab: BrowserTab, minute: Int) {
  tab.point_at(css("#timeline"), timeline_x(tab, minute), floor_of(tab, :sputter))
}

pub fn pour(tab: BrowserTab, cup: Str, vent: Str, minute: Int) {
  tab.type("Time", "{minute}")
  tab.click("Pour {cup} water into {vent}")
}

pub fn choose_tab(tab: BrowserTab, name: Str) { tab.click(css("[role=tab]", text: name)) }

pub fn dig(tab: BrowserTab, site: Str, settings: [Str]) {
  choose_tab(tab, site)
  tab.click("Dig a chamber here")
  for setting in settings { tab.click(setting) }
}

pub fn draw_true_cutaway(tab: BrowserTab) {
  dig(tab, "Old Tardy", ["Holds 8", "Spring none"])
  dig(tab, "Pipsqueak", ["Holds 3", "Spring 2 a min"])
  tab.type("Spills into", "Old Tardy")
}

pub fn take_hint(tab: BrowserTab) {
  tab.click("Stuck? Drill a core sample")
  tab.click("Drill")
}

pub fn matched_lanes(tab: BrowserTab) -> List<Text> { tab.texts(css(".lanes li:has(.matched)")) }

pub fn sign(tab: BrowserTab) -> Text {
  tab.name_of(css("#tabletop")).cut_text("The sign says: ").1 else panic("the picture has no sign")
}

// The page with the true cutaway drawn, and a crowd waiting.
pub fn open_show() -> BrowserTab {
  tab = open_game()
  draw_true_cutaway(tab)
  pour(tab, "cold", "Pipsqueak", 5)
  tab.click("Call the crowd")
  tab
}

pub fn post(tab: BrowserTab, times: [Str]) {
  for nth, field in ["First", "Second", "Third"] { tab.type(field, times[nth]) }
  tab.click("Post these times")
}

// Geologist No. 28, with a trial that has hot water in Pipsqueak at each of these minutes.
pub fn open_trial(minutes: [Minute]) -> BrowserTab {
  var played = solved(:geologist, 28)
  trial = played.begin_trial() else panic("no trial was begun")
  for minute in minutes {
    _ = played.pour(trial, Pour { minute, vent: :pipsqueak, cup: :hot })
  }

  tab = open_saved(played)
  choose_tab(tab, "Trial {trial}")
  tab
}

// A won game, just after "Make it punctual".
pub fn open_clockwork(rank: Rank = :junior, serial: Serial = 1) -> BrowserTab {
  tab = open_saved(won(rank, serial))
  tab.click("Make it punctual")
  tab
}
