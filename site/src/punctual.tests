// Junior ranger No. 1's timetable is 10:12, 10:22, 10:32, 10:42 and 10:52, and its par is 1.
import json
import test_tabs { BrowserTab, css, role, wait }
import ./pixels { bars, flag, minutes_painted, tabletop_color }
import ./player {
  cups, marks, medal, open_clockwork, open_game, open_saved, open_show, post, pour, said,
  saved_game, sign, time_shown,
}
import ./samples { solved, won }

with test_tabs

fn tray_says(tab: BrowserTab) -> Text { said(tab, ".tray b") }

const all_on_time = "10:12 on time, 10:22 on time, 10:32 on time, 10:42 on time, 10:52 on time"

fn earn_silver(tab: BrowserTab) {
  pour(tab, "cold", "Old Tardy", 23)
  pour(tab, "cold", "Old Tardy", 33)
}

test "every time is marked at once, and two cups at par 1 earn silver" {
  tab = open_clockwork()
  wait(1s)
  expect time_shown(tab) == "10:00" and cups(tab) == "" and tray_says(tab) == "Par 1, 4 cups left"
  expect marks(tab)
    == "10:12 on time, 10:22 on time, 10:32 2 min late, 10:42 2 min late, 10:52 2 min late"
  expect sign(tab) == "10:12, 10:22, 10:32, 10:42, 10:52" and medal(tab) == "No medal yet"

  pour(tab, "cold", "Old Tardy", 23)
  expect marks(tab)
    == "10:12 on time, 10:22 on time, 10:32 on time, 10:42 2 min late, 10:52 2 min late"
  expect [12, 22, 32, 42, 52].map(minute => flag(tab, minute)).join(" ")
    == "tick tick tick cross cross"
  expect medal(tab) == "No medal yet"

  pour(tab, "cold", "Old Tardy", 33)
  expect marks(tab) == all_on_time and medal(tab) == "Silver medal"
  expect bars(tab, :old_tardy) == [12, 22, 32, 42, 52]
  tab.type("Time", "52")
  expect sign(tab) == all_on_time
}

test "the best medal stays, through a reload, and is shown beside the win's stars" {
  tab = open_saved(won(:junior, 1))
  tab.type("Time", "42")
  expect not tab.is_visible(css(".prize"))
  the_show = tab.screen()
  tab.click("Make it punctual")
  tab.click("Back to the show")
  expect tab.screen() == the_show

  tab.click("Make it punctual")
  earn_silver(tab)
  tab.click("Take back cold in Old Tardy at 10:23")
  tab.click("Take back cold in Old Tardy at 10:33")
  expect tray_says(tab) == "Par 1, 4 cups left" and medal(tab) == "Silver medal"
  pour(tab, "hot", "Pipsqueak", 26)
  expect medal(tab) == "Gold medal" and tray_says(tab) == "Par 1, 3 cups left"
  tab.type("Time", "60")
  expect said(tab, ".ledger p")
    == "By 11:00 the model has had 120 units from springs and 3 from cups."

  tab.click("Take back hot in Pipsqueak at 10:26")
  tab.reload()
  expect medal(tab) == "Gold medal" and cups(tab) == ""
  tab.click("Back to the show")
  expect tab.is_visible(role(:img, "3 of 3 stars")) and tab.is_visible(role(:img, "Gold medal"))
  expect marks(tab) == "10:20 on time, 10:32 on time, 10:42 on time" and sign(tab) == marks(tab)
  expect bars(tab, :old_tardy) == [10, 20, 32, 42, 54]
  (now, before) = (saved_game(tab), won(:junior, 1))
  expect (now.stage, now.notebook, now.cutaway) == (before.stage, before.notebook, before.cutaway)
}

test "an empty tray refuses a cup unless it replaces one, and every cup counts toward the medal" {
  refusal = "The tray has no cups left. Take one back to pour another."
  tab = open_clockwork()
  for minute in [58, 59, 60] { pour(tab, "hot", "Sputter", minute) }
  pour(tab, "hot", "Pipsqueak", 26)
  expect medal(tab) == "Bronze medal" and tray_says(tab) == "Par 1, 0 cups left"
  expect not tab.is_visible(refusal)

  before = saved_game(tab)
  pour(tab, "cold", "Old Tardy", 5)
  expect tab.is_visible(refusal) and saved_game(tab) == before

  pour(tab, "cold", "Sputter", 60)
  expect cups(tab)
    == "hot in Pipsqueak at 10:26, hot in Sputter at 10:58, hot in Sputter at 10:59, cold in Sputter at 11:00"
  for (cup, earned) in [
    ("hot in Sputter at 10:58", "Bronze"),
    ("hot in Sputter at 10:59", "Silver"),
    ("cold in Sputter at 11:00", "Gold"),
  ] {
    tab.click("Take back {cup}")
    expect medal(tab) == "{earned} medal"
  }
}

test "a timetable can have four times, and one whose eruption never comes is overdue" {
  tab = open_clockwork(:junior, 2)
  pour(tab, "cold", "Pipsqueak", 20)
  expect marks(tab) == "10:16 on time, 10:30 on time, 10:44 2 min late, 10:58 overdue"
  expect flag(tab, 58) == "cross" and tray_says(tab) == "Par 1, 3 cups left"
}

test "the sign agrees with the panel at 11:00, even about a time at 11:00" {
  tab = open_clockwork(:ranger, 644)
  tab.type("Time", "60")
  expect marks(tab).ends_with("11:00 overdue") and sign(tab) == marks(tab)
}

test "a cup in another vent earns gold, though the eruption after the last time is late" {
  tab = open_clockwork(:geologist, 10)
  pour(tab, "hot", "Sputter", 8)
  expect marks(tab) == "10:09 on time, 10:14 on time, 10:19 on time, 10:24 on time, 10:29 on time"
  expect medal(tab) == "Gold medal"
}

test "the page gives par for the model that takes longest, and for one with the highest" {
  set_time_limit(120s)
  (serial, tray) = each((38, "Par 6, 9 cups left"), (563, "Par 7, 10 cups left"))
  expect tray_says(open_clockwork(:naturalist, serial)) == tray
}

// The chalkboard, ticks, yellow outlines, the legend's word for them, and the logbook's column.
fn traces_of_cutaway(tab: BrowserTab) -> List<Bool> {
  is_covered = tabletop_color(tab, 40.0, 330.0).r < 60
  outlines = minutes_painted(tab, :old_tardy, -2.0, color => color.r > 150 and color.b < 120)
  tab.click("Logbook")
  has_column = tab.has_text(css("thead"), "Your cutaway")
  tab.press("escape")
  [
    is_covered,
    tab.count(css(".lanes [role=img]")) > 0,
    not outlines.is_empty(),
    tab.is_visible("your cutaway"),
    has_column,
  ]
}

test "the table shows the real plumbing at once, and nothing of the cutaway" {
  tab = open_saved(won(:junior, 1))
  expect traces_of_cutaway(tab) == [true, true, true, true, true]
  tab.click("Make it punctual")
  pour(tab, "hot", "Old Tardy", 1)
  expect traces_of_cutaway(tab) == [false, false, false, false, false]
  expect minutes_painted(tab, :old_tardy, -1.0, color => color.r > color.b > color.g + 5) == []
}

test "the logbook and the clock are Clockwork's too" {
  tab = open_clockwork()
  tab.click("Play")
  wait(4200ms)
  expect time_shown(tab) == "10:06"
  pour(tab, "hot", "Pipsqueak", 26)
  tab.click("Logbook")
  tab.type(css("dialog input[type=search]"), "Tardy")
  wait(1s)
  expect tab.texts(css("tbody tr")) == [12, 22, 32, 42, 52].map(it => "10:{it} Old Tardy 8 units")
}

fn mentions_clockwork(tab: BrowserTab) -> Bool {
  ["Make it punctual", "Clockwork", "medal", "Par "].any(word => tab.screen().contains(word))
}

test "Clockwork is offered only once a win has been shown" {
  is_right = each(true, false)
  tab = open_saved(solved(:junior, 1))
  expect not mentions_clockwork(tab)
  tab.click("Call the crowd")
  expect not mentions_clockwork(tab)
  post(tab, ["10:20", if is_right { "10:32" } else { "10:30" }, "10:42"])
  tab.type("Time", "41")
  expect not mentions_clockwork(tab)
  tab.click("Skip to the result")
  expect tab.is_visible("Make it punctual") == is_right and mentions_clockwork(tab) == is_right
}

test "another tab's Clockwork doesn't spoil a show that's still playing" {
  first = open_show()
  post(first, ["10:20", "10:32", "10:42"])
  first.click("Pause")
  before = first.screen()
  second = open_game()
  second.click("Make it punctual")
  pour(second, "hot", "Pipsqueak", 26)
  expect first.screen() == before and bars(first, :old_tardy) == [10]
  first.click("Skip to the result")
  expect medal(first) == "Gold medal"
}

test "two tabs pour from one tray" {
  (first, second) = (open_clockwork(), open_game())
  for nth, minute in [23, 33, 55, 56, 57] {
    pour(if nth % 2 == 0 { first } else { second }, "cold", "Old Tardy", minute)
  }

  for tab in [first, second] {
    expect tab.count(css(".cups li")) == 4 and not cups(tab).contains("10:57")
    expect tray_says(tab) == "Par 1, 0 cups left" and medal(tab) == "Silver medal"
  }
}

const no_more_medals = "You've been shown how, so no medal can be earned or bettered in this game."

test "being shown how asks first, pours a set at par, and leaves the medal as it was for good" {
  has_silver = each(true, false)
  tab = open_clockwork()
  if has_silver { earn_silver(tab) }
  before = saved_game(tab)
  tab.click("Show me how")
  tab.click("Cancel")
  expect saved_game(tab) == before and not tab.screen().contains(no_more_medals)

  tab.click("Show me how")
  tab.click("Show me")
  kept = if has_silver { "Silver medal" } else { "No medal" }
  expect cups(tab) == "hot in Pipsqueak at 10:26"
    and marks(tab) == all_on_time
    and medal(tab) == kept

  tab.click("Take back hot in Pipsqueak at 10:26")
  tab.reload()
  pour(tab, "hot", "Pipsqueak", 26)
  for shown in [tab, open_game()] {
    expect marks(shown) == all_on_time and medal(shown) == kept
    expect shown.screen().contains(no_more_medals)
  }
}

test "Enter, pressed twice on any of Clockwork's buttons, costs no cup or medal" {
  tab = open_clockwork()
  earn_silver(tab)
  before = saved_game(tab)
  for name in ["Show me how", "Back to the show", "Make it punctual", "New geyser"] {
    tab.press_in(name, "enter")
    tab.press("enter")
    tab.press("escape")
    expect saved_game(tab).clockwork == before.clockwork
  }

  tab.press_in("Take back cold in Old Tardy at 10:23", "enter")
  tab.press("enter")
  expect cups(tab) == "cold in Old Tardy at 10:33" and not tab.is_visible(role(:dialog))
}

test "an answer that was asked of one geyser isn't given in the next, which another tab deals" {
  tab = open_clockwork()
  tab.click("Show me how")
  meanwhile = each(won(:junior, 2), solved(:junior, 1))
  tab.store(:local, "game", json.encode(meanwhile))
  tab.click("Show me")
  expect saved_game(tab) == meanwhile
}

test "a medal is announced when it's earned or bettered, and only then" {
  tab = open_clockwork()
  for (minute, is_earned) in [(23, false), (33, true), (55, false)] {
    pour(tab, "cold", "Old Tardy", minute)
    expect tab.screen().contains("Old Tardy keeps time! You've earned silver.") == is_earned
    wait(10s)
  }
}
