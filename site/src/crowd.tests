// The first crowd pours cold into Old Tardy at 10:01, and hot and then cold into Pipsqueak at 10:10
// and 10:15. Old Tardy then erupts at 10:10, 10:20, 10:32, 10:42 and 10:54.
import test_tabs { BrowserTab, css, role, wait }
import ./dealer { Rank, Serial }
import ./pixels {
  bars, flag, flag_top, minutes_painted, tabletop_color, timeline_color, timeline_x,
}
import ./player {
  draw_true_cutaway, marks, matched_lanes, open_game, open_saved, open_show, point_at_minute, post,
  pour, sign, time_shown,
}
import ./samples { fooled, won }

with test_tabs

fn click_minute(tab: BrowserTab, minute: Int) {
  point_at_minute(tab, minute)
  tab.pointer_down()
  tab.pointer_up()
}

test "the crowd can be called only with a cup poured and every trial matched" {
  tab = open_game()
  draw_true_cutaway(tab)
  expect tab.is_disabled("Call the crowd")
  expect tab.texts(css(".needs .met")) == ["Match the model in every trial"]
  pour(tab, "hot", "Sputter", 9)
  expect tab.is_enabled("Call the crowd")
  tab.click("Holds 4")
  expect tab.is_disabled("Call the crowd")
  expect tab.texts(css(".needs .met")) == ["Pour a cup in at least one trial"]
}

test "while the crowd waits, nothing after 10:15 can be seen of the model" {
  tab = open_show()
  wait(10s)
  expect time_shown(tab) == "10:15"
  tab.type("Time", "40")
  expect time_shown(tab) == "10:15" and tab.value("Time") == "15"
  expect bars(tab, :old_tardy) == [10]
  expect matched_lanes(tab) == [] and tab.is_disabled("Pour hot water into Sputter")
}

test "the right times play out one by one, and win three stars" {
  tab = open_show()
  post(tab, ["10:42", "10:20", "10:32"])
  wait(4s)
  expect marks(tab) == "10:20 on time, 10:32, 10:42"
  expect bars(tab, :old_tardy) == [10, 20]
  expect not tab.is_visible("Right on time!")
  wait(8s)
  expect tab.is_visible("Right on time!") and tab.is_visible(role(:img, "3 of 3 stars"))
  expect sign(tab) == "10:20 on time, 10:32 on time, 10:42 on time"
}

test "wrong times say how far out they were, and the show becomes a trial" {
  tab = open_show()
  post(tab, ["10:22", "10:32", "10:41"])
  tab.click("Skip to the result")
  expect marks(tab) == "10:22 2 min early, 10:32 on time, 10:41 1 min late"
  tab.click("Back to the bench")
  expect tab.texts(css(".trials [aria-selected=true]")) == ["Trial 2"]
  expect tab.texts(css(".cups li"))
    == ["cold in Old Tardy at 10:01", "hot in Pipsqueak at 10:10", "cold in Pipsqueak at 10:15"]
}

test "the list and the sign go by the model, where the cutaway forecasts 10:31 and not 10:29" {
  (third, marked) = each(("10:29", "10:29 on time"), ("10:31", "10:31 2 min early"))
  tab = open_saved(fooled())
  tab.click("Call the crowd")
  post(tab, ["10:17", "10:24", third])
  tab.click("Skip to the result")
  expect marks(tab) == "10:17 on time, 10:24 on time, {marked}"
  expect sign(tab) == "10:17 on time, 10:24 on time, {marked}"
  expect tab.is_visible("Right on time!") == (third == "10:29")
}

test "a schedule that's half filled, or has a time twice, can't be posted" {
  tab = open_show()
  tab.type("First", "10:20")
  tab.type("Third", "10:42")
  expect tab.is_disabled("Post these times")
  tab.type("Second", "10:20")
  expect tab.is_disabled("Post these times") and tab.is_visible("Choose three different times.")
}

test "a click on the timeline plants a flag or pulls it up, but not in the past or a fourth" {
  tab = open_show()
  for minute in [15, 20, 25, 42, 50, 25, 32] { click_minute(tab, minute) }
  expect sign(tab) == "10:20, 10:32, 10:42" and tab.value("Second") == "32"
  expect minutes_painted(tab, :pipsqueak, 26.0, color => color.g > 200 and color.b < 180)
    == [20, 32, 42]
}

test "a flag shows a hit or a miss once its time is marked, and never before" {
  tab = open_show()
  post(tab, ["10:20", "10:30", "10:42"])
  for (minute, looks) in [
    (15, ["pennant", "pennant", "pennant"]), (19, ["pennant", "pennant", "pennant"]),
    (20, ["tick", "pennant", "pennant"]), (30, ["tick", "pennant", "pennant"]),
    (31, ["tick", "cross", "pennant"]), (41, ["tick", "cross", "pennant"]),
    (16, ["pennant", "pennant", "pennant"]), (42, ["tick", "cross", "tick"]),
  ] {
    tab.type("Time", "{minute}")
    expect [20, 30, 42].map(posted => flag(tab, posted)).join(" ") == looks.join(" ")
    expect tab.texts(css(".outcomes li")).map(row => row.size > 5)
      == looks.map(look => look != "pennant")
  }

  corners = [20, 30, 42].map(it => timeline_color(tab, timeline_x(tab, it) + 7.0, flag_top + 1.5))
  expect corners.map(color => color.g > color.r) == [true, false, true]
}

test "flags a minute apart, or at 11:00, don't hide each other's marks" {
  tab = open_show()
  post(tab, ["10:20", "10:21", "11:00"])
  tab.click("Skip to the result")
  expect [flag(tab, 20), flag(tab, 21, drop: 1), flag(tab, 60)] == ["tick", "cross", "cross"]
}

test "a crowd that's sent away takes its cups and the chosen times with it" {
  tab = open_show()
  first_cups = tab.texts(css(".pranks li"))
  tab.type("First", "10:20")
  tab.click("Send them away for now")
  expect tab.count(css(".trials [role=tab]")) == 2
  tab.click("Call the crowd")
  expect tab.texts(css(".pranks li")) != first_cups and tab.value("First") == ""
}

test "only a win uncovers the real chambers, and explains the delay" {
  is_right = each(true, false)
  tab = open_show()
  post(tab, ["10:20", "10:32", if is_right { "10:42" } else { "10:43" }])
  wait(2s)
  expect tabletop_color(tab, 40.0, 330.0).r < 60
  tab.click("Skip to the result")
  wait(2s)
  expect (tabletop_color(tab, 40.0, 330.0).r > 60) == is_right
  expect tab.is_visible(css(".why")) == is_right
  if is_right {
    expect tab.has_text(css(".why"), "Blame Pipsqueak, who threw away 21 units")
    expect tab.has_text(css(".why"), "from 10 to 12 minutes")
  }
}

fn expect_why(rank: Rank, serial: Serial, blame: Str, shortest: Int, longest: Int) {
  expect open_saved(won(rank, serial)).texts(css(".why")).join("")
    == "{blame} Nothing spills from a chamber while it refills, so the water comes in fits and "
      + "starts, and the wait runs from {shortest} to {longest} minutes."
}

const lost_water = "units in the untouched hour that were on their way to Old Tardy."
const rush = "holds water back and then lets it go in a rush."

test "a win blames a pocket, and not a geyser whose eruptions change nothing" {
  expect_why(:geologist, 28, "Blame the Lower pocket. The pocket {rush}", 7, 9)
}

test "a win counts only what the geysers that are to blame threw away" {
  expect_why(:junior, 1, "Blame Pipsqueak, who threw away 21 {lost_water}", 10, 12)
  expect_why(:ranger, 17, "Blame Pipsqueak, who threw away 20 {lost_water}", 12, 13)
}

test "a win names pockets and geysers together, from the top of the hill down" {
  one_of_each =
    "Blame the Upper pocket and Sputter. " + "Sputter threw away 30 {lost_water} The pocket {rush}"
  expect_why(:naturalist, 1, one_of_each, 5, 7)

  all_four = "Blame Pipsqueak, the Upper pocket, Sputter and the Lower pocket. "
    + "Pipsqueak and Sputter threw away 71 {lost_water} Each pocket {rush}"
  expect_why(:geologist, 1, all_four, 8, 10)
}

test "a win blames nobody if no chamber makes a difference by itself" {
  expect_why(:geologist, 452, "No one chamber does it alone.", 10, 11)
}
