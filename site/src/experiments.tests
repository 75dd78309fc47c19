import test_tabs { BrowserTab, TestColor, css }
import ./pixels {
  bars, floor_of, has_bar, has_color, is_pink, minutes_painted, timeline_color, timeline_x,
}
import ./player { choose_tab, cups, open_game, open_saved, pour }
import ./readings { Lane }
import ./samples { solved }

with test_tabs

fn trials(tab: BrowserTab) -> List<Text> { tab.texts(css(".trials [role=tab]")) }

test "a cup moves the eruptions in a new trial, and leaves the untouched hour alone" {
  tab = open_game()
  pour(tab, "cold", "Pipsqueak", 14)
  expect trials(tab) == ["Untouched", "Trial 1"] and cups(tab) == "cold in Pipsqueak at 10:14"
  expect bars(tab, :pipsqueak) == [8, 18, 26, 34, 42, 50, 58]
  expect minutes_painted(tab, :pipsqueak, 22.0, color => color.b > 250) == [14]

  // The pink lines run from each usual minute to the new one.
  expect minutes_painted(tab, :pipsqueak, -1.0, color => color.r > 240)[..4] == [16, 17, 24, 25]

  choose_tab(tab, "Untouched")
  expect cups(tab) == "" and bars(tab, :pipsqueak) == [8, 16, 24, 32, 40, 48, 56]
}

test "rewinding and repeating an experiment gives the same timeline, in whatever order it's poured" {
  tab = open_game()
  pour(tab, "hot", "Pipsqueak", 4)
  pour(tab, "hot", "Pipsqueak", 18)
  expect bars(tab, :pipsqueak) == [6, 14, 20, 28, 36, 44, 52, 60]
  old_tardy = bars(tab, :old_tardy)

  tab.click("Rewind")
  tab.click("New trial")
  expect bars(tab, :old_tardy) != old_tardy
  pour(tab, "hot", "Pipsqueak", 18)
  pour(tab, "hot", "Pipsqueak", 4)
  expect bars(tab, :pipsqueak) == [6, 14, 20, 28, 36, 44, 52, 60]
  expect bars(tab, :old_tardy) == old_tardy
}

test "a cup at 10:00 goes in at 10:01, and a second at the same minute takes its place" {
  tab = open_game()
  tab.double_click("Pour hot water into Sputter")
  expect trials(tab).size == 2 and cups(tab) == "hot in Sputter at 10:01"
  tab.click("Pour cold water into Sputter")
  expect cups(tab) == "cold in Sputter at 10:01"
}

test "a cup can be taken back, and a trial discarded" {
  tab = open_game()
  pour(tab, "hot", "Old Tardy", 30)
  pour(tab, "cold", "Pipsqueak", 5)
  tab.click("Take back hot in Old Tardy at 10:30")
  expect cups(tab) == "cold in Pipsqueak at 10:05"
  tab.click("Discard trial")
  expect trials(tab) == ["Untouched"] and not tab.is_visible("Discard trial")
}

// Geologist No. 28, with a trial that has hot water in Pipsqueak at each of these minutes.
fn open_trial(minutes: [pours.Minute]) -> BrowserTab {
  var played = solved(:geologist, 28)
  trial = played.begin_trial() else panic("no trial was begun")
  for minute in minutes {
    _ = played.pour(trial, Pour { minute, vent: :pipsqueak, cup: :hot })
  }

  tab = open_saved(played)
  choose_tab(tab, "Trial {trial}")
  tab
}

test "a long list of cups scrolls to the one that's poured, and the cutaway's controls stay in view" {
  (width, height) = each((1280, 720), (1366, 650))
  tab = open_trial(List.filled_by(20, nth => 3 * nth + 1))
  tab.resize(width, height)
  for minute in [59, 12, 30] {
    pour(tab, "cold", "Sputter", minute)
    list = tab.bounding_box(css(".cups"))
    cup = tab.bounding_box(css(".cups li", text: "cold in Sputter at 10:{minute}"))
    expect list.y <= cup.y + 1.0 and cup.y + cup.height <= list.y + list.height + 1.0
    editor = tab.bounding_box(css(".editor"))
    expect tab.bounding_box(css("h1")).y >= 0.0 and editor.y + editor.height <= F64(height)
  }
}

test "pink labels keep below the cups, and stop short of the next eruption" {
  set_time_limit(120s)
  tab = open_trial([3, 7, 11, 13, 14, 15, 16, 17])
  tab.resize(1280, 720)
  floor = floor_of(tab, :pipsqueak)
  (labels_y, under_cups) = (floor - 11.0, floor - 18.0)

  // There's no room for a label between 10:15 and 10:18.
  for (minute, next, has_label) in [
    (6, 11, true), (11, 15, true), (15, 18, false), (18, 26, true),
  ] {
    expect has_bar(tab, :pipsqueak, minute)
    (start, end) = (timeline_x(tab, minute) + 6.0, timeline_x(tab, next) - 15.0)
    last = (end - start).to_int_clamped(0, 999) - 1
    expect has_color(tab, start, 0, last, labels_y, is_pink) == has_label
    expect not has_color(tab, start, 0, last, under_cups, is_pink)
    expect not has_color(tab, end, 0, 19, labels_y, is_pink)
  }

  expect minutes_painted(tab, :pipsqueak, 21.0, color => color.r > 250)[..3] == [3, 7, 11]
  expect minutes_painted(tab, :pipsqueak, 18.0, color => color.r > 250) == []
}

// How far the pink lettering reaches between two eruptions.
fn label_width(tab: BrowserTab, lane: Lane, minute: Int, next: Int) -> Int {
  y = floor_of(tab, lane) - 11.0
  (from, to) = (timeline_x(tab, minute), timeline_x(tab, next))
  inked = List
    .filled_by((to - from).to_int_clamped(0, 999), step => step)
    .filter(step => any row in -3..=2 {
      is_pink(timeline_color(tab, from + F64(step), y + F64(row)))
    })

  (inked.last() else 0) - (inked.first() else 0)
}

test "on a phone, a pink line has the longest label that fits" {
  tab = open_game()
  tab.resize(390, 800)
  pour(tab, "cold", "Old Tardy", 3)
  tab.type("Time", "20")

  // "2 early" is some 32 pixels wide, and "−2" is some 11.
  expect 25 <= label_width(tab, :old_tardy, 10, 20) <= 35
  pour(tab, "hot", "Pipsqueak", 4)
  expect 7 <= label_width(tab, :pipsqueak, 6, 14) <= 12
}
