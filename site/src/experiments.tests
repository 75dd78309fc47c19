import test_tabs { BrowserTab, css }
import ./pixels { bars, minutes_painted }
import ./player { choose_tab, cups, marks, open_clockwork, open_game, open_trial, pour, sign }

with test_tabs

fn trials(tab: BrowserTab) -> List<Text> { tab.texts(css(".trials [role=tab]")) }

test "a cup moves the eruptions in a new trial, and leaves the untouched hour alone" {
  tab = open_game()
  pour(tab, "cold", "Pipsqueak", 14)
  expect trials(tab) == ["Untouched", "Trial 1"] and cups(tab) == "cold in Pipsqueak at 10:14"
  expect bars(tab, :pipsqueak) == [8, 18, 26, 34, 42, 50, 58]
  expect minutes_painted(tab, :pipsqueak, 22.0, color => color.b > 250) == [14]

  choose_tab(tab, "Untouched")
  expect cups(tab) == "" and bars(tab, :pipsqueak) == [8, 16, 24, 32, 40, 48, 56]
}

test "rewinding and repeating an experiment gives the same timeline, in whatever order it's poured" {
  tab = open_game()
  pour(tab, "hot", "Pipsqueak", 4)
  pour(tab, "hot", "Pipsqueak", 18)
  expect bars(tab, :pipsqueak) == [6, 14, 20, 28, 36, 44, 52, 60]
  old_tardy = bars(tab, :old_tardy)

  tab.click("Rewind")
  tab.click("New trial")
  expect bars(tab, :old_tardy) != old_tardy
  pour(tab, "hot", "Pipsqueak", 18)
  pour(tab, "hot", "Pipsqueak", 4)
  expect bars(tab, :pipsqueak) == [6, 14, 20, 28, 36, 44, 52, 60]
  expect bars(tab, :old_tardy) == old_tardy
}

test "a cup at 10:00 goes in at 10:01, and a second at the same minute takes its place" {
  tab = open_game()
  tab.double_click("Pour hot water into Sputter")
  expect trials(tab).size == 2 and cups(tab) == "hot in Sputter at 10:01"
  tab.click("Pour cold water into Sputter")
  expect cups(tab) == "cold in Sputter at 10:01"
}

test "cups in one minute are listed from the top of the hill down, at the bench and in Clockwork" {
  is_at_bench = each(true, false)
  tab = if is_at_bench { open_game() } else { open_clockwork() }
  pour(tab, "cold", "Old Tardy", 20)
  pour(tab, "hot", "Sputter", 20)
  pour(tab, "hot", "Pipsqueak", 20)
  expect cups(tab)
    == "hot in Pipsqueak at 10:20, hot in Sputter at 10:20, cold in Old Tardy at 10:20"
  pour(tab, "cold", "Pipsqueak", 20)
  expect cups(tab)
    == "cold in Pipsqueak at 10:20, hot in Sputter at 10:20, cold in Old Tardy at 10:20"
  tab.click("Take back hot in Sputter at 10:20")
  expect cups(tab) == "cold in Pipsqueak at 10:20, cold in Old Tardy at 10:20"

  tab.type("Time", "60")
  first_three = "10:12 on time, 10:22 2 min late, 10:32 4 min late"
  if is_at_bench {
    expect sign(tab) == first_three
  } else {
    expect sign(tab) == "{first_three}, 10:42 4 min late, 10:52 4 min late"
    expect marks(tab) == sign(tab) and tab.is_visible("2 cups left")
  }
}

test "a cup can be taken back, and a trial discarded" {
  tab = open_game()
  pour(tab, "hot", "Old Tardy", 30)
  pour(tab, "cold", "Pipsqueak", 5)
  tab.click("Take back hot in Old Tardy at 10:30")
  expect cups(tab) == "cold in Pipsqueak at 10:05"
  tab.click("Discard trial")
  expect trials(tab) == ["Untouched"] and not tab.is_visible("Discard trial")
}

test "a long list of cups scrolls to the one that's poured, and the cutaway's controls stay in view" {
  (width, height) = each((1280, 720), (1366, 650))
  tab = open_trial(List.filled_by(20, nth => 3 * nth + 1))
  tab.resize(width, height)
  for minute in [59, 12, 30] {
    pour(tab, "cold", "Sputter", minute)
    list = tab.bounding_box(css(".cups"))
    cup = tab.bounding_box(css(".cups li", text: "cold in Sputter at 10:{minute}"))
    expect list.y <= cup.y + 1.0 and cup.y + cup.height <= list.y + list.height + 1.0
    editor = tab.bounding_box(css(".editor"))
    expect tab.bounding_box(css("h1")).y >= 0.0 and editor.y + editor.height <= F64(height)
  }
}
