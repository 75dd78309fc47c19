import test_tabs { BrowserTab, css }
import ./player { choose_tab, is_water, minutes_painted, open_game, pour }

with test_tabs

fn cups(tab: BrowserTab) -> List<Text> { tab.texts(css(".cups li")) }
fn trials(tab: BrowserTab) -> List<Text> { tab.texts(css(".trials [role=tab]")) }
fn pipsqueak(tab: BrowserTab) -> List<Int> { minutes_painted(tab, 52.0, is_water) }

test "a cup moves the eruptions in a new trial, and leaves the untouched hour alone" {
  tab = open_game()
  pour(tab, "cold", "Pipsqueak", 14)
  expect trials(tab) == ["Untouched", "Trial 1"] and cups(tab) == ["cold in Pipsqueak at 10:14"]
  expect pipsqueak(tab) == [8, 18, 26, 34, 42, 50, 58]
  expect minutes_painted(tab, 34.0, color => color.b > 250) == [14]

  // The pink lines run from each usual minute to the new one.
  expect minutes_painted(tab, 57.0, color => color.r > 240)[..4] == [16, 17, 24, 25]

  choose_tab(tab, "Untouched")
  expect cups(tab) == [] and pipsqueak(tab) == [8, 16, 24, 32, 40, 48, 56]
}

test "rewinding and repeating an experiment gives the same timeline, in whatever order it's poured" {
  tab = open_game()
  pour(tab, "hot", "Pipsqueak", 4)
  pour(tab, "hot", "Pipsqueak", 18)
  expect pipsqueak(tab) == [6, 14, 20, 28, 36, 44, 52, 60]
  old_tardy = minutes_painted(tab, 128.0, is_water)

  tab.click("Rewind")
  tab.click("New trial")
  expect minutes_painted(tab, 128.0, is_water) != old_tardy
  pour(tab, "hot", "Pipsqueak", 18)
  pour(tab, "hot", "Pipsqueak", 4)
  expect pipsqueak(tab) == [6, 14, 20, 28, 36, 44, 52, 60]
  expect minutes_painted(tab, 128.0, is_water) == old_tardy
}

test "a cup at 10:00 goes in at 10:01, and a second at the same minute takes its place" {
  tab = open_game()
  tab.double_click("Pour hot water into Sputter")
  expect trials(tab).size == 2 and cups(tab) == ["hot in Sputter at 10:01"]
  tab.click("Pour cold water into Sputter")
  expect cups(tab) == ["cold in Sputter at 10:01"]
}

test "a cup can be taken back, and a trial discarded" {
  tab = open_game()
  pour(tab, "hot", "Old Tardy", 30)
  pour(tab, "cold", "Pipsqueak", 5)
  tab.click("Take back hot in Old Tardy at 10:30")
  expect cups(tab) == ["cold in Pipsqueak at 10:05"]
  tab.click("Discard trial")
  expect trials(tab) == ["Untouched"] and not tab.is_visible("Discard trial")
}
