import test_tabs { BrowserTab, css, wait }
import ./player { choose_tab, is_water, minutes_painted, open_game, open_saved, post, pour }
import ./plumbing { Chamber }
import ./samples { solved }

with test_tabs

fn cups(tab: BrowserTab) -> List<Text> { tab.texts(css(".cups li")) }
fn trials(tab: BrowserTab) -> List<Text> { tab.texts(css(".trials [role=tab]")) }
fn chosen(tab: BrowserTab) -> Text { tab.texts(css(".trials [aria-selected=true]")).join("") }
fn pipsqueak(tab: BrowserTab) -> List<Int> { minutes_painted(tab, 52.0, is_water) }

test "a cup moves the eruptions in a new trial, and leaves the untouched hour alone" {
  tab = open_game()
  pour(tab, "cold", "Pipsqueak", 14)
  expect trials(tab) == ["Untouched", "Trial 1"] and cups(tab) == ["cold in Pipsqueak at 10:14"]
  expect pipsqueak(tab) == [8, 18, 26, 34, 42, 50, 58]
  expect minutes_painted(tab, 34.0, color => color.b > 250) == [14]

  // The pink lines run from each usual minute to the new one.
  expect minutes_painted(tab, 57.0, color => color.r > 240)[..4] == [16, 17, 24, 25]

  choose_tab(tab, "Untouched")
  expect cups(tab) == [] and pipsqueak(tab) == [8, 16, 24, 32, 40, 48, 56]
}

test "rewinding and repeating an experiment gives the same timeline, in whatever order it's poured" {
  tab = open_game()
  pour(tab, "hot", "Pipsqueak", 4)
  pour(tab, "hot", "Pipsqueak", 18)
  expect pipsqueak(tab) == [6, 14, 20, 28, 36, 44, 52, 60]
  old_tardy = minutes_painted(tab, 128.0, is_water)

  tab.click("Rewind")
  tab.click("New trial")
  expect minutes_painted(tab, 128.0, is_water) != old_tardy
  pour(tab, "hot", "Pipsqueak", 18)
  pour(tab, "hot", "Pipsqueak", 4)
  expect pipsqueak(tab) == [6, 14, 20, 28, 36, 44, 52, 60]
  expect minutes_painted(tab, 128.0, is_water) == old_tardy
}

test "a cup at 10:00 goes in at 10:01, and a second at the same minute takes its place" {
  tab = open_game()
  tab.double_click("Pour hot water into Sputter")
  expect trials(tab).size == 2 and cups(tab) == ["hot in Sputter at 10:01"]
  tab.click("Pour cold water into Sputter")
  expect cups(tab) == ["cold in Sputter at 10:01"]
}

test "a cup can be taken back, and a trial discarded" {
  tab = open_game()
  pour(tab, "hot", "Old Tardy", 30)
  pour(tab, "cold", "Pipsqueak", 5)
  tab.click("Take back hot in Old Tardy at 10:30")
  expect cups(tab) == ["cold in Pipsqueak at 10:05"]
  tab.click("Discard trial")
  expect trials(tab) == ["Untouched"] and not tab.is_visible("Discard trial")
}

// The tab lies wholly inside both its row and the window.
fn is_in_view(tab: BrowserTab, name: Str, window_height: F64) -> Bool {
  row = tab.bounding_box(css(".trials [role=tablist]"))
  shown = tab.bounding_box(css(".trials [role=tab]", text: name))
  row.x - 0.5 <= shown.x
    and shown.x + shown.width <= row.x + row.width + 0.5
    and 0.0 <= shown.y
    and shown.y + shown.height <= window_height
}

test "a new trial's tab is in view, and so is Untouched's once that trial is discarded" {
  (width, height, count) = each((390, 800, 3), (1366, 768, 7))
  tab = open_game()
  tab.resize(width, height)
  for _ in 0..count { tab.click("New trial") }
  expect chosen(tab) == "Trial {count}" and is_in_view(tab, "Trial {count}", F64(height))
  tab.click("Discard trial")
  expect chosen(tab) == "Untouched" and is_in_view(tab, "Untouched", F64(height))
}

// Junior ranger No. 1, solved, with more trials than fit in any window. Untouched is chosen.
fn open_full_notebook(width: Int, height: Int) -> BrowserTab {
  var played = solved(:junior, 1)
  for _ in 2..=12 { _ = played.begin_trial() }
  tab = open_saved(played)
  tab.resize(width, height)
  tab
}

// Every way in which a trial comes to be the chosen one.
type Route = new_trial | first_cup | discard | show_me | failed_show | arrow_key

// Gets ready for a route, and returns the control that completes it and the trial that it leads to.
fn approach(tab: BrowserTab, route: Route) -> (Text, Text) {
  match route {
    :new_trial => ("New trial", "Trial 13")
    :first_cup => ("Pour hot water into Sputter", "Trial 13")
    :arrow_key => (css(".trials [aria-selected=true]"), "Trial 12")
    :discard => {
      choose_tab(tab, "Trial 12")
      ("Discard trial", "Untouched")
    }
    :show_me => {
      // A dry chamber under Sputter shows only in the trial that pours into it.
      pour(tab, "hot", "Sputter", 3)
      player.dig(tab, "Sputter", ["Spring none"])
      choose_tab(tab, "Untouched")
      ("Show me", "Trial 13")
    }
    :failed_show => {
      tab.click("Call the crowd")
      post(tab, ["10:16", "10:17", "10:18"])
      tab.click("Skip to the result")
      ("Back to the bench", "Trial 13")
    }
  }
}

test "however a trial is chosen, its tab is in view and the page stays where it was" {
  set_time_limit(120s)
  (width, height) = each((320, 568), (390, 800), (844, 390), (1366, 768))
  route = Route.all[each(0..Route.all.size)]
  tab = open_full_notebook(width, height)
  (control, name) = approach(tab, route)

  // This scrolls the page to the control, as a player would have to.
  tab.hover(control)
  before = tab.bounding_box(css("#tabletop"))
  if route == :arrow_key { tab.press_in(control, "left") } else { tab.click(control) }
  expect chosen(tab) == name and is_in_view(tab, name, F64(height))
  expect tab.bounding_box(css("#tabletop")) == before
}

test "the chosen tab stays in view when the window narrows" {
  tab = open_full_notebook(1366, 768)
  choose_tab(tab, "Trial 4")
  tab.resize(390, 800)
  expect is_in_view(tab, "Trial 4", 800.0)
}
