import test_tabs { BrowserTab, css, wait }
import ./player { choose_tab, open_game, open_saved, post, pour, said }
import ./samples { solved }

with test_tabs

fn chosen(tab: BrowserTab) -> Text { tab.texts(css(".trials [aria-selected=true]")).join("") }

// The tab lies wholly inside both its row and the window.
fn is_in_view(tab: BrowserTab, name: Str, window_height: F64) -> Bool {
  row = tab.bounding_box(css(".trials [role=tablist]"))
  shown = tab.bounding_box(css(".trials [role=tab]", text: name))
  row.x <= shown.x
    and shown.x + shown.width <= row.x + row.width
    and 0.0 <= shown.y
    and shown.y + shown.height <= window_height
}

test "a new trial's tab is in view, and so is Untouched's once that trial is discarded" {
  (width, height, count) = each((390, 800, 3), (1366, 768, 7))
  tab = open_game()
  tab.resize(width, height)
  for _ in 0..count { tab.click("New trial") }
  expect chosen(tab) == "Trial {count}" and is_in_view(tab, "Trial {count}", F64(height))
  tab.click("Discard trial")
  expect chosen(tab) == "Untouched" and is_in_view(tab, "Untouched", F64(height))
}

// Junior ranger No. 1, solved, with more trials than fit in any window. Untouched is chosen.
fn open_full_notebook(width: Int, height: Int) -> BrowserTab {
  var played = solved(:junior, 1)
  for _ in 2..=12 { _ = played.begin_trial() }
  tab = open_saved(played)
  tab.resize(width, height)
  wait(400ms)
  tab
}

// Every way in which a trial comes to be the chosen one.
type Route = new_trial | first_cup | discard | show_me | failed_show | arrow_key

// Gets ready for a route, and returns the control that completes it and the trial that it leads to.
fn approach(tab: BrowserTab, route: Route) -> (Text, Text) {
  match route {
    :new_trial => ("New trial", "Trial 13")
    :first_cup => ("Pour hot water into Sputter", "Trial 13")
    :arrow_key => (css(".trials [aria-selected=true]"), "Trial 12")
    :discard => {
      choose_tab(tab, "Trial 12")
      ("Discard trial", "Untouched")
    }
    :show_me => {
      // A dry chamber under Sputter shows only in the trial that pours into it.
      pour(tab, "hot", "Sputter", 3)
      player.dig(tab, "Sputter", ["Spring none"])
      choose_tab(tab, "Untouched")
      ("Show me", "Trial 13")
    }
    :failed_show => {
      tab.click("Call the crowd")
      post(tab, ["10:16", "10:17", "10:18"])
      tab.click("Skip to the result")
      ("Back to the bench", "Trial 13")
    }
  }
}

test "however a trial is chosen, its tab is in view and the page stays where it was" {
  set_time_limit(120s)
  (width, height) = each((320, 568), (390, 800), (844, 390), (1366, 768))
  route = Route.all[each(0..Route.all.size)]
  tab = open_full_notebook(width, height)
  (control, name) = approach(tab, route)

  // This scrolls the page to the control, as a player would have to.
  tab.hover(control)
  before = tab.bounding_box(css("#tabletop"))
  if route == :arrow_key { tab.press_in(control, "left") } else { tab.click(control) }
  expect chosen(tab) == name and is_in_view(tab, name, F64(height))
  expect tab.bounding_box(css("#tabletop")) == before
}

test "the chosen tab stays in view when the window narrows, and the arrows go when it widens" {
  tab = open_game()
  for _ in 0..4 { tab.click("New trial") }
  tab.resize(390, 800)
  wait(400ms)
  expect is_in_view(tab, "Trial 4", 800.0) and tab.is_visible("Earlier trials")
  tab.resize(1366, 768)
  wait(400ms)
  expect is_in_view(tab, "Untouched", 768.0) and not tab.is_visible("Earlier trials")
}

test "the arrows are there just while the tabs don't fit, and say which end has more" {
  tab = open_game()
  tab.resize(390, 800)
  for _ in 0..2 { tab.click("New trial") }
  expect not tab.is_visible("Earlier trials") and not tab.is_visible("Later trials")
  tab.click("New trial")
  wait(400ms)
  expect tab.is_enabled("Earlier trials") and tab.is_disabled("Later trials")
  choose_tab(tab, "Untouched")
  wait(400ms)
  expect tab.is_disabled("Earlier trials") and tab.is_enabled("Later trials")
  choose_tab(tab, "Trial 3")
  tab.click("Discard trial")
  expect not tab.is_visible("Earlier trials") and not tab.is_visible("Later trials")
}

test "every tab can be reached by mouse, touch and keyboard" {
  set_time_limit(120s)
  means = each("mouse", "touch", "keyboard")
  tab = open_full_notebook(390, 800)
  tab.focus(css(".trials [aria-selected=true]"))
  for number in 1..=12 {
    name = "Trial {number}"
    if means == "keyboard" { tab.press("right") }
    if not is_in_view(tab, name, 800.0) {
      if means == "mouse" { tab.click("Later trials") }
      if means == "touch" { tab.tap("Later trials") }
    }

    expect is_in_view(tab, name, 800.0)
  }

  expect chosen(tab) == if means == "keyboard" { "Trial 12" } else { "Untouched" }
  tab.click("Earlier trials")
  expect not is_in_view(tab, "Trial 12", 800.0)
}

test "a cup brings its trial's tab back into view" {
  tab = open_full_notebook(390, 800)
  choose_tab(tab, "Trial 1")
  for _ in 0..3 { tab.click("Later trials") }
  expect not is_in_view(tab, "Trial 1", 800.0)
  pour(tab, "hot", "Sputter", 9)
  expect is_in_view(tab, "Trial 1", 800.0)
}

test "Home and End choose the first tab and the last, and a discarded trial leaves a gap" {
  tab = open_game()
  for _ in 0..3 { tab.click("New trial") }
  tab.press_in(css(".trials [aria-selected=true]"), "home")
  expect chosen(tab) == "Untouched"
  tab.press("end")
  expect chosen(tab) == "Trial 3"

  choose_tab(tab, "Trial 2")
  tab.click("Discard trial")
  pour(tab, "hot", "Sputter", 9)
  expect said(tab, ".trials [role=tab]") == "Untouched, Trial 1, Trial 3, Trial 4"
}
