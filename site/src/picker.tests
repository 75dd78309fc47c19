import test_tabs { BrowserTab, css }
import ./player { open_clockwork, open_game, open_show, post, pour }

with test_tabs

test "a new geyser starts with a clean notebook and board, and has its own rank's sites" {
  tab = open_show()
  tab.click("New geyser")
  tab.click("Geologist")
  tab.type("Model number", "42")
  tab.click("Set it on the table")
  expect tab.texts(css(".model b")) == ["Geologist No. 42."]
  expect tab.texts(css("[role=tab]"))
    == ["Untouched", "Pipsqueak", "Upper pocket", "Sputter", "Lower pocket", "Old Tardy"]
  expect tab.is_visible("Dig a chamber here") and tab.is_disabled("Undo")
}

test "a number that isn't from 1 to 999 is refused, and Cancel keeps the game" {
  tab = open_game()
  pour(tab, "hot", "Sputter", 3)
  tab.click("New geyser")
  for bad in ["0", "1000", "soon", ""] {
    tab.type("Model number", bad)
    expect tab.is_disabled("Set it on the table")
  }

  tab.click("Cancel")
  expect tab.count(css(".cups li")) == 1
}

test "Enter, pressed twice on New geyser, keeps the game" {
  tab = open_game()
  pour(tab, "hot", "Sputter", 3)
  tab.press_in("New geyser", "enter")
  tab.press("enter")
  expect tab.texts(css(".model b")) == ["Junior ranger No. 1."] and tab.count(css(".cups li")) == 1
}

test "a win suggests the next rank up" {
  tab = open_show()
  post(tab, ["10:20", "10:32", "10:42"])
  tab.click("Skip to the result")
  tab.click("Try another geyser")
  expect tab.is_checked("Ranger")
}

test "the dialog doesn't tell of a win while the hour is still playing" {
  tab = open_show()
  post(tab, ["10:20", "10:32", "10:42"])
  tab.click("New geyser")
  expect tab.is_checked("Junior ranger")
  expect tab.is_visible("This wipes your trials and your cutaway.")
}

fn warning_in(tab: BrowserTab) -> List<Text> {
  tab.click("New geyser")
  said = tab.texts(css("dialog p"))
  tab.click("Cancel")
  said
}

test "New geyser warns of Clockwork's cups and medal, and then wipes them" {
  tab = open_clockwork()
  expect warning_in(tab) == []
  pour(tab, "cold", "Pipsqueak", 26)
  expect warning_in(tab) == ["This wipes your cups in Clockwork."]
  pour(tab, "hot", "Pipsqueak", 26)
  expect warning_in(tab) == ["This wipes your gold medal and your cups in Clockwork."]
  tab.click("Take back hot in Pipsqueak at 10:26")
  tab.click("Back to the show")
  expect warning_in(tab) == ["This wipes your gold medal in Clockwork."]

  tab.click("Make it punctual")
  tab.click("New geyser")
  tab.click("Set it on the table")
  expect tab.is_visible("Experiment") and player.saved_game(tab).clockwork.medal is none
  expect not player.saved_game(tab).is_in_clockwork
}
