import test_tabs { BrowserTab, css, role, wait }
import ./dealer { deal }
import ./game { Game }
import ./player { dig, open_game, open_saved, open_show, pour }

with test_tabs

fn rows_about(tab: BrowserTab, place: Str) -> List<Text> {
  tab.click("Logbook")
  tab.type(css("dialog input[type=search]"), place)
  wait(1s)
  tab.texts(css("tbody tr"))
}

test "the ledger accounts for every unit in the model" {
  tab = open_game()
  expect tab.texts(css(".ledger li")) == ["0 stored", "0 drained", "0 erupted"]

  // Old Tardy has spilled 10 by now, and Sputter's cup goes straight to the drain.
  pour(tab, "hot", "Sputter", 12)
  expect tab.texts(css(".ledger p"))
    == ["By 10:12 the model has had 24 units from springs and 3 from cups."]
  expect tab.texts(css(".ledger li")) == ["3 stored", "13 drained", "11 erupted"]
}

test "the logbook sets the model's readings beside the cutaway's" {
  tab = open_game()
  dig(tab, "Old Tardy", ["Holds 6"])
  expect rows_about(tab, "Tardy")[..3] == [
    "10:12 Old Tardy 8 units 6 units",
    "10:22 Old Tardy 8 units nothing",
    "10:24 Old Tardy nothing 6 units",
  ]
  tab.click("Close")
  expect not tab.is_visible(role(:dialog))
}

test "the logbook has a row for each rumble" {
  rows = rows_about(open_saved(Game(deal(:geologist, 77))), "Rumbles")
  times = rows.map(row => "{row[..5]}")
  expect times.size == 17 and times[..3] == ["10:06", "10:08", "10:12"] and times[16] == "11:00"
  expect rows == times.map(time => "{time} Rumbles 1 rumble nothing")
}

test "the logbook doesn't give away a show" {
  expect rows_about(open_show(), "Tardy")[..2]
    == ["10:10 Old Tardy 8 units 8 units", "10:20 Old Tardy not yet seen 8 units"]
}
