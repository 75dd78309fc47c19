import test_tabs { BrowserTab, css }
import ./pixels { tabletop_color }
import ./player {
  choose_tab, dig, draw_true_cutaway, open_clockwork, open_game, pour, saved_game, sign,
}
import ./samples { built }

with test_tabs

fn is_spray(tab: BrowserTab, x: F64, y: F64) -> Bool {
  color = tabletop_color(tab, x, y)
  color.r > 205 and color.b > 245
}

test "each vent erupts at its own minutes, and more water goes higher" {
  tab = open_game()
  for (minute, pipsqueak, old_tardy) in [
    (7, false, false), (8, true, false), (12, false, true), (13, false, false),
  ] {
    tab.type("Time", "{minute}")
    expect is_spray(tab, 100.0, 80.0) == pipsqueak and not is_spray(tab, 100.0, 25.0)
    expect is_spray(tab, 660.0, 45.0) == old_tardy
  }
}

fn is_wet(tab: BrowserTab, x: F64, y: F64) -> Bool {
  color = tabletop_color(tab, x, y)
  color.b > 150 and color.r < 130
}

test "the cutaway's chambers fill, warm and empty as the clock goes" {
  tab = open_game()
  draw_true_cutaway(tab)

  // Old Tardy's chamber runs from y = 316 to 394. It has 3 of its 8 units at 10:03, and 7 at 10:05.
  for (minute, wet_depths) in [(0, 0), (3, 1), (5, 2), (6, 3), (12, 0)] {
    tab.type("Time", "{minute}")
    expect [321.0, 340.0, 380.0].count(y => is_wet(tab, 680.0, y)) == wet_depths
  }

  tab.type("Time", "11")
  expect tabletop_color(tab, 680.0, 380.0).r > 190
}

test "the chalkboard shows the cutaway's water, and never the model's" {
  tab = open_game()
  dig(tab, "Old Tardy", ["Holds 8", "Spring none"])
  tab.type("Time", "6")
  expect not is_wet(tab, 680.0, 380.0)
  tab.click("Spring 1 a min")
  expect is_wet(tab, 680.0, 380.0) and not is_wet(tab, 680.0, 321.0)
}

test "a channel is drawn to the chamber that it feeds, and is wet only while it spills" {
  tab = open_game()
  draw_true_cutaway(tab)
  expect not is_wet(tab, 500.0, 240.0)
  tab.type("Time", "4")
  expect is_wet(tab, 500.0, 240.0) and not is_wet(tab, 145.5, 400.0)
  tab.type("Spills into", "The drain")
  expect not is_wet(tab, 500.0, 240.0) and is_wet(tab, 145.5, 400.0)
}

fn scale(tab: BrowserTab) -> F64 { tab.bounding_box(css("#tabletop")).width / 960.0 }

// Where a point of the picture is on its canvas, which has more sky above it on a phone.
fn on_canvas(tab: BrowserTab, x: F64, y: F64) -> (F64, F64) {
  (x * scale(tab), tab.bounding_box(css("#tabletop")).height - (480.0 - y) * scale(tab))
}

fn pull_between(tab: BrowserTab, from: (F64, F64), to: (F64, F64)) {
  (start, end) = (on_canvas(tab, from.0, from.1), on_canvas(tab, to.0, to.1))
  tab.point_at(css("#tabletop"), start.0, start.1)
  tab.pointer_down()
  tab.point_at(css("#tabletop"), end.0, end.1)
  tab.pointer_up()
}

const pipsqueak_spot = (100.0, 230.0)
const sputter_spot = (380.0, 285.0)
const old_tardy_spot = (660.0, 340.0)

test "a click digs a chamber, and a second click leaves it as it was set" {
  tab = open_game()
  pull_between(tab, sputter_spot, sputter_spot)
  expect tab.texts(css("aside [aria-selected=true]")) == ["Sputter"]
  tab.click("Holds 7")
  pull_between(tab, sputter_spot, sputter_spot)
  expect tab.attribute("Holds 7", "aria-pressed") == "true"
}

test "a drag cuts a channel to a chamber or the drain, and one that ends nowhere does nothing" {
  tab = open_game()
  if each(false, true) { tab.resize(390, 800) }
  pull_between(tab, pipsqueak_spot, sputter_spot)
  pull_between(tab, pipsqueak_spot, (500.0, 60.0))
  pull_between(tab, pipsqueak_spot, (300.0, 600.0))
  expect tab.value("Spills into") == "sputter"
  pull_between(tab, pipsqueak_spot, (300.0, 455.0))
  expect tab.value("Spills into") == "drain"
}

test "a drag and then a walk through the list of outlets are a step each for Undo" {
  tab = open_game()
  pull_between(tab, pipsqueak_spot, old_tardy_spot)
  dragged = built([(:pipsqueak, Chamber { outlet: :old_tardy }), (:old_tardy, Chamber {})])
  expect saved_game(tab).cutaway == dragged

  for key in ["up", "tab"] { tab.press_in("Spills into", key) }
  expect saved_game(tab).cutaway == built([
    (:pipsqueak, Chamber { outlet: :sputter }),
    (:sputter, Chamber {}),
    (:old_tardy, Chamber {}),
  ])

  tab.click("Undo")
  expect saved_game(tab).cutaway == dragged
  tab.click("Undo")
  expect saved_game(tab).cutaway.sites() == [] and tab.is_disabled("Undo")
}

test "a drag uphill changes nothing, and says why" {
  tab = open_game()
  pull_between(tab, sputter_spot, pipsqueak_spot)
  expect tab.is_visible("Water only spills downhill, to the right.") and tab.is_disabled("Undo")
}

test "a touch that's interrupted digs nothing, then or later" {
  tab = open_game()
  tab.finger_down(css("#tabletop"), 100.0 * scale(tab), 230.0 * scale(tab))
  tab.cancel_touch()
  tab.finger_down(css("#tabletop"), 300.0 * scale(tab), 455.0 * scale(tab))
  tab.finger_up()
  expect tab.is_disabled("Undo")
}

test "Old Tardy embarrasses the ranger's schedule" {
  tab = open_game()
  expect sign(tab) == "10:12, 10:22, 10:32"
  tab.type("Time", "33")
  expect sign(tab) == "10:12 on time, 10:22 on time, 10:32 overdue"
  tab.type("Time", "34")
  expect sign(tab) == "10:12 on time, 10:22 on time, 10:32 2 min late"
}

test "the sign follows the chosen trial" {
  tab = open_game()
  pour(tab, "cold", "Old Tardy", 23)
  tab.type("Time", "60")
  expect sign(tab) == "10:12 on time, 10:22 on time, 10:32 on time"
  choose_tab(tab, "Untouched")
  expect sign(tab) == "10:12 on time, 10:22 on time, 10:32 2 min late"
}

// The height on screen, in pixels, of each line of lettering in a part of the picture. It's light
// on dark, unless `is_dark`.
fn lettering(
  tab: BrowserTab,
  left: F64,
  right: F64,
  top: F64,
  bottom: F64,
  is_dark: Bool = false,
) -> List<Int> {
  (start, end) = (on_canvas(tab, left, top), on_canvas(tab, right, bottom))
  across = (end.0 - start.0).to_int_clamped(0, 960)
  var heights: List<Int> = [0]
  for down in 0..(end.1 - start.1).to_int_clamped(0, 480) {
    has_ink = any x in 0..across {
      (tab.color_at(css("#tabletop"), start.0 + F64(x), start.1 + F64(down)).r > 170) != is_dark
    }

    if has_ink { heights[heights.size - 1] += 1 } else { heights.push(0) }
  }

  heights.filter(height => height > 0)
}

// Figures that are 8 pixels tall are those of an 11-pixel font.
test "on a phone, each chamber's figures and the sign's five times are large enough to read" {
  set_time_limit(120s)
  tab = open_clockwork(:geologist, 28)
  tab.resize(390, 800)
  expect sign(tab) == "10:10, 10:17, 10:24, 10:31, 10:38"
  expect not tab.overflows_horizontally(css("html"))
  times = lettering(tab, 702.0, 734.0, -72.0, 82.0)
  expect times.size == 5 and times.all(height => height >= 8)

  for (x, top, floor) in [
    (100.0, 204.0, 254.0),
    (240.0, 232.0, 275.0),
    (380.0, 260.0, 317.0),
    (520.0, 288.0, 352.0),
    (660.0, 316.0, 387.0),
  ] {
    water = lettering(tab, x - 20.0, x - 6.0, top + 6.0, floor - 6.0)
    degrees = lettering(tab, x - 20.0, x - 6.0, floor + 25.0, floor + 53.0)
    expect (water + degrees).map(height => height >= 8) == [true, true]
  }
}

fn are_legible(heights: [Int], lines: Int) -> Bool {
  heights.size == lines and heights.all(height => height >= 8)
}

test "on a phone, the chalkboard's instructions and legend and the ranger's words can be read" {
  set_time_limit(120s)
  tab = open_game()
  tab.resize(390, 800)
  expect are_legible(lettering(tab, 14.0, 70.0, 340.0, 440.0), 3)
  expect are_legible(lettering(tab, 762.0, 915.0, 310.0, 440.0), 3)

  pour(tab, "cold", "Old Tardy", 3)
  tab.type("Time", "20")
  expect are_legible(lettering(tab, 800.0, 850.0, 93.0, 149.0, is_dark: true), 2)

  dig(tab, "Old Tardy", [])
  expect are_legible(lettering(tab, 14.0, 100.0, 340.0, 440.0), 3)
}
