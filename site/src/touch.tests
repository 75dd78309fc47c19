// A touch that scrolls the page does nothing else.
import test_tabs { BrowserTab, css, wait }
import ./game { Game }
import ./dealer { deal }
import ./pixels { timeline_x }
import ./player { medal, open_phone, post, saved_game, time_shown }
import ./samples { solved, won }

with test_tabs

const timeline = "#timeline"
const slider = "input[type=range]"
const picture = "#tabletop"

// Two heights at which to touch the timeline. All its lanes answer alike.
const high_on_timeline = 100.0
const low_on_timeline = 200.0

fn scrolled(tab: BrowserTab) -> F64 { -tab.bounding_box(css("html")).y }

fn scroll_to_foot(tab: BrowserTab) { tab.scroll_by(css(picture), 0.0, 5000.0) }

fn tap_at(tab: BrowserTab, part: Str, x: F64, y: F64) {
  tab.finger_down(css(part), x, y)
  tab.finger_up()
}

// The finger goes straight down by `drop` pixels, or up if that's negative.
fn swipe(tab: BrowserTab, part: Str, x: F64, y: F64, drop: F64) {
  before = scrolled(tab)
  tab.finger_down(css(part), x, y)
  tab.finger_move(css(part), x, y + drop)
  tab.finger_up()
  expect (before - scrolled(tab)) * drop > 0.0
}

fn chosen_site(tab: BrowserTab) -> Text { tab.texts(css("aside [aria-selected=true]")).join("") }

test "a swipe from the timeline leaves the minute that was tapped, so the cup earns gold" {
  tab = open_phone(won(:junior, 1))
  tab.tap("Make it punctual")
  scroll_to_foot(tab)
  tap_at(tab, timeline, timeline_x(tab, 26), low_on_timeline)
  swipe(tab, timeline, timeline_x(tab, 52), low_on_timeline, 200.0)
  expect time_shown(tab) == "10:26"
  tab.tap("Pour hot water into Pipsqueak")
  expect medal(tab) == "Gold medal"
}

test "a swipe from the slider moves neither the clock nor the thumb" {
  tab = open_phone(Game(deal(:junior, 1)))
  track = tab.bounding_box(css(slider))
  swipe(tab, slider, track.width / 2.0, track.height / 2.0, -100.0)
  expect time_shown(tab) == "10:00" and tab.value("Time") == "0"
}

test "a swipe from a site on the chalkboard neither chooses it nor digs it" {
  tab = open_phone(Game(deal(:junior, 1)))
  swipe(tab, picture, 257.0, 180.0, -100.0)
  expect chosen_site(tab) == "Pipsqueak" and saved_game(tab).cutaway.sites() == []
}

test "a swipe from the timeline lets a show play on" {
  tab = open_phone(solved(:junior, 1))
  tab.tap("Call the crowd")
  post(tab, ["10:20", "10:32", "10:42"])
  swipe(tab, timeline, timeline_x(tab, 49), low_on_timeline, 100.0)
  expect time_shown(tab) == "10:15"
  wait(10400ms)
  expect time_shown(tab) == "10:41" and not tab.is_visible("Right on time!")
  wait(1s)
  expect tab.is_visible("Right on time!")
}

test "a finger that's dragged sideways on the timeline or the slider takes the clock along" {
  tab = open_phone(Game(deal(:junior, 1)))
  (part, y, margin) = each((timeline, high_on_timeline, 12.0), (slider, 8.0, 8.0))
  step = (tab.bounding_box(css(part)).width - 2.0 * margin) / 60.0
  tab.tap("Play")
  tab.finger_down(css(part), margin + 10.0 * step, y)
  for minute in [40, 11, 10, 40] {
    tab.finger_move(css(part), margin + F64(minute) * step, y)
    expect time_shown(tab) == "10:{minute}"
  }

  tab.finger_up()
  wait(2s)
  expect time_shown(tab) == "10:40"
}

test "a tap on the timeline or the slider stops the clock there" {
  tab = open_phone(Game(deal(:junior, 1)))
  (part, y, margin) = each((timeline, high_on_timeline, 12.0), (slider, 8.0, 8.0))
  step = (tab.bounding_box(css(part)).width - 2.0 * margin) / 60.0
  tab.tap("Play")
  tap_at(tab, part, margin + 30.0 * step, y)
  wait(2s)
  expect time_shown(tab) == "10:30"
}

test "a very short drag on the timeline leaves the clock where the finger lifts" {
  tab = open_phone(Game(deal(:junior, 1)))
  tab.finger_down(css(timeline), timeline_x(tab, 45), high_on_timeline)
  tab.finger_move(css(timeline), timeline_x(tab, 47), high_on_timeline)
  tab.finger_up()
  expect time_shown(tab) == "10:47"
}

test "a tap plants a flag, and a drag doesn't" {
  tab = open_phone(solved(:junior, 1))
  tab.tap("Call the crowd")
  tap_at(tab, timeline, timeline_x(tab, 20), low_on_timeline)
  tab.finger_down(css(timeline), timeline_x(tab, 30), low_on_timeline)
  tab.finger_move(css(timeline), timeline_x(tab, 40), low_on_timeline)
  tab.finger_up()
  expect saved_game(tab).picks == [20, none, none]
}

test "a tap on the chalkboard digs a site, and a sideways drag chooses one and cuts its channel" {
  tab = open_phone(Game(deal(:junior, 1)))
  tap_at(tab, picture, 257.0, 180.0)
  expect chosen_site(tab) == "Old Tardy" and saved_game(tab).cutaway.sites() == [:old_tardy]
  tab.finger_down(css(picture), 148.0, 158.0)
  tab.finger_move(css(picture), 257.0, 180.0)
  expect chosen_site(tab) == "Sputter"
  tab.finger_up()
  expect tab.value("Spills into") == "old_tardy"
}

type Scene = bench | waiting | playing | clockwork

// A scene with its clock running, or about to be. The cups and flags give it more to touch.
fn open_scene(scene: Scene) -> BrowserTab {
  tab = open_phone(if scene is :clockwork { won(:geologist, 1) } else { solved(:geologist, 1) })
  match scene {
    :bench => tab.tap(css("[role=tab]", text: "Trial 1"))
    :waiting | :playing => tab.tap("Call the crowd")
    :clockwork => {
      tab.tap("Make it punctual")
      tab.tap("Pour hot water into Sputter")
    }
  }

  if scene is :playing { post(tab, ["10:20", "10:32", "10:42"]) }
  if scene is :bench | :clockwork { tab.tap("Play") }
  tab
}

// Four points along each canvas and the slider, and the middle of one control of each height. They
// go down the page, and are measured from its corner.
fn places_to_touch(tab: BrowserTab) -> List<(F64, F64)> {
  top = scrolled(tab)
  var places = List<(F64, F64)>(), heights = List<F64>()
  for part in tab.bounding_boxes(css("canvas, input")) {
    for share in [0.1, 0.4, 0.55, 0.7] {
      places.push((part.x + share * part.width, top + part.y + 0.7 * part.height))
    }
  }

  for part in tab.bounding_boxes(css("button, select")) {
    if heights.has(part.height) { continue }
    heights.push(part.height)
    places.push((part.x + part.width / 2.0, top + part.y + part.height / 2.0))
  }

  places
}

// Real fingers slant, slip sideways before they set off, and veer once the page is moving.
const strokes: List<List<(F64, F64)>> = [
  [(0.0, 90.0)],
  [(90.0, 90.0)],
  [(10.0, 0.0), (10.0, 96.0)],
  [(0.0, 40.0), (90.0, 50.0)],
]

test "wherever a swipe begins, and whatever its path, it only scrolls the page" {
  set_time_limit(120s)
  scene = each(0..Scene.all.size)
  tab = open_scene(Scene.all[scene])
  before = (saved_game(tab), tab.screen())
  for nth, (x, y) in places_to_touch(tab) {
    if not 150.0 < y - scrolled(tab) < 650.0 {
      tab.scroll_by(css("html"), 0.0, y - 400.0 - scrolled(tab))
    }

    start = scrolled(tab)
    (right, down) = (if x < 200.0 { 1.0 } else { -1.0 }, if start > 0.0 { 1.0 } else { -1.0 })
    tab.finger_down(css("main"), x, y)
    for (across, along) in strokes[(nth + scene) % strokes.size] {
      tab.finger_move(css("main"), x + right * across, y + down * along + scrolled(tab) - start)
    }

    tab.finger_up()
    expect scrolled(tab) != start
    expect (saved_game(tab), tab.screen()) == before
  }
}

test "after a swipe from the slider, the mouse and the keys move it as ever" {
  tab = open_phone(Game(deal(:junior, 1)))
  step = (tab.bounding_box(css(slider)).width - 16.0) / 60.0
  swipe(tab, slider, 8.0 + 30.0 * step, 8.0, -100.0)
  tab.press_in("Time", "right")
  expect time_shown(tab) == "10:01"
  tab.point_at(css(slider), 8.0 + 20.0 * step, 8.0)
  tab.pointer_down()
  expect time_shown(tab) == "10:20"
  tab.point_at(css(slider), 8.0 + 41.0 * step, 60.0)
  expect time_shown(tab) == "10:41"
}
