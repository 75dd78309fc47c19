// While the crowd waits, nothing of the model after 10:15 may show.
import json { Json }
import test_tabs { BrowserTab, TestColor, css, wait }
import ./by_hand { work_out }
import ./dealer { Rank, deal }
import ./game { Stage }
import ./notebook { Notebook }
import ./plumbing { Chamber, Plumbing, Site }
import ./pixels { bars, floor_of, timeline_color, timeline_x }
import ./player { matched_lanes, open_saved, open_saved_text, point_at_minute, time_shown }
import ./pours { Pour }
import ./readings { Lane }
import ./samples { solved }
import ./show { next_three }
import ./words { clock }

with test_tabs

// Each way to move the clock, pushed past 10:15.
fn strain_clock(tab: BrowserTab, route: Int) {
  match route {
    0 => wait(8s)
    1 => tab.type("Time", "60")
    2 => for _ in 0..17 { tab.press(".") }
    else => {
      point_at_minute(tab, 5)
      tab.pointer_down()
      point_at_minute(tab, 50)
      tab.pointer_up()
    }
  }
}

test "at every rank, however the clock is moved, the timeline has just what came by 10:15" {
  set_time_limit(120s)
  rank = Rank.all[each(0..Rank.all.size)]
  var game = solved(rank, 7)
  tab = open_saved(game)
  tab.click("Call the crowd")
  game.call_crowd()
  :waiting(cups) = copy game.stage else panic("no crowd is waiting")
  for route in 0..4 {
    strain_clock(tab, route)
    expect time_shown(tab) == "10:15"
    tab.click("Rewind")
  }

  record = work_out(game.model.geyser, cups)
  for lane in Lane.all {
    vent = lane.vent else continue
    expect bars(tab, lane) == record.boil_times(vent).filter(minute => minute <= 15)
  }

  expect matched_lanes(tab) == []
}

// With one channel led elsewhere, this model reads the same when it's left alone, and under the
// crowd's cup until 10:15. They part at 10:16.
data Twin { rank: Rank, serial: Int, from: Site, to: Site, prank: Pour }

const twins = [
  Twin {
    rank: :ranger,
    serial: 588,
    from: :pipsqueak,
    to: :old_tardy,
    prank: Pour { minute: 2, vent: :sputter, cup: :cold },
  },
  Twin {
    rank: :naturalist,
    serial: 294,
    from: :pipsqueak,
    to: :upper_pocket,
    prank: Pour { minute: 12, vent: :pipsqueak, cup: :cold },
  },
  Twin {
    rank: :geologist,
    serial: 455,
    from: :upper_pocket,
    to: :sputter,
    prank: Pour { minute: 2, vent: :sputter, cup: :hot },
  },
]

// Only the dealer can make a Model, so these forge a saved game.
data ForgedModel { rank: Rank, serial: Int, geyser: Plumbing }
data ForgedGame { model: ForgedModel, cutaway: Plumbing, notebook: Notebook, stage: Stage }
ForgedModel is Json
ForgedGame is Json

// A waiting crowd, and the dealt plumbing as the cutaway, with `hidden` behind the chalkboard.
fn open_with(twin: Twin, hidden: Plumbing, browser: Str) -> BrowserTab {
  var notebook = Notebook()
  _ = notebook.begin([Pour { minute: 60, vent: :old_tardy, cup: :cold }])
  game = ForgedGame {
    model: ForgedModel { rank: twin.rank, serial: twin.serial, geyser: hidden },
    cutaway: deal(twin.rank, twin.serial).geyser,
    notebook,
    stage: :waiting([twin.prank]),
  }

  open_saved_text(json.encode(game), browser: browser)
}

data Sight {
  words: Text,
  logbook: Text,
  picker: Text,
  timeline: List<TestColor>,
  tabletop: List<TestColor>,
}

fn behind(tab: BrowserTab, button: Str) -> Text {
  tab.click(button)

  // The model number that's offered is random, so this reads just the words and the chosen rank.
  picked = css("dialog, dialog label:has(:checked)")
  shown = if button == "Logbook" { tab.screen() } else { tab.texts(picked).join("") }
  tab.press("escape")
  shown
}

// How far up a lane to look for its shortest bars.
table through_bars(lane: Lane) -> F64 {
  :rumbles => 3.0
  :drain   => 2.0
  else     => 4.0
}

fn sight(tab: BrowserTab) -> Sight {
  var timeline = List<TestColor>(), tabletop = List<TestColor>()
  (start, step) = (timeline_x(tab, 0), timeline_x(tab, 1) - timeline_x(tab, 0))

  // Each lane has a row through its bars, and one along the bottom of its outlines.
  for lane in Lane.all {
    floor = floor_of(tab, lane)
    for y in [floor - through_bars(lane), floor + 2.0] {
      for minute in 16..=60 {
        timeline.push(timeline_color(tab, start + F64(minute) * step + 2.0, y))
      }
    }
  }

  // This takes in the vents' plumes, the sign and the chalkboard.
  scale = tab.bounding_box(css("#tabletop")).width / 960.0
  for y in [45.0, 80.0, 120.0, 160.0, 240.0, 330.0] {
    for x in 20..960 by 40 {
      tabletop.push(tab.color_at(css("#tabletop"), F64(x) * scale, y * scale))
    }
  }

  Sight {
    words: tab.screen(),
    logbook: behind(tab, "Logbook"),
    picker: behind(tab, "New geyser"),
    timeline,
    tabletop,
  }
}

test "two models that part at 10:16 give the same page, until the clock gets there" {
  set_time_limit(120s)
  twin = twins[each(0..twins.size)]
  dealt = deal(twin.rank, twin.serial).geyser
  var other = copy dealt
  chamber = dealt.at(twin.from) else panic("the model has no such chamber")
  other.dig(twin.from, Chamber { ..chamber, outlet: twin.to })
  tabs = [open_with(twin, dealt, "one"), open_with(twin, other, "other")]

  // These are right for the dealt model alone.
  forecast = next_three(dealt, [twin.prank]).map(clock)
  for tab in tabs {
    tab.type("Time", "60")
    for nth, field in ["First", "Second", "Third"] { tab.type(field, forecast[nth]) }
  }

  expect tabs[0].is_visible("The crowd is waiting")
  expect sight(tabs[0]) == sight(tabs[1])

  for tab in tabs {
    tab.click("Post these times")
    tab.click("Pause")
    expect time_shown(tab) == "10:15" and tab.is_visible("All eyes on Old Tardy")
  }

  expect sight(tabs[0]) == sight(tabs[1])

  for tab in tabs { tab.click("Skip to the result") }
  wait(2s)
  (won, lost) = (sight(tabs[0]), sight(tabs[1]))
  expect won.words != lost.words and won.logbook != lost.logbook and won.picker != lost.picker
  expect won.timeline != lost.timeline and won.tabletop != lost.tabletop
}
