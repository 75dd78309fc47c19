// The timeline's pink lines and labels, which show how far each eruption moved from the untouched
// hour.
import test_tabs { BrowserTab, wait }
import ./dealer { Rank }
import ./pixels {
  floor_of, has_bar, has_color, is_chalk, is_pink, is_yellow, minutes_painted, screens,
  timeline_color, timeline_x,
}
import ./player { dig, open_game, open_saved, open_show, open_trial, post, pour }
import ./readings { Lane }
import ./samples { solved, won }
import ./words { clock }

with test_tabs

test "a pink line runs from each eruption's usual minute to its new one" {
  tab = open_game()
  pour(tab, "cold", "Pipsqueak", 14)
  expect minutes_painted(tab, :pipsqueak, -1.0, color => color.r > 240)[..4] == [16, 17, 24, 25]
}

test "pink labels keep below the cups, and stop short of the next eruption" {
  set_time_limit(120s)
  tab = open_trial([3, 7, 11, 13, 14, 15, 16, 17])
  tab.resize(1280, 720)
  floor = floor_of(tab, :pipsqueak)
  (labels_y, under_cups) = (floor - 11.0, floor - 18.0)

  // There's no room for a label between 10:15 and 10:18.
  for (minute, next, has_label) in [
    (6, 11, true), (11, 15, true), (15, 18, false), (18, 26, true),
  ] {
    expect has_bar(tab, :pipsqueak, minute)
    (start, end) = (timeline_x(tab, minute) + 6.0, timeline_x(tab, next) - 15.0)
    last = (end - start).to_int_clamped(0, 999) - 1
    expect has_color(tab, start, 0, last, labels_y, is_pink) == has_label
    expect not has_color(tab, start, 0, last, under_cups, is_pink)
    expect not has_color(tab, end, 0, 19, labels_y, is_pink)
  }

  expect minutes_painted(tab, :pipsqueak, 21.0, color => color.r > 250)[..3] == [3, 7, 11]
  expect minutes_painted(tab, :pipsqueak, 18.0, color => color.r > 250) == []
}

// How far the pink lettering reaches between two eruptions.
fn label_width(tab: BrowserTab, lane: Lane, minute: Int, next: Int) -> Int {
  y = floor_of(tab, lane) - 11.0
  (from, to) = (timeline_x(tab, minute), timeline_x(tab, next))
  inked = List
    .filled_by((to - from).to_int_clamped(0, 999), step => step)
    .filter(step => any row in -3..=2 {
      is_pink(timeline_color(tab, from + F64(step), y + F64(row)))
    })

  (inked.last() else 0) - (inked.first() else 0)
}

test "on a phone, a pink line has the longest label that fits" {
  tab = open_game()
  tab.resize(390, 800)
  pour(tab, "cold", "Old Tardy", 3)
  tab.type("Time", "20")

  // "2 early" is some 32 pixels wide, and "−2" is some 11.
  expect 25 <= label_width(tab, :old_tardy, 10, 20) <= 35
  pour(tab, "hot", "Pipsqueak", 4)
  expect 7 <= label_width(tab, :pipsqueak, 6, 14) <= 12
}

test "every eruption has its size and its pink label, and no outline runs through either" {
  set_time_limit(120s)
  screen = screens[each(0, 1)]
  tab = open_game()
  tab.resize(screen.width, screen.height)
  (floor, half) = (floor_of(tab, :pipsqueak), screen.half_outline)
  dig(tab, "Pipsqueak", ["Holds 3"])
  pour(tab, "hot", "Pipsqueak", 4)
  for minute in 7..=52 by 9 {
    x = timeline_x(tab, minute)
    expect has_color(tab, x, -half - 1, 0, floor - 8.0, is_yellow)
      and has_color(tab, x, 0, half + 1, floor - 8.0, is_yellow)
    expect not has_color(tab, x, -half, half, floor - 10.0, it => is_pink(it) or is_chalk(it))
  }

  for minute in 6..=54 by 8 {
    x = timeline_x(tab, minute)
    expect [12.0, 18.0].any(up => has_color(tab, x, -16, 3, floor - up, is_chalk))
    expect [11.0, 18.0].any(up => has_color(tab, x, 3, 8 * half + 4, floor - up, is_pink))
  }
}

// The minutes that a pink line runs under, in the lanes of Pipsqueak, Sputter and Old Tardy.
fn pink_lines(tab: BrowserTab) -> List<List<Int>> {
  Lane.all[..3].map(lane => minutes_painted(tab, lane, -1.0, is_pink))
}

// Whether there's pink lettering just after Old Tardy's eruption at this minute.
fn has_label_after(tab: BrowserTab, minute: Int) -> Bool {
  has_color(tab, timeline_x(tab, minute), 8, 19, floor_of(tab, :old_tardy) - 13.0, is_pink)
}

test "an eruption that's 2 early by the untouched hour is labeled so only back at the bench" {
  tab = open_show()
  wait(10s)
  expect pink_lines(tab) == [[], [], []] and not has_label_after(tab, 10)
  post(tab, ["10:22", "10:32", "10:41"])
  wait(4s)
  expect pink_lines(tab) == [[], [], []] and not has_label_after(tab, 20)
  tab.click("Skip to the result")
  expect pink_lines(tab) == [[], [], []] and not has_label_after(tab, 20)
  tab.click("Back to the bench")
  expect pink_lines(tab)[2][..2] == [11, 21] and has_label_after(tab, 20)
}

// Whether any vent's lane has a pink line, or pink lettering anywhere along it.
fn has_any_pink(tab: BrowserTab) -> Bool {
  (start, end) = (timeline_x(tab, 0), timeline_x(tab, 60))
  across = List.filled_by(120, nth => start + (end - start) * F64(nth) / 120.0)
  label_rows = Lane.all[..3].map(lane => floor_of(tab, lane) - 13.0)
  pink_lines(tab) != [[], [], []]
    or label_rows.any(y => across.any(x => is_pink(timeline_color(tab, x, y))))
}

test "no part of any rank's show has pink on its timeline, and the bench gets it back" {
  set_time_limit(120s)
  rank = Rank.all[each(0..Rank.all.size)]
  is_right = each(true, false)
  :posted(_, right_times) = won(rank, 1).stage else panic("the times weren't posted")
  tab = open_saved(solved(rank, 1))
  tab.click("Call the crowd")
  wait(7s)
  expect not has_any_pink(tab)
  minutes: List<Int> = if is_right { right_times } else { [16, 17, 18] }
  labels = minutes.map(clock)
  post(tab, [labels[0], labels[1], labels[2]])
  wait(4s)
  expect not has_any_pink(tab)
  tab.click("Skip to the result")
  expect tab.is_visible("Right on time!") == is_right and not has_any_pink(tab)
  if is_right { return }
  tab.click("Back to the bench")
  expect has_any_pink(tab)
}
