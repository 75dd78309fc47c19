import ./dealer { Rank, Serial, deal, rangers_schedule }
import ./words

fn due(rank: Rank, serial: Serial) -> List<Int> { timetable(deal(rank, serial).geyser) }

fn said(serial: Serial, pours: [Pour]) -> List<Text> {
  marks(deal(:junior, serial).geyser, pours).map(row => words.outcome(row.outcome))
}

test "the timetable has five times, or as many as fit by 11:00" {
  expect due(:junior, 1) == [12, 22, 32, 42, 52]
  expect due(:junior, 2) == [16, 30, 44, 58]
  expect due(:geologist, 10) == [9, 14, 19, 24, 29]
  expect due(:geologist, 28) == [10, 17, 24, 31, 38]
}

test "the timetable carries on from the ranger's sign" (rank: Rank, serial: Serial) {
  posted = due(rank, serial)
  expect posted[..3] == rangers_schedule(run(deal(rank, serial).geyser, []))
  expect posted.size == 5 or posted[3] + posted[1] - posted[0] > 60
}

test "an extra eruption puts every later mark out" {
  pours = [1, 2, 3].map(minute => Pour { minute, vent: :old_tardy, cup: :hot })
  expect times(run(deal(:junior, 1).geyser, pours), :old_tardy) == [3, 13, 25, 36, 46, 58]
  expect said(1, pours) == [9, 9, 7, 6, 6].map(minutes => "{minutes} min early")
}

test "a time whose eruption never comes is overdue" {
  expect said(2, [Pour { minute: 20, vent: :pipsqueak, cup: :cold }])
    == ["on time", "on time", "2 min late", "overdue"]
}

test "a time at 11:00 can be overdue too" {
  expect marks(deal(:ranger, 644).geyser, []).last() == Posting { minute: 60, outcome: :overdue }
}

test "eruptions after the last time don't matter" {
  (geyser, cup) = (deal(:geologist, 10).geyser, Pour { minute: 8, vent: :sputter, cup: :hot })
  expect times(run(geyser, [cup]), :old_tardy)[..6] == [9, 14, 19, 24, 29, 36]
  expect is_kept(geyser, [cup]) and not is_kept(geyser, [])
}
