import ./dealer { Rank, Serial, deal }
import ./plumbing { Chamber }
import ./readings { look_alike }
import ./samples { built }

test "an eruption at 10:15 has already been seen, and isn't one of the next three" {
  every_five = built([(:old_tardy, Chamber { capacity: 2, flame: :high })])
  expect next_three(every_five, []) == [20, 25, 30]
}

test "every model has three eruptions to post, even if the visitors pour nothing" {
  set_time_limit(120s)
  for rank in Rank.all {
    for serial in 1..=999 { expect next_three(deal(rank, serial).geyser, []).size == 3 }
  }
}

test "visitors finish by 10:15, and leave three eruptions to post" (
  rank: Rank,
  serial: Serial,
  nth: u8,
) {
  model = deal(rank, serial)
  pours = mischief(model, each(model.geyser, Plumbing()), nth)
  expect pours.size == 3 and pours.all(pour => pour.minute <= 15)
  expect next_three(model.geyser, pours).size == 3
}

test "visitors catch a cutaway that's right only when it's left alone" {
  // This model's Pipsqueak really spills into Sputter.
  model = deal(:ranger, 28)
  var lookalike = copy model.geyser
  lookalike.dig(:pipsqueak, Chamber { capacity: 6, flame: :medium, spring: 2, outlet: :old_tardy })
  expect look_alike(run(lookalike, []), run(model.geyser, []))

  pours = mischief(model, lookalike, 0)
  expect next_three(lookalike, pours) != next_three(model.geyser, pours)
}

test "a schedule is three times in order, after 10:15 and within the hour" {
  expect Schedule.of([16, 17, 60]) is not none
  bad: List<Int> = each([15, 20, 30], [20, 20, 30], [30, 20, 40], [20, 30, 61], [20, 30])
  expect Schedule.of(bad) is none
}

test "a posted time is judged by what has happened so far" {
  (now, expected): (Int, List<Outcome>) = each(
    (19, [:awaited, :awaited, :awaited]),
    (30, [:on_time, :awaited, :awaited]),
    (31, [:on_time, :overdue, :awaited]),
    (39, [:on_time, :late(3), :early(1)]),
  )
  expect judge([20, 30, 40], [20, 33, 39, 40], now).map(it => it.outcome) == expected
}

test "an eruption that never comes stays overdue" {
  expect judge([20], [], 60) == [Posting { minute: 20, outcome: :overdue }]
}
