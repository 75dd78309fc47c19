import ./by_hand { work_out }
import ./dealer { Rank, Serial, deal }

fn par(rank: Rank, serial: Serial) -> Int { Par(deal(rank, serial).geyser).cups.size }

test "par is 1 for some models, and as much as 7 for others" {
  set_time_limit(120s)
  expect Par(deal(:junior, 1).geyser).cups == [Pour { minute: 26, vent: :pipsqueak, cup: :hot }]
  expect [par(:junior, 2), par(:geologist, 10), par(:ranger, 1)] == [1, 1, 3]
  expect [par(:naturalist, 38), par(:naturalist, 563)] == [6, 7]
}

// No model's cups can be too few if they keep its timetable, so the right sum leaves none too many.
test "every model has a par, whose cups keep its timetable, and each rank's pars have the known sum" {
  set_time_limit(120s)
  (rank, sum) =
    each((Rank.junior, 1744), (Rank.ranger, 2011), (Rank.naturalist, 2831), (Rank.geologist, 3025))
  var cups = 0
  for serial in 1..=999 {
    found = Par(deal(rank, serial).geyser)
    due = timetable(found.geyser)
    expect work_out(found.geyser, found.cups).boil_times(:old_tardy)[..due.size] == due
    cups += found.cups.size
  }

  expect cups == sum
}
