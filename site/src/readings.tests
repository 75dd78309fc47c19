import ./plumbing { Chamber, Plumbing }
import ./pours { Pour }
import ./samples { built, thief }
import ./water { run }

test "a rumble says that a pocket boiled, but not which one or how large it is" {
  upper = run(built([(:upper_pocket, Chamber { capacity: 9 })]), [])
  lower = run(built([(:lower_pocket, Chamber { capacity: 9 })]), [])
  expect Lane.all.map(lane => reading(upper[15], lane)) == [0, 0, 0, 1, 10]
  expect look_alike(upper, lower)
}

test "the first mismatch is the earliest eruption that differs, even if the drain differs sooner" {
  drawn = built([(:pipsqueak, Chamber { capacity: 4, flame: :high })])
  (real_hour, drawn_hour) = (run(thief(), []), run(drawn, []))
  expect first_difference(real_hour, drawn_hour, :drain) == 5
  expect first_mismatch(real_hour, drawn_hour)
    == Mismatch { minute: 16, lane: :old_tardy, real: 5, drawn: 0 }
}

test "there is a mismatch to show exactly when two hours look different" (pours: List<Pour>) {
  (untouched, poured) = (run(thief(), []), run(thief(), pours))
  expect (first_mismatch(untouched, poured) is none) == look_alike(untouched, poured)
}

test "a cold cup makes Pipsqueak late, and the water that it spills makes Old Tardy early" {
  untouched = run(thief(), [])
  chilled = run(thief(), [Pour { minute: 6, vent: :pipsqueak, cup: :cold }])
  expect bursts(chilled, untouched, :pipsqueak)[0] == Burst { minute: 8, amount: 4, delay: 1 }
  expect bursts(chilled, untouched, :old_tardy)[0] == Burst { minute: 9, amount: 5, delay: -7 }
}

test "an eruption that the untouched hour didn't have is neither early nor late" {
  expect bursts(run(thief(), []), run(Plumbing(), []), :pipsqueak)[0].delay is none
}
