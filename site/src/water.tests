import random
import ./by_hand { Record, work_out }
import ./dealer { Rank, deal }
import ./readings { times }
import ./samples { built, thief }

fn alone(flame: Flame) -> Plumbing { built([(:sputter, Chamber { capacity: 4, flame })]) }

fn first_eruption(geyser: Plumbing, pours: [Pour]) -> Int { times(run(geyser, pours), :sputter)[0] }

test "a chamber fills, and then boils in 9, 6 or 3 minutes" {
  expect times(run(alone(:low), []), :sputter) == [13, 26, 39, 52]
  expect times(run(alone(:medium), []), :sputter) == [10, 20, 30, 40, 50, 60]
  expect first_eruption(alone(:high), []) == 7
}

test "a cup in a warming chamber moves its eruption by 3, 2 or 1 minutes" {
  (flame, usual, shift) = each((Flame.low, 13, 3), (Flame.medium, 10, 2), (Flame.high, 7, 1))
  hot = Pour { minute: 4 + shift, vent: :sputter, cup: :hot }
  expect first_eruption(alone(flame), [hot]) == usual - shift
  expect first_eruption(alone(flame), [Pour { ..hot, cup: :cold }]) == usual + shift
}

test "a chamber that isn't full doesn't erupt, however hot it is" {
  hottest = Pool { water: 3, degrees: 100 }
  expect settled(hottest, Chamber { capacity: 9 }, 3, Cup.hot) == Pool { water: 6, degrees: 100 }
}

test "a small eruption steals the water meant for a large one" {
  // Old Tardy gets a unit in minutes 5, 6, 7, 12 and 13, and then takes 3 minutes to boil.
  expect times(run(thief(), []), :old_tardy) == [16, 30, 44, 58]

  // With Pipsqueak's flame turned down, it spills from minute 5 to 13 without a break.
  var patient = thief()
  patient.dig(:pipsqueak, Chamber { capacity: 4, flame: :low, outlet: :old_tardy })
  expect times(run(patient, []), :old_tardy)[0] == 12
}

test "a chamber whose flame is out fills and spills, and not even hot cups boil it" {
  scalding = [5, 6, 7].map(minute => Pour { minute, vent: :pipsqueak, cup: :hot })
  expect times(run(thief(), scalding, unlit: Site.pipsqueak), :pipsqueak) == []

  // Old Tardy now gets a unit in every minute from 5, so it fills in 5 and boils in 3.
  expect times(run(thief(), [], unlit: Site.pipsqueak), :old_tardy) == [12, 20, 28, 36, 44, 52, 60]
}

test "a pocket that boils sends its water down its channel, and none into the air" {
  geyser = built([
    (:upper_pocket, Chamber { capacity: 4, flame: :high, outlet: :old_tardy }),
    (:old_tardy, Chamber { capacity: 9, spring: 0 }),
  ])
  frames = run(geyser, [])
  expect frames[4..9].map(frame => frame.pool(:old_tardy).water) == [0, 1, 2, 7, 7]
  expect frames[8].totals == Totals { sprung: 8 }
}

test "a cup in a vent with no chamber runs straight to the drain" {
  frames = run(Plumbing(), [Pour { minute: 60, vent: :sputter, cup: :hot }])
  expect frames[60].runoff == 3 and frames[60].totals == Totals { poured: 3, drained: 3 }
}

test "the totals agree with what could be counted from outside" (
  chambers: List<(Site, Chamber)>,
  pours: List<Pour>,
) {
  geyser = built(chambers.sorted_by(((site, _)) => Int(site)))
  frames = run(geyser, pours)
  cups = Set.of(pours.map(pour => (pour.minute, pour.vent))).size
  expect frames[60].totals == Totals {
    sprung: 60 * Site.all.sum(site => geyser.at(site)?.spring else 0),
    poured: 3 * cups,
    drained: frames.sum(frame => frame.runoff),
    erupted: frames.sum(frame => plumbing.vents.sum(vent => frame.pool(vent).boiled)),
  }
}

test "the flame and a cup are added up before the temperature is held to 100°" {
  nearly = Pool { water: 4, degrees: 85 }
  expect settled(nearly, Chamber { flame: :high }, 3, Cup.cold)
    == Pool { water: 4, degrees: 85, spilled: 3 }
}

fn recorded(frames: Hour) -> Record {
  Record {
    held: Site.all.map(site => frames.map(frame => frame.pool(site).water)),
    boiled: Site.all.map(site => frames.map(frame => frame.pool(site).boiled)),
    drained: frames.map(frame => frame.runoff),
  }
}

test "any plumbing with any cups agrees with a separate simulation" (
  chambers: List<(Site, Chamber)>,
  pours: List<Pour>,
  unlit: Site?,
) {
  geyser = built(chambers.sorted_by(((site, _)) => Int(site)))
  expect recorded(run(geyser, pours, unlit: unlit)) == work_out(geyser, pours, unlit: unlit)
}

// Generated lists are short, and seldom put two cups close together.
test "a dealt model agrees with it too, from a few cups to one in nearly every minute" {
  rank = Rank.all[each(0..Rank.all.size)]
  var rng = random.new(Int(rank))
  for serial in 1..=100 {
    geyser = deal(rank, serial).geyser
    pours = List.filled_by(3 * serial, _ => Pour {
      minute: 1 + rng.below(60),
      vent: plumbing.vents[rng.below(3)],
      cup: Cup.all[rng.below(2)],
    })

    expect (serial, recorded(run(geyser, pours))) == (serial, work_out(geyser, pours))
  }
}
