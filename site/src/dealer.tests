import codec
import sha256
import ./pours { Pour }
import ./samples { built, thief }

// All that shows from outside, worked out without the dealer's own comparison.
fn outside(geyser: Plumbing) -> List<List<Int>> {
  run(geyser, []).map(frame => {
    rumbles = Site.all.count(site => not site.has_vent and frame.pool(site).boiled > 0)
    plumbing.vents.map(vent => frame.pool(vent).boiled) + [rumbles, frame.runoff]
  })
}

test "a dealt model erupts repeatedly, and each of its chambers shows" (
  rank: Rank,
  serial: Serial,
) {
  geyser = deal(rank, serial).geyser
  expect geyser.sites().size == rank.chambers
  expect times(run(geyser, []), :old_tardy).size >= 4
  for site in geyser.sites() { expect outside(geyser.without(site)) != outside(geyser) }
  expect deal(rank, serial).geyser == geyser
}

test "every number of every rank can be dealt" {
  set_time_limit(120s)
  for rank in Rank.all {
    for serial in 1..=999 { expect deal(rank, serial).serial == serial }
  }
}

// Friends share a geyser by its rank and number, so no release may deal a different one.
test "every rank and number gives the model that it always has" {
  set_time_limit(120s)
  var models = ""
  for rank in Rank.all {
    for serial in 1..=999 { models.add(json.encode(deal(rank, serial))) }
  }

  expect codec.hex(sha256.sha256(models))
    == "cdb718410c6c7a0fcd603e7dfe9da63129b15727340160fb5683a4ff6bf51e46"
}

test "a chamber that no water reaches isn't noticeable" {
  var geyser = thief()
  geyser.dig(:sputter, Chamber { spring: 0, outlet: :old_tardy })
  expect geyser.sites().filter(site => is_noticeable(geyser, site)) == [:pipsqueak, :old_tardy]
}

test "three eruptions in the hour aren't enough" {
  expect not erupts_repeatedly(built([(:old_tardy, Chamber { capacity: 7, flame: :low })]))
  expect erupts_repeatedly(built([(:old_tardy, Chamber { capacity: 6, flame: :low })]))
}

test "a geyser that keeps its schedule is no puzzle" {
  expect rangers_schedule(run(thief(), [])) == [16, 30, 44]
  expect not is_good_puzzle(thief())
}

test "the ranger's tip for measuring a flame works at every vent" (rank: Rank, serial: Serial) {
  geyser = deal(rank, serial).geyser
  for lane in readings.Lane.all {
    vent = lane.vent else continue
    chamber = geyser.at(vent) else continue
    usual = times(run(geyser, []), lane)[0]
    chilled = times(run(geyser, [Pour { minute: usual - 1, vent, cup: :cold }]), lane)[0]
    expect 3 * (chilled - usual) == water.minutes_to_boil(chamber.flame)
  }
}
