// Where the two pocket sites could trade places, both layouts are right.
import test_tabs { BrowserTab, css, wait }
import ./by_hand { work_out }
import ./dealer { Rank, Serial, deal }
import ./game { Game }
import ./pixels { tabletop_color }
import ./player { matched_lanes, open_saved, post, pour, saved_game, take_hint }
import ./plumbing { Chamber, Plumbing, Site }
import ./pours { Pour }
import ./samples { built }
import ./show { next_three }
import ./words { clock }

fn open_drawn(rank: Rank, serial: Serial, cutaway: Plumbing) -> BrowserTab {
  var game = Game(deal(rank, serial))
  game.redraw(cutaway)
  open_saved(game)
}

fn says(tab: BrowserTab, words: Str) -> Bool { tab.has_text(css("body"), words) }

// Naturalist No. 2 has its pocket at the lower site, holding 6, and Old Tardy's flame is medium.
fn naturalist_2(pocket_holds: plumbing.Capacity, flame: plumbing.Flame) -> Plumbing {
  built([
    (:pipsqueak, Chamber { capacity: 5, spring: 2, flame: :low, outlet: :old_tardy }),
    (:upper_pocket, Chamber { capacity: pocket_holds, spring: 1, flame: :low, outlet: :old_tardy }),
    (:sputter, Chamber { capacity: 4, spring: 2, flame: :low }),
    (:old_tardy, Chamber { capacity: 7, spring: 1, flame }),
  ])
}

test "a hint passes over a pocket at the other site, and mends the flame" with test_tabs {
  tab = open_drawn(:naturalist, 2, naturalist_2(6, :low))
  take_hint(tab)
  expect saved_game(tab).cutaway == naturalist_2(6, :medium)
  expect matched_lanes(tab).size == 5 and saved_game(tab).stars() == 2
  expect says(tab, "Old Tardy is now just as it is in the model.")
}

test "a hint mends a pocket where it is, and doesn't say that the model has it there"
    with test_tabs {
  tab = open_drawn(:naturalist, 2, naturalist_2(5, :medium))
  take_hint(tab)
  expect saved_game(tab).cutaway == naturalist_2(6, :medium)
  expect says(tab, "Upper pocket is now right.") and not says(tab, "just as it is in the model")
}

test "a win with the pocket at the other site uncovers the model's own" with test_tabs {
  tab = open_drawn(:naturalist, 2, naturalist_2(6, :medium))
  pour(tab, "cold", "Pipsqueak", 5)
  tab.click("Call the crowd")
  times = next_three(naturalist_2(6, :medium), saved_game(tab).cups(0)).map(clock)
  post(tab, [times[0], times[1], times[2]])
  tab.click("Skip to the result")
  wait(2s)

  // At 10:06 the pocket is full of cold water.
  tab.type("Time", "6")
  (upper, lower) = (tabletop_color(tab, 262.0, 285.0), tabletop_color(tab, 542.0, 341.0))
  expect upper.b < 150 and lower.b > 150 and saved_game(tab).stars() == 3
}

// Geologist No. 2 has these pockets the other way around, and Old Tardy holds 9.
fn geologist_2(old_tardy_holds: plumbing.Capacity) -> Plumbing {
  built([
    (:pipsqueak, Chamber { capacity: 3, spring: 2, flame: :medium, outlet: :lower_pocket }),
    (:upper_pocket, Chamber { capacity: 6, spring: 1, flame: :high, outlet: :old_tardy }),
    (:sputter, Chamber { capacity: 6, spring: 2, flame: :low, outlet: :old_tardy }),
    (:lower_pocket, Chamber { capacity: 4, spring: 1, flame: :low, outlet: :old_tardy }),
    (:old_tardy, Chamber { capacity: old_tardy_holds, spring: 1, flame: :medium }),
  ])
}

test "a hint passes over two pockets that are traded" with test_tabs {
  tab = open_drawn(:geologist, 2, geologist_2(8))
  take_hint(tab)
  expect saved_game(tab).cutaway == geologist_2(9) and matched_lanes(tab).size == 5
}

test "on a tie, hints go by the model's own layout" with test_tabs {
  tab = open_drawn(:naturalist, 2, Plumbing())
  for site in ["Pipsqueak", "Sputter", "Lower pocket", "Old Tardy"] {
    take_hint(tab)
    expect says(tab, "{site} is now just as it is in the model.")
    wait(10s)
  }

  expect saved_game(tab).cutaway == deal(:naturalist, 2).geyser
}

test "a pocket that spills into Sputter can't trade places" with test_tabs {
  geyser = deal(:naturalist, 3).geyser
  pocket = geyser.at(:upper_pocket) else panic("the model has no upper pocket")
  var cutaway = geyser.without(:upper_pocket)
  cutaway.dig(:lower_pocket, Chamber { ..pocket, outlet: :old_tardy })
  tab = open_drawn(:naturalist, 3, cutaway)
  take_hint(tab)
  cutaway.dig(:upper_pocket, pocket)
  expect pocket.outlet == Site.sputter and saved_game(tab).cutaway == cutaway
  take_hint(tab)
  expect saved_game(tab).cutaway == geyser
}

// The model with its pocket sites traded, worked out by hand. Only Sputter lies between them.
fn other_layout(geyser: Plumbing) -> Plumbing? {
  if geyser.at(:sputter)?.outlet == Site.lower_pocket { return none }
  if geyser.at(:upper_pocket)?.outlet is some(:sputter | :lower_pocket) { return none }
  var other = Plumbing()
  for (from, to) in [(4, 4), (1, 3), (2, 2), (3, 1), (0, 0)] {
    chamber = geyser.at(Site.all[from]) else continue
    outlet = chamber.outlet.map(target => Site.all[[0, 3, 2, 1, 4][Int(target)]])
    other.dig(Site.all[to], Chamber { ..chamber, outlet })
  }

  other
}

// All that an experiment shows: each vent's eruptions, the rumbles and the drain.
fn observed(geyser: Plumbing, cups: [Pour]) -> List<List<Int>> {
  record = work_out(geyser, cups)
  rumbles = (record.boil_times(:upper_pocket) + record.boil_times(:lower_pocket)).sorted()
  [record.boiled[0], record.boiled[2], record.boiled[4], rumbles, record.drained]
}

test "529 Naturalist and 236 Geologist models have a second layout, which needs no hint" {
  set_time_limit(120s)
  (rank, expected) = each((Rank.naturalist, 529), (Rank.geologist, 236))
  var found = 0
  for serial in 1..=999 {
    var game = Game(deal(rank, serial))
    other = other_layout(game.model.geyser) else continue
    expect observed(other, []) == observed(game.model.geyser, [])
    game.redraw(other)
    expect game.site_to_drill() is none
    found += 1
  }

  expect found == expected
}

fn wrong_sites(cutaway: Plumbing, layout: Plumbing) -> List<Site> {
  Site.all.filter(site => cutaway.at(site) != layout.at(site))
}

test "each hint mends the highest wrong site of the nearer layout, until no experiment can tell" (
  has_two_pockets: Bool,
  serial: Serial,
  starts_traded: Bool,
  slips: List<(Site, Chamber?)>,
  cups: List<Pour>,
) {
  var game = Game(deal(if has_two_pockets { :geologist } else { :naturalist }, serial))
  own = copy game.model.geyser
  other = other_layout(own) else own
  var guess = copy (if starts_traded { other } else { own })
  for (site, slip) in slips[..min(slips.size, 4)] {
    if slip is some(chamber) { guess.dig(site, chamber) } else { guess = guess.without(site) }
  }

  game.redraw(guess)
  for _ in 0..5 {
    is_other_nearer = wrong_sites(game.cutaway, other).size < wrong_sites(game.cutaway, own).size
    layout = if is_other_nearer { other } else { own }
    site = wrong_sites(game.cutaway, layout).first() else break
    expect game.site_to_drill() == site
    game.drill()
    expect game.cutaway.at(site) == layout.at(site)
  }

  expect game.hints <= min(wrong_sites(guess, own).size, wrong_sites(guess, other).size)
  expect observed(game.cutaway, cups) == observed(own, cups)
}
