// Whatever is at the two pocket sites can trade places, keeping its channels, if they all still run
// downhill. No experiment can tell those two layouts apart, so both are right.
import ./plumbing { Chamber, Plumbing, Site }
import ./pours { Pour, cup_at, hour }
import ./readings { Lane, look_alike, reading }
import ./water { Frame, is_next_minute, run }

spec fn opposite(site: Site) -> Site {
  match site {
    :upper_pocket => :lower_pocket
    :lower_pocket => :upper_pocket
    else => site
  }
}

// What's at a site once the pockets have traded places.
spec fn traded_at(geyser: Plumbing, site: Site) -> Chamber? {
  chamber = try geyser.at(opposite(site))
  target = chamber.outlet else return chamber
  Chamber { ..chamber, outlet: opposite(target) }
}

spec fn can_trade(geyser: Plumbing) -> Bool {
  every site: Site {
    if traded_at(geyser, site)?.outlet is some(target) { site.is_above(target) }
  }
}

spec fn wrong_by_own(cutaway: Plumbing, geyser: Plumbing) -> Int {
  Site.all.count(site => cutaway.at(site) != geyser.at(site))
}

spec fn wrong_by_trade(cutaway: Plumbing, geyser: Plumbing) -> Int {
  Site.all.count(site => cutaway.at(site) != traded_at(geyser, site))
}

// The fewest sites that would have to change for a cutaway to be right.
pub spec fn sites_to_mend(cutaway: Plumbing, geyser: Plumbing) -> Int {
  own = wrong_by_own(cutaway, geyser)
  if can_trade(geyser) { min(own, wrong_by_trade(cutaway, geyser)) } else { own }
}

// What belongs at a site, by the layout that leaves fewer sites wrong, or the model's own on a tie.
pub spec fn wanted_at(cutaway: Plumbing, geyser: Plumbing, site: Site) -> Chamber? {
  if can_trade(geyser) and wrong_by_trade(cutaway, geyser) < wrong_by_own(cutaway, geyser) {
    traded_at(geyser, site)
  } else {
    geyser.at(site)
  }
}

// The layout that a hint goes by.
pub fn nearer_layout(cutaway: Plumbing, geyser: Plumbing) -> Plumbing {
  claim every site: Site { result.at(site) == wanted_at(cutaway, geyser, site) }

  other = geyser.with_pockets_traded() else return geyser
  if differences(cutaway, other) < differences(cutaway, geyser) { other } else { geyser }
}

fn differences(one: Plumbing, other: Plumbing) -> Int {
  Site.all.count(site => one.at(site) != other.at(site))
}

// Putting one site right, and spoiling none, leaves fewer to mend.
pub proof fn mending_helps(before: Plumbing, after: Plumbing, geyser: Plumbing, mended: Site) {
  require before.at(mended) != wanted_at(before, geyser, mended)
  require every site: Site {
    wanted = wanted_at(before, geyser, site)
    if site == mended or before.at(site) == wanted { after.at(site) == wanted }
  }

  claim sites_to_mend(after, geyser) < sites_to_mend(before, geyser)
}

// Under any cups, the two layouts give the same readings in every minute.
pub proof fn no_experiment_can_tell(cutaway: Plumbing, geyser: Plumbing, pours: [Pour]) {
  require sites_to_mend(cutaway, geyser) == 0
  claim look_alike(run(geyser, pours), run(cutaway, pours))

  if wrong_by_own(cutaway, geyser) > 0 {
    prove every site: Site { cutaway.at(site) == traded_at(geyser, site) }
    (own, other) = (run(geyser, pours), run(cutaway, pours))
    prove every minute in 1..=hour { read_alike(own[minute], other[minute]) } by {
      stay_traded(cutaway, geyser, pours, minute)
    }
  } else {
    prove cutaway == geyser
  }
}

spec fn read_alike(one: Frame, other: Frame) -> Bool {
  every lane: Lane { reading(one, lane) == reading(other, lane) }
}

spec fn are_traded(own: Frame, other: Frame) -> Bool {
  every site: Site { other.pool(site) == own.pool(opposite(site)) }
}

proof fn stay_traded(cutaway: Plumbing, geyser: Plumbing, pours: [Pour], now: Int) {
  require every site: Site { cutaway.at(site) == traded_at(geyser, site) }
  require 0 <= now <= hour
  claim are_traded(run(geyser, pours)[now], run(cutaway, pours)[now])
  claim now == 0 or read_alike(run(geyser, pours)[now], run(cutaway, pours)[now])

  if now > 0 {
    stay_traded(cutaway, geyser, pours, now - 1)
    (own, other) = (run(geyser, pours), run(cutaway, pours))
    minute_keeps_trade(
      cutaway,
      geyser,
      pours,
      now,
      own[now - 1],
      own[now],
      other[now - 1],
      other[now],
    )
  }
}

proof fn minute_keeps_trade(
  cutaway: Plumbing,
  geyser: Plumbing,
  pours: [Pour],
  now: Int,
  own_before: Frame,
  own: Frame,
  other_before: Frame,
  other: Frame,
) {
  require every site: Site { cutaway.at(site) == traded_at(geyser, site) }
  require are_traded(own_before, other_before)
  require is_next_minute(own_before, own, geyser, pours, now, none)
  require is_next_minute(other_before, other, cutaway, pours, now, none)
  claim are_traded(own, other) and read_alike(own, other)

  // No cup goes into a pocket, and neither pocket feeds Sputter or is fed by it, so each site gets
  // the same water in both layouts.
  prove cup_at(pours, now, :upper_pocket) is none and cup_at(pours, now, :lower_pocket) is none
  prove other.pool(:pipsqueak) == own.pool(:pipsqueak)
  prove other.pool(:sputter) == own.pool(:sputter)
  prove other.pool(:upper_pocket) == own.pool(:lower_pocket)
  prove other.pool(:lower_pocket) == own.pool(:upper_pocket)
  prove other.pool(:old_tardy) == own.pool(:old_tardy)
}
