// Whatever is at the two pocket sites can trade places, keeping its channels, if they all still run
// downhill. No experiment can tell those two layouts apart, so both are right.
import ./plumbing { Chamber, Plumbing, Site }

spec fn opposite(site: Site) -> Site {
  match site {
    :upper_pocket => :lower_pocket
    :lower_pocket => :upper_pocket
    else => site
  }
}

// What's at a site once the pockets have traded places.
spec fn traded_at(geyser: Plumbing, site: Site) -> Chamber? {
  chamber = try geyser.at(opposite(site))
  target = chamber.outlet else return chamber
  Chamber { ..chamber, outlet: opposite(target) }
}

spec fn can_trade(geyser: Plumbing) -> Bool {
  every site: Site {
    if traded_at(geyser, site)?.outlet is some(target) { site.is_above(target) }
  }
}

spec fn wrong_by_own(cutaway: Plumbing, geyser: Plumbing) -> Int {
  Site.all.count(site => cutaway.at(site) != geyser.at(site))
}

spec fn wrong_by_trade(cutaway: Plumbing, geyser: Plumbing) -> Int {
  Site.all.count(site => cutaway.at(site) != traded_at(geyser, site))
}

// The fewest sites that would have to change for a cutaway to be right.
pub spec fn sites_to_mend(cutaway: Plumbing, geyser: Plumbing) -> Int {
  own = wrong_by_own(cutaway, geyser)
  if can_trade(geyser) { min(own, wrong_by_trade(cutaway, geyser)) } else { own }
}

// What belongs at a site, by the layout that leaves fewer sites wrong, or the model's own on a tie.
pub spec fn wanted_at(cutaway: Plumbing, geyser: Plumbing, site: Site) -> Chamber? {
  if can_trade(geyser) and wrong_by_trade(cutaway, geyser) < wrong_by_own(cutaway, geyser) {
    traded_at(geyser, site)
  } else {
    geyser.at(site)
  }
}

// The layout that a hint goes by.
pub fn nearer_layout(cutaway: Plumbing, geyser: Plumbing) -> Plumbing {
  claim every site: Site { result.at(site) == wanted_at(cutaway, geyser, site) }

  other = geyser.with_pockets_traded() else return geyser
  if differences(cutaway, other) < differences(cutaway, geyser) { other } else { geyser }
}

fn differences(one: Plumbing, other: Plumbing) -> Int {
  Site.all.count(site => one.at(site) != other.at(site))
}

// Putting one site right, and spoiling none, leaves fewer to mend.
pub proof fn mending_helps(before: Plumbing, after: Plumbing, geyser: Plumbing, mended: Site) {
  require before.at(mended) != wanted_at(before, geyser, mended)
  require every site: Site {
    wanted = wanted_at(before, geyser, site)
    if site == mended or before.at(site) == wanted { after.at(site) == wanted }
  }

  claim sites_to_mend(after, geyser) < sites_to_mend(before, geyser)
}
