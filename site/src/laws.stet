// README.md's rules for the water, written out for the prover. water.stet is proved to follow them.
// They have their own figures and share none of its arithmetic, so that one slip can't change both.
import ./plumbing { Chamber, Flame, Plumbing, Site }
import ./pours { Cup, Pour }
import ./water { Pool }

pub spec fn spring_at(geyser: Plumbing, site: Site) -> Int { geyser.at(site)?.spring else 0 }

// What all the springs give in a minute.
pub spec fn springs(geyser: Plumbing) -> Int { Site.all.sum(site => spring_at(geyser, site)) }

// A cup is 3 units, and a vent takes only one a minute.
spec fn poured_into(pours: [Pour], minute: Int, vent: Site) -> Int {
  if any pour in pours { pour.minute == minute and pour.vent == vent } { 3 } else { 0 }
}

pub spec fn poured_during(pours: [Pour], minute: Int) -> Int {
  poured_into(pours, minute, :pipsqueak)
    + poured_into(pours, minute, :sputter)
    + poured_into(pours, minute, :old_tardy)
}

// What the cups have given by the end of a minute.
pub spec fn poured_by(pours: [Pour], minute: Int) -> Int {
  if minute <= 0 { 0 } else { poured_by(pours, minute - 1) + poured_during(pours, minute) }
}

spec fn warming(flame: Flame) -> Int {
  match flame {
    :low => 10
    :medium => 15
    :high => 30
  }
}

spec fn cup_degrees(cup: Cup?) -> Int {
  match cup {
    some(:hot) => 30
    some(:cold) => -30
    none => 0
  }
}

// One minute of one chamber, which takes in `inflow` units, counting its cup's.
pub spec fn is_chambers_minute(
  before: Pool,
  after: Pool,
  chamber: Chamber,
  inflow: Int,
  cup: Cup?,
  is_lit: Bool,
) -> Bool {
  began_full = before.water == chamber.capacity
  heat = before.degrees + (if began_full { warming(chamber.flame) } else { 0 }) + cup_degrees(cup)
  excess = before.water + inflow - chamber.capacity
  after.spilled == max(excess, 0)
    and if is_lit and excess >= 0 and heat >= 100 {
      after.boiled == chamber.capacity and after.water == 0 and after.degrees == 10
    } else {
      after.boiled == 0
        and after.water == chamber.capacity + min(excess, 0)
        and after.degrees == min(max(heat, 10), 100)
    }
}

// What a site sends to an outlet, where none is the drain. Only a pocket sends on what it boils.
spec fn sent(geyser: Plumbing, pools: [Pool], from: Site, outlet: Site?) -> Int {
  pool = pools[Int(from)]
  if geyser.at(from)?.outlet != outlet { return 0 }
  if from is :upper_pocket | :lower_pocket { pool.spilled + pool.boiled } else { pool.spilled }
}

// What an outlet gets from the highest `count` sites.
pub spec fn piped(geyser: Plumbing, pools: [Pool], count: Int, outlet: Site?) -> Int {
  (if count > 0 { sent(geyser, pools, :pipsqueak, outlet) } else { 0 })
    + (if count > 1 { sent(geyser, pools, :upper_pocket, outlet) } else { 0 })
    + (if count > 2 { sent(geyser, pools, :sputter, outlet) } else { 0 })
    + (if count > 3 { sent(geyser, pools, :lower_pocket, outlet) } else { 0 })
    + (if count > 4 { sent(geyser, pools, :old_tardy, outlet) } else { 0 })
}

// One minute of one site. Solid rock holds nothing, so a cup that's poured there runs off.
pub spec fn is_sites_minute(
  before: Pool,
  after: [Pool],
  geyser: Plumbing,
  site: Site,
  cup: Cup?,
  unlit: Site?,
) -> Bool {
  pool = after[Int(site)]
  inflow = spring_at(geyser, site)
    + piped(geyser, after, Int(site), site)
    + (if cup is none { 0 } else { 3 })
  match geyser.at(site) {
    some(chamber) => is_chambers_minute(before, pool, chamber, inflow, cup, site != unlit)
    none => pool.water == 0
      and pool.boiled == 0
      and pool.degrees == 10
      and pool.spilled == before.water + inflow
  }
}
