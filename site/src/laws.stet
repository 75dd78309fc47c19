// README.md's rules for the water, written out for the prover. water.stet is proved to follow them.
// They have their own figures and share none of its arithmetic, so that one slip can't change both.
import ./plumbing { Plumbing, Site }
import ./pours { Pour }

pub spec fn spring_at(geyser: Plumbing, site: Site) -> Int { geyser.at(site)?.spring else 0 }

// What all the springs give in a minute.
pub spec fn springs(geyser: Plumbing) -> Int { Site.all.sum(site => spring_at(geyser, site)) }

// A cup is 3 units, and a vent takes only one a minute.
spec fn poured_into(pours: [Pour], minute: Int, vent: Site) -> Int {
  if any pour in pours { pour.minute == minute and pour.vent == vent } { 3 } else { 0 }
}

pub spec fn poured_during(pours: [Pour], minute: Int) -> Int {
  poured_into(pours, minute, :pipsqueak)
    + poured_into(pours, minute, :sputter)
    + poured_into(pours, minute, :old_tardy)
}

// What the cups have given by the end of a minute.
pub spec fn poured_by(pours: [Pour], minute: Int) -> Int {
  if minute <= 0 { 0 } else { poured_by(pours, minute - 1) + poured_during(pours, minute) }
}
