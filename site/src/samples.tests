// Small geysers whose timelines can be worked out by hand.
import ./plumbing { Chamber, Plumbing, Site }

// List the chambers from the top of the hill down.
pub fn built(chambers: [(Site, Chamber)]) -> Plumbing {
  var made = Plumbing()
  for (site, chamber) in reverse chambers { made.dig(site, chamber) }
  made
}

// Pipsqueak fills in 4 minutes and then spills for 3, which is all the water that Old Tardy gets.
pub fn thief() -> Plumbing {
  built([
    (:pipsqueak, Chamber { capacity: 4, flame: :high, spring: 1, outlet: :old_tardy }),
    (:old_tardy, Chamber { capacity: 5, flame: :high, spring: 0 }),
  ])
}

pub fn chain() -> Plumbing {
  built([
    (:pipsqueak, Chamber { outlet: :lower_pocket }),
    (:sputter, Chamber {}),
    (:lower_pocket, Chamber { spring: 0, outlet: :old_tardy }),
    (:old_tardy, Chamber { capacity: 8, spring: 0 }),
  ])
}
