// Small geysers whose timelines can be worked out by hand, and games that are nearly over.
import ./dealer { Rank, Serial, deal }
import ./game { Game }
import ./plumbing { Chamber, Plumbing, Site }
import ./pours { Pour }
import ./show { next_three }

// List the chambers from the top of the hill down.
pub fn built(chambers: [(Site, Chamber)]) -> Plumbing {
  var made = Plumbing()
  for (site, chamber) in reverse chambers { made.dig(site, chamber) }
  made
}

// Pipsqueak fills in 4 minutes and then spills for 3, which is all the water that Old Tardy gets.
pub fn thief() -> Plumbing {
  built([
    (:pipsqueak, Chamber { capacity: 4, flame: :high, spring: 1, outlet: :old_tardy }),
    (:old_tardy, Chamber { capacity: 5, flame: :high, spring: 0 }),
  ])
}

pub fn chain() -> Plumbing {
  built([
    (:pipsqueak, Chamber { outlet: :lower_pocket }),
    (:sputter, Chamber {}),
    (:lower_pocket, Chamber { spring: 0, outlet: :old_tardy }),
    (:old_tardy, Chamber { capacity: 8, spring: 0 }),
  ])
}

// A game whose cutaway is the model's own plumbing, so that the crowd can be called.
pub fn solved(rank: Rank, serial: Serial) -> Game {
  var played = Game(deal(rank, serial))
  played.redraw(deal(rank, serial).geyser)
  _ = played.pour(0, Pour { minute: 5, vent: :pipsqueak, cup: :cold })
  played
}

// A game whose cutaway matches both its trials, and is wrong. Pipsqueak really spills into Sputter.
pub fn fooled() -> Game {
  var played = Game(deal(:ranger, 28)), lookalike = deal(:ranger, 28).geyser
  lookalike.dig(:pipsqueak, Chamber { capacity: 6, flame: :medium, spring: 2, outlet: :old_tardy })
  played.redraw(lookalike)
  _ = played.pour(0, Pour { minute: 60, vent: :old_tardy, cup: :cold })
  played
}

pub fn won(rank: Rank, serial: Serial) -> Game {
  var played = solved(rank, serial)
  played.call_crowd()
  :waiting(cups) = copy played.stage else panic("no crowd is waiting")
  played.post(next_three(played.cutaway, cups))
  played
}
