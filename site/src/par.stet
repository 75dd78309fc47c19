// The fewest cups that can keep a geyser's timetable. The search tries every way of pouring no
// cups, then one, and so on, and remembers the dead ends, which many ways share.
import ./plumbing { Plumbing, Site }
import ./pours { Cup, Pour, cup_units }
import ./timetable { is_kept, timetable }
import ./water { Level, Pool }

// One way to keep this geyser's timetable with as few cups as there can be.
pub type Par { pub readonly geyser: Plumbing, pub readonly cups: List<Pour> }

pub fn Par.new(geyser: Plumbing) -> Par {
  due = timetable(geyser)
  var dead_ends = Map<Position, Int>(), allowed = 0
  loop {
    if search(edit dead_ends, geyser, due, dry_start, allowed) is some(cups) {
      if not is_kept(geyser, cups) { panic("the cups that were found don't keep the timetable") }
      return Par { geyser, cups }
    }

    allowed += 1
  }
}

// A geyser at the end of a minute, however it got there.
data Position { minute: Int, levels: [Level; 5] }

const dry_start = Position { minute: 0, levels: [Level {}; 5] }

// The cup that each site gets in one minute, and how many that makes.
data Round { cups: [Cup?; 5], size: Int }

const choices: List<Cup?> = [none, Cup.hot, Cup.cold]

const rounds: List<Round> = choices
  .flat_map(a => choices.flat_map(b => choices.map(c => round_of(a, b, c))))
  .sorted_by(round => round.size)

fn round_of(pipsqueak: Cup?, sputter: Cup?, old_tardy: Cup?) -> Round {
  cups = [pipsqueak, none, sputter, none, old_tardy]
  Round { cups, size: cups.count(cup => cup is not none) }
}

fn Round.poured_at(self, minute: Int) -> List<Pour> {
  plumbing.vents.filter_map(vent => Pour { minute, vent, cup: try @cups[Int(vent)] })
}

// The next minute, unless Old Tardy erupts in it when it isn't due, or doesn't when it is.
fn advance(from: Position, geyser: Plumbing, round: Round, is_due: Bool) -> Position? {
  var levels = from.levels, arriving = [0; 5], has_erupted = false
  for at, site in Site.all {
    chamber = geyser.at(site) else continue
    cup = round.cups[at]
    inflow = arriving[at] + chamber.spring + (if cup is none { 0 } else { cup_units })
    pool = levels[at].next(chamber, inflow, cup)
    levels[at] = Level { water: pool.water, degrees: pool.degrees }
    if site == :old_tardy { has_erupted = pool.boiled > 0 }
    if chamber.outlet is some(target) {
      arriving[Int(target)] += pool.spilled + (if site.has_vent { 0 } else { pool.boiled })
    }
  }

  if has_erupted == is_due { Position { minute: from.minute + 1, levels } } else { none }
}

// No more than `allowed` cups that keep the rest of the times. `dead_ends` has the most cups that
// are known to be too few from each position.
fn search(
  edit dead_ends: Map<Position, Int>,
  geyser: Plumbing,
  due: [Int],
  from: Position,
  allowed: Int,
) -> List<Pour>? {
  if from.minute >= (due.last() else 0) { return [] }
  if dead_ends.get(from) is some(too_few) and too_few >= allowed { return none }

  minute = from.minute + 1
  is_due = due.has(minute)
  for round in rounds {
    if round.size > allowed { break }
    next = advance(from, geyser, round, is_due) else continue
    if search(edit dead_ends, geyser, due, next, allowed - round.size) is some(later) {
      return round.poured_at(minute) + later
    }
  }

  dead_ends[from] = allowed
  none
}
