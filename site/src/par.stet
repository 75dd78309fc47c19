// The fewest cups that can keep a geyser's timetable. The search tries every way of pouring no
// cups, then one, and so on, and remembers the dead ends, which many ways share.
import ./laws { is_sites_minute, piped }
import ./plumbing { Plumbing, Site }
import ./pours { Cup, Pour, cup_at, cup_units, hour }
import ./timetable { is_kept, is_punctual, timetable }
import ./water { Level, Pool, run }

// One way to keep this geyser's timetable with as few cups as there can be.
pub type Par { pub readonly geyser: Plumbing, pub readonly cups: List<Pour> }
  claim is_kept(@geyser, @cups)
  claim every pours: List<Pour> { pours.size >= @cups.size or not is_kept(@geyser, pours) }

pub fn Par.new(geyser: Plumbing) -> Par {
  claim result.geyser == geyser

  due = timetable(geyser)
  var dead_ends = Map<Position, Int>(), allowed = 0
  loop {
    // What each search learns is still true for the next, and no fewer cups will do.
    invariant are_dead_ends(dead_ends, geyser, due)
    invariant is_dead_end(geyser, due, dry_start, allowed - 1)

    if search(edit dead_ends, geyser, due, dry_start, allowed) is some(cups) {
      if not is_kept(geyser, cups) { panic("the cups that were found don't keep the timetable") }
      return Par { geyser, cups }
    }

    allowed += 1
  }
}

// A geyser at the end of a minute, however it got there.
data Position { minute: Int, levels: [Level; 5] } where 0 <= minute <= hour

const dry_start = Position { minute: 0, levels: [Level {}; 5] }

// The cup that each site gets in one minute, and how many that makes.
type Round { cups: [Cup?; 5], size: Int }
  claim @cups[1] is none and @cups[3] is none and @size == @cups.count(cup => cup is not none)

const choices: List<Cup?> = [none, Cup.hot, Cup.cold]

const rounds: List<Round> = choices
  .flat_map(a => choices.flat_map(b => choices.map(c => round_of(a, b, c))))
  .sorted_by(round => round.size)

fn round_of(pipsqueak: Cup?, sputter: Cup?, old_tardy: Cup?) -> Round {
  cups = [pipsqueak, none, sputter, none, old_tardy]
  Round { cups, size: cups.count(cup => cup is not none) }
}

fn Round.poured_at(self, minute: Int) -> List<Pour> {
  claim result.size == @size

  plumbing.vents.filter_map(vent => Pour { minute, vent, cup: try @cups[Int(vent)] })
}

// The next minute, unless Old Tardy erupts in it when it isn't due, or doesn't when it is.
fn advance(from: Position, geyser: Plumbing, round: Round, is_due: Bool) -> Position? {
  proved require from.minute < hour
  claim if result is some(next) { next.minute == from.minute + 1 }

  // Any cups that come this way go on to the same position.
  claim every pours: List<Pour> {
    if passes(geyser, pours, from)
        and is_round_of(round, pours, from.minute + 1)
        and is_due == (run(geyser, pours)[from.minute + 1].pool(:old_tardy).boiled > 0) {
      result is some(next) and passes(geyser, pours, next)
    }
  }

  var levels = from.levels, arriving = [0; 5], has_erupted = false
  spec var pools = [Pool {}; 5]
  for at, site in Site.all {
    invariant has_erupted == (pools[4].boiled > 0)
    invariant every done: Site {
      if Int(done) < at and geyser.has(done) {
        has_flowed(from, pools, geyser, round, done)
          and is_level(levels[Int(done)], pools[Int(done)])
      } else {
        levels[Int(done)] == from.levels[Int(done)] and pools[Int(done)].boiled == 0
      }
    }

    invariant every below: Site {
      Int(below) < at or arriving[Int(below)] == piped(geyser, pools, at, below)
    }

    chamber = geyser.at(site) else continue
    cup = round.cups[at]
    inflow = arriving[at] + chamber.spring + (if cup is none { 0 } else { cup_units })
    pool = levels[at].next(chamber, inflow, cup)
    spec pools[at] = pool
    levels[at] = Level { water: pool.water, degrees: pool.degrees }
    if site == :old_tardy { has_erupted = pool.boiled > 0 }
    if chamber.outlet is some(target) {
      arriving[Int(target)] += pool.spilled + (if site.has_vent { 0 } else { pool.boiled })
    }
  }

  prove every pours: List<Pour> {
    if passes(geyser, pours, from) and is_round_of(round, pours, from.minute + 1) {
      every site: Site {
        pools[Int(site)] == run(geyser, pours)[from.minute + 1].pool(site) or not geyser.has(site)
      }
    }
  } by {
    flows_one_way(geyser, pours, from, round, pools)
  }

  if has_erupted == is_due { Position { minute: from.minute + 1, levels } } else { none }
}

// No more than `allowed` cups that keep the rest of the times. `dead_ends` has the most cups that
// are known to be too few from each position.
fn search(
  edit dead_ends: Map<Position, Int>,
  geyser: Plumbing,
  due: [Int],
  from: Position,
  allowed: Int,
) -> List<Pour>? {
  proved require (due.last() else 0) <= hour and allowed >= 0
  proved require are_dead_ends(dead_ends, geyser, due)
  claim are_dead_ends(dead_ends, geyser, due)
  claim if result is some(cups) {
    cups.size <= allowed
  } else {
    is_dead_end(geyser, due, from, allowed)
  }

  if from.minute >= (due.last() else 0) { return [] }
  if dead_ends.get(from) is some(too_few) and too_few >= allowed { return none }

  minute = from.minute + 1
  is_due = due.has(minute)
  proof rounds_are_complete()
  for at, round in rounds {
    invariant are_dead_ends(dead_ends, geyser, due)

    // Any cups that would do go on with a round that hasn't been tried yet.
    invariant every pours: List<Pour> {
      not gets_through(geyser, due, pours, from, allowed)
        or every tried in rounds[..at] { not is_round_of(tried, pours, minute) }
    }

    if round.size > allowed { break }
    next = advance(from, geyser, round, is_due) else continue
    if search(edit dead_ends, geyser, due, next, allowed - round.size) is some(later) {
      return round.poured_at(minute) + later
    }
  }

  dead_ends[from] = allowed
  none
}

// The rest is the proof that the search misses nothing.

spec fn is_level(level: Level, pool: Pool) -> Bool {
  level.water == pool.water and level.degrees == pool.degrees
}

spec fn has_flowed(
  from: Position,
  pools: [Pool],
  geyser: Plumbing,
  round: Round,
  site: Site,
) -> Bool {
  level = from.levels[Int(site)]
  before = Pool { water: level.water, degrees: level.degrees }
  is_sites_minute(before, pools, geyser, site, round.cups[Int(site)], none)
}

// The hour that these cups give goes through this position.
spec fn passes(geyser: Plumbing, pours: [Pour], position: Position) -> Bool {
  every site: Site {
    not geyser.has(site)
      or is_level(position.levels[Int(site)], run(geyser, pours)[position.minute].pool(site))
  }
}

spec fn is_round_of(round: Round, pours: [Pour], minute: Int) -> Bool {
  every site: Site { round.cups[Int(site)] == cup_at(pours, minute, site) }
}

// From this position on, these cups keep the times, and there are no more than `allowed` of them.
spec fn gets_through(
  geyser: Plumbing,
  due: [Int],
  pours: [Pour],
  from: Position,
  allowed: Int,
) -> Bool {
  passes(geyser, pours, from)
    and is_punctual(run(geyser, pours), due, from.minute)
    and pours.count(pour => pour.minute > from.minute) <= allowed
}

spec fn is_dead_end(geyser: Plumbing, due: [Int], from: Position, allowed: Int) -> Bool {
  every pours: List<Pour> { not gets_through(geyser, due, pours, from, allowed) }
}

spec fn are_dead_ends(known: Map<Position, Int>, geyser: Plumbing, due: [Int]) -> Bool {
  every position, too_few in known { is_dead_end(geyser, due, position, too_few) }
}

// The laws leave each chamber only one next minute, once those above it have had theirs.
proof fn flows_one_way(
  geyser: Plumbing,
  pours: [Pour],
  from: Position,
  round: Round,
  pools: [Pool],
) {
  require from.minute < hour and pools.size == 5
  require passes(geyser, pours, from) and is_round_of(round, pours, from.minute + 1)
  require every site: Site {
    not geyser.has(site) or has_flowed(from, pools, geyser, round, site)
  }

  spec after = run(geyser, pours)[from.minute + 1]
  claim every site: Site { not geyser.has(site) or pools[Int(site)] == after.pool(site) }

  prove not geyser.has(:pipsqueak) or pools[0] == after.pool(:pipsqueak)
  prove not geyser.has(:upper_pocket) or pools[1] == after.pool(:upper_pocket)
  prove not geyser.has(:sputter) or pools[2] == after.pool(:sputter)
  prove not geyser.has(:lower_pocket) or pools[3] == after.pool(:lower_pocket)
  prove not geyser.has(:old_tardy) or pools[4] == after.pool(:old_tardy)
}

// Each cup of a round is a different one of those that were poured.
proof fn uses_up_cups(round: Round, pours: [Pour], minute: Int) {
  about is_round_of(round, pours, minute)
  claim if is_round_of(round, pours, minute) {
    pours.count(pour => pour.minute > minute - 1)
      >= round.size + pours.count(pour => pour.minute > minute)
  }

  prove pours.count(pour => pour.minute > minute - 1)
    == pours.count(pour => pour.minute > minute)
      + pours.count(pour => pour.minute == minute and pour.vent == :pipsqueak)
      + pours.count(pour => pour.minute == minute and pour.vent == :sputter)
      + pours.count(pour => pour.minute == minute and pour.vent == :old_tardy)
  prove round.size
    == (if round.cups[0] is none { 0 } else { 1 })
      + (if round.cups[2] is none { 0 } else { 1 })
      + (if round.cups[4] is none { 0 } else { 1 })
  prove every vent: Site {
    cup_at(pours, minute, vent) is none
      or pours.count(pour => pour.minute == minute and pour.vent == vent) >= 1
  }
}

// The smaller rounds come first, and every minute of any cups is one of them.
proof fn rounds_are_complete() {
  claim every later in 0..rounds.size {
    every earlier in 0..later { rounds[earlier].size <= rounds[later].size }
  }

  claim every pours: List<Pour> {
    every minute: Int {
      any round in rounds { is_round_of(round, pours, minute) }
    }
  }
}
