// How water moves through a geyser, one minute at a time.
import ./laws {
  is_chambers_minute, is_sites_minute, piped, poured_by, poured_during, spring_at, springs,
}
import ./plumbing { Chamber, Flame, Plumbing, Site, site_count }
import ./pours { Cup, Pour, cup_at, cup_units, hour }

pub const cold = 10
pub const boiling = 100

pub type Degrees = Int where cold <= it <= boiling

pub fn minutes_to_boil(flame: Flame) -> Int { (boiling - cold) / flame.degrees_a_minute }

// One site at the end of a minute: what it holds, and what left it during that minute.
pub data Pool { water: Int = 0, degrees: Degrees = cold, spilled: Int = 0, boiled: Int = 0 }

// The units that have come and gone since the start.
pub data Totals { sprung: Int = 0, poured: Int = 0, drained: Int = 0, erupted: Int = 0 }

// A whole geyser at the end of a minute. `runoff` is what reached the drain during that minute.
pub type Frame { pools: List<Pool>, pub readonly runoff: Int, pub readonly totals: Totals }
  claim @pools.size == site_count
  // Every unit is stored, drained or erupted.
  claim @totals.sprung + @totals.poured
    == @pools.sum(pool => pool.water) + @totals.drained + @totals.erupted
  // The books are never balanced by owing water.
  claim every pool in @pools { pool.water >= 0 and pool.spilled >= 0 and pool.boiled >= 0 }
  claim @runoff >= 0 and @totals.drained >= 0 and @totals.erupted >= 0
  claim @totals.sprung >= 0 and @totals.poured >= 0

pub fn Frame.dry() -> Frame {
  claim every site: Site {
    result.pool(site) == Pool { water: 0, degrees: 10, spilled: 0, boiled: 0 }
  }

  claim result.runoff == 0
    and result.totals == Totals { sprung: 0, poured: 0, drained: 0, erupted: 0 }

  Frame { pools: List.filled(site_count, Pool {}), runoff: 0, totals: Totals {} }
}

pub fn Frame.pool(self, site: Site) -> Pool { @pools[Int(site)] }

pub fn Frame.stored(self) -> Int { @pools.sum(pool => pool.water) }

// One minute of one chamber. It warms only if it began the minute full, and boils only if it's lit.
fn settled(before: Pool, chamber: Chamber, inflow: Int, cup: Cup?, is_lit: Bool = true) -> Pool {
  claim result.water + result.spilled + result.boiled == before.water + inflow
  claim result.water <= chamber.capacity
  claim result.boiled == 0 or result.boiled == chamber.capacity
  claim is_lit or result.boiled == 0
  claim is_chambers_minute(before, result, chamber, inflow, cup, is_lit)

  warming = if before.water == chamber.capacity { chamber.flame.degrees_a_minute } else { 0 }
  degrees = (before.degrees + warming + (cup?.degrees else 0)).clamp(cold, boiling)
  water = min(before.water + inflow, chamber.capacity)
  spilled = before.water + inflow - water
  if is_lit and water == chamber.capacity and degrees == boiling {
    Pool { spilled, boiled: water }
  } else {
    Pool { water, degrees, spilled }
  }
}

// All of a chamber's past that has any bearing on its future.
pub data Level { water: Int = 0, degrees: Degrees = cold } where 0 <= water <= 9

// The chamber's next minute, for code that tries many and keeps no books.
pub fn Level.next(self, chamber: Chamber, inflow: Int, cup: Cup?) -> Pool {
  settled(Pool { water: @water, degrees: @degrees }, chamber, inflow, cup)
}

// The most that can come in during a minute. It's what shows that no total can overflow.
const most_inflow = site_count * (2 + cup_units)

spec fn supplied(totals: Totals) -> Int { totals.sprung + totals.poured }

spec fn is_within_an_hour(frame: Frame) -> Bool { supplied(frame.totals) <= hour * most_inflow }

// A chamber boils off all that it holds or nothing, and always nothing if its flame is out.
spec fn may_boil(geyser: Plumbing, site: Site, unlit: Site?, units: Int) -> Bool {
  units == 0 or (site != unlit and units == geyser.at(site)?.capacity)
}

// The next minute, given the cup for each site. Water runs the whole way down within the minute.
fn step(before: Frame, geyser: Plumbing, cups: [Cup?], unlit: Site?) -> Frame {
  proved require cups.size == site_count and is_within_an_hour(before)

  // What counts as erupted or drained is just what could be seen leaving.
  claim result.totals.erupted - before.totals.erupted
    == result.pool(:pipsqueak).boiled
      + result.pool(:sputter).boiled
      + result.pool(:old_tardy).boiled
  claim result.totals.drained - before.totals.drained == result.runoff

  // What counts as coming in is just what the springs and the cups give.
  claim result.totals.sprung - before.totals.sprung == springs(geyser)
  claim result.totals.poured - before.totals.poured == 3 * cups.count(cup => cup is not none)
  claim supplied(result.totals) <= supplied(before.totals) + most_inflow
  claim every site: Site { may_boil(geyser, site, unlit, result.pool(site).boiled) }
  claim every site: Site {
    is_sites_minute(before.pool(site), result.pools, geyser, site, cups[Int(site)], unlit)
  }

  claim result.runoff == piped(geyser, result.pools, site_count, none)

  var pools = before.pools, totals = before.totals, runoff = 0
  var arriving = List.filled(site_count, 0)
  for at, site in Site.all {
    // The books balance at every site, counting the water that's on its way to those below.
    invariant pools.size == site_count and arriving.size == site_count
    invariant totals.sprung + totals.poured
      == pools.sum(pool => pool.water) + arriving.sum() + runoff + totals.drained + totals.erupted

    // `--prune` offers to drop some of these, but they're what shows that the step never overflows.
    invariant supplied(totals) <= supplied(before.totals) + at * (2 + cup_units)
    invariant totals.sprung >= 0 and totals.poured >= 0 and totals.erupted >= 0 and runoff >= 0
    invariant totals.sprung - before.totals.sprung
      == Site.all[..at].sum(done => spring_at(geyser, done))
    invariant totals.poured - before.totals.poured == 3 * cups[..at].count(cup => cup is not none)
    invariant totals.drained == before.totals.drained
    invariant every units in arriving { units >= 0 }
    invariant every done in 0..at { arriving[done] == 0 }
    invariant every pool in pools { pool.water >= 0 and pool.spilled >= 0 and pool.boiled >= 0 }
    invariant totals.erupted - before.totals.erupted
      == vented(pools, :pipsqueak, at) + vented(pools, :sputter, at) + vented(pools, :old_tardy, at)
    invariant every done: Site {
      Int(done) >= at or may_boil(geyser, done, unlit, pools[Int(done)].boiled)
    }

    // The sites above have had their minute, and what they sent is waiting below.
    invariant every done: Site {
      if Int(done) < at {
        is_sites_minute(before.pool(done), pools, geyser, done, cups[Int(done)], unlit)
      } else {
        pools[Int(done)] == before.pool(done)
          and arriving[Int(done)] == piped(geyser, pools, at, done)
      }
    }

    // What they sent to the drain has run off.
    invariant runoff == piped(geyser, pools, at, none)

    // No part is more than the whole supply, which is small, so none of the sums below overflows.
    prove 0 <= pools[at].water <= pools.sum(pool => pool.water)
    prove 0 <= arriving[at] <= arriving.sum()
    chamber = geyser.at(site)
    sprung = chamber?.spring else 0
    poured = if cups[at] is none { 0 } else { cup_units }
    inflow = replace(edit arriving[at], 0) + sprung + poured
    pool = match chamber {
      some(dug) => settled(pools[at], dug, inflow, cups[at], is_lit: site != unlit)
      none => Pool { spilled: pools[at].water + inflow }
    }

    // A pocket has no vent, so what it boils is forced down its channel.
    erupted = if site.has_vent { pool.boiled } else { 0 }
    onward = pool.spilled + pool.boiled - erupted
    if chamber?.outlet is some(target) {
      prove arriving[Int(target)] <= arriving.sum()
      arriving[Int(target)] += onward
    } else {
      runoff += onward
    }

    pools[at] = pool
    totals.sprung += sprung
    totals.poured += poured
    totals.erupted += erupted
  }

  totals.drained += runoff
  Frame { pools, runoff, totals }
}

// What has come out of a vent this minute, once the first `done` sites have had their turn.
spec fn vented(pools: [Pool], vent: Site, done: Int) -> Int {
  if Int(vent) < done { pools[Int(vent)].boiled } else { 0 }
}

fn cups_during(pours: [Pour], minute: Int) -> List<Cup?> {
  claim result.size == site_count
  claim every site: Site { result[Int(site)] == cup_at(pours, minute, site) }
  claim 3 * result.count(cup => cup is not none) == poured_during(pours, minute)

  Site.all.map(site => cup_at(pours, minute, site))
}

// A frame for each minute from 0 to 60.
pub type Hour = List<Frame> where it.size == hour + 1

// Every hour starts dry, so this depends on nothing but the chambers and the cups. The `unlit`
// chamber has its flame put out, so it fills and spills as usual, and never boils.
pub fn run(geyser: Plumbing, pours: [Pour], unlit: Site? = none) -> Hour {
  claim is_run(result, geyser, pours, unlit)

  // It starts dry and cold, and each minute follows from the last by README.md's rules.
  claim every pool in result[0].pools {
    pool.water == 0 and pool.degrees == 10 and pool.spilled == 0 and pool.boiled == 0
  }

  claim every minute in 1..=hour {
    is_next_minute(result[minute - 1], result[minute], geyser, pours, minute, unlit)
  }

  // Every spring's water and every cup that was poured arrives, in its own minute.
  claim every minute in 0..=hour {
    result[minute].totals.sprung == minute * springs(geyser)
      and result[minute].totals.poured == poured_by(pours, minute)
  }

  claim if unlit is some(site) {
    every frame in result { frame.pool(site).boiled == 0 }
  }

  var frames: List<Frame> = [Frame.dry()]
  for minute in 1..=hour {
    invariant frames.size == minute and frames[0] == Frame.dry()
    invariant supplied(frames[minute - 1].totals) <= (minute - 1) * most_inflow
    invariant every done in 0..minute {
      frames[done].totals.sprung == done * springs(geyser)
        and frames[done].totals.poured == poured_by(pours, done)
    }

    invariant every done in 1..minute {
      is_next_minute(frames[done - 1], frames[done], geyser, pours, done, unlit)
    }

    invariant every done in 1..minute {
      is_within_an_hour(frames[done - 1])
        and frames[done] == step(frames[done - 1], geyser, cups_during(pours, done), unlit)
    }

    frames.push(step(frames[minute - 1], geyser, cups_during(pours, minute), unlit))
  }

  frames
}

// Every site has had its minute, and the drain has taken all that was sent to it.
pub spec fn is_next_minute(
  before: Frame,
  after: Frame,
  geyser: Plumbing,
  pours: [Pour],
  minute: Int,
  unlit: Site?,
) -> Bool {
  after.runoff == piped(geyser, after.pools, site_count, none) and every site: Site {
    is_sites_minute(
      before.pool(site),
      after.pools,
      geyser,
      site,
      cup_at(pours, minute, site),
      unlit,
    )
  }
}

spec fn is_run(frames: [Frame], geyser: Plumbing, pours: [Pour], unlit: Site?) -> Bool {
  frames.size == hour + 1 and frames[0] == Frame.dry() and every minute in 1..=hour {
    is_within_an_hour(frames[minute - 1])
      and frames[minute] == step(frames[minute - 1], geyser, cups_during(pours, minute), unlit)
  }
}

// Two runs that have had the same cups so far are in the same state, whatever is poured later.
pub proof fn rewinding_repeats(
  geyser: Plumbing,
  first: [Frame],
  first_pours: [Pour],
  again: [Frame],
  again_pours: [Pour],
  now: Int,
) {
  require is_run(first, geyser, first_pours, none) and is_run(again, geyser, again_pours, none)
  require 0 <= now <= hour
  require every minute in 1..=now {
    cups_during(first_pours, minute) == cups_during(again_pours, minute)
  }

  claim first[now] == again[now]

  if now > 0 {
    rewinding_repeats(geyser, first, first_pours, again, again_pours, now - 1)
  }
}

// The same goes for cups that were poured in another order, as long as no vent has two in a minute.
pub proof fn order_of_pouring_is_ignored(
  geyser: Plumbing,
  first: [Frame],
  first_pours: [Pour],
  again: [Frame],
  again_pours: [Pour],
  now: Int,
) {
  require is_run(first, geyser, first_pours, none) and is_run(again, geyser, again_pours, none)
  require 0 <= now <= hour
  require every pour in first_pours { pour.minute > now or again_pours.has(pour) }
  require every pour in again_pours { pour.minute > now or first_pours.has(pour) }
  require every one in first_pours {
    every other in first_pours {
      one.minute != other.minute or one.vent != other.vent or one == other
    }
  }

  claim first[now] == again[now]

  rewinding_repeats(geyser, first, first_pours, again, again_pours, now)
}
