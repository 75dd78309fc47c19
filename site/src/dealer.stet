// Deals the ranger's models. They're made at random, and kept only if their trial run passes.
import json { Json }
import random { Rng }
import ./plumbing { Chamber, Flame, Plumbing, Site }
import ./readings { look_alike, times }
import ./water { Hour, run }

pub table Rank | title: Str      | chambers: Int | clue: Str {
  junior       | "Junior ranger" | 2             | "Two chambers, each under a vent."
  ranger       | "Ranger"        | 3             | "Three chambers, each under a vent."
  naturalist   | "Naturalist"    | 4             | "Four chambers. One is a pocket with no vent."
  geologist    | "Geologist"     | 5             | "Five chambers. Two are pockets with no vent."
}

// The sites that are worth digging at this rank.
pub fn Rank.sites(self) -> List<Site> {
  if self is :junior | :ranger { plumbing.vents } else { Site.all }
}

pub type Serial = Int where 1 <= it <= 999, "Choose a number from 1 to 999."

pub type Model {
  pub readonly rank: Rank,
  pub readonly serial: Serial,
  pub readonly geyser: Plumbing,
}
  claim erupts_repeatedly(@geyser)
  claim every site in Site.all {
    if @geyser.has(site) { is_noticeable(@geyser, site) }
  }

// Left alone, Old Tardy erupts at least four times in the hour.
fn erupts_repeatedly(geyser: Plumbing) -> Bool {
  run(geyser, []).count(frame => frame.pool(:old_tardy).boiled > 0) >= 4
}

// The untouched timeline would be different without this chamber.
fn is_noticeable(geyser: Plumbing, site: Site) -> Bool {
  not look_alike(run(geyser, []), run(geyser.without(site), []))
}

// The same rank and number always give the same model.
pub fn deal(rank: Rank, serial: Serial) -> Model {
  claim result.rank == rank and result.serial == serial

  var rng = random.stream(serial, Int(rank))
  loop {
    geyser = invent(edit rng, rank)
    if is_good_puzzle(geyser)
        and erupts_repeatedly(geyser)
        and Site.all.all(site => not geyser.has(site) or is_noticeable(geyser, site)) {
      return Model { rank, serial, geyser }
    }
  }
}

fn pick<T: Copy>(edit rng: Rng, choices: [T]) -> T { choices[rng.below(choices.size)] }

fn invent(edit rng: Rng, rank: Rank) -> Plumbing {
  var geyser = Plumbing()
  for site in reverse choose_sites(edit rng, rank).sorted_by(site => Int(site)) {
    below = geyser.sites()
    outlet: Site? = if below.is_empty() or rng.below(5) == 0 { none } else { pick(edit rng, below) }
    capacity = if site == :old_tardy { 7 + rng.below(3) } else { 2 + rng.below(5) }
    flame = pick(edit rng, Flame.all)
    spring = if site == :old_tardy { pick(edit rng, [0, 0, 1]) } else { rng.below(3) }
    geyser.dig(site, Chamber { capacity, flame, spring, outlet })
  }

  geyser
}

fn choose_sites(edit rng: Rng, rank: Rank) -> List<Site> {
  match rank {
    :junior => [pick(edit rng, [Site.pipsqueak, Site.sputter]), :old_tardy]
    :ranger => plumbing.vents
    :naturalist => plumbing.vents + [pick(edit rng, [Site.upper_pocket, Site.lower_pocket])]
    :geologist => Site.all
  }
}

// A smaller geyser steals from Old Tardy, which can't keep time. Every chamber boils often enough
// to be studied, but not so often that its lane is a blur.
fn is_good_puzzle(geyser: Plumbing) -> Bool {
  if thieves(geyser).is_empty() { return false }
  trial = run(geyser, [])
  runs_late(trial)
    and geyser.sites().all(site => 3 <= trial.count(frame => frame.pool(site).boiled > 0) <= 10)
}

// The geysers whose eruptions use up water that was on its way to Old Tardy. That needn't move any
// of its eruptions, so blame.stet decides whose fault the delay is.
fn thieves(geyser: Plumbing) -> List<Site> {
  plumbing.vents.filter(vent => geyser.feeds(vent, :old_tardy))
}

// The minutes between one of Old Tardy's eruptions and the next.
pub fn waits(frames: Hour) -> List<Int> {
  seen = times(frames, :old_tardy)
  List.filled_by(max(seen.size - 1, 0), nth => seen[nth + 1] - seen[nth])
}

// The ranger is an optimist, who expects every wait to be as short as the shortest.
pub fn rangers_schedule(untouched: Hour) -> List<Int> {
  wait = waits(untouched).min() else return []
  first = times(untouched, :old_tardy)[0]
  [first, first + wait, first + 2 * wait]
}

fn runs_late(untouched: Hour) -> Bool {
  seen = times(untouched, :old_tardy)
  seen.size >= 3 and seen[2] >= rangers_schedule(untouched)[2] + 2
}

pub Rank is Json
pub Model is Json
