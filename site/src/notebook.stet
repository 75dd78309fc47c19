// The player's experiments. A trial is just its cups, since the same cups give the same hour.
import json { Json }
import ./plumbing { Plumbing, Site }
import ./pours { Pour, cup_at, is_at, put_cup, remove_cup }
import ./readings { look_alike }
import ./water { run }

// The number of the trial in which nothing is poured.
pub const untouched = 0

pub data Trial { key number: Int, pours: List<Pour> = [] }

pub fn trial_name(number: Int) -> Text {
  if number == untouched { "Untouched" } else { "Trial {number}" }
}

pub fn Trial.is_matched(self, geyser: Plumbing, cutaway: Plumbing) -> Bool {
  look_alike(run(geyser, @pours), run(cutaway, @pours))
}

pub type Notebook { pub readonly trials: List<Trial> }
  // The untouched hour is always there to compare with.
  claim @trials.size >= 1 and @trials[0].number == untouched and @trials[0].pours.is_empty()
  // No two trials share a number, so a cup can't go into the wrong one.
  // allow(slow-guard): the player begins each trial by hand, so there are few.
  claim every later in 0..@trials.size {
    every earlier in 0..later { @trials[earlier].number < @trials[later].number }
  }

pub fn Notebook.new() -> Notebook { Notebook { trials: [Trial { number: untouched }] } }

// The trial with this number, or the untouched one if it has been discarded.
pub fn Notebook.trial(self, number: Int) -> Trial {
  claim @trials.has(result)
  claim result.number
    == if @trials.any(trial => trial.number == number) { number } else { untouched }

  @trials[@page_of(number)]
}

fn Notebook.page_of(self, number: Int) -> Int {
  claim 0 <= result < @trials.size
  claim if @trials.any(trial => trial.number == number) {
    @trials[result].number == number
  } else {
    result == 0
  }

  @trials.find_where(trial => trial.number == number) else 0
}

pub fn Notebook.has_pours(self) -> Bool { @trials.any(trial => not trial.pours.is_empty()) }

// Returns the new trial's number.
pub fn Notebook.begin(edit self, pours: List<Pour>) -> Int {
  claim @trials == old @trials + [Trial { number: result, pours }]

  number = @trials[@trials.size - 1].number + 1
  @trials.push(Trial { number, pours })
  number
}

// Adds a cup, in place of any other at that vent and minute, and returns the number of the trial
// that it went into. Pouring into the untouched hour begins a new one.
pub fn Notebook.pour(edit self, number: Int, pour: Pour) -> Int {
  spec was = (old self).page_of(number)
  spec into = if was == 0 { old @trials.size } else { was }
  claim @trials.size == max(old @trials.size, into + 1) and @trials[into].number == result
  claim every other: Pour {
    @trials[into].pours.has(other)
      == (other == pour
        or old @trials[was].pours.has(other) and not is_at(other, pour.minute, pour.vent))
  }

  // It's this cup that the water gets, and not one that was there before.
  claim cup_at(@trials[into].pours, pour.minute, pour.vent) == pour.cup
  claim every page, trial in old @trials { page == into or @trials[page] == trial }

  page = @page_of(number)
  if page == 0 { return @begin([pour]) }

  put_cup(edit @trials[page].pours, pour)
  number
}

pub fn Notebook.take_back(edit self, number: Int, minute: Int, vent: Site) {
  spec from = (old self).page_of(number)
  claim @trials.size == old @trials.size and @trials[from].number == old @trials[from].number
  claim every pour: Pour {
    @trials[from].pours.has(pour)
      == (old @trials[from].pours.has(pour) and not is_at(pour, minute, vent))
  }

  claim every page, trial in old @trials { page == from or @trials[page] == trial }

  page = @page_of(number)
  remove_cup(edit @trials[page].pours, minute, vent)
}

pub fn Notebook.discard(edit self, number: Int) {
  claim every trial: Trial {
    @trials.has(trial)
      == (old @trials.has(trial) and (trial.number != number or number == untouched))
  }

  page = @page_of(number)
  if page > 0 { _ = @trials.remove(page) }
}

pub Trial is Json
pub Notebook is Json
