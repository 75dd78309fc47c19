// The player's experiments. A trial is just its cups, since the same cups give the same hour.
import json { Json }
import ./plumbing { Plumbing, Site }
import ./pours { Pour }
import ./readings { look_alike }
import ./water { run }

// The number of the trial in which nothing is poured.
pub const untouched = 0

pub data Trial { key number: Int, pours: List<Pour> = [] }

pub fn trial_name(number: Int) -> Text {
  if number == untouched { "Untouched" } else { "Trial {number}" }
}

pub fn Trial.is_matched(self, geyser: Plumbing, cutaway: Plumbing) -> Bool {
  look_alike(run(geyser, @pours), run(cutaway, @pours))
}

pub type Notebook { pub readonly trials: List<Trial> }
  // The untouched hour is always there to compare with.
  claim @trials.size >= 1 and @trials[0].number == untouched and @trials[0].pours.is_empty()

pub fn Notebook.new() -> Notebook { Notebook { trials: [Trial { number: untouched }] } }

// The trial with this number, or the untouched one if it has been torn out.
pub fn Notebook.trial(self, number: Int) -> Trial { @trials[@page_of(number)] }

fn Notebook.page_of(self, number: Int) -> Int {
  @trials.find_where(trial => trial.number == number) else 0
}

pub fn Notebook.has_pours(self) -> Bool { @trials.any(trial => not trial.pours.is_empty()) }

// Returns the new trial's number.
pub fn Notebook.begin(edit self, pours: List<Pour>) -> Int {
  number = @trials[@trials.size - 1].number + 1
  @trials.push(Trial { number, pours })
  number
}

// Adds a cup, in place of any other at that vent and minute, and returns the number of the trial
// that it went into. Pouring into the untouched hour begins a new one.
pub fn Notebook.pour(edit self, number: Int, pour: Pour) -> Int {
  page = @page_of(number)
  if page == 0 { return @begin([pour]) }

  @take_back(number, pour.minute, pour.vent)
  @trials[page].pours.push(pour)
  @trials[page].pours.sort_by(it => (it.minute, Int(it.vent)))
  number
}

pub fn Notebook.take_back(edit self, number: Int, minute: Int, vent: Site) {
  page = @page_of(number)
  @trials[page].pours.retain(pour => pour.minute != minute or pour.vent != vent)
}

pub fn Notebook.tear_out(edit self, number: Int) {
  page = @page_of(number)
  if page > 0 { _ = @trials.remove(page) }
}

pub Trial is Json
pub Notebook is Json
