// The game in hand, and the trial that's on the table.
import storage
import ./dealer { Rank, Serial, deal }
import ./drafting
import ./game { Game }
import ./notebook
import ./plumbing { Plumbing, Site }
import ./pours { Pour }
import ./show { Pick, Schedule }
import ./tray

// Undo forgets its steps when another tab saves, or it would erase that tab's work.
live saved = storage.slot("game", Game(deal(:junior, 1)), on.outside_change: forget_history())

pub live current = @saved.value
pub live answer = @current.answer()

var chosen_trial = notebook.untouched
pub live trial = @current.notebook.trial(@chosen_trial)

// The numbers of the trials that the cutaway gets wrong.
pub live unmatched_trials = @current.notebook.trials
  .filter(trial => not trial.is_matched(@current.model.geyser, @current.cutaway))
  .map(trial => trial.number)

fn forget_history() {
  drafting.forget_history()
  tray.forget_moves()
}

// The change is made to the newest save, which may be another tab's that this one hasn't heard of.
pub fn change<R: Owned>(make: pure fn(edit Game) -> R) -> R { @saved.change(make) }

pub fn start(rank: Rank, serial: Serial) {
  @saved.set(Game(deal(rank, serial)))
  @chosen_trial = notebook.untouched
  forget_history()
}

pub fn choose_trial(number: Int) { @chosen_trial = number }

pub fn begin_trial() {
  if @saved.change(it => it.begin_trial()) is some(number) { @chosen_trial = number }
}

pub fn pour(cup: Pour) {
  number = @trial.number
  @chosen_trial = @saved.change(it => it.pour(number, cup))
}

pub fn take_back(minute: Int, vent: Site) {
  number = @trial.number
  @saved.change(it => it.take_back(number, minute, vent))
}

pub fn discard_trial() {
  number = @trial.number
  @saved.change(it => it.discard_trial(number))
  @chosen_trial = notebook.untouched
}

pub fn redraw(cutaway: Plumbing) { @saved.change(it => it.redraw(cutaway)) }

// Returns whether the newest save was the one that this tab had.
pub fn drill() -> Bool {
  known = copy @current
  @saved.change(it => {
    was_known = it == known
    it.drill()
    was_known
  })
}

pub fn call_crowd() { @saved.change(it => it.call_crowd()) }

pub fn pick(nth: Int, minute: Pick?) { @saved.change(it => it.pick(nth, minute)) }

pub fn post(times: Schedule) { @saved.change(it => it.post(times)) }

pub fn return_to_bench() {
  if @saved.change(it => it.return_to_bench()) is some(number) { @chosen_trial = number }
}

pub fn enter_clockwork() { @saved.change(it => it.enter_clockwork()) }

pub fn leave_clockwork() { @saved.change(it => it.leave_clockwork()) }
