// The game in hand, and the trial that's on the table.
import storage
import ./act
import ./dealer { Rank, Serial, deal }
import ./drafting
import ./game { Game }
import ./moves { Moves, Way }
import ./notebook
import ./par { Par }
import ./plumbing { Plumbing }
import ./pours { Pour }
import ./show { Pick, Schedule }
import ./water { run }

// Undo forgets its steps when another tab saves, or it would erase that tab's work.
live saved = storage.slot("game", Game(deal(:junior, 1)), on.outside_change: forget_history())

pub live current = @saved.value

pub var clockwork_moves = Moves()

var chosen_trial = notebook.untouched
pub live trial = @current.notebook.trial(@chosen_trial)

pub live cups = if act.current is :clockwork {
  @current.clockwork.cups
} else {
  @current.cups(@chosen_trial)
}

pub live real_hour = if act.current is :clockwork {
  run(@current.model.geyser, @cups)
} else {
  @current.shown_hour(@chosen_trial)
}

// Clockwork puts the cutaway away, and solid rock has no eruptions to outline.
pub live drawn_hour = if act.current is :clockwork {
  run(Plumbing(), [])
} else {
  run(@current.cutaway, @cups)
}

pub live untouched_hour = run(@current.model.geyser, [])

// The numbers of the trials that the cutaway gets wrong.
pub live unmatched_trials = @current.notebook.trials
  .filter(trial => not trial.is_matched(@current.model.geyser, @current.cutaway))
  .map(trial => trial.number)

fn forget_history() {
  drafting.forget_history()
  @clockwork_moves = Moves()
}

pub fn start(rank: Rank, serial: Serial) {
  @saved.set(Game(deal(rank, serial)))
  @chosen_trial = notebook.untouched
  forget_history()
}

pub fn choose_trial(number: Int) { @chosen_trial = number }

pub fn begin_trial() {
  if @saved.change(it => it.begin_trial()) is some(number) { @chosen_trial = number }
}

pub fn pour(cup: Pour) {
  number = @trial.number
  @chosen_trial = @saved.change(it => it.pour(number, cup))
}

pub fn take_back(cup: Pour) {
  number = @trial.number
  @saved.change(it => it.take_back(number, cup))
}

pub fn tear_out_trial() {
  number = @trial.number
  @saved.change(it => it.tear_out(number))
  @chosen_trial = notebook.untouched
}

pub fn redraw(cutaway: Plumbing) { @saved.change(it => it.redraw(cutaway)) }

pub fn drill() { @saved.change(it => it.drill()) }

pub fn call_crowd() { @saved.change(it => it.call_crowd()) }

pub fn pick(nth: Int, minute: Pick?) { @saved.change(it => it.pick(nth, minute)) }

pub fn post(times: Schedule) { @saved.change(it => it.post(times)) }

pub fn return_to_bench() {
  if @saved.change(it => it.return_to_bench()) is some(number) { @chosen_trial = number }
}

pub fn enter_clockwork() { @saved.change(it => it.enter_clockwork()) }

pub fn leave_clockwork() { @saved.change(it => it.leave_clockwork()) }

// The move is made on the newest save, which may be another tab's that this one hasn't heard of.
fn make_move<R: Owned>(move: pure fn(edit Game) -> R) -> R {
  (before, answer) = @saved.change(it => (copy it, move(edit it)))
  @clockwork_moves.note(before, @current)
  answer
}

pub fn pour_from_tray(par: Par, cup: Pour) -> Bool { make_move(it => it.pour_from_tray(par, cup)) }

pub fn return_to_tray(par: Par, cup: Pour) { make_move(it => it.return_to_tray(par, cup)) }

pub fn show_how(par: Par) { make_move(it => it.show_how(par)) }

pub fn step_through_moves(way: Way) {
  made = copy @clockwork_moves
  if made.can_step(way) {
    @clockwork_moves = @saved.change(it => made.stepped(way, edit it))
  }
}
