// The state of Clockwork: its cups, par and marks, and this tab's moves, for Undo and Redo.
import widgets/dialog
import widgets/toasts
import ./act
import ./clockwork { Medal }
import ./game { Game }
import ./moves { Moves, Way }
import ./par { Par }
import ./playback
import ./plumbing { Site }
import ./pours { Pour, hour }
import ./readings { times }
import ./session
import ./show { judge }
import ./timetable
import ./water { run }

live geyser = session.current.model.geyser

// This takes a moment. Only Clockwork reads it, so it isn't worked out before then, nor again for
// each cup.
pub live par = Par(@geyser)

pub live cups = session.current.clockwork.cups
pub live real_hour = run(@geyser, @cups)
pub live marks = timetable.marks(@geyser, @cups)

// The sign marks each time as the clock passes it. The clock can't pass 11:00, so that's when it
// gives up on a time at 11:00.
pub live sign = if playback.minute == hour {
  @marks
} else {
  judge(@marks.map(row => row.minute), times(@real_hour, :old_tardy), playback.minute)
}

var moves = Moves()

pub live can_undo = @moves.can_step(:back)
pub live can_redo = @moves.can_step(:forward)

// A tab can open in Clockwork, or be taken in and out by another, so no button sets the clock.
task set_clock_for_visits {
  loop {
    var show_minute = hour
    if act.current is not :clockwork {
      await until act.current is :clockwork
      show_minute = playback.minute
    }

    playback.seek(0)
    visited = copy @geyser
    await until act.current is not :clockwork or @geyser != visited
    if @geyser == visited and session.current.is_won() { playback.seek(show_minute) }
  }
}

fn make_move<R: Owned>(move: pure fn(edit Game) -> R) -> R {
  (before, answer) = session.change(it => (copy it, move(edit it)))
  @moves.note(before, session.current)
  answer
}

pub fn step_through_moves(way: Way) {
  made = copy @moves
  if made.can_step(way) { @moves = session.change(it => made.stepped(way, edit it)) }
}

pub fn forget_moves() { @moves = Moves() }

pub fn pour(cup: Pour) {
  known_par = @par
  before = session.current.clockwork.medal
  if not make_move(it => it.pour_from_tray(known_par, cup)) {
    toasts.show("The tray has no cups left. Take one back to pour another.", kind: :warning)
  }

  announce_medal(before)
}

pub fn take_back(minute: Int, vent: Site) {
  known_par = @par
  before = session.current.clockwork.medal
  make_move(it => it.return_to_tray(known_par, minute, vent))
  announce_medal(before)
}

// On a phone, the panel's medal is out of sight while a cup is poured.
fn announce_medal(before: Medal?) {
  if session.current.clockwork.medal is some(medal) and medal != before {
    toasts.show("Old Tardy keeps time! You've earned {medal.name}.", kind: :success)
  }
}

pub action offer_answer() {
  skip if running

  // The game refuses this par if another tab deals a new geyser while the question is open.
  asked_about = copy @par
  detail = "It replaces your cups with a set that keeps the timetable at par. "
    + "You can go on pouring, but can't earn or better a medal in this game afterward."
  if await dialog.confirm(
    "Show you how?",
    detail: detail,
    accept: "Show me",
    is_destructive: true,
  ) {
    make_move(it => it.show_how(asked_about))
  }
}
