// The state of Clockwork: its par, its marks, and the moves that are made with the tray's cups.
import widgets/dialog
import widgets/toasts
import ./act
import ./clockwork { Medal }
import ./par { Par }
import ./playback
import ./pours { Pour, hour }
import ./session
import ./timetable

live geyser = session.current.model.geyser

// This takes a moment. Only Clockwork reads it, so it isn't worked out before then, nor again for
// each cup.
pub live par = Par(@geyser)

pub live marks = timetable.marks(@geyser, session.cups)

// A tab can open in Clockwork, or be taken in and out by another, so no button sets the clock.
task set_clock_for_visits {
  loop {
    var show_minute = hour
    if act.current is not :clockwork {
      await until act.current is :clockwork
      show_minute = playback.minute
    }

    playback.seek(0)
    visited = copy @geyser
    await until act.current is not :clockwork or @geyser != visited
    if @geyser == visited and session.current.is_won() { playback.seek(show_minute) }
  }
}

pub fn pour(cup: Pour) {
  before = session.current.clockwork.medal
  if not session.pour_from_tray(@par, cup) {
    toasts.show("The tray has no cups left. Take one back to pour another.", kind: :warning)
  }

  announce_medal(before)
}

pub fn take_back(cup: Pour) {
  before = session.current.clockwork.medal
  session.return_to_tray(@par, cup)
  announce_medal(before)
}

// On a phone, the panel's medal is out of sight while a cup is poured.
fn announce_medal(before: Medal?) {
  if session.current.clockwork.medal is some(medal) and medal != before {
    toasts.show("Old Tardy keeps time! You've earned {medal.name}.", kind: :success)
  }
}

pub action offer_answer() {
  skip if running

  // The game refuses this par if another tab deals a new geyser while the question is open.
  asked_about = copy @par
  detail = "It replaces your cups with a set that keeps the timetable at par. "
    + "You can go on pouring, but can't earn or better a medal in this game afterward."
  if await dialog.confirm(
    "Show you how?",
    detail: detail,
    accept: "Show me",
    is_destructive: true,
  ) {
    session.show_how(asked_about)
  }
}
