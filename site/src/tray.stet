// The state of Clockwork: its par, its marks, and the moves that are made with the tray's cups.
import widgets/dialog
import widgets/toasts
import ./clockwork { Medal }
import ./par { Par }
import ./playback
import ./pours { Pour, hour }
import ./session
import ./show { Posting }
import ./timetable

live geyser = session.current.model.geyser

// This takes a moment, so it's worked out only in Clockwork, and not again for each cup.
pub live par: Par? = if session.is_in_clockwork { Par(@geyser) } else { none }

pub live marks: List<Posting> = if session.is_in_clockwork {
  timetable.marks(@geyser, session.cups)
} else {
  []
}

// A tab can open in Clockwork, or be taken in and out by another, so no button sets the clock.
task set_clock_for_visits {
  loop {
    var show_minute = hour
    if not session.is_in_clockwork {
      await until session.is_in_clockwork
      show_minute = playback.minute
    }

    playback.seek(0)
    visited = copy @geyser
    await until not session.is_in_clockwork or @geyser != visited
    if @geyser == visited and session.current.is_won() { playback.seek(show_minute) }
  }
}

pub fn pour(cup: Pour) {
  known = @par else return
  before = session.current.clockwork.medal
  if not session.pour_from_tray(known, cup) {
    toasts.show("The tray has no cups left. Take one back to pour another.", kind: :warning)
  }

  announce_medal(before)
}

pub fn take_back(cup: Pour) {
  known = @par else return
  before = session.current.clockwork.medal
  session.return_to_tray(known, cup)
  announce_medal(before)
}

// On a phone, the panel's medal is out of sight while a cup is poured.
fn announce_medal(before: Medal?) {
  if session.current.clockwork.medal is some(medal) and medal != before {
    toasts.show("Old Tardy keeps time! You've earned {medal.name}.", kind: :success)
  }
}

pub action offer_answer() {
  skip if running

  // The game refuses this par if another tab deals a new geyser while the question is open.
  asked_about = copy @par else return
  detail = "It replaces your cups with a set that keeps the timetable at par. "
    + "You can go on pouring, but can't earn or better a medal in this game afterward."
  if await dialog.confirm(
    "Show you how?",
    detail: detail,
    accept: "Show me",
    is_destructive: true,
  ) {
    session.show_how(asked_about)
  }
}
