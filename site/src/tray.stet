// The state of Clockwork: its par, its marks, and the moves that are made with the tray's cups.
import widgets/toasts
import ./par { Par }
import ./playback
import ./pours { Pour, hour }
import ./session
import ./show { Posting }
import ./timetable

live geyser = session.current.model.geyser

// This takes a moment, so it's worked out only in Clockwork, and not again for each cup.
pub live par: Par? = if session.is_in_clockwork { Par(@geyser) } else { none }

pub live marks: List<Posting> = if session.is_in_clockwork {
  timetable.marks(@geyser, session.cups)
} else {
  []
}

// Where the clock was when the win's panel was left.
var show_minute = hour

pub fn enter() {
  @show_minute = playback.minute
  session.enter_clockwork()
  playback.seek(0)
}

pub fn leave() {
  session.leave_clockwork()
  playback.seek(@show_minute)
}

pub fn pour(cup: Pour) {
  known = @par else return
  if not session.pour_from_tray(known, cup) {
    toasts.show("The tray has no cups left. Take one back to pour another.", kind: :warning)
  }
}

pub fn take_back(cup: Pour) {
  if @par is some(par) { session.return_to_tray(par, cup) }
}
