// What each act puts on display, in the picture, on the timeline and in the logbook.
import ./act
import ./dealer { rangers_schedule }
import ./playback
import ./plumbing { Plumbing }
import ./readings { times }
import ./session
import ./show { Posting, judge }
import ./showtime
import ./tray
import ./water { run }

// The cups on the table are the chosen trial's, the crowd's or Clockwork's.
pub live cups = match act.current {
  :bench | :waiting | :playing | :lost | :won => session.current.cups(session.trial.number)
  :clockwork => tray.cups
}

// The model's hour under those cups.
pub live real_hour = match act.current {
  :bench | :waiting | :playing | :lost | :won => session.current.shown_hour(session.trial.number)
  :clockwork => tray.real_hour
}

// The cutaway's. Once that's put away there's only solid rock, which has no eruptions to outline.
pub live drawn_hour = if act.current.has_cutaway {
  run(session.current.cutaway, @cups)
} else {
  run(Plumbing(), [])
}

pub live untouched_hour = run(session.current.model.geyser, [])

live rangers_times = rangers_schedule(@untouched_hour)

// The times on the ranger's sign, with their marks.
pub live sign: List<Posting> = match act.current {
  :bench => judge(@rangers_times, times(@real_hour, :old_tardy), playback.minute)
  :waiting | :playing | :lost | :won => showtime.sign
  :clockwork => tray.sign
}

// The timeline's flags.
pub live flags: List<Posting> = match act.current {
  :bench => []
  :waiting | :playing | :lost | :won => showtime.marks
  :clockwork => tray.marks
}

// In Clockwork a cup can be poured at any flag's minute, so the flags fly above the lanes.
pub live has_flag_row = act.current is :clockwork

// In a show, the delays from the untouched hour would read as a verdict on the posted times.
pub live has_delays = act.current is :bench

// How much of the real plumbing the chalkboard has uncovered, from 0 to 1.
pub live uncovered = match act.current {
  :bench | :waiting | :playing | :lost => 0.0
  :won => showtime.board_drop
  :clockwork => 1.0
}

// Every page test checks this after each event.
tested claim if session.current.stage is :waiting(_) {
  playback.now <= 15.0 and showtime.known_until == 15 and @uncovered == 0.0
}
