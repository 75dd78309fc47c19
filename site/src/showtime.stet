// The state of a show: the times being chosen, and how much of the hour has been seen.
import ./act
import ./pen { progress }
import ./playback
import ./pours { hour }
import ./session
import ./show { Pick, Posting, Schedule, judge, posting_minute }

pub live picks = session.current.picks

pub live times: List<Int> = match session.current.stage {
  :studying => []
  :waiting(_) => @picks.filter_map(pick => pick).sorted()
  :posted(_, posted) => posted
}

pub live schedule = Schedule.of(@times)

// How much of the model's hour has been seen. The rest is a secret until the result is given.
pub live known_until = if act.current is :waiting | :playing {
  max(playback.minute, posting_minute)
} else {
  hour
}

// The times, marked by as much of the hour as has been seen.
pub live marks = if act.current is :waiting {
  @times.map(minute => Posting { minute, outcome: :awaited })
} else {
  session.current.verdict(@known_until)
}

// The sign goes by the clock, even once the result is known.
pub live sign = judge(@times, session.answer, playback.minute)

pub fn begin() {
  session.call_crowd()
  playback.play_from(0)
}

// Chooses a minute for the first time that's still blank, or blanks it if it was chosen already.
pub fn pin(minute: Int) {
  if act.current is not :waiting { return }
  time = Pick.of(minute) else return
  if @picks.find_where(it => it == time) is some(nth) {
    session.pick(nth, none)
  } else if @picks.find_where(it => it is none) is some(nth) {
    session.pick(nth, time)
  }
}

pub fn post() {
  chosen = @schedule else return
  session.post(chosen)
  playback.play_from(posting_minute)
  act.keep_result_back()
}

pub fn skip_to_result() { playback.seek(act.result_minute) }

pub fn end() {
  session.return_to_bench()
  playback.seek(0)
}

// How far the chalkboard has dropped to uncover the real chambers, from 0 to 1.
pub var board_drop = 0.0

task drop_board {
  restart on act.current.is_win_shown

  @board_drop = if playback.prefers_stillness() { 1.0 } else { 0.0 }
  start = await Window.next_frame()
  while act.current.is_win_shown and @board_drop < 1.0 {
    share = progress(await Window.next_frame(), start, start + 1500.0)
    @board_drop = share * share
  }
}
