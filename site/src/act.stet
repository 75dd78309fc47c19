// Which act of the game this tab is in, and how the acts differ.
import ./playback
import ./pours { hour }
import ./session

// The player experiments at the bench. A crowd is waiting until its times are posted, and the hour
// is then playing until the show is lost or won. A loss leads back to the bench, and a win on to
// Clockwork.
pub table Act | can_pour: Bool | has_cutaway: Bool | is_win_shown: Bool | minutes_a_second: F64 {
  bench       | true           | true              | false              | 1.5
  waiting     | false          | true              | false              | 2.5
  playing     | false          | true              | false              | 2.5
  lost        | false          | true              | false              | 2.5
  won         | false          | true              | true               | 2.5
  clockwork   | true           | false             | true               | 1.5
}

// The game's result is settled as soon as the times are posted, but the tab that posted them keeps
// it back while the hour plays, even if another tab enters Clockwork meanwhile.
var is_result_kept_back = false

// Views ask this and not the game, which would tell of a win too soon.
pub live current: Act = match session.current.stage {
  :studying => :bench
  :waiting(_) => :waiting
  :posted(_, _) if @is_result_kept_back => :playing
  :posted(_, _) if not session.current.is_won() => :lost
  :posted(_, _) if session.current.is_in_clockwork => :clockwork
  :posted(_, _) => :won
}

// The minute of the last eruption that the show is about.
pub live result_minute = session.answer.last() else hour

pub fn keep_result_back() { @is_result_kept_back = true }

task give_result {
  run while @is_result_kept_back and (@current is :bench or playback.now >= F64(@result_minute))

  @is_result_kept_back = false
}

// Every page test checks this after each event.
tested claim if @is_result_kept_back or not session.current.is_won() { @current is not :clockwork }
