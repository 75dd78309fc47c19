// A show for the crowd. Visitors meddle with the vents until 10:15, and the player then posts Old
// Tardy's next three eruptions.
import random { Rng }
import ./dealer { Model }
import ./plumbing { Plumbing }
import ./pours { Cup, Pour, hour }
import ./readings { times }
import ./water { Frame, run }

pub const posting_minute = 15

// The times that the player has picked so far for the first, second and third eruptions.
pub type Pick = Int where posting_minute < it <= hour
pub type Picks = List<Pick?> where it.size == 3
pub const no_picks: Picks = [none, none, none]

pub type Schedule = List<Int> where it.size == 3 and posting_minute < it[0] < it[1] < it[2] <= hour

pub spec fn is_in_order(minutes: [Int]) -> Bool {
  every later in 0..minutes.size {
    every earlier in 0..later { minutes[earlier] < minutes[later] }
  }
}

// These are in order, and are all of Old Tardy's eruptions after 10:15, or the first three of them.
pub spec fn are_next(minutes: [Int], frames: [Frame]) -> Bool {
  end = if minutes.size == 3 { minutes[2] } else { 60 }
  minutes.size <= 3
    and (every minute in minutes { 15 < minute <= 60 })
    and is_in_order(minutes)
    and every minute in 16..=end {
      minutes.has(minute) == (frames[minute].pool(:old_tardy).boiled > 0)
    }
}

// A show has only one right answer.
pub proof fn has_one_answer(posted: [Int], coming: [Int], frames: [Frame]) {
  require frames.size == 61 and are_next(coming, frames)
  claim if posted.size == 3 and are_next(posted, frames) { posted == coming }

  if posted.size == 3 and are_next(posted, frames) {
    // Neither list skips an eruption, so they agree one time after another.
    prove coming.size >= 1 and posted[0] == coming[0]
    prove coming.size >= 2 and posted[1] == coming[1]
    prove coming.size == 3 and posted[2] == coming[2]
  }
}

pub fn next_three(geyser: Plumbing, pours: [Pour]) -> List<Int> {
  claim are_next(result, run(geyser, pours))

  var coming = times(run(geyser, pours), :old_tardy).filter(minute => minute > posting_minute)
  coming.truncate(3)
  coming
}

const pranks_tried = 40

// What the visitors pour before the nth show. They have a knack for finding a cutaway's weak spot,
// and failing that, for upsetting the usual times.
pub fn mischief(model: Model, cutaway: Plumbing, nth: Int) -> List<Pour> {
  // The player sees every cup before posting, and the cups never leave too few eruptions to post.
  claim every pour in result { pour.minute <= 15 }
  claim result.is_empty() or next_three(model.geyser, result).size == 3

  var rng = random.stream(-model.serial, nth)
  usual = next_three(model.geyser, [])
  var chosen = List<Pour>()
  for _ in 0..pranks_tried {
    pours = prank(edit rng)
    coming = next_three(model.geyser, pours)
    if coming.size < 3 { continue }
    if coming != next_three(cutaway, pours) { return pours }
    if coming != usual or chosen.is_empty() { chosen = pours }
  }

  chosen
}

// One cup in each five minutes before the times are posted.
fn prank(edit rng: Rng) -> List<Pour> {
  [1, 6, 11].map(earliest => Pour {
    minute: earliest + rng.below(5),
    vent: plumbing.vents[rng.below(3)],
    cup: Cup.all[rng.below(2)],
  })
}

// How a posted time is faring.
pub type Outcome = awaited | overdue | on_time | early(minutes: Int) | late(minutes: Int)

pub data Posting { minute: Int, outcome: Outcome }

// Whether a posted time has the right mark, if its eruption is at the minute `comes`.
pub spec fn has_right_mark(row: Posting, comes: Int?, now: Int) -> Bool {
  has_come = comes is some(minute) and minute <= now
  match row.outcome {
    :awaited => not has_come and now <= row.minute
    :overdue => not has_come and now > row.minute
    :on_time => has_come and comes == row.minute
    :early(minutes) => has_come and minutes > 0 and comes == row.minute - minutes
    :late(minutes) => has_come and minutes > 0 and comes == row.minute + minutes
  }
}

// The first posted time is held to the first eruption, and so on. Only the past gives anything
// away.
pub fn judge(posted: [Int], eruptions: [Int], now: Int) -> List<Posting> {
  claim result.size == posted.size
  claim every nth, row in result { row.minute == posted[nth] }
  claim if is_in_order(eruptions) {
    every nth, row in result { has_right_mark(row, eruptions.get(nth), now) }
  }

  seen = eruptions.filter(minute => minute <= now)
  List.filled_by(posted.size, nth => Posting {
    minute: posted[nth],
    outcome: outcome(posted[nth], seen.get(nth), now),
  })
}

fn outcome(due: Int, came: Int?, now: Int) -> Outcome {
  match came {
    none => if now > due { :overdue } else { :awaited }
    some(minute) if minute < due => :early(due - minute)
    some(minute) if minute > due => :late(minute - due)
    some(_) => :on_time
  }
}
