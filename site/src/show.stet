// A show for the crowd. Visitors meddle with the vents until 10:15, and the player then posts Old
// Tardy's next three eruptions.
import random { Rng }
import ./dealer { Model }
import ./plumbing { Plumbing }
import ./pours { Cup, Pour, hour }
import ./readings { times }
import ./water { run }

pub const posting_minute = 15

pub type Schedule = List<Int> where it.size == 3 and posting_minute < it[0] < it[1] < it[2] <= hour

pub fn next_three(geyser: Plumbing, pours: [Pour]) -> List<Int> {
  var coming = times(run(geyser, pours), :old_tardy).filter(minute => minute > posting_minute)
  coming.truncate(3)
  coming
}

const pranks_tried = 40

// What the visitors pour before the nth show. They have a knack for finding a cutaway's weak spot,
// and failing that, for upsetting the usual times.
pub fn mischief(model: Model, cutaway: Plumbing, nth: Int) -> List<Pour> {
  var rng = random.stream(-model.serial, nth)
  usual = next_three(model.geyser, [])
  var chosen = List<Pour>()
  for _ in 0..pranks_tried {
    pours = prank(edit rng)
    coming = next_three(model.geyser, pours)
    if coming.size < 3 { continue }
    if coming != next_three(cutaway, pours) { return pours }
    if coming != usual or chosen.is_empty() { chosen = pours }
  }

  chosen
}

// One cup in each five minutes before the times are posted.
fn prank(edit rng: Rng) -> List<Pour> {
  [1, 6, 11].map(earliest => Pour {
    minute: earliest + rng.below(5),
    vent: plumbing.vents[rng.below(3)],
    cup: Cup.all[rng.below(2)],
  })
}

// How a posted time is faring.
pub type Outcome = awaited | overdue | on_time | early(minutes: Int) | late(minutes: Int)

pub data Posting { minute: Int, outcome: Outcome }

// The first posted time is held to the first eruption, and so on. Only the past gives anything
// away.
pub fn judge(posted: [Int], eruptions: [Int], now: Int) -> List<Posting> {
  seen = eruptions.filter(minute => minute <= now)
  List.filled_by(posted.size, nth => Posting {
    minute: posted[nth],
    outcome: outcome(posted[nth], seen.get(nth), now),
  })
}

fn outcome(due: Int, came: Int?, now: Int) -> Outcome {
  match came {
    none => if now > due { :overdue } else { :awaited }
    some(minute) if minute < due => :early(due - minute)
    some(minute) if minute > due => :late(minute - due)
    some(_) => :on_time
  }
}
