// How the page says things.
import ./blame { culprits }
import ./dealer { Model, waits }
import ./plumbing { Site }
import ./pours { Pour }
import ./readings { Lane, Mismatch }
import ./show { Outcome, Posting }
import ./water { Hour, run }

// The hour runs from 10:00 to 11:00.
pub fn clock(minute: Int) -> Text { "{10 + minute / 60}:{(minute % 60).zero_pad(2)}" }

expect [0, 7, 59, 60].map(clock) == ["10:00", "10:07", "10:59", "11:00"]

pub fn cup_name(pour: Pour) -> Text {
  "{pour.cup.name} in {pour.vent.label} at {clock(pour.minute)}"
}

pub fn delay(minutes: Int) -> Text {
  if minutes < 0 { "{-minutes} early" } else { "{minutes} late" }
}

expect [-2, 3].map(delay) == ["2 early", "3 late"]

pub fn short_delay(minutes: Int) -> Text {
  if minutes < 0 { "−{-minutes}" } else { "+{minutes}" }
}

expect [-2, 3].map(short_delay) == ["−2", "+3"]

pub fn amount(lane: Lane, reading: Int) -> Text {
  if reading == 0 { return "nothing" }
  if lane == :rumbles {
    reading.with_noun("rumble", "rumbles")
  } else {
    reading.with_noun("unit", "units")
  }
}

table deed(lane: Lane) -> Text {
  :rumbles => "you hear"
  :drain   => "the drain takes"
  else     => "{lane.label} throws"
}

pub fn difference(found: Mismatch) -> Text {
  (real, drawn) = (amount(found.lane, found.real), amount(found.lane, found.drawn))
  "At {clock(found.minute)} {deed(found.lane)} {real}, but your cutaway has {drawn}."
}

expect difference(Mismatch { minute: 9, lane: :rumbles, real: 1, drawn: 2 })
  == "At 10:09 you hear 1 rumble, but your cutaway has 2 rumbles."

pub fn outcome(fate: Outcome) -> Text {
  match fate {
    :awaited => ""
    :overdue => "overdue"
    :on_time => "on time"
    :early(minutes) => "{minutes} min early"
    :late(minutes) => "{minutes} min late"
  }
}

pub fn posting(row: Posting) -> Text { "{clock(row.minute)} {outcome(row.outcome)}".trim() }

// What the ranger says, in two lines, while an eruption is overdue or has only just come.
pub fn remark(schedule: [Posting], now: Int) -> List<Text> {
  for row in schedule {
    since = now - row.minute
    match row.outcome {
      :overdue => return ["Any minute", "now, folks…"]
      :on_time if since < 3 => return ["Right on", "schedule!"]
      :late(minutes) if since - minutes < 3 => return ["Well. Better", "late, eh?"]
      :early(minutes) if since + minutes < 3 => return ["No, wait!", "Not yet!"]
      else => continue
    }
  }

  []
}

expect remark([Posting { minute: 20, outcome: :early(4) }], 18) == ["No, wait!", "Not yet!"]
expect remark([Posting { minute: 20, outcome: :early(4) }], 19).is_empty()
expect remark([Posting { minute: 20, outcome: :late(4) }], 26) == ["Well. Better", "late, eh?"]

pub fn stars(count: Int) -> Text { "★".repeat(count) + "☆".repeat(3 - count) }

// As in "Pipsqueak, the Upper pocket and Sputter".
fn names(sites: [Site]) -> Text {
  var labels = sites.map(site => if site.has_vent { "{site.label}" } else { "the {site.label}" })
  last = labels.pop() else return ""
  if labels.is_empty() { last } else { "{labels.join(", ")} and {last}" }
}

fn accusation(blamed: [Site], untouched: Hour) -> Text {
  if blamed.is_empty() { return "No one chamber does it alone." }

  vents = blamed.filter(site => site.has_vent)
  stolen = untouched.sum(frame => vents.sum(vent => frame.pool(vent).boiled))
  theft = "threw away {stolen} units in the untouched hour that were on their way to Old Tardy."
  if vents.size == blamed.size { return "Blame {names(blamed)}, who {theft}" }

  var said = "Blame {names(blamed)}. "
  if not vents.is_empty() { said.add("{names(vents)} {theft} ") }
  pocket = if blamed.size - vents.size == 1 { "The pocket" } else { "Each pocket" }
  "{said}{pocket} holds water back and then lets it go in a rush."
}

pub fn why_late(model: Model) -> Text {
  untouched = run(model.geyser, [])
  gaps = waits(untouched).sorted()
  accusation(culprits(model.geyser), untouched)
    + " Nothing spills from a chamber while it refills, so the water comes in fits and starts, and "
    + "the wait runs from {gaps[0]} to {gaps[gaps.size - 1]} minutes."
}
