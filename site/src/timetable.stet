// The ranger's sign, carried on: the times that Old Tardy has to keep in Clockwork.
import ./dealer { waits }
import ./plumbing { Plumbing }
import ./pours { Pour, hour }
import ./readings { times }
import ./show { Posting, has_right_mark, is_in_order, judge }
import ./water { Frame, run }

// The first untouched eruption, and then one after each shortest wait.
pub fn timetable(geyser: Plumbing) -> List<Int> {
  spec seen = times(run(geyser, []), :old_tardy)
  claim result.size <= 5 and every minute in result { 1 <= minute <= 60 }
  claim is_in_order(result)
  claim if seen.size >= 2 {
    result.size >= 2
      and result[0] == seen[0]
      and is_shortest_wait(result[1] - result[0], seen)
      and (every nth in 1..result.size { result[nth] - result[nth - 1] == result[1] - result[0] })
      and (result.size == 5 or result[result.size - 1] + result[1] - result[0] > 60)
  }

  untouched = run(geyser, [])
  wait = waits(untouched).min() else return []
  first = times(untouched, :old_tardy)[0]
  List.filled_by(min((hour - first) / wait + 1, 5), nth => first + nth * wait)
}

spec fn is_shortest_wait(wait: Int, seen: [Int]) -> Bool {
  (any nth in 1..seen.size { seen[nth] - seen[nth - 1] == wait })
    and every nth in 1..seen.size { seen[nth] - seen[nth - 1] >= wait }
}

// From the minute after `start` until the last of the times, Old Tardy erupts just when it's due.
pub spec fn is_punctual(frames: [Frame], due: [Int], start: Int) -> Bool {
  every minute in start + 1..=(due.last() else 0) {
    due.has(minute) == (frames[minute].pool(:old_tardy).boiled > 0)
  }
}

// Whether Old Tardy's first eruptions under these cups are just the timetable's.
pub fn is_kept(geyser: Plumbing, pours: [Pour]) -> Bool {
  claim result == is_punctual(run(geyser, pours), timetable(geyser), 0)

  // No medal comes with a time that's marked as missed, and none is held back with all on time.
  claim result == every row in marks(geyser, pours) { row.outcome is :on_time }

  due = timetable(geyser)
  eruptions = times(run(geyser, pours), :old_tardy)
  prove if is_punctual(run(geyser, pours), due, 0) {
    every nth in 0..due.size { eruptions.get(nth) == due[nth] }
  } by {
    agree_in_turn(due, eruptions, due.size)
  }

  eruptions.size >= due.size and eruptions[..due.size] == due
}

// Two lists in order that have the same times, up to the last that's due, agree one after another.
proof fn agree_in_turn(due: [Int], eruptions: [Int], count: Int) {
  require 0 <= count <= due.size and is_in_order(due) and is_in_order(eruptions)
  require every minute in due { eruptions.has(minute) }
  require every minute in eruptions { minute > (due.last() else 0) or due.has(minute) }
  claim every nth in 0..count { eruptions.get(nth) == due[nth] }

  if count > 0 { agree_in_turn(due, eruptions, count - 1) }
}

// Every time's mark once the hour is over, when even one at 11:00 is overdue if nothing came.
pub fn marks(geyser: Plumbing, pours: [Pour]) -> List<Posting> {
  claim result.size == timetable(geyser).size
  claim every nth, row in result {
    row.minute == timetable(geyser)[nth]
      and row.outcome is not :awaited
      and has_right_mark(row, times(run(geyser, pours), :old_tardy).get(nth), 61)
  }

  judge(timetable(geyser), times(run(geyser, pours), :old_tardy), hour + 1)
}
