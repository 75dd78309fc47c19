// The ranger's sign, carried on: the times that Old Tardy has to keep in Clockwork.
import ./dealer { waits }
import ./plumbing { Plumbing }
import ./pours { Pour, hour }
import ./readings { times }
import ./show { Posting, judge }
import ./water { run }

// The first untouched eruption, and then one after each shortest wait.
pub fn timetable(geyser: Plumbing) -> List<Int> {
  untouched = run(geyser, [])
  wait = waits(untouched).min() else return []
  first = times(untouched, :old_tardy)[0]
  List.filled_by(min((hour - first) / wait + 1, 5), nth => first + nth * wait)
}

// Whether Old Tardy's first eruptions under these cups are just the timetable's.
pub fn is_kept(geyser: Plumbing, pours: [Pour]) -> Bool {
  due = timetable(geyser)
  eruptions = times(run(geyser, pours), :old_tardy)
  eruptions.size >= due.size and eruptions[..due.size] == due
}

// Every time's mark once the hour is over, when even one at 11:00 is overdue if nothing came.
pub fn marks(geyser: Plumbing, pours: [Pour]) -> List<Posting> {
  judge(timetable(geyser), times(run(geyser, pours), :old_tardy), hour + 1)
}
