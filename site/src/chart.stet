// What the timeline shows. chart_plan.stet works out where it all goes, and chart_paint.stet paints
// it.
import ./pours { Pour }
import ./readings { Burst, Lane, bursts }
import ./show { Posting }
import ./water { Hour }

pub data Chart {
  real: Hour,
  drawn: Hour,
  untouched: Hour,
  // Whether to show how far each eruption moved from the untouched hour.
  has_delays: Bool,
  lanes_top: F64,
  cups: List<Pour>,
  // In a show, the model's readings after this minute are still a secret.
  known_until: Int,
  // The posted times in order, with the marks that they've been given so far.
  flags: List<Posting>,
}

pub fn Chart.known_bursts(self, lane: Lane) -> List<Burst> {
  bursts(@real, @untouched, lane).filter(it => it.minute <= @known_until)
}

pub fn Chart.drawn_bursts(self, lane: Lane) -> List<Burst> { bursts(@drawn, @untouched, lane) }

pub fn Chart.cups_in(self, lane: Lane) -> List<Pour> { @cups.filter(it => it.vent == lane.vent) }
