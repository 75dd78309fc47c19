// A second simulation, worked out from README.md's rules. It takes a chamber at a time through the
// whole hour, where water.stet takes a minute at a time, and the two share nothing.
import ./plumbing { Plumbing, Site }
import ./pours { Pour }

// For each site and each minute from 0 to 60, what it held at the end, and what it boiled off.
pub data Record { held: List<List<Int>>, boiled: List<List<Int>>, drained: List<Int> }

pub fn work_out(geyser: Plumbing, pours: [Pour], unlit: Site? = none) -> Record {
  zeros = List.filled(5, List.filled(61, 0))
  var record = Record { held: zeros, boiled: zeros, drained: List.filled(61, 0) }
  var arriving = zeros
  for at, site in Site.all {
    cups = pours.filter(pour => pour.vent == site)
    chamber = geyser.at(site) else {
      for minute in Set.of(cups.map(pour => pour.minute)) { record.drained[minute] += 3 }
      continue
    }

    var held = 0, degrees = 10
    for minute in 1..=60 {
      if held == chamber.capacity { degrees += [10, 15, 30][Int(chamber.flame)] }
      held += chamber.spring + arriving[at][minute]
      if cups.first_where(pour => pour.minute == minute) is some(pour) {
        held += 3
        degrees += if pour.cup == :hot { 30 } else { -30 }
      }

      degrees = degrees.clamp(10, 100)
      var onward = max(held - chamber.capacity, 0)
      held -= onward
      if held == chamber.capacity and degrees == 100 and site != unlit {
        record.boiled[at][minute] = held
        if site is :upper_pocket | :lower_pocket { onward += held }
        held = 0
        degrees = 10
      }

      record.held[at][minute] = held
      match chamber.outlet {
        some(target) => arriving[Int(target)][minute] += onward
        none => record.drained[minute] += onward
      }
    }
  }

  record
}

pub fn Record.boil_times(self, site: Site) -> List<Int> {
  List.filled_by(61, minute => minute).filter(minute => @boiled[Int(site)][minute] > 0)
}
