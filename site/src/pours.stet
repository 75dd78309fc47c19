// The cups of water that are poured into the vents during one hour.
import json { Json }
import ./plumbing { Site }

pub const hour = 60
pub const cup_units = 3

// Minute 0 is the dry start, and minute 1 is the first in which anything happens.
pub type Minute = Int where 1 <= it <= hour

pub table Cup | degrees: Int {
  hot         | 30
  cold        | -30
}

pub data Pour { minute: Minute, vent: Site, cup: Cup } where vent.has_vent

// A vent takes one cup a minute.
pub fn cup_at(pours: [Pour], minute: Int, vent: Site) -> Cup? {
  // No cup is missed, and none is made up.
  claim (result is none) == every pour in pours { pour.minute != minute or pour.vent != vent }
  claim if result is some(cup) {
    any pour in pours {
      pour.minute == minute and pour.vent == vent and pour.cup == cup
    }
  }

  pours.first_where(pour => pour.minute == minute and pour.vent == vent)?.cup
}

pub spec fn is_at(pour: Pour, minute: Int, vent: Site) -> Bool {
  pour.minute == minute and pour.vent == vent
}

// Adds a cup, in place of any other at its vent and minute. The cups are kept in order of time, and
// from the top of the hill down within a minute.
pub fn put_cup(edit pours: List<Pour>, pour: Pour) {
  remove_cup(edit pours, pour.minute, pour.vent)
  pours.push(pour)
  pours.sort_by(it => (it.minute, Int(it.vent)))
}

pub fn remove_cup(edit pours: List<Pour>, minute: Int, vent: Site) {
  pours.retain(pour => pour.minute != minute or pour.vent != vent)
}

pub Cup is Json
pub Pour is Json
