// The last act: the cups that the player pours to keep the timetable, and the medal that they earn.
import json { Json }
import ./par { Par }
import ./pours { Pour, cup_at }
import ./timetable { is_kept }

// From the worst to the best.
pub table Medal | title: Str {
  bronze        | "Bronze"
  silver        | "Silver"
  gold          | "Gold"
}

const spare_cups = 3

pub type Clockwork {
  pub readonly cups: List<Pour> = [],
  pub readonly medal: Medal? = none,
  pub readonly was_shown_how: Bool = false,
}

pub fn Clockwork.new() -> Clockwork { Clockwork {} }

pub fn Clockwork.cups_left(self, par: Par) -> Int { par.cups.size + spare_cups - @cups.size }

// Adds a cup, in place of any other at that vent and minute. Returns false if the tray is empty.
pub fn Clockwork.pour(edit self, par: Par, pour: Pour) -> Bool {
  if @cups_left(par) <= 0 and cup_at(@cups, pour.minute, pour.vent) is none { return false }

  @cups.retain(other => other.minute != pour.minute or other.vent != pour.vent)
  @cups.push(pour)
  @cups.sort_by(it => (it.minute, Int(it.vent)))
  @award(par)
  true
}

pub fn Clockwork.take_back(edit self, par: Par, pour: Pour) {
  @cups.retain(other => other.minute != pour.minute or other.vent != pour.vent)
  @award(par)
}

pub fn Clockwork.show_how(edit self, par: Par) {
  @cups = par.cups
  @was_shown_how = true
}

fn Clockwork.award(edit self, par: Par) {
  if @was_shown_how or not is_kept(par.geyser, @cups) { return }
  earned = medal_for(@cups.size - par.cups.size)
  if @medal is some(best) and Int(best) >= Int(earned) { return }
  @medal = earned
}

table medal_for(cups_over_par: Int) -> Medal {
  0    => :gold
  1    => :silver
  else => :bronze
}

pub Medal is Json
pub Clockwork is Json
