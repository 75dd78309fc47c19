// The last act: the cups that the player pours to keep the timetable, and the medal that they earn.
import json { Json }
import ./par { Par }
import ./plumbing { Site }
import ./pours { Pour, cup_at, is_at, put_cup, remove_cup }
import ./timetable { is_kept }

// From the worst to the best.
pub table Medal | title: Str {
  bronze        | "Bronze"
  silver        | "Silver"
  gold          | "Gold"
}

const spare_cups = 3

pub type Clockwork {
  pub readonly cups: List<Pour> = [],
  pub readonly medal: Medal? = none,
  pub readonly was_shown_how: Bool = false,
}

pub fn Clockwork.new() -> Clockwork { Clockwork {} }

pub spec fn worth(medal: Medal?) -> Int {
  match medal {
    none => 0
    some(:bronze) => 1
    some(:silver) => 2
    some(:gold) => 3
  }
}

// The medal is the better of the old one and what the cups now earn, unless they were shown.
spec fn is_judged(before: Clockwork, after: Clockwork, par: Par) -> Bool {
  over = after.cups.size - par.cups.size
  earned = if over == 0 { 3 } else if over == 1 { 2 } else { 1 }
  counts = not before.was_shown_how and is_kept(par.geyser, after.cups)
  after.was_shown_how == before.was_shown_how
    and worth(after.medal) == max(worth(before.medal), if counts { earned } else { 0 })
}

// The cup takes the place of any other at its vent and minute, or else of one from the tray.
pub spec fn is_poured(before: Clockwork, after: Clockwork, par: Par, pour: Pour) -> Bool {
  is_judged(before, after, par)
    and after.cups.size <= max(before.cups.size, par.cups.size + 3)
    and after.cups.count(other => is_at(other, pour.minute, pour.vent)) == 1
    and every other: Pour {
      after.cups.has(other)
        == (other == pour or before.cups.has(other) and not is_at(other, pour.minute, pour.vent))
    }
}

pub spec fn has_room(played: Clockwork, par: Par, pour: Pour) -> Bool {
  played.cups.size < par.cups.size + 3
    or any other in played.cups { is_at(other, pour.minute, pour.vent) }
}

pub spec fn is_taken_back(
  before: Clockwork,
  after: Clockwork,
  par: Par,
  minute: Int,
  vent: Site,
) -> Bool {
  is_judged(before, after, par)
    and after.cups == before.cups.filter(other => not is_at(other, minute, vent))
}

pub fn Clockwork.cups_left(self, par: Par) -> Int { par.cups.size + spare_cups - @cups.size }

// Adds a cup, in place of any other at that vent and minute. Returns false if the tray is empty.
pub fn Clockwork.pour(edit self, par: Par, pour: Pour) -> Bool {
  claim result == has_room(old self, par, pour)
  claim if result { is_poured(old self, self, par, pour) } else { identical(self, old self) }

  if @cups_left(par) <= 0 and cup_at(@cups, pour.minute, pour.vent) is none { return false }

  put_cup(edit @cups, pour)
  @award(par)
  true
}

pub fn Clockwork.take_back(edit self, par: Par, minute: Int, vent: Site) {
  claim is_taken_back(old self, self, par, minute, vent)

  remove_cup(edit @cups, minute, vent)
  @award(par)
}

pub fn Clockwork.show_how(edit self, par: Par) {
  @cups = par.cups
  @was_shown_how = true
}

pub fn Clockwork.put_back(edit self, cups: List<Pour>) { @cups = cups }

fn Clockwork.award(edit self, par: Par) {
  if @was_shown_how or not is_kept(par.geyser, @cups) { return }
  earned = medal_for(@cups.size - par.cups.size)
  if @medal is some(best) and Int(best) >= Int(earned) { return }
  @medal = earned
}

table medal_for(cups_over_par: Int) -> Medal {
  0    => :gold
  1    => :silver
  else => :bronze
}

pub Medal is Json
pub Clockwork is Json
