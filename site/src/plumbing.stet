// What lies under a geyser: its chambers, and the channels between them. The ranger's model and the
// player's cutaway are both a Plumbing.
import json { Json }

// The places where a chamber can be, from the top of the hill to the bottom.
pub table Site | label: Str     | has_vent: Bool {
  pipsqueak    | "Pipsqueak"    | true
  upper_pocket | "Upper pocket" | false
  sputter      | "Sputter"      | true
  lower_pocket | "Lower pocket" | false
  old_tardy    | "Old Tardy"    | true
}

pub const site_count = 5
pub const vents: List<Site> = [:pipsqueak, :sputter, :old_tardy]

pub fn Site.is_above(self, other: Site) -> Bool { Int(self) < Int(other) }

// The hill runs one way, so no channels can form a loop.
claim every site: Site {
  every other: Site { not (site.is_above(other) and other.is_above(site)) }
}

claim every at in 1..site_count { Site.all[at - 1].is_above(Site.all[at]) }

pub table Flame | degrees_a_minute: Int {
  low           | 10
  medium        | 15
  high          | 30
}

pub type Capacity = Int where 2 <= it <= 9

// The units of water that a spring adds each minute.
pub type Flow = Int where 0 <= it <= 2

pub data Chamber {
  capacity: Capacity = 4,
  flame: Flame = :medium,
  spring: Flow = 1,
  // The chamber that this one overflows into, or none for the drain.
  outlet: Site? = none,
}

pub type Plumbing { chambers: List<Chamber?> }
  claim @chambers.size == site_count
  // Every channel runs downhill, and ends in a chamber.
  claim every site in Site.all {
    if @chambers[Int(site)]?.outlet is some(target) {
      site.is_above(target) and @chambers[Int(target)] is not none
    }
  }

// Solid rock.
pub fn Plumbing.new() -> Plumbing { Plumbing { chambers: [none, none, none, none, none] } }

pub fn Plumbing.at(self, site: Site) -> Chamber? { @chambers[Int(site)] }

pub fn Plumbing.has(self, site: Site) -> Bool { @at(site) is not none }

pub fn Plumbing.sites(self) -> List<Site> { Site.all.filter(site => @has(site)) }

pub fn Plumbing.can_spill(self, from: Site, outlet: Site?) -> Bool {
  target = outlet else return true
  from.is_above(target) and @has(target)
}

// Digs a chamber, or replaces the one that's there. A channel that can't be cut goes to the drain.
pub fn Plumbing.dig(edit self, site: Site, chamber: Chamber) {
  claim @has(site)
  claim if (old self).can_spill(site, chamber.outlet) { @at(site) == chamber }
  claim every other: Site { other == site or @at(other) == (old self).at(other) }

  outlet = if @can_spill(site, chamber.outlet) { chamber.outlet } else { none }
  @chambers[Int(site)] = Chamber { ..chamber, outlet }
}

// Like `dig`, but a channel into solid rock gets a plain chamber to end in.
pub fn Plumbing.dig_through(edit self, site: Site, chamber: Chamber) {
  if chamber.outlet is some(target) and site.is_above(target) and not @has(target) {
    @dig(target, Chamber {})
  }

  @dig(site, chamber)
}

// The same plumbing with one chamber filled in. The channels that led to it go where its own did.
pub fn Plumbing.without(self, site: Site) -> Plumbing {
  claim every other: Site { result.has(other) == (other != site and @has(other)) }
  claim every other: Site {
    if other != site and @at(other) is some(chamber) {
      outlet = if chamber.outlet == site { @at(site)?.outlet } else { chamber.outlet }
      result.at(other) == Chamber { ..chamber, outlet }
    }
  }

  onward = @at(site)?.outlet
  var chambers = @chambers.map(chamber => rerouted(chamber, site, onward))
  chambers[Int(site)] = none
  Plumbing { chambers }
}

fn rerouted(found: Chamber?, from: Site, to: Site?) -> Chamber? {
  chamber = try found
  if chamber.outlet == from { Chamber { ..chamber, outlet: to } } else { chamber }
}

// The same plumbing with whatever is at the two pocket sites traded, each keeping its channels.
// It's none if one of those would then run uphill.
pub fn Plumbing.with_pockets_traded(self) -> Plumbing? {
  chambers = Site.all.map(site => {
    @at(traded(site)).map(chamber => Chamber { ..chamber, outlet: chamber.outlet.map(traded) })
  })

  for site in Site.all {
    if chambers[Int(site)]?.outlet is some(target) and not site.is_above(target) { return none }
  }

  Plumbing { chambers }
}

table traded(site: Site) -> Site {
  :upper_pocket => :lower_pocket
  :lower_pocket => :upper_pocket
  else          => site
}

// Whether water that overflows from one site can reach another, through any chambers between.
pub fn Plumbing.feeds(self, from: Site, to: Site) -> Bool {
  next = @at(from)?.outlet else return false
  next == to or @feeds(next, to)
}

pub Site is Json
pub Flame is Json
pub Chamber is Json
pub Plumbing is Json
