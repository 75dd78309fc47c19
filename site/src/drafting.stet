// Changes to the cutaway, their Undo history, and the site that's being worked on.
import extra/undo
import ./plumbing { Chamber, Plumbing, Site }
import ./session

// A walk through "Spills into". The arrow keys choose each outlet that they pass, so each choice
// starts over from the cutaway and the history that the walk began with. It has `reached` the
// cutaway of its latest choice.
data Walk { start: Plumbing, history: undo.History<Plumbing>, reached: Plumbing }

var chosen_site = Site.pipsqueak
var history = undo.History<Plumbing>.new()
var walk: Walk? = none

live cutaway = session.current.cutaway

pub live sites = session.current.model.rank.sites()
pub live site = if @sites.has(@chosen_site) { @chosen_site } else { Site.pipsqueak }
pub live can_undo = @history.can_undo()
pub live can_redo = @history.can_redo()

pub fn choose(place: Site) { @chosen_site = place }

// Each change that has been made is one step for Undo, or none if the cutaway is as it was before.
fn record_step(before: Plumbing) {
  if @cutaway != before { @history.record(before) }
}

fn redraw(before: Plumbing, after: Plumbing) {
  session.redraw(after)
  record_step(before)
}

fn dug(take plumbing: Plumbing, place: Site, chamber: Chamber) -> Plumbing {
  plumbing.dig_through(place, chamber)
  plumbing
}

// A channel out of solid rock gets a plain chamber to start from.
fn connected(plumbing: Plumbing, from: Site, outlet: Site?) -> Plumbing {
  chamber = plumbing.at(from) else Chamber {}
  dug(plumbing, from, Chamber { ..chamber, outlet })
}

pub fn dig(place: Site, chamber: Chamber) { redraw(@cutaway, dug(@cutaway, place, chamber)) }

pub fn fill_in(place: Site) { redraw(@cutaway, @cutaway.without(place)) }

// Leads a chamber's channel to another site or to the drain. Returns false if that's uphill.
pub fn connect(from: Site, outlet: Site?) -> Bool {
  if outlet is some(target) and not from.is_above(target) { return false }
  redraw(@cutaway, connected(@cutaway, from, outlet))
  true
}

// Leads a channel in place of the walk's latest choice, or begins a new walk if anything else has
// changed the cutaway since then.
pub fn walk_to(from: Site, outlet: Site?) {
  var start = copy @cutaway
  if @walk is some(under_way) and under_way.reached == start {
    start = under_way.start
    @history = under_way.history
  }

  reached = connected(start, from, outlet)
  @walk = Walk { start, history: @history, reached }
  redraw(start, reached)
}

pub fn end_walk() { @walk = none }

// Takes the hint, and returns the site that it put right.
pub fn drill() -> Site? {
  place = try session.current.site_to_drill()
  before = copy @cutaway

  // If the hint went into a newer save than this tab's, Undo would erase another tab's work.
  was_up_to_date = session.drill()
  if was_up_to_date { record_step(before) }
  choose(place)
  place
}

pub fn step_back() {
  var earlier = copy @cutaway
  if @history.undo(edit earlier) { session.redraw(earlier) }
}

pub fn step_forward() {
  var later = copy @cutaway
  if @history.redo(edit later) { session.redraw(later) }
}

pub fn forget_history() {
  @history.clear()
  if edit @walk is some(under_way) { under_way.history.clear() }
}
