// Changes to the cutaway, and the site that's being worked on.
import extra/undo
import ./plumbing { Chamber, Plumbing, Site }
import ./session

var chosen_site = Site.pipsqueak
var history = undo.History<Plumbing>.new()

// Each try in the list of outlets takes the last one's place, in the history too.
var history_before_rerouting = undo.History<Plumbing>.new()

pub live sites = session.current.model.rank.sites()
pub live site = if @sites.has(@chosen_site) { @chosen_site } else { Site.pipsqueak }
pub live can_undo = @history.can_undo()
pub live can_redo = @history.can_redo()

pub fn choose(place: Site) { @chosen_site = place }

fn redraw(cutaway: Plumbing) { redraw_from(copy session.current.cutaway, cutaway) }

fn redraw_from(before: Plumbing, cutaway: Plumbing) {
  session.redraw(cutaway)
  if session.current.cutaway != before { @history.record(before) }
}

pub fn dig(place: Site, chamber: Chamber) {
  var cutaway = copy session.current.cutaway
  cutaway.dig_through(place, chamber)
  redraw(cutaway)
}

pub fn fill_in(place: Site) { redraw(session.current.cutaway.without(place)) }

// Takes the hint, and returns the site that it put right.
pub fn drill() -> Site? {
  place = try session.current.site_to_drill()
  @history.record(session.current.cutaway)
  session.drill()
  choose(place)
  place
}

pub fn forget_history() {
  @history.clear()
  @history_before_rerouting.clear()
}

pub fn step_back() {
  var cutaway = copy session.current.cutaway
  if @history.undo(edit cutaway) { session.redraw(cutaway) }
}

pub fn step_forward() {
  var cutaway = copy session.current.cutaway
  if @history.redo(edit cutaway) { session.redraw(cutaway) }
}

// Leads a chamber's channel to another site or to the drain. Returns false if that's uphill.
pub fn connect(from: Site, outlet: Site?) -> Bool {
  if outlet is some(target) and not from.is_above(target) { return false }
  chamber = session.current.cutaway.at(from) else Chamber {}
  dig(from, Chamber { ..chamber, outlet })
  true
}

// The cutaway before and after a channel was led to one outlet after another.
pub type Rerouting { before: Plumbing, after: Plumbing }

// Leads a channel in place of the `last` try, unless the cutaway has changed since then.
pub fn reroute(from: Site, outlet: Site?, last: Rerouting?) -> Rerouting {
  var before = copy session.current.cutaway
  if last is some(done) and done.after == before {
    before = done.before
    @history = @history_before_rerouting
  } else {
    @history_before_rerouting = @history
  }

  chamber = before.at(from) else Chamber {}
  var after = copy before
  after.dig_through(from, Chamber { ..chamber, outlet })
  redraw_from(before, after)
  Rerouting { before, after }
}
