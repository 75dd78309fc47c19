// The moves that one tab has made in Clockwork, for its Undo and Redo.
import extra/undo
import ./clockwork { Clockwork }
import ./dealer { Model }
import ./game { Game }
import ./pours { Pour }

pub type Way = back | forward

pub type Moves {
  tables: undo.History<List<Pour>>,
  // How this tab left things. If the saved game has anything else, another tab has been at it.
  left: (Model, Clockwork)? = none,
}
  // Undo goes back to the first move, however many there have been.
  claim @tables.max_steps == Size.largest()

pub fn Moves.new() -> Moves {
  Moves { tables: undo.History.new(max_steps: Size.largest()) }
}

pub fn Moves.can_step(self, way: Way) -> Bool {
  if way is :back { @tables.can_undo() } else { @tables.can_redo() }
}

fn Moves.lead_to(self, game: Game) -> Bool { @left == (game.model, game.clockwork) }

// Notes what this tab has just done to the game, which is a move only if it changed the cups.
pub fn Moves.note(edit self, before: Game, after: Game) {
  claim @left == (after.model, after.clockwork)
  claim if after.clockwork.cups != before.clockwork.cups {
    @can_step(:back) and not @can_step(:forward)
  } else if (old self).lead_to(before) {
    identical(@tables, old @tables)
  }

  if not @lead_to(before) { @tables.clear() }
  if after.clockwork.cups != before.clockwork.cups { @tables.record(before.clockwork.cups) }
  @left = (after.model, after.clockwork)
}

// Undoes or redoes a move, and returns the moves as they then stand.
pub fn Moves.stepped(take self, way: Way, edit game: Game) -> Moves {
  claim game.clockwork.medal == old game.clockwork.medal
  claim game.clockwork.was_shown_how == old game.clockwork.was_shown_how
  claim (old self).can_step(way) or game == old game

  if not @lead_to(game) { return Moves() }

  var cups = copy game.clockwork.cups
  if way is :back { @tables.undo(edit cups) } else { @tables.redo(edit cups) }
  game.put_back(cups)
  @left = (game.model, game.clockwork)
  self
}

// The rest is for the prover.

fn after_move(moves: Moves, before: Game, after: Game) -> Moves {
  var noted = moves
  noted.note(before, after)
  noted
}

fn after_step(moves: Moves, game: Game, way: Way) -> (Moves, Game) {
  var played = game
  rest = moves.stepped(way, edit played)
  (rest, played)
}

spec fn cups_after(moves: Moves, game: Game, way: Way) -> List<Pour> {
  after_step(moves, game, way).1.clockwork.cups
}

pub proof fn undo_reverses_a_move(moves: Moves, before: Game, after: Game) {
  require after.is_won() and after.clockwork.cups != before.clockwork.cups
  claim cups_after(after_move(moves, before, after), after, :back) == before.clockwork.cups
}

pub proof fn redo_reverses_undo(moves: Moves, game: Game) {
  require moves.can_step(:back)
  claim {
    (rest, undone) = after_step(moves, game, :back)
    after_step(rest, undone, :forward).1 == game
  }
}

// Another tab has changed the cups or the geyser since this one's last move, Undo or Redo.
pub proof fn spares_another_tabs_move(moves: Moves, earlier: Game, theirs: Game, way: Way) {
  claim every mine: Game {
    not is_another_table(theirs, mine)
      or after_step(after_move(moves, earlier, mine), theirs, way).1 == theirs
  }

  claim every last: Way {
    (rest, mine) = after_step(moves, earlier, last)
    not is_another_table(theirs, mine) or after_step(rest, theirs, way).1 == theirs
  }
}

// If this tab then makes a move on top of theirs, Undo goes back through that one and no further.
pub proof fn stops_at_another_tabs_move(moves: Moves, theirs: Game, mine: Game) {
  require not moves.lead_to(theirs)
  claim not after_step(after_move(moves, theirs, mine), mine, :back).0.can_step(:back)
}

spec fn is_another_table(one: Game, other: Game) -> Bool {
  one.clockwork.cups != other.clockwork.cups or one.model != other.model
}
