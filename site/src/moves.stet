// The moves that one tab has made in Clockwork, for its Undo and Redo.
import extra/undo
import ./clockwork { Clockwork }
import ./dealer { Model }
import ./game { Game }
import ./pours { Pour }

pub type Way = back | forward

pub type Moves {
  tables: undo.History<List<Pour>>,
  // How this tab left things. If the saved game has anything else, another tab has been at it.
  left: (Model, Clockwork)? = none,
}

// Undo goes back to the first move, however many there have been.
pub fn Moves.new() -> Moves {
  Moves { tables: undo.History.new(max_steps: Size.largest()) }
}

pub fn Moves.can_step(self, way: Way) -> Bool {
  if way is :back { @tables.can_undo() } else { @tables.can_redo() }
}

fn Moves.lead_to(self, game: Game) -> Bool { @left == (game.model, game.clockwork) }

// Notes what this tab has just done to the game, which is a move only if it changed the cups.
pub fn Moves.note(edit self, before: Game, after: Game) {
  if not @lead_to(before) { @tables.clear() }
  if after.clockwork.cups != before.clockwork.cups { @tables.record(before.clockwork.cups) }
  @left = (after.model, after.clockwork)
}

// Undoes or redoes a move, and returns the moves as they then stand.
pub fn Moves.stepped(take self, way: Way, edit game: Game) -> Moves {
  if not @lead_to(game) { return Moves() }

  var cups = copy game.clockwork.cups
  if way is :back { @tables.undo(edit cups) } else { @tables.redo(edit cups) }
  game.put_back(cups)
  @left = (game.model, game.clockwork)
  self
}
