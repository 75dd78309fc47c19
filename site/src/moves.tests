import ./par { Par }
import ./samples { won }

// On Junior ranger No. 1, the first earns gold, and the next two together earn silver.
const handy_cups: List<Pour> = [
  Pour { minute: 26, vent: :pipsqueak, cup: :hot },
  Pour { minute: 23, vent: :old_tardy, cup: :cold },
  Pour { minute: 33, vent: :old_tardy, cup: :cold },
  Pour { minute: 23, vent: :old_tardy, cup: :hot },
  Pour { minute: 59, vent: :sputter, cup: :hot },
  Pour { minute: 60, vent: :sputter, cup: :hot },
]

type Handy = Int where 0 <= it < 6
type Deed = pour(Handy) | take_back(Handy) | show_how
type Turn = here(Deed) | undo | redo | elsewhere(Deed)

fn carry_out(edit game: Game, par: Par, deed: Deed) {
  match deed {
    :pour(nth) => _ = game.pour_from_tray(par, handy_cups[nth])
    :take_back(nth) => game.return_to_tray(par, handy_cups[nth].minute, handy_cups[nth].vent)
    :show_how => game.show_how(par)
  }
}

test "Undo and Redo walk along the tables that this tab has had, and change nothing else" (
  turns: List<Turn>,
) {
  var game = won(:junior, 1), moves = Moves()
  par = Par(game.model.geyser)
  var tables: List<List<Pour>> = [[]], at = 0, last_seen = copy game
  for turn in turns {
    before = copy game
    if turn is :elsewhere(deed) {
      carry_out(edit game, par, deed)
      continue
    }

    if game != last_seen { (tables, at) = ([game.clockwork.cups], 0) }
    if turn is :here(deed) {
      carry_out(edit game, par, deed)
      moves.note(before, game)
      if Set.of(game.clockwork.cups) != Set.of(before.clockwork.cups) {
        at += 1
        tables = tables[..at] + [game.clockwork.cups]
      }
    } else {
      moves = moves.stepped(if turn is :undo { :back } else { :forward }, edit game)
      at = if turn is :undo { max(at - 1, 0) } else { min(at + 1, tables.size - 1) }
      expect game.clockwork.medal == before.clockwork.medal
      expect game.clockwork.was_shown_how == before.clockwork.was_shown_how
    }

    expect game.clockwork.cups == tables[at]
    expect moves.can_step(:back) == (at > 0) and moves.can_step(:forward) == (at < tables.size - 1)
    last_seen = game
  }
}

test "Undo goes back through more than a thousand moves" {
  var game = won(:junior, 1), moves = Moves()
  par = Par(game.model.geyser)
  for nth in 0..1200 {
    before = copy game
    carry_out(edit game, par, :pour(if nth % 2 == 0 { 1 } else { 3 }))
    moves.note(before, game)
  }

  for _ in 0..1200 { moves = moves.stepped(:back, edit game) }
  expect game.clockwork.cups.is_empty() and not moves.can_step(:back)
}
