import ./by_hand { work_out }
import ./dealer { deal }

const cure = Pour { minute: 26, vent: :pipsqueak, cup: :hot }

// On Junior ranger No. 1, the cure keeps the timetable alone, and so do the next two together.
// Sputter has no chamber, and nothing that's poured after 10:52 matters.
const handy_cups: List<Pour> = [
  cure,
  Pour { minute: 23, vent: :old_tardy, cup: :cold },
  Pour { minute: 33, vent: :old_tardy, cup: :cold },
  Pour { ..cure, cup: :cold },
  Pour { minute: 26, vent: :sputter, cup: :hot },
  Pour { minute: 60, vent: :sputter, cup: :hot },
  Pour { minute: 60, vent: :sputter, cup: :cold },
  Pour { minute: 55, vent: :old_tardy, cup: :hot },
]

type Handy = Int where 0 <= it < 8
type Move = pour(Handy) | take_back(Handy) | show_how

test "a cup that replaces another doesn't earn a medal for the moment between them" {
  par = Par(deal(:junior, 1).geyser)
  var played = Clockwork()
  for nth in [5, 0, 6] { expect played.pour(par, handy_cups[nth]) }
  expect played.cups == [cure, handy_cups[6]] and played.medal == :silver
}

test "the tray and the medal follow a plain telling of the rules" (moves: List<Move>) {
  par = Par(deal(:junior, 1).geyser)
  var played = Clockwork(), table = List<Pour>(), fewest = 99, was_shown = false
  for move in moves {
    match move {
      :pour(nth) => {
        cup = handy_cups[nth]
        others = table.filter(it => (it.minute, it.vent) != (cup.minute, cup.vent))
        expect played.pour(par, cup) == (others.size < 4)
        if others.size < 4 { table = others + [cup] }
      }
      :take_back(nth) => if table.get(nth) is some(cup) {
        played.take_back(par, cup.minute, cup.vent)
        _ = table.remove(nth)
      }
      :show_how => {
        played.show_how(par)
        table = [cure]
        was_shown = true
      }
    }

    eruptions = work_out(par.geyser, table).boil_times(:old_tardy).filter(minute => minute <= 52)
    if eruptions == [12, 22, 32, 42, 52] and not was_shown { fewest = min(fewest, table.size) }
    expect played.cups == table.sorted_by(it => (it.minute, Int(it.vent)))
    expect played.cups_left(par) == 4 - table.size and played.was_shown_how == was_shown
    expect played.medal == [Medal.gold, Medal.silver, Medal.bronze, Medal.bronze].get(fewest - 1)
  }
}
