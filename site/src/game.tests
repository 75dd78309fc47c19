import ./by_hand { work_out }
import ./dealer { Rank, Serial, deal }
import ./samples { fooled, solved, won }

const splash = Pour { minute: 5, vent: :pipsqueak, cup: :cold }

fn forecast(game: Game) -> Schedule {
  :waiting(pours) = game.stage else panic("no crowd is waiting")
  next_three(game.cutaway, pours)
}

test "the crowd comes only once a trial has been poured, and the cutaway matches" {
  var game = solved(:junior, 1)
  expect game.can_call_crowd()
  if each(true, false) {
    game.discard_trial(1)
  } else {
    game.redraw(game.cutaway.without(:old_tardy))
  }

  game.call_crowd()
  expect game.stage is :studying
}

test "the true cutaway's forecast wins three stars, and a win can't be walked away from" {
  var game = solved(:junior, 1)
  game.call_crowd()
  game.post(forecast(game))
  expect game.return_to_bench() is none
  expect game.is_won() and game.stars() == 3
}

test "one time that's a minute out loses a star, and the show goes in the notebook" {
  var game = solved(:junior, 1)
  game.call_crowd()
  :waiting(pours) = copy game.stage else panic("no crowd is waiting")
  var times: List<Int> = forecast(game)
  times[each(0..3)] += 1
  game.post(times)
  expect not game.is_won()
  expect game.return_to_bench() == 2
  expect game.notebook.trial(2).pours == pours and game.stars() == 2
}

test "a crowd can be sent away for nothing, but the next one pours other cups" {
  var game = solved(:junior, 1)
  game.call_crowd()
  first = copy game.stage
  expect game.return_to_bench() is none
  game.call_crowd()
  expect game.stage is :waiting(_) and game.stage != first and game.stars() == 3
}

test "nothing can be poured, redrawn or discarded in front of the crowd" {
  var game = solved(:junior, 1)
  game.call_crowd()
  before = copy game
  _ = game.pour(1, Pour { ..splash, minute: 9 })
  expect game.begin_trial() is none
  game.take_back(1, splash.minute, splash.vent)
  game.discard_trial(1)
  game.redraw(Plumbing())
  game.call_crowd()
  expect game == before
}

test "five core samples mend any cutaway, so every game can be won" (
  rank: Rank,
  serial: Serial,
  guesses: List<(Site, Chamber)>,
) {
  var game = Game(deal(rank, serial)), guess = Plumbing()
  for (site, chamber) in guesses { guess.dig(site, chamber) }
  game.redraw(guess)
  for _ in 0..9 { game.drill() }
  expect game.cutaway == game.model.geyser
    or game.cutaway == game.model.geyser.with_pockets_traded()
  expect game.hints <= 5

  _ = game.pour(0, splash)
  game.call_crowd()
  game.post(forecast(game))
  expect game.is_won() and game.stars() >= 1
}

test "the times are held to the model, even if the cutaway forecasts others" {
  var game = fooled()
  game.call_crowd()
  :waiting(pours) = copy game.stage else panic("no crowd is waiting")
  real = work_out(game.model.geyser, pours).boil_times(:old_tardy).filter(minute => minute > 15)
  expect forecast(game) != real[..3]

  trusts_cutaway = each(true, false)
  game.post(if trusts_cutaway { forecast(game) } else { [real[0], real[1], real[2]] })
  expect game.is_won() == not trusts_cutaway
  expect game.verdict(60).all(row => row.outcome is :on_time) == not trusts_cutaway
}

fn try_clockwork(edit game: Game, par: Par) {
  game.enter_clockwork()
  _ = game.pour_from_tray(par, splash)
  game.return_to_tray(par, 9, splash.vent)
  game.show_how(par)
}

test "Clockwork is shut at the bench, in front of the crowd and after a failed show" {
  var game = solved(:junior, 1)
  moves = each(0..3)
  if moves >= 1 { game.call_crowd() }
  if moves == 2 { game.post([20, 30, 42]) }
  before = copy game
  try_clockwork(edit game, Par(game.model.geyser))
  expect game == before
}

test "Clockwork changes nothing else of a won game, and takes no other geyser's par" {
  var game = won(:junior, 1)
  serial = each(1, 2)
  try_clockwork(edit game, Par(deal(:junior, serial).geyser))
  expect game.is_in_clockwork and (game.clockwork == Clockwork()) == (serial == 2)
  expect Game { ..game, clockwork: Clockwork(), is_in_clockwork: false } == won(:junior, 1)
}
