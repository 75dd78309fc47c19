const splash = Pour { minute: 9, vent: :sputter, cup: :hot }

test "pouring into the untouched hour, or a trial that's gone, begins a new trial" {
  var book = Notebook()
  expect book.pour(each(untouched, 7), splash) == 1
  expect book.trials == [Trial { number: 0 }, Trial { number: 1, pours: [splash] }]
}

test "cups are kept in order of time, and a vent takes one a minute" {
  var book = Notebook()
  number = book.begin([splash])
  (earlier, beside) = (Pour { ..splash, minute: 2 }, Pour { ..splash, vent: :old_tardy })
  instead = Pour { ..splash, cup: :cold }
  for pour in [beside, earlier, instead] { expect book.pour(number, pour) == number }
  expect book.trial(number).pours == [earlier, instead, beside]

  book.take_back(number, 9, :sputter)
  expect book.trial(number).pours == [earlier, beside]
}

test "any trial but the untouched one can be torn out, and the rest keep their numbers" {
  var book = Notebook()
  expect (book.begin([splash]), book.begin([])) == (1, 2)
  book.tear_out(1)
  book.tear_out(1)
  book.tear_out(untouched)
  expect book.trials.map(trial => trial_name(trial.number)) == ["Untouched", "Trial 2"]
  expect not book.has_pours()
}
