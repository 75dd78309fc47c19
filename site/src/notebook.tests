import ./pours { Cup }

const splash = Pour { minute: 9, vent: :sputter, cup: :hot }

test "pouring into the untouched hour, or a trial that's gone, begins a new trial" {
  var book = Notebook()
  expect book.pour(each(untouched, 7), splash) == 1
  expect book.trials == [Trial { number: 0 }, Trial { number: 1, pours: [splash] }]
}

test "cups are kept in order of time, and a vent takes one a minute" {
  var book = Notebook()
  number = book.begin([splash])
  (earlier, beside) = (Pour { ..splash, minute: 2 }, Pour { ..splash, vent: :old_tardy })
  instead = Pour { ..splash, cup: :cold }
  for pour in [beside, earlier, instead] { expect book.pour(number, pour) == number }
  expect book.trial(number).pours == [earlier, instead, beside]

  book.take_back(number, 9, :sputter)
  expect book.trial(number).pours == [earlier, beside]
}

test "any trial but the untouched one can be discarded, and the rest keep their numbers" {
  var book = Notebook()
  expect (book.begin([splash]), book.begin([])) == (1, 2)
  book.discard(1)
  book.discard(1)
  book.discard(untouched)
  expect book.trials.map(trial => trial_name(trial.number)) == ["Untouched", "Trial 2"]
  expect not book.has_pours()
}

// With so few trials and minutes, steps often meet.
type Few = Int where 0 <= it <= 2
type Step = begin | pour(Few, Few, Few, Cup) | take_back(Few, Few, Few) | discard(Few)

test "each trial has just the cups that were last poured into it" (steps: List<Step>) {
  var book = Notebook(), plain = Map<Int, Map<(Int, Site), Cup>>()
  plain[untouched] = Map()
  for step in steps {
    unused = (plain.keys().max() else 0) + 1
    match step {
      :begin => {
        expect book.begin([]) == unused
        plain[unused] = Map()
      }
      :pour(number, nth, place, cup) => {
        (minute, vent) = (nth + 1, plumbing.vents[place])
        into = if number != untouched and plain.has(number) { number } else { unused }
        expect book.pour(number, Pour { minute, vent, cup }) == into
        plain.get_or_insert(into, Map())[(minute, vent)] = cup
      }
      :take_back(number, nth, place) => {
        (minute, vent) = (nth + 1, plumbing.vents[place])
        book.take_back(number, minute, vent)
        if edit plain.get(number) is some(cups) { _ = cups.swap_remove((minute, vent)) }
      }
      :discard(number) => {
        book.discard(number)
        if number != untouched { _ = plain.swap_remove(number) }
      }
    }

    expect book.trials.map(trial => trial.number) == plain.keys().sorted()
    for number, cups in plain {
      pours = book.trial(number).pours
      expect pours.size == cups.size
      expect Map.of(pours, pour => ((Int(pour.minute), pour.vent), pour.cup)) == cups
    }
  }
}
