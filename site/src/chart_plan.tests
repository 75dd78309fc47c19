// Where the timeline's lettering goes. timeline.tests reads back what's painted.
import random
import ./dealer { Rank, Serial, deal }
import ./lanes { lanes_top }
import ./pen { delay_color }
import ./plumbing { Chamber, Flame, Plumbing }
import ./pours { Cup, Pour, hour }
import ./readings { bursts, times }
import ./show { Pick, mischief }
import ./water { run }
import ./words { clock }

// The canvas on the narrowest phone, on a usual one, at its narrowest beside the lanes' names, and
// on two wide screens.
const canvases: List<(F64, F64)> = [
  (288.0, 272.0), (358.0, 272.0), (480.0, 192.0), (668.0, 192.0), (1290.0, 192.0),
]

// As in Arial, whose figures are 0.56 of its size across.
fn measure(text: Str, size: F64) -> F64 {
  var width = 0.0
  for letter in text.chars {
    width += if letter is ' ' | ':' | 'l' | 'r' | 't' { 0.33 } else { 0.56 }
  }

  width * size
}

fn at_bench(geyser: Plumbing, cutaway: Plumbing, cups: [Pour]) -> Chart {
  Chart {
    real: run(geyser, cups),
    drawn: run(cutaway, cups),
    untouched: run(geyser, []),
    has_delays: true,
    lanes_top: lanes_top(false),
    cups,
    known_until: hour,
    flags: [],
  }
}

fn in_show(bench: Chart, known_until: Int, posted: [Int]) -> Chart {
  flags = posted.sorted().map(minute => Posting { minute, outcome: :awaited })
  Chart { ..bench, has_delays: false, known_until, flags }
}

// Each thing that the lane has to say, in the words that would do, and the minute that it's about.
fn things_to_say(strip: Strip, chart: Chart) -> List<(List<Text>, Int)> {
  var things = List<(List<Text>, Int)>()
  real = chart.known_bursts(strip.lane)
  for nth, burst in real {
    things.push((["{burst.amount}"], burst.minute))
    delay = burst.delay else continue
    start = strip.x(burst.minute) + (if strip.width < 480.0 { 5.0 } else { 8.0 })
    end = real.get(nth + 1).map(next => strip.bar(next).left - 14.0) else strip.width
    fits = start + measure(words.short_delay(delay), 10.0) <= end
    if chart.has_delays and delay != 0 and fits {
      things.push(([words.delay(delay), words.short_delay(delay)], burst.minute))
    }
  }

  for minute in reverse times(chart.drawn, :old_tardy) {
    if strip.lane == :old_tardy and minute > chart.known_until {
      things.push(([clock(minute), clock(minute)[2..]], minute))
    }
  }

  things
}

// Checks all that has to hold of any chart. Returns how many captions there are, and how many of
// them leave a gap in a bar or an outline.
fn check(chart: Chart, width: F64, height: F64) -> (Int, Int) {
  planned = plan(chart, width, height, measure)
  apart = planned.flags + planned.captions.map(it => it.area)
  for nth, area in apart { expect apart[..nth].all(other => area.overlap(other) == 0.0) }

  var cutting = 0
  for strip in planned.strips[..3] {
    captions = planned.captions.filter(it => strip.ceiling <= it.area.top < strip.floor())
    things = things_to_say(strip, chart)
    expect captions.size == things.size
    for nth, (texts, minute) in things {
      (area, x) = (captions[nth].area, strip.x(minute))
      expect texts.has(captions[nth].text) and 0.0 <= area.left and area.right() <= width + 1.0
      if captions[nth].color != delay_color { expect area.left - 20.0 < x < area.right() + 20.0 }
    }

    bars = chart.known_bursts(strip.lane).map(it => strip.bar(it))
    outlines = bursts(chart.drawn, chart.untouched, strip.lane).map(it => strip.outline(it))
    feet = (bars + outlines).map(it => Area { ..it, top: strip.floor() - 5.0, height: 5.0 })
    cups = chart.cups.filter(it => it.vent == strip.lane.vent).map(it => {
      Area { left: strip.x(it.minute) - 5.0, top: strip.top, width: 10.0, height: 15.0 }
    })

    // A phone's name is in 11.25 pixels, and its padding and tick take 17 more.
    name_width = measure(strip.lane.label, 11.25) + 17.0
    name = Area {
      left: 0.0,
      top: strip.ceiling,
      width: name_width,
      height: strip.top - strip.ceiling,
    }

    for area in apart {
      expect (feet + cups + [name]).all(it => it.overlap(area) == 0.0)
    }

    cutting += captions.count(
      caption => (bars + outlines).any(it => it.overlap(caption.area) > 0.0)
    )
  }

  (planned.captions.size, cutting)
}

fn random_cutaway(edit rng: random.Rng) -> Plumbing {
  var cutaway = Plumbing()
  for vent in reverse plumbing.vents {
    (capacity, flame, spring) = (2 + rng.below(8), Flame.all[rng.below(3)], rng.below(3))
    cutaway.dig(vent, Chamber { capacity, flame, spring, outlet: plumbing.vents[rng.below(3)] })
  }

  cutaway
}

// A crowd comes only for a cutaway that matches the untouched hour, so its vents hold what the
// model's do. Its times can still be anything.
fn shown_cutaway(edit rng: random.Rng, geyser: Plumbing) -> Plumbing {
  var cutaway = copy geyser
  for vent in plumbing.vents {
    chamber = geyser.at(vent) else continue
    cutaway.dig(vent, Chamber { ..chamber, flame: Flame.all[rng.below(3)], spring: rng.below(3) })
  }

  cutaway
}

// Each vent and minute up to `last` gets a cup `per_cent` of the time.
fn random_cups(edit rng: random.Rng, last: Int, per_cent: Int) -> List<Pour> {
  var cups = List<Pour>()
  hot_in_four = rng.below(5)
  for minute in 1..=last {
    for vent in plumbing.vents {
      cup = if rng.below(4) < hot_in_four { Cup.hot } else { Cup.cold }
      if rng.below(100) < per_cent { cups.push(Pour { minute, vent, cup }) }
    }
  }

  cups
}

test "whatever is drawn, poured or posted, all the lettering is there, and it and the flags hide nothing" (
  rank: Rank,
  serial: Serial,
  seed: u32,
  known_until: Pick,
  first_flag: Pick,
) {
  var rng = random.new(seed)
  (geyser, cutaway) = (deal(rank, serial).geyser, random_cutaway(edit rng))
  bench = at_bench(geyser, cutaway, random_cups(edit rng, hour, [2, 10, 50, 100][rng.below(4)]))
  crowds = at_bench(geyser, shown_cutaway(edit rng, geyser), random_cups(edit rng, 15, 7))
  posted = [first_flag, min(first_flag + rng.below(3), hour), min(first_flag + rng.below(5), hour)]
  for (width, height) in canvases {
    for chart in [bench, in_show(crowds, 15, posted), in_show(crowds, known_until, posted)] {
      _ = check(chart, width, height)
    }
  }
}

test "a first crowd's lettering touches no bar or outline, and a trial's seldom has to" {
  set_time_limit(120s)
  (width, height) = canvases[each(1, 3)]
  var rng = random.new(1), captions = 0, cutting = 0
  for rank in Rank.all {
    for serial in 1..=100 {
      model = deal(rank, serial)
      show = at_bench(model.geyser, model.geyser, mischief(model, model.geyser, 0))
      expect check(in_show(show, 15, []), width, height).1 == 0

      trial = at_bench(model.geyser, random_cutaway(edit rng), random_cups(edit rng, hour, 2))
      (count, cut) = check(trial, width, height)
      captions += count
      cutting += cut
    }
  }

  expect 500 * cutting < captions
}
