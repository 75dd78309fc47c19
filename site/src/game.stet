// One puzzle from start to finish: study the model, call the crowd, post the times, and then make
// it punctual.
import json { Json }
import ./clockwork { Clockwork, has_room, is_poured, is_taken_back, worth }
import ./dealer { Model }
import ./notebook { Notebook, Trial, untouched }
import ./par { Par }
import ./plumbing { Chamber, Plumbing, Site }
import ./pockets { mending_helps, nearer_layout, sites_to_mend, wanted_at }
import ./pours { Pour, hour, is_at }
import ./readings { look_alike }
import ./show {
  Pick, Picks, Posting, Schedule, are_next, has_one_answer, has_right_mark, judge, mischief,
  next_three, no_picks, posting_minute,
}
import ./timetable { is_kept }
import ./water { Frame, Hour, run }

pub type Stage = studying | waiting(pours: List<Pour>) | posted(pours: List<Pour>, times: Schedule)

pub type Game {
  pub readonly model: Model,
  pub readonly cutaway: Plumbing = Plumbing(),
  pub readonly notebook: Notebook = Notebook(),
  pub readonly stage: Stage = :studying,
  pub readonly picks: Picks = no_picks,
  pub readonly hints: Size = 0,
  pub readonly misses: Size = 0,
  pub readonly clockwork: Clockwork = Clockwork(),
  // Whether the player has gone on to Clockwork. act.stet says when a tab follows.
  pub readonly is_in_clockwork: Bool = false,
  crowds: Size = 0,
}
  // A crowd is only ever there for a cutaway that matches every trial.
  claim @stage is :studying or is_ready_for_crowd(@model.geyser, @cutaway, @notebook)
  claim every method { is_fair_play(old self, self) }

// What no move may do, including one that's added later.
spec fn is_fair_play(before: Game, after: Game) -> Bool {
  is_untouched = after.cutaway == before.cutaway and after.hints == before.hints
  after.model == before.model
    and (after.hints == before.hints or is_hint(before, after))
    and after.misses >= before.misses
    // Clockwork is shut until the game is won.
    and (before.is_won()
      or (after.clockwork == before.clockwork and after.is_in_clockwork == before.is_in_clockwork))
    and is_fair_medal(before.clockwork, after.clockwork, before.model.geyser)
    and match before.stage {
      // No crowd comes to find times that were picked for another.
      :studying => after.misses == before.misses
        and (after.stage is :studying or (after.stage is :waiting(_) and after.picks == no_picks))
      // The crowd's cups stay as they were poured, and nothing can be learned or mended meanwhile.
      :waiting(pours) => is_untouched
        and after.notebook == before.notebook
        and after.misses == before.misses
        and match after.stage {
          :studying => true
          :waiting(same) | :posted(same, _) => same == pours
        }
      // A win is for good, and the only way out of a failed show counts as a miss.
      :posted(_, _) => changes_only_clockwork(before, after)
        or (not before.is_won()
          and is_untouched
          and after.stage is :studying
          and after.misses == before.misses + 1)
    }
}

// A medal only gets better, and only for the player's own cups that keep this model's timetable.
spec fn is_fair_medal(before: Clockwork, after: Clockwork, geyser: Plumbing) -> Bool {
  (after.was_shown_how or not before.was_shown_how)
    and (after.medal == before.medal
      or (worth(after.medal) > worth(before.medal)
        and not after.was_shown_how
        and is_kept(geyser, after.cups)))
}

spec fn changes_only_clockwork(before: Game, after: Game) -> Bool {
  after == Game { ..before, clockwork: after.clockwork, is_in_clockwork: after.is_in_clockwork }
}

// A hint is counted once, and only for a site that was wrong and is now right.
spec fn is_hint(before: Game, after: Game) -> Bool {
  after.hints == before.hints + 1 and any site: Site {
    not before.is_right_at(site) and after.cutaway.at(site) == before.wanted(site)
  }
}

// Some trial has a cup, and the cutaway matches the model in every trial.
fn is_ready_for_crowd(geyser: Plumbing, cutaway: Plumbing, book: Notebook) -> Bool {
  claim result
    == ((any trial in book.trials { trial.pours.size > 0 }) and every trial in book.trials {
      look_alike(run(geyser, trial.pours), run(cutaway, trial.pours))
    })

  book.has_pours() and book.trials.all(trial => trial.is_matched(geyser, cutaway))
}

pub fn Game.new(model: Model) -> Game { Game { model } }

// Nothing has changed but the notebook, and in that only the trial with this number.
spec fn changes_one_trial(before: Game, after: Game, number: Int) -> Bool {
  identical(after, Game { ..before, notebook: after.notebook }) and every trial: Trial {
    trial.number == number or after.notebook.trials.has(trial) == before.notebook.trials.has(trial)
  }
}

pub fn Game.begin_trial(edit self) -> Int? {
  claim if old @stage is :studying {
    result is some(number)
      and @notebook.trials == old @notebook.trials + [Trial { number }]
      and changes_one_trial(old self, self, number)
  }

  if @stage is :studying { @notebook.begin([]) } else { none }
}

// Returns the number of the trial that the cup went into.
pub fn Game.pour(edit self, trial: Int, pour: Pour) -> Int {
  claim changes_one_trial(old self, self, result)
  claim if @stage is :studying {
    every other: Pour {
      @cups(result).has(other)
        == (other == pour
          or (old self).cups(trial).has(other) and not is_at(other, pour.minute, pour.vent))
    }
  }

  // A cup for the untouched hour begins a trial, and no other does.
  claim if (old self).notebook.trial(trial).number != untouched {
    result == trial
  } else {
    every kept in old @notebook.trials { @notebook.trials.has(kept) }
  }

  if @stage is :studying { @notebook.pour(trial, pour) } else { trial }
}

pub fn Game.take_back(edit self, trial: Int, minute: Int, vent: Site) {
  claim changes_one_trial(old self, self, trial)
  claim @notebook.trials.size == old @notebook.trials.size
  claim if @stage is :studying {
    every other: Pour {
      @cups(trial).has(other)
        == ((old self).cups(trial).has(other) and not is_at(other, minute, vent))
    }
  }

  if @stage is :studying { @notebook.take_back(trial, minute, vent) }
}

pub fn Game.discard_trial(edit self, trial: Int) {
  claim changes_one_trial(old self, self, trial)
  claim if @stage is :studying { @notebook.trial(trial).number == untouched }

  if @stage is :studying { @notebook.discard(trial) }
}

pub fn Game.redraw(edit self, cutaway: Plumbing) {
  claim if old @stage is :studying { identical(self, Game { ..old self, cutaway }) }

  if @stage is :studying { @cutaway = cutaway }
}

spec fn Game.wanted(self, site: Site) -> Chamber? { wanted_at(@cutaway, @model.geyser, site) }

spec fn Game.is_right_at(self, site: Site) -> Bool { @cutaway.at(site) == @wanted(site) }

// The highest site at which the cutaway is wrong. There are no hints in front of the crowd.
pub fn Game.site_to_drill(self) -> Site? {
  claim (result is none) == (@stage is not :studying or every site: Site { @is_right_at(site) })
  claim if result is some(wrong) {
    not @is_right_at(wrong) and every site: Site { not site.is_above(wrong) or @is_right_at(site) }
  }

  if @stage is not :studying { return none }
  layout = nearer_layout(@cutaway, @model.geyser)
  Site.all.first_where(site => @cutaway.at(site) != layout.at(site))
}

// The hint, which copies one site from the model, or from the model with its pockets traded.
pub fn Game.drill(edit self) {
  // A hint is counted exactly when it puts something right.
  claim if (old self).site_to_drill() is some(site) {
    @cutaway.at(site) == (old self).wanted(site) and @hints == old @hints + 1
  } else {
    identical(self, old self)
  }

  // No star is wasted, and hints alone finish any cutaway.
  spec was_left = sites_to_mend(old @cutaway, old @model.geyser)
  claim if @stage is :studying and was_left > 0 {
    sites_to_mend(@cutaway, @model.geyser) < was_left
  } else {
    identical(self, old self)
  }

  // It spoils none of the player's work, and gives away nothing about another site. It only digs a
  // plain chamber there if the mended channel needs one to end in.
  claim identical(self, Game { ..old self, cutaway: @cutaway, hints: @hints })
  claim if (old self).site_to_drill() is some(site) {
    every other: Site {
      was = old @cutaway.at(other)
      is_new_end = was is none and @cutaway.at(site)?.outlet == other
      other == site or @cutaway.at(other) == if is_new_end { Chamber {} } else { was }
    }
  }

  site = @site_to_drill() else return
  mended = corrected(@cutaway, site, nearer_layout(@cutaway, @model.geyser))
  proof mending_helps(@cutaway, mended, @model.geyser, site)
  @cutaway = mended
  @hints += 1
}

fn corrected(take cutaway: Plumbing, site: Site, layout: Plumbing) -> Plumbing {
  // If all above the site is right, then whatever was right stays so.
  claim if every above: Site {
    not above.is_above(site) or cutaway.at(above) == layout.at(above)
  } {
    every other: Site {
      cutaway.at(other) != layout.at(other) or result.at(other) == layout.at(other)
    }
  }

  chamber = layout.at(site) else return cutaway.without(site)
  cutaway.dig_through(site, chamber)
  cutaway
}

pub fn Game.can_call_crowd(self) -> Bool {
  @stage is :studying and is_ready_for_crowd(@model.geyser, @cutaway, @notebook)
}

// Each crowd pours its own cups, so a show can't be rehearsed by sending the last one away.
pub fn Game.call_crowd(edit self) {
  claim @cutaway == old @cutaway and @notebook == old @notebook and @hints == old @hints
  claim if old @stage is :studying and is_ready_for_crowd(@model.geyser, @cutaway, @notebook) {
    @stage is :waiting(pours)
      and (pours.is_empty() or next_three(@model.geyser, pours).size == 3)
      and every pour in pours { pour.minute <= 15 }
  } else {
    identical(self, old self)
  }

  if not @can_call_crowd() { return }
  @stage = :waiting(mischief(@model, @cutaway, @crowds))
  @picks = no_picks
  @crowds += 1
}

pub fn Game.pick(edit self, nth: Int, minute: Pick?) {
  require 0 <= nth < 3
  claim identical(self, Game { ..old self, picks: @picks })
  claim every other in 0..3 {
    @picks[other] == if other == nth and @stage is :waiting(_) { minute } else { old @picks[other] }
  }

  if @stage is :waiting(_) { @picks[nth] = minute }
}

pub fn Game.post(edit self, times: Schedule) {
  // Times that have been posted can't be changed.
  claim old @stage is :waiting(_) or identical(self, old self)
  claim if old @stage is :waiting(pours) {
    identical(self, Game { ..old self, stage: :posted(pours, times) })
  }

  :waiting(pours) = copy @stage else return
  @stage = :posted(pours, times)
}

// The cups that are on the table: the crowd's if there is one, and otherwise this trial's.
pub fn Game.cups(self, trial: Int) -> List<Pour> {
  claim match @stage {
    :studying => result == @notebook.trial(trial).pours
    :waiting(pours) | :posted(pours, _) => result == pours
  }

  match @stage {
    :studying => @notebook.trial(trial).pours
    :waiting(pours) | :posted(pours, _) => pours
  }
}

// The model's hour under those cups, as the page is given it. While the crowd waits, it's blank
// after 10:15, so a view that forgets to stop there has nothing to give away.
pub fn Game.shown_hour(self, trial: Int) -> Hour {
  claim every minute in 0..=hour {
    is_secret = @stage is :waiting(_) and minute > 15
    result[minute] == if is_secret { Frame.dry() } else { run(@model.geyser, @cups(trial))[minute] }
  }

  var frames = run(@model.geyser, @cups(trial))
  if @stage is :waiting(_) {
    for minute in posting_minute + 1..=hour { frames[minute] = Frame.dry() }
  }

  frames
}

// The show's right answer, which the page isn't given until the times have been posted.
pub fn Game.answer(self) -> List<Int> {
  claim match @stage {
    :posted(pours, _) => are_next(result, run(@model.geyser, pours))
    else => result.is_empty()
  }

  :posted(pours, _) = @stage else return []
  next_three(@model.geyser, pours)
}

// How the posted times are faring at a minute. It's the model that they're held to.
pub fn Game.verdict(self, now: Int) -> List<Posting> {
  claim match @stage {
    :posted(_, times) => result.size == 3 and every nth, row in result {
      row.minute == times[nth] and has_right_mark(row, @answer().get(nth), now)
    }
    else => result.is_empty()
  }

  :posted(_, times) = @stage else return []
  judge(times, @answer(), now)
}

pub fn Game.is_won(self) -> Bool {
  // The posted times are the model's next three eruptions, whatever the cutaway forecasts.
  claim result == (@stage is :posted(pours, times) and are_next(times, run(@model.geyser, pours)))

  // Nobody is shown three times that are on time and loses, or wins with one that isn't.
  claim result == (@verdict(hour).count(row => row.outcome is :on_time) == 3)

  :posted(pours, times) = @stage else return false
  coming = @answer()
  proof has_one_answer(times, coming, run(@model.geyser, pours))
  times == coming
}

// Sends the crowd home. A show that went wrong goes in the notebook, and this returns its number.
pub fn Game.return_to_bench(edit self) -> Int? {
  claim (@stage is :studying) == not (old self).is_won()
  claim if old @stage is :posted(pours, _) and not (old self).is_won() {
    result is some(number) and @notebook.trials == old @notebook.trials + [Trial { number, pours }]
  }

  if @is_won() { return none }
  :posted(pours, _) = replace(edit @stage, :studying) else return none
  @misses += 1
  @notebook.begin(pours)
}

pub fn Game.stars(self) -> Int {
  claim 1 <= result <= 3
  claim result == 3 - (@hints + @misses) or (result == 1 and @hints + @misses > 2)

  max(3 - @hints - @misses, 1)
}

pub fn Game.enter_clockwork(edit self) {
  claim @clockwork == old @clockwork and (@is_in_clockwork or not @is_won())

  if @is_won() { @is_in_clockwork = true }
}

pub fn Game.leave_clockwork(edit self) {
  claim @clockwork == old @clockwork and not (@is_in_clockwork and @is_won())

  if @is_won() { @is_in_clockwork = false }
}

// Par is slow to find, so the page keeps it, and it may be for a geyser that has since been
// replaced.
fn Game.can_play_for(self, par: Par) -> Bool { @is_won() and par.geyser == @model.geyser }

// Returns whether the cup went in.
pub fn Game.pour_from_tray(edit self, par: Par, pour: Pour) -> Bool {
  claim result == ((old self).can_play_for(par) and has_room(old @clockwork, par, pour))
  claim if result { is_poured(old @clockwork, @clockwork, par, pour) } else { self == old self }

  @can_play_for(par) and @clockwork.pour(par, pour)
}

pub fn Game.return_to_tray(edit self, par: Par, minute: Int, vent: Site) {
  claim if (old self).can_play_for(par) {
    is_taken_back(old @clockwork, @clockwork, par, minute, vent)
  } else {
    self == old self
  }

  if @can_play_for(par) { @clockwork.take_back(par, minute, vent) }
}

pub fn Game.show_how(edit self, par: Par) {
  claim if (old self).can_play_for(par) {
    @clockwork.cups == par.cups and @clockwork.was_shown_how
  } else {
    self == old self
  }

  if @can_play_for(par) { @clockwork.show_how(par) }
}

// For Undo and Redo. These cups were judged when they were first on the table.
pub fn Game.put_back(edit self, cups: List<Pour>) {
  claim identical(self, Game { ..old self, clockwork: @clockwork })
  claim @clockwork.cups == if (old self).is_won() { cups } else { old @clockwork.cups }

  if @is_won() { @clockwork.put_back(cups) }
}

pub Stage is Json
pub Game is Json
