# Why the Geyser Is Late

This is a puzzle that you play in a web page. A park ranger's tabletop geyser, Old Tardy, keeps
missing its posted times, because hidden chambers fill, warm and spill into one another. You pour
cups of water into that *model*, see which eruptions move, and draw a *cutaway* that behaves the
same. Then you post the next three eruptions for a crowd, and go on to make the geyser punctual.

## Play a first game

The page is written in Stet, whose pages are experimental. You need `stet`, and Node 22.15 or later.

    stet run --watch

Open http://127.0.0.1:8080. A first visit deals Junior ranger No. 1, and "New geyser" can deal it
again.

1. Click 10:05 on the timeline, and press Pipsqueak's "cold". Its first eruption moves from 10:08 to
   10:10.
2. Under "Build the cutaway", choose Old Tardy and "Dig a chamber here". Set "Holds" to 8, and
   "Spring" to "none".
3. Dig a chamber at Pipsqueak too. Set "Holds" to 3, "Spring" to "2 a min", and "Spills into" to Old
   Tardy. Every lane of the timeline now has a tick.
4. Press "Call the crowd". Your cutaway forecasts 10:20, 10:32 and 10:42, so choose those and press
   "Post these times".
5. About ten seconds later, the page says "Right on time!", and you have three stars.

## The rules

### The water

The hour runs from 10:00 to 11:00, and starts dry. Each minute, from the top of the hill down, every
chamber does this:

1. If it began the minute full, its flame warms it by 10°, 15° or 30°.
2. It takes in water from its spring, from the channels above it and from any cup. A cup is 3 units,
   and adds or takes away 30°, within 10° to 100°. The flame and the cup are added up before those
   limits apply. No other water changes its temperature.
3. What doesn't fit spills down its channel, which ends in a lower chamber or the drain.
4. If it's full and at 100°, it empties and goes back to 10°. Under a vent, that's an eruption. A
   *pocket* has no vent, so it rumbles and sends its water down its channel.

A cup in a vent with no chamber runs to the drain. Every unit is stored, drained or erupted, and the
same cups always give the same hour. Its *readings* are its eruptions, rumbles and drain flow.

### The models

There are four ranks, with two to five chambers, and each has 999 numbered models, which no release
may change. A model is dealt only if it's *fair*. With nothing poured, in the *untouched* hour, Old
Tardy has to erupt at least four times. And filling in any one chamber, and joining the channels on
either side of it, has to change a reading.

### The bench

- Each experiment is a numbered *trial*, with its own cups. Pouring into the untouched hour begins one.
- A vent takes one cup a minute, so a second replaces the first. A cup can be taken back, and a trial
  discarded.
- Click the chalkboard to dig a chamber, and drag to cut a channel. A channel into solid rock digs a
  plain chamber to end in.
- In the "Spills into" list, only the outlet that you leave it on is dug. For Undo and Redo, a walk
  through the list is one change, or none if it ends where it began.
- The crowd can be called once some trial has a cup, and the cutaway gives the model's readings in
  every minute of every trial. It needn't be the model's own plumbing.

### Hints

- In 529 Naturalist and 236 Geologist models, whatever is at the two pocket sites can trade places,
  with all its channels still running downhill. No experiment can tell those two layouts apart, so
  both are right. To a hint, any other lookalike is wrong.
- A hint goes by the layout that leaves fewer of the cutaway's sites wrong, or by the model's own on
  a tie. It mends the highest wrong site, and changes nothing else but to dig an end for its channel.
- The page says that the site is "just as it is in the model" only if it is. Otherwise it says that
  the site is right, and that the model has the pocket sites the other way around.

### The show

- The visitors pour their own cups by 10:15, and leave at least three eruptions to come. They try 40
  sets of cups for one that the cutaway forecasts wrongly.
- The clock stops at 10:15 until the times are posted. Meanwhile nothing of the model after 10:15
  shows, and no hint is given. Each crowd starts with no times picked.
- The three times are held, in order and to the minute, to Old Tardy's first three eruptions in the
  model after 10:15. Each gets a *mark*, such as "on time" or "2 min late". A win is three that are
  on time, whatever the cutaway forecasts.
- Calling the crowd or posting the times starts the clock, even if less motion has been asked for.
- The result is kept back until the clock reaches the third eruption. A reload or another tab shows it
  at once.
- The crowd's cups and the posted times can't be changed. A win is for good, and leaving a failed
  show counts as a miss.
- A win earns three stars, less one for each hint or miss, and never fewer than one. It uncovers the
  model's own plumbing, whichever layout was drawn.

### The blame

A win says why the geyser was late, going by the untouched hour. A chamber above Old Tardy is to
blame if putting out its flame alone would change Old Tardy's times in any way. With its flame out, a
chamber fills and spills as usual, and never boils.

The page names just those chambers, pockets included, from the top of the hill down, or says that no
one chamber does it alone. If it names any vents, it gives the units that they erupt as "thrown
away". It also gives the shortest and longest waits between Old Tardy's eruptions.

### Clockwork

- "Make it punctual" opens Clockwork once a win has been shown. It never changes the stars, show,
  trials or cutaway. A tab whose show is still playing stays in it, and says nothing of Clockwork.
- The *timetable* is Old Tardy's first untouched eruption, and then one after each shortest wait. It
  has five times, or as many as fit by 11:00. It's kept when Old Tardy's first eruptions are exactly
  those.
- The panel and the flags mark every time at once, and one whose eruption never comes is "overdue".
  The sign marks them as the clock passes, as it does at the bench.
- *Par* is the fewest cups that can keep the timetable, and the tray holds three more. With none left,
  a pour is refused unless it replaces a cup.
- Whenever the cups keep the timetable, they earn gold at par, silver at one over, and otherwise
  bronze. Every cup on the table counts, and the best medal stays.
- "Show me how" asks first, and then replaces the cups with a set at par. No medal is earned or
  bettered afterward in that game.
- Each visit starts with the clock stopped at 10:00, however the tab got there. "Back to the show"
  puts each tab's clock back where it was, or at 11:00 in a tab that opened in Clockwork.

### Undo and Redo in Clockwork

- A *move* is anything that changes the cups, "Show me how" included. A refused pour isn't one, and
  nor is pouring a cup that's already there, so those leave Redo as it was.
- Undo brings back the cups from before the last move, as far back as the moves go. Redo makes an
  undone move again, and a new move leaves nothing to redo.
- They change only the cups, and not the clock, the medal or having been shown how.
- Each tab has its own moves, which are kept across "Back to the show", where the keys do nothing.
  They're forgotten on a reload, on a new geyser and when another tab changes the game in any way.
- Neither ever erases another tab's move, even one that this tab hasn't heard of yet.

### Saving

The browser keeps one game, so a reload or another tab has the same work, picked times and medal,
and is in Clockwork if the game is. "New geyser" wipes all of that. A save from an earlier release
still opens. Each is checked as it's read, for downhill channels, a fair model, trials in order and a
crowd's matching cutaway. Pressing Enter once too often on a button never costs any work.

### The timeline and the trials' tabs

- The model's readings are solid, and the cutaway's are outlined.
- Only at the bench, pink lines and labels show how far each eruption moved from the untouched hour.
  Where "2 late" doesn't fit before the next eruption it's "+2", and failing that there's just the line.
- Nothing is drawn through a figure, a pink label or a forecast time, and none covers another, a cup
  or a flag. One whose place is taken moves aside or up, and is shortened to "+2" or ":16" if only that
  gets it clear. With no clear place at all, it leaves a gap in a bar or an outline, above its foot.
- A flag is a pennant until its time is marked. It then has a tick for "on time", and a cross for any
  other mark. Its pole has a gap wherever it would cross lettering. A flag that's too close to the one
  before it flies at the top of the next lane down.
- Beside the picture, a long list of cups scrolls, and shows the one that was just poured.
- When a trial is chosen or its cups change, its tab is brought wholly into view, and the page doesn't
  move. The row of tabs stays at the window's edge when the page is scrolled past it.
- When the tabs don't all fit, an arrow at each end scrolls the row, and is lit while there are more
  that way. The left and right keys, Home and End choose a tab too.

### Phones and touch

On a phone, each lane has its name in a row above it, and the picture has more sky, a larger sign and
larger lettering.

A touch that scrolls the page does nothing else, and a running clock plays on. So on the timeline,
the slider and the chalkboard, a finger or a pen acts only when it lifts, or once it has gone more
than 16 pixels sideways, and further sideways than up or down. The mouse acts as soon as it's pressed.

## Known limits

- The page has only been tried in Chromium, and never on a real phone or with a pen.
- A finger can't drag a channel straight down, since that scrolls the page. "Spills into" still works.
- "Discard trial" doesn't ask first, and Undo doesn't bring the trial back.
- The cutaway's Undo can take back what a hint put right, and the star stays lost.
- Junior ranger's 999 numbers are only 153 different geysers.
- Opening Clockwork can take 0.7 seconds, as it did for Naturalist No. 38, the slowest model.
- A tab whose show is playing skips its own win if another tab has entered Clockwork. "Back to the
  show" has it. Until that show ends, "New geyser" there doesn't warn of the other tab's medal.
- If two tabs save within a few milliseconds of each other, one change can be lost.
- A save that can't be read is passed over without a word, and Junior ranger No. 1 is dealt.
- Anyone who reads a save can see the model's plumbing, and a medal that's written in by hand is believed.

## What's proved, and what's only tested

    stet prove --thorough
    stet test --thorough --scripts    # needs Chromium, and takes about five minutes

The proofs cover the rules of one game, and not the page. So the controls, the clock, saving, and
all that's drawn or said are only tested. Nor do the proofs show that working something out ever ends.

- **The water's** rules are all proved, for any plumbing and cups. The proof goes by laws.stet, which
  restates them. That it does so rightly is tested against a separate simulation and worked examples.
- **Every model** is proved to have passed the two checks for fairness. That those are written
  rightly is only tested. All 3,996 models are dealt, and compared with the first release's.
- **At the bench,** it's proved that pouring, taking back and discarding change just that cup or
  trial, and that a crowd comes exactly when it may. The cutaway's Undo and Redo are only tested.
- **Hints** are proved to mend the right site, to be counted only then, and to leave fewer sites to
  mend. It's proved that the two layouts read the same under any cups. That the trade is stated
  rightly, and that a hint is given only for the geyser that it was asked about, are only tested.
- **The show's** marks, win and stars are proved, and so is that its result stands and no lost star
  comes back. Any cups that the visitors pour are proved to come in time and leave three eruptions.
  That they pour any, and that they catch one wrong cutaway, are only tested. They don't catch all.
- **While the crowd waits,** it's proved that the page is handed no answer, no hint and an hour that's
  blank after 10:15. That it doesn't work out the future for itself, or give the result too soon, is
  only tested.
- **The blame** is proved to fall on exactly the right chambers. The paragraph's names, order and
  figures are tested for all 3,996 models.
- **Clockwork's** timetable, marks, tray and medals are proved, and so is that it's shut until a win
  and changes nothing else. It's proved that no fewer cups than par will do. That par's own cups
  keep the timetable is checked each time that they're found, and tested for every model.
- **Clockwork's Undo** is proved to reverse the last move, and Redo to reverse an Undo. It's proved
  that they leave the medal and having been shown how alone, and spare another tab's move if they're
  given the newest save. Longer runs of them, pouring a cup that's already there, and when the moves
  are forgotten are only tested.

The page tests play the game through its controls, and read back its words and the pixels of both
canvases. The timeline's lettering is also checked in its plan, at five widths. What the picture's
lettering says has only been checked by eye.

## The code

It's all in site/src. To follow the page, start with app.stet and act.stet. To follow the rules,
start with game.stet.

- **The rules** have no page state, so they can be proved. The water is in plumbing, pours, water and
  readings. dealer makes the models, notebook holds the trials, and pockets serves the hints. show and
  blame are the show's, and timetable, par, clockwork and moves are Clockwork's. game joins them up.
- **The state** starts with session, which holds the saved game, and playback, which is the clock. act
  says which act the tab is in, and display says what that act shows. drafting has the bench's own
  state, showtime has the show's, and tray has Clockwork's.
- **The views** are drawn by app. The bench has experiments, editor and trials, the show has crowd, and
  Clockwork has punctual. tabletop and timeline hold the canvases, and guide, logbook and picker fill
  the dialogs. medals, tick and undo_redo are small shared parts. keys has the shortcuts, touch tells
  a drag from a swipe, and words has the phrasing.
- **The timeline's painting** starts from a chart. lanes has its geometry, chart_words measures what it
  says, chart_plan places that with the help of lettering, and chart_paint paints it.
- **The picture's painting** is put together by scene, from layout, landscape, plumes, onlookers,
  chalkboard and section. Both canvases use pen and area.
- **The tests** are in the .tests files, most of them beside what they test. player.tests has the page
  tests' shared steps, pixels.tests reads the canvases, and samples.tests has ready-made games.

laws.stet, the spec functions, by_hand.tests and the tests' own plain models repeat the code on
purpose. Keep them apart from what they check, or one slip could change both.

The page uses Stet's look, icons, dialog, toasts, tabs, shortcuts, data_table and undo. It leaves
out extra/zoomable, since a drag on the picture cuts a channel. It leaves out widgets/menus and
combobox too, since its choices are plain text that a `<select>` holds.
