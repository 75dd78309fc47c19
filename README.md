# Why the Geyser Is Late

A park ranger's tabletop geyser, Old Tardy, keeps missing its posted times. Behind a chalkboard,
hidden chambers fill, warm and spill into one another. This page is a puzzle about finding out how.

1. **Experiment.** Pick a minute on the timeline, pour hot or cold water into a vent, and see which
   eruptions move.
2. **Build the cutaway.** Click the chalkboard to dig chambers, and drag to cut channels. Your
   cutaway runs beside the model, and its eruptions are outlined over the real ones.
3. **Post the schedule.** Once it matches every trial, call the crowd. They pour cups of their own,
   and you post Old Tardy's next three eruptions. If you're right, the chalkboard comes down.
4. **Make it punctual.** In Clockwork, pour as few cups as you can to keep Old Tardy to the ranger's
   timetable, and earn a medal.

There are four ranks, with two to five chambers, and 999 numbered models in each. The game is saved
in the browser.

It's written in Stet, whose pages are experimental.

    stet run --watch                  # serves the page
    stet prove --thorough
    stet test --thorough --scripts    # needs Node 22.15 or later, and Chromium

## How the water moves

Each minute, from the top of the hill down, every chamber does this:

- If it began the minute full, its flame warms it by 10°, 15° or 30°.
- It takes in water from its spring, from the channels above it and from any cup. A cup is 3 units,
  and adds or takes away 30°, within 10° to 100°. The flame and the cup are added up before those
  limits apply. No other water changes its temperature.
- What doesn't fit spills down its channel, to a lower chamber or the drain.
- If it's full and at 100°, it empties and goes back to 10°. Under a vent, that's an eruption. A
  pocket has no vent, so it rumbles and sends its water down its channel.

## Hints

- In 529 Naturalist and 236 Geologist models, whatever is at the two pocket sites can trade places,
  keeping its channels, which all still run downhill. No experiment can tell those two layouts apart,
  so both are right.
- A hint goes by the layout that leaves fewer of the cutaway's sites wrong, or by the model's own on
  a tie, and mends the highest wrong site.
- The page says that the site is "just as it is in the model" only if it is. Otherwise it says that
  the site is right, and that the model has the pocket sites the other way around.
- That's the only lookalike that a hint allows for. Any other counts as wrong, however it behaves.
- A win uncovers the model's own plumbing, whichever layout was drawn.

## The show

- The visitors pour their cups by 10:15, and the clock stops there until the times are posted.
- The times that you pick are saved with the game, and each crowd starts with none.
- While the crowd waits, nothing of the model after 10:15 shows, and no hint is given.
- The first posted time is held to the model's first eruption after 10:15, and so on. A win is just
  three times that are marked "on time". The cutaway's forecast has no part in it.
- The result is kept back until the clock reaches the third eruption. A reload or another tab shows it
  at once.
- Calling the crowd or posting the times starts the clock, even if less motion has been asked for.
- Posted times can't be changed. A win is for good, and leaving a failed show counts as a miss.

## Why the geyser was late

A win says which chambers are to blame. A chamber above Old Tardy is to blame if, with its flame
alone put out, Old Tardy's eruption times in the untouched hour would differ in any way. With its
flame out, a chamber fills and spills as usual, and never boils.

- Exactly those chambers are named, pockets included, from the top of the hill down. If there are
  none, the page says that no one chamber does it alone.
- The units "thrown away" are those that the named vents erupt in the untouched hour. A pocket throws
  nothing away, so there's no such figure unless a vent is named.
- The waits are the shortest and longest between Old Tardy's eruptions in the untouched hour.

## Clockwork

- It's offered once a win has been shown, and never changes the stars, show, trials or cutaway.
- The timetable is Old Tardy's first untouched eruption, and then one after each shortest wait: five
  times, or as many as fit by 11:00. It's kept when Old Tardy's first eruptions are exactly those.
- The panel and the flags mark every time at once, and one whose eruption never comes is "overdue".
  The sign marks them as the clock passes, as it does at the bench.
- Par is the fewest cups that can keep the timetable. The tray holds three more. With none left, a
  pour is refused unless it replaces the cup at that vent and minute.
- Whenever the cups keep the timetable, they earn gold at par, silver at one over, and otherwise
  bronze. Every cup on the table counts, and the best medal stays.
- "Show me how" asks first, and then replaces the cups with a set at par. No medal is earned or
  bettered afterward in that game.
- The cups, the medal, having been shown how and being in Clockwork are all saved with the game, so a
  reload or another tab opens there. A tab whose show is still playing stays in it until the result,
  and says nothing of Clockwork, even in New geyser's warning.
- Each visit starts with the clock stopped at 10:00, even by a reload, in a new tab or by following
  another tab. "Back to the show" puts each tab's clock back where it was, or at 11:00 in a tab that
  opened in Clockwork.

### Undo and Redo

- A move is anything that changes the cups on the table, "Show me how" included. A refused pour isn't
  one, and nor is pouring a cup that's already there, so those leave Redo as it was.
- Undo brings back the cups from before the last move, as far back as the moves go. Redo makes an
  undone move again, and a new move leaves nothing to redo. Neither moves the clock.
- They change only the cups. The best medal stays, and so does having been shown how.
- Each tab has its own moves. They're kept across "Back to the show", where the keys do nothing, and
  forgotten on a reload, on a new geyser and when another tab changes the game, even if it only
  enters or leaves Clockwork.
- Undo and then Redo leaves the very same cups, and neither ever erases another tab's move, even one
  that this tab hasn't heard of yet.

## Touch

A touch that scrolls the page does nothing else, and a running clock plays on. So on the timeline,
the slider and the chalkboard, a finger or a pen acts only when it lifts, or once it has gone more
than 16 pixels sideways, and further sideways than up or down. The mouse acts as soon as it's pressed.

## The timeline and its tabs

- At the bench, pink lines and their labels show how far each eruption moved from the untouched hour.
  They're left off from the moment that the crowd is called until you're back at the bench, and in
  Clockwork. Where "2 late" doesn't fit before the next eruption it's "+2", and where that doesn't fit
  either there's just the line. That goes for a phone too.
- Nothing is drawn through a figure, a pink label or a forecast time, and none covers another, a cup or
  a flag. One whose usual place is taken moves aside or up, and is shortened to "+2" or ":16" if only
  that gets it clear. Where there's no clear place at all, the outline or bar has a gap for it, and its
  foot still shows.
- Beside the picture, a long list of cups scrolls, and shows the one that was just poured.
- A flag is a pennant until its time is marked. It then has a tick for "on time", and a cross for any
  other mark, "overdue" included. Its pole has a gap wherever it would cross lettering. A flag that's
  too close to the one before it flies at the top of the next lane down.
- On a phone, each lane has its name in a row above it, and the picture has more sky, to hold a larger
  sign. The chambers' figures, the chalkboard's instructions and legend, the drain's name and the
  ranger's words are larger too.
- Whenever a trial becomes the chosen one or its cups change, its tab is brought wholly into view,
  and the page doesn't move. The row stays at the window's edge when the page is scrolled past it.
- When the tabs don't all fit, an arrow at each end scrolls the row, and is lit while there are more
  that way. The left and right keys, Home and End choose a tab too.

## Where the brief was silent

- "The next three eruption times" are Old Tardy's, after 10:15, and have to be right to the minute.
- "Matching behavior" means the same eruptions, rumbles and drain flow in every minute of every
  trial in the notebook. The cutaway needn't be the model's own plumbing. A trial can be discarded,
  for good, but the crowd tries 40 sets of cups for one that the cutaway forecasts wrongly.
- "Erupts repeatedly" means that Old Tardy erupts at least four times in the untouched hour.
- A vent takes one cup a minute, so a second replaces the first. A cup in a vent that has no chamber
  runs to the drain.
- A channel into solid rock digs a plain chamber to end in. In the "Spills into" list, only the outlet
  that you leave it on does so. For Undo and Redo, a walk through the list is one change, or none if
  it ends where it began.
- A win earns three stars, less one for each hint or failed show, and never fewer than one.

## Known limits

- The page has only been tried in Chromium, and touch only by Chromium's emulation.
- A finger can't drag a channel straight down, since that scrolls the page. "Spills into" still works.
- "Discard trial" doesn't ask first, and Undo doesn't bring the trial back.
- The cutaway's Undo can take back what a hint put right, and the star stays lost.
- Junior ranger's 999 numbers are only 153 different geysers.
- A tab whose show is playing skips its own win if another tab has entered Clockwork. "Back to the
  show" has it. Until that show ends, New geyser there doesn't warn of the other tab's medal.
- If two tabs save within a few milliseconds of each other, one change can be lost.
- A save that can't be read is passed over without a word, and Junior ranger No. 1 is dealt.

## The rules, and how they're checked

The proofs cover the game's rules, and not the page. That each control makes the right move, that the
game is saved, and all that's drawn or said, are only tested. Nor do the proofs show that working
something out ever ends. They're about one game at a time: New geyser starts another, and wipes the
old one's win, stars and medal.

| Rule | Proved | Only tested |
|-|-|-|
| Every unit is stored, drained or erupted | After every minute, the units stored, drained and erupted add up to just what the springs and cups have given, at 3 a cup. None of the three is negative, and only what left by the drain or a vent counts as drained or erupted | The ledger's figures |
| The water moves as it's described above | For any plumbing and cups, the hour starts dry, and in every minute each site holds, warms, spills and boils just as those rules say, and the drain takes the rest | That laws.stet, which restates the rules for the prover, reads them rightly. Hours with cups are compared with a separate simulation, and with examples worked by hand |
| A trial has the cups that were poured | Pouring adds that cup to the trial, in place of any other at its vent and minute, and the water gets the new one. Taking one back removes just that one, and discarding a trial removes just that trial. None of them changes another trial or the cutaway, and no two trials share a number | That the page pours into the chosen trial and lists its cups |
| An experiment repeats | Two runs of a geyser that have had the same cups so far are in the same state, whatever is poured later. If no vent has two cups in a minute, their order makes no difference | That the page draws the same timeline again |
| A model is dealt only if it's fair | Every model has passed two checks on its untouched hour. Old Tardy erupts at least four times. And filling in any one chamber, and joining the channels on either side of it, would change a reading: an eruption, a rumble or the drain's flow | That those two checks are written rightly, and that dealing ends, which is tried for all 3,996 models |
| Channels run downhill | Every channel ends in a lower chamber or the drain | |
| The crowd comes only for a matching cutaway | While a crowd is there, some trial has a cup, and the cutaway gives the model's readings in every trial. Whenever that's so, a crowd that's called comes, and leaves the trials and the cutaway as they were | That the button is lit just then |
| A show can be won | A crowd that's called pours only by 10:15, and any cups that it pours leave three eruptions to post | That it pours any, that it finds the weak spot of one wrong cutaway (it doesn't find every one's), and that hints can finish any game. All 3,996 models have three eruptions to post if it pours nothing |
| A win is three times marked "on time" | Each crowd comes with no times picked. Posting keeps the times that were given. A game is won exactly when they're the model's first three eruptions after 10:15 under the crowd's cups, and exactly when all three are marked "on time" at 11:00. Each mark is right at any minute, down to how early or late, and goes only by what has happened by then | That the form posts the times that were picked, and the words of the list and the sign. One show is played with a cutaway whose forecast is wrong |
| A result stands | Nothing changes the model, a crowd's cups or the times posted for it. A win is for good, and leaving a failed show counts as a miss. The stars are three, less one for each hint and miss, and at least one. A lost star never comes back | That a reload takes nothing back |
| A hint puts one site right | It mends the highest site that's wrong, by the nearer of the two right layouts or the model's own on a tie, and a hint is counted only when a site is mended. At the bench, each hint leaves fewer sites to mend, until the cutaway is one of those layouts, and both give the model's readings under any cups. It changes no trial and no other site, except to dig a plain chamber for its channel to end in. The site needn't stay right: the cutaway's Undo takes the mend back, and the hint still counts | That pockets.stet states the trade rightly, which is compared with one worked by hand. That a hint is given only for the geyser that it was asked about, and what the page says of it |
| The timetable is the ranger's sign, carried on | It starts at Old Tardy's first untouched eruption, goes up by the shortest wait, and has five times or as many as fit by 11:00. It's kept exactly when, up to its last time, Old Tardy erupts at those minutes and no others, and exactly when every time is marked "on time". Each mark is right, down to how early or late | The words of the panel and the sign, and the flags' ticks and crosses |
| Par is true | No fewer cups than par, in any vents and minutes, can keep the timetable. That par's own cups keep it is checked each time that they're found | That the search ends and passes that check, which is tried for all 3,996 models against a separate simulation and the ticket's sums. Its speed was measured by hand: 0.7 seconds at worst in Chromium, for Naturalist No. 38 |
| The tray holds par plus three | In a won game, a pour is refused exactly when the tray is empty and there's no cup to replace at that vent and minute, and then nothing changes. Otherwise it adds just that cup, in place of any other there. Taking one back removes just that one | The count that the panel shows, and the words of a refusal |
| A medal is earned, and stays | A medal never gets worse, and is earned or bettered only by cups that keep this model's timetable. Each pour or taking back awards what the table's cups earn, until the player is shown how. Being shown puts par's cups on the table, and after that the medal never changes | That "Show me how" asks first, and that a reload and a second tab have the same cups and medal |
| Undo and then Redo leaves the same cups | Whenever there's a move to undo, Undo and then Redo leaves the very same game. Undo just after a move brings back the cups from before it. A move leaves something to undo and nothing to redo, and a refused pour isn't a move. Neither Undo nor Redo changes the medal or having been shown how, or does anything when it has no step to take | That pouring a cup that's already there isn't a move. That Undo and Redo go through several moves in order, and so keep within the tray. The buttons, the keys, that the page notes every move, and when the moves are forgotten |
| Clockwork's Undo and Redo don't erase another tab's move | They do nothing if another tab has left the cups or the geyser different from how this one left them. If this tab then makes a move of its own, Undo takes back that move and stops | That they're given the newest save, even one that this tab hasn't heard of. A browser has no lock on its storage, so of two saves within a few milliseconds, one can still be lost |
| Clockwork gives nothing away, and changes nothing else | Until the game is won, no move opens Clockwork or changes its cups or medal. Once it's won, no move changes anything but Clockwork | That the page says nothing of it until the win has been shown. That it stays shut until then is checked after each event of every page test |
| Nothing of the model after 10:15 shows while the crowd waits | While they wait, the page is handed an hour that's blank after 10:15, and no answer or hint. At the bench, and once the times are posted, it's handed the model's whole hour, under the trial's or the crowd's cups | That the page doesn't work out the future for itself, and that it keeps the result back while the hour plays. Three pairs of models that part at 10:16 give the same words, logbook and sampled pixels at 10:15, before and after the times are posted, and one game of each rank has its timeline read. That the clock stops and the chalkboard stays up is checked after each event of every page test |
| A chamber is blamed exactly when its boiling changes Old Tardy's times | A chamber above Old Tardy is found to blame exactly when putting out its flame adds or removes a minute in which Old Tardy erupts in the untouched hour. A chamber whose flame is out fills and spills as usual, and never boils | The paragraph's names, order and figures. All 3,996 models are compared with a separate simulation |
| The player's work isn't lost by accident | | That after each move of one game, a reload and a second tab show the same work. That a second Enter on a button costs nothing, and that the arrow keys in "Spills into" dig nothing on their way, even for Undo and Redo |
| Clockwork's clock starts stopped at 10:00 | | By the button, a reload, a new tab, following another tab, and a show that ends there |
| Scrolling never changes the game or moves the clock | | Swipes along four paths, from both canvases, the slider and each size of control, in each act. That's by Chromium's emulated touch, and not on a real phone or with a pen |
| The timeline's lettering is clear, and hides nothing | | Its places, for drawn cutaways, cups and flags at five widths, going by Arial's measurements. Its pixels, for the ticket's cases on a wide screen and a phone |
| Models and saved games outlast a release | | That all 3,996 models are the first release's, and that a game which it saved opens |

Page tests play the game through its controls, and read back its words, its figures, where its
tabs are, and pixels of both canvases. They measure the lettering on a phone, but what the picture's
lettering says has only been checked by eye. The timeline's is checked in its plan, before it's painted.

A saved game is checked as it's read, for downhill channels, a fair model, trials in order and a
crowd's matching cutaway. One that fails is passed over without a word, and Junior ranger No. 1 is
dealt. A save holds the model's plumbing and the medal, so nothing is hidden from someone who reads
the browser's storage, and a medal that's written there by hand is believed.

## The code

It's all in site/src, with each file's tests beside it.

- **Rules:** plumbing, pours, water, readings, dealer, pockets, notebook, show, blame, timetable, par,
  clockwork, game and moves. words has the phrasing, and laws has the water's rules for the prover.
- **State:** session, playback, drafting, showtime and tray.
- **Painting:** chart for the timeline, which uses lettering, and scene, which uses layout, landscape,
  plumes, onlookers, chalkboard and section. Both draw with pen.
- **Views:** app, and the files that it draws. Clockwork's are punctual and medals, and it shares
  undo_redo with the editor. touch tells a drag from a swipe that scrolls.

The page uses Stet's look, icons, dialog, toasts, tabs, shortcuts, data_table and undo. It leaves
out extra/zoomable, since a drag on the picture cuts a channel, and widgets/menus and combobox,
since its choices are plain text that a `<select>` holds.
