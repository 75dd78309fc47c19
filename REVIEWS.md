# Reviews

## 2027-01-09, of 60b52f4

I played the built page in Chromium, by mouse, keys and emulated touch, from 390 to 1920 pixels wide.
Fifteen games, of all four ranks, went from hints to a win and through 600 random pours, Undos and
Redos in Clockwork. Their marks, medals, stars and cups agreed with a separate simulation, their
ledgers added up, and brute force found the same par wherever it was 1 or 2, and none below a higher
one. I also tried double clicks, repeated Enters, drags that end off the canvas, odd model numbers,
101 trials, 180 cups in one trial, two tabs, a frozen tab, the browser's Back button, a save cut short
and a save that fails. Nothing panicked, and no proved rule failed.

### Bugs, worst first

All are on Junior ranger No. 1.

1. **On a phone, scrolling the page moves the clock, so a cup goes in at the wrong minute.**
   - Input: by touch at 390 by 800, in Clockwork, scroll to the foot of the page. Tap 10:26 on the
     timeline. Swipe straight down from the timeline, about 300 pixels from the left, to bring the
     vents' buttons back. Tap Pipsqueak's "hot".
   - Right: the cup goes in at 10:26, for gold. That minute was picked, and the swipe only scrolled.
   - Seen: the page scrolls, and the clock jumps to where the finger landed. The cup is "hot in
     Pipsqueak at 10:52", and there's no medal. The bench's clock jumps in the same way.
   - It also throws away the show. Post 10:20, 10:32 and 10:42 to the first crowd, which leaves the
     picture above the window, and make the same swipe to watch it. The hour should play on, but the
     clock goes from 10:16 to 10:49, and "Right on time!" shows at once.
   - Likewise, a swipe that scrolls the page from Old Tardy's chamber on the chalkboard switches the
     cutaway's settings from Pipsqueak to Old Tardy.

2. **Clockwork's clock runs by itself after a reload, and in a second tab.**
   - Input: win, choose "Make it punctual", and then reload, or open the page in another tab.
   - Right: the clock is stopped at 10:00. README.md says that a reload or another tab opens in
     Clockwork, and that "each visit starts with the clock stopped at 10:00".
   - Seen: it's playing, and says 10:05 three seconds later, so a cup goes in at whatever minute has
     come. A tab that was already open on the win, at 10:42, follows into Clockwork still at 10:42.

3. **Undo digs a chamber at an outlet that was only passed in "Spills into".**
   - Input: in a new game, dig Pipsqueak. In "Spills into", press Down twice, from the drain past
     Sputter to Old Tardy. Press Tab, and then click Undo.
   - Right: Pipsqueak spills into the drain again, and is the only chamber. README.md says that only
     the outlet that the list is left on digs one.
   - Seen: Sputter has a chamber, and Pipsqueak spills into it. A second Undo removes it.

4. **A flag can hide an eruption's figure.** The last ticket's closing note saw this, and left it.
   - Input: at 1366 by 768, post 10:18, 10:19 and 10:42 to the first crowd, and skip to the result.
   - Right: Pipsqueak's 10:21 eruption has its 3, which that ticket's case 8 keeps clear of a pole.
   - Seen: the 10:19 flag flies lower, and covers the 3 wholly.

### For the owner to decide

README.md names the first three gaps. I saw each of these.

- **A save that can't be read is dropped without a word.** With its last 20 characters cut off, a won
  Geologist No. 28 opened as a new Junior ranger No. 1, and the first move saved over it. The page
  offers no way back.
- **New geyser can wipe a medal without naming it.** Pause a winning show in one tab, and earn gold in
  another. The first tab's warning is only "This wipes your trials and your cutaway."
- **Of two cups poured in two tabs at the same instant, one is lost,** in 10 tries of 10. None was
  lost at a tenth of a second apart, so one player is unlikely to meet it.
- **A tab can miss its own win.** In the two tabs above, the first one's "Skip to the result" goes
  straight to Clockwork, and the stars and the blame are seen only by "Back to the show".
- **The cutaway's Undo takes back what a hint put right, and the star stays lost.**
- **A finger can't drag a channel straight down to the drain,** since that scrolls the page. A drag
  that's mostly sideways works, and so does the list.

## 2027-01-09, again, of ae81407

The code is as it was, so the four bugs above are still open. I looked where that review didn't.

- **The bench and the show,** by 5,700 random clicks, taps, drags, keys and resizes in two tabs.
  Nothing panicked, and the trials' ticks and "Call the crowd" agreed with a separate simulation.
- **The canvases' lettering,** read as it was drawn for 80 models at five widths. The eruptions'
  sizes, pink labels, forecast times and chambers' figures all said what that simulation did.
- **All 3,996 models.** Each one's first crowd pours cups that move the answer, and the answer is
  right. The guide's tip for measuring a flame holds for every untouched eruption up to 10:56.
- **The page:** the logbook's search, a dialog that's open as the show ends, posting by keys alone,
  shortcuts from a list, the slider or a dialog, storage that's blocked or cleared, a window 320
  pixels wide, a phone on its side, large type, dark mode and forced colors.

No proved rule failed, and I found no wrong answer. The one bug is of looks.

### Bug

1. **The cutaway's outlines strike through the pink labels, and a forecast time can lie over a bar.**
   - Input: at 1366 by 768, in a new game of Junior ranger No. 1, dig Pipsqueak, choose "Holds 3",
     and pour hot into it at 10:04.
   - Right: each "2 early" is clear. It's the experiment's result, and the last ticket counted a pole
     through a figure as a fault.
   - Seen: yellow outlines run through the first three labels, and through the 2 of the first. On a
     phone they run into the "−2". It comes with a cutaway that doesn't match yet, as most don't.
   - Likewise, draw Naturalist No. 662's own plumbing and call the first crowd. The forecast "10:16"
     is written over the bar of the 10:13 eruption. So is Ranger No. 9's "10:17", at 700 pixels wide.

### For the owner to decide

README.md allows each of these, and I saw each.

- **A hint can take a star to remove a pocket that behaves just right.** In 529 of the 999
  Naturalist models, the pocket could be at either site, and no experiment can tell which. On No. 2,
  draw the chambers below, which are right but for Old Tardy's flame. Pipsqueak, Sputter and Rumbles
  have ticks. A hint fills in the pocket, since the model's is the lower one, and Rumbles loses its
  tick. A second digs the same pocket lower down, and only the third mends Old Tardy.

  | Site | Holds | Spring | Boils in | Spills into |
  |-|-|-|-|-|
  | Pipsqueak | 5 | 2 | 9 min | Old Tardy |
  | Upper pocket | 6 | 1 | 9 min | Old Tardy |
  | Sputter | 4 | 2 | 9 min | The drain |
  | Old Tardy | 7 | 1 | 9 min, where the model has 6 | The drain |

- **"Discard trial" wipes a trial's cups at one click, without asking.** Ctrl+Z just afterward
  doesn't bring them back, and undoes the last change to the cutaway instead.
- **Junior ranger's 999 numbers are only 153 different geysers.** No. 17 is No. 1 again, as are nine
  others, and one geyser has 18 numbers. The other ranks have 952, 998 and 999.
