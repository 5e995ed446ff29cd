# Reviews

## 2027-01-09, at c9913d6

**Tried,** on a plain build in Chromium, with pictures from a GPU that's run in software:

- About 7,000 random steps of planning, marking, repeating, laying, lifting, reordering, pumping and
  undoing. None panicked, and each of some 200 reloads among them brought the same game back.
- Odd jobs 1 to 1,100, whose solutions all fill their orders and come back from a save, and 3,000
  beginnings of the open works.
- Plans of up to 65,536 steps, storage that's full or blocked, an eleventh odd job, held keys, keys
  under a dialog, and taps on a phone's buttons.

No dye was lost or out of order, as far as those show. Two tabs at once were only read through, in
the code and its tests. No real GPU or phone was tried.

### Bugs

1. **Only looking at an old odd job erases a newer one.**
   - Input: in one visit, take eleven odd jobs, and add two water in each. In the order book, choose
     "Back to" the first, change nothing, and reload.
   - Right: the second job still has its plan. README.md says that the ten that were last played
     are kept, and that "Only looking at a job doesn't count as playing it."
   - Seen: the second job had gone from the order book, with no warning, and opened by its number
     it had an empty plan. The first was kept in its place. (A test in saving.tests asks for the
     first to be saved again, but not for what that costs.)
2. **The preview of a long pattern is a blank white bar.**
   - Input: in the open works, press R, O, Y, G, B and V, and then D five times, for 192 units.
     Two red and a yellow with six presses of D does the same.
   - Right: the Coming row shows the colors that will arrive, at least the next ones. SPEC.md has
     the program preview what will emerge at every outlet, README.md says "Beads show what's coming
     to every vat", and long patterns are what Repeat is for.
   - Seen, at 1280 by 800: a cream-colored bar, in which only the very last bead can be made out.
     At 96 units the colors are hairlines, and at 48 they can still be read. The text for a screen
     reader still lists them.

### For the owner to decide

- **The foreman takes the player's own plan away with him.** In the open works, plan eight rounds
  of a pattern, and switch Foreman on and then off. The plan is empty. Pausing him and adding one
  blue likewise leaves just "1 blue", where Repeat, or an addition at a mark, keeps the plan. Undo
  brings it back, but not after a reload, and neither README.md nor How to play warns of it.
- **A plan within the limit of 100,000 can be too large to save, and the warning is easy to miss.**
  In Two Customers, plan A, 1 water, A, 1 water, and press D 14 times. Chromium refuses the 5.6 MB
  save. The page freezes for 16 seconds, and the warning then shows for under two. It isn't given
  again, though later changes aren't saved either, and a reload brings back half the plan.
- **Huge plans are slow,** as README.md says. With 65,536 steps, adding a water took 10 seconds,
  Undo 7 and a reload 34. With 16,384 the pump ran at a third of its speed. With 4,096 it kept up.
- **An order that can no longer be filled gets no warning, unless its bolt has a wrong dye.** In
  Yesterday's Leavings, tap A, add two green and a yellow, flush and pump. All the dye goes to the
  rag vat, and the verdict is blank.
- **Refusals pile up.** In The Missing Length on a phone, four taps on water leave four copies of
  one notice, which cover the works for five seconds. On a desktop, a dozen cover Undo and Puzzles.

## 2027-01-09, a second look, at 0511327

The code is as it was for the review above, whose findings aren't repeated here.

**Tried,** on a plain build in Chromium, by its own mouse, touch and key events:

- Two live tabs, with 25 takeovers in one while the foreman ran in the other, of which none was
  lost. Quitting the browser and starting it again.
- Laying and lifting pipe by the keys, shortcuts after the focused button has gone, a Cyrillic
  layout, a drag that leaves the canvas, swiping the strip, and moving steps while the pump runs.
- Windows from 280 to 4,400 pixels wide, and one that leaves the works no height.
- The foreman among dead ends, and past 5,000 strokes on a quickened clock with the sound on.
- Stars after a shown solution, and after stopping a plan early.

Nothing panicked, and no game or earned star was lost. No real GPU, phone or screen reader was tried.

### Bugs

1. **A step that's moved by the keys while the pump runs lands in the wrong place.**
   - Input: in the open works, plan 3 red, 1 orange, 1 yellow, 11 green, 1 blue, 1 violet and
     1 water, and pump. At once, on the water's handle, press Space and then Left twice, which shows
     it between the green and the blue. Wait three seconds, and press Space to drop it.
   - Right: green, water, blue, violet, as with the pump stopped. That's where it was put, and both
     its neighbors are still in the plan. README.md says "It can all be played from the keyboard."
   - Seen: green, blue, violet, water. The held step slid to the end as earlier steps finished, with
     no key pressed, while the text for a screen reader still said "1 water is 5 of 7 in Plan."
2. **In a short, narrow window, the plan can't be seen and Pump is off the screen.**
   - Input: a window of 360 by 400, as on a phone with a split screen. In Always Full, add two blue
     and flush.
   - Right: the plan and Pump are in view, or can be scrolled to. Both fit at 360 by 480.
   - Seen: the strip is 13 pixels wide, only 14 of Pump's 84 pixels show, and a swipe doesn't scroll
     the page. At 320 by 460 none of Pump shows, so a finger can't start it. In the open works, the
     seven liquids are 8 pixels wide each and overlap. The strip is as narrow at 360 by 479 and at
     412 by 450.
3. **Pumping a game doesn't make it the one that the page opens on.** Nothing is lost by this.
   - Input: in Always Full, add two blue and flush. Open a second tab, choose Two Customers, and
     close that tab. In the first, pump to three stars. Quit the browser, and open the page again.
   - Right: Always Full. README.md says "The page opens on the game that was last open", and it was
     both the last open and the last played.
   - Seen: Two Customers. With one water added after the pumping, it's Always Full.

### For the owner to decide

- **Nothing shows that a game can't earn stars until it's solved.** In A Plug of Water, show the
  solution, start over and reload. It looks like a fresh puzzle, but solving it at par gives "No
  stars after a solution." It needed another Start over first, which only How to play mentions.
- **One stray tap forfeits a game for good.** On a phone, Show a solution is a 32-pixel icon between
  Start over and Sound, and doesn't ask first. Undo brings back the player's own plan, but that
  then earns no stars, even after a reload.
- **An upright phone or tablet has Undo but no Redo.** The button is hidden at 768 pixels wide and
  under, so without a keyboard one Undo too many can't be taken back.
- **The foreman can give up where one turn would do.** In the open works, lay five one-piece dead
  ends off the loop by the pump, three to the east and two to the north. Tap the valve nearest the
  pump, pump that turn, and switch Foreman on. In 15 of 30 tries he did nothing, with his switch
  still on. In the others he went to work.
- **A screen reader isn't told which way a turn goes.** In Two Customers, the turns toward either
  order are both just "turn of valve A".
