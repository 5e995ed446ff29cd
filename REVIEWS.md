# Reviews

## 2027-01-09, at c9913d6

**Tried,** on a plain build in Chromium, with pictures from a GPU that's run in software:

- About 7,000 random steps of planning, marking, repeating, laying, lifting, reordering, pumping and
  undoing. None panicked, and each of some 200 reloads among them brought the same game back.
- Odd jobs 1 to 1,100, whose solutions all fill their orders and come back from a save, and 3,000
  beginnings of the open works.
- Plans of up to 65,536 steps, storage that's full or blocked, an eleventh odd job, held keys, keys
  under a dialog, and taps on a phone's buttons.

No dye was lost or out of order, as far as those show. Two tabs at once were only read through, in
the code and its tests. No real GPU or phone was tried.

### Bugs

1. **Only looking at an old odd job erases a newer one.**
   - Input: in one visit, take eleven odd jobs, and add two water in each. In the order book, choose
     "Back to" the first, change nothing, and reload.
   - Right: the second job still has its plan. README.md says that the ten that were last played
     are kept, and that "Only looking at a job doesn't count as playing it."
   - Seen: the second job had gone from the order book, with no warning, and opened by its number
     it had an empty plan. The first was kept in its place. (A test in saving.tests asks for the
     first to be saved again, but not for what that costs.)
2. **The preview of a long pattern is a blank white bar.**
   - Input: in the open works, press R, O, Y, G, B and V, and then D five times, for 192 units.
     Two red and a yellow with six presses of D does the same.
   - Right: the Coming row shows the colors that will arrive, at least the next ones. SPEC.md has
     the program preview what will emerge at every outlet, README.md says "Beads show what's coming
     to every vat", and long patterns are what Repeat is for.
   - Seen, at 1280 by 800: a cream-colored bar, in which only the very last bead can be made out.
     At 96 units the colors are hairlines, and at 48 they can still be read. The text for a screen
     reader still lists them.

### For the owner to decide

- **The foreman takes the player's own plan away with him.** In the open works, plan eight rounds
  of a pattern, and switch Foreman on and then off. The plan is empty. Pausing him and adding one
  blue likewise leaves just "1 blue", where Repeat, or an addition at a mark, keeps the plan. Undo
  brings it back, but not after a reload, and neither README.md nor How to play warns of it.
- **A plan within the limit of 100,000 can be too large to save, and the warning is easy to miss.**
  In Two Customers, plan A, 1 water, A, 1 water, and press D 14 times. Chromium refuses the 5.6 MB
  save. The page freezes for 16 seconds, and the warning then shows for under two. It isn't given
  again, though later changes aren't saved either, and a reload brings back half the plan.
- **Huge plans are slow,** as README.md says. With 65,536 steps, adding a water took 10 seconds,
  Undo 7 and a reload 34. With 16,384 the pump ran at a third of its speed. With 4,096 it kept up.
- **An order that can no longer be filled gets no warning, unless its bolt has a wrong dye.** In
  Yesterday's Leavings, tap A, add two green and a yellow, flush and pump. All the dye goes to the
  rag vat, and the verdict is blank.
- **Refusals pile up.** In The Missing Length on a phone, four taps on water leave four copies of
  one notice, which cover the works for five seconds. On a desktop, a dozen cover Undo and Puzzles.
