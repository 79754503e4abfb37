# Reviews

## 2027-01-08, of 6aaa9b8

One bug was found. It loses none of the user's own work. No verdict or highlight was wrong.

### What was tried

All of it was on the released site, in Chromium, with real mouse, key and touch events.

- The ticket's eight cases.
- 726 random sketches, opened as links, of 1 to 64 ticks, with and without loops and splits, some with
  a signal called `ends`. Every part's track matched a separately written evaluator. For 2,904
  questions, redrawing outside the highlights never changed the verdict. Of 242 searches, each trace
  that was found did tell its two requirements apart.
- 3,565 random steps in two tabs, with drags, picks, typing, renaming, examples, Undo and Redo. After
  each, the page matched the saved text and the evaluator, and nothing panicked.
- Odd formulas and names, the picker's intervals, and Shift+Tab under the ruler at four window sizes.
- Links that were cut short, opened twice, or copied from a site in a folder with a space in its name.
- Closing or reloading while typing, saved text that was cut short, full storage, a tab still running
  the page from before `ends`, and a killed browser.
- Sketches at the limits of ticks, signals, parts and examples at once. They opened in under 2 s, and
  a flip or a search took under 1 s.

### Bugs

**1. After a browser crash, a link's sketch vanishes without a word, and another is shown in its place.**

- Input: open the page, change the first sketch's title and press Enter. A few seconds later, kill all
  of the browser's processes with SIGKILL. Start it again with the same profile, and go straight to a
  link to a sketch that you don't have. This one, after the page's address, holds a sketch called "L":
  `#eyJ0aXRsZSI6ICJMIiwgInRyYWNlIjogeyJsZW5ndGgiOiAzLCAic2lnbmFscyI6IFtbImEiLCAiIyJdXX0sICJyZXF1aXJlbWVudHMiOiBbImEiXX0`
- Right answer: the new title is kept, and "L" is added and open, as it is after a normal quit.
  README.md says that a link holds a whole sketch, and that work is saved in the browser. At the
  least, the page should say that the link wasn't opened.
- What it did: "L" was shown for about 0.2 s. Then the new title came back, "L" was gone from the tabs
  and from storage, and "Again and again" was open, as if the link had led there. There was no message,
  and Undo was disabled. The address had lost its `#…`, so a reload didn't bring "L" back. Following
  the original link again did.
- It happened in all five runs with the kill 2 to 20 s after the edit, and in five more where two tabs
  opened together. It didn't with the kill 70 s after, or when the page had already been open for 3 s.

### For the owner to decide

These are gaps that README.md names or allows, and that could hurt a user.

1. **Undo is all that protects a replaced drawing or a deleted sketch, and it ends in ways that are easy
   to miss.** Search in Deadline, and then open someone's link in a second tab. The first tab's Undo is
   cleared, and the drawing is gone for good, though the search said "Undo brings yours back". Undo also
   keeps just 200 steps, which README.md doesn't say: a sketch that was deleted 200 flips ago can't be
   brought back. Should a replaced or deleted thing be kept somewhere?
2. **`ends` over a deadline can be undecided where no future could make it hold.** In Until,
   `ends within 3 grant` is undecided at 13–15, and the panel says "The answer waits on ticks past the
   end". It could only hold where grant is true, and grant is false there. This follows from judging
   part by part, but Help's example, `p or not p`, looks far less like a real requirement. Should Help
   mention `ends`?
3. **The ticket's "no tick to spare" for `ends` holds one operator at a time.** In Until, flip request
   at tick 11, and ask about `ends ((request or grant) and grant)` there. It holds, and both signals
   light up at 11–12, though grant alone settles it. Is that enough?
4. **A tab that met full storage may never save again.** Fill storage and add a sketch in one tab. Then
   make room, and change a title in a second tab. The first tab now saves no edit, and never shows the
   second's. It does say "Your changes couldn't be saved", and asks before leaving, but a reload drops
   its new sketch. README.md describes another outcome, that it saves over the other tab's edit. Should
   the page say how to rescue the work?
