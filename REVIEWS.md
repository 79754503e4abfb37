# Reviews

## 2027-01-08, of 6aaa9b8

One bug was found. It loses none of the user's own work. No verdict or highlight was wrong.

### What was tried

All of it was on the released site, in Chromium, with real mouse, key and touch events.

- The ticket's eight cases.
- 726 random sketches, opened as links, of 1 to 64 ticks, with and without loops and splits, some with
  a signal called `ends`. Every part's track matched a separately written evaluator. For 2,904
  questions, redrawing outside the highlights never changed the verdict. Of 242 searches, each trace
  that was found did tell its two requirements apart.
- 3,565 random steps in two tabs, with drags, picks, typing, renaming, examples, Undo and Redo. After
  each, the page matched the saved text and the evaluator, and nothing panicked.
- Odd formulas and names, the picker's intervals, and Shift+Tab under the ruler at four window sizes.
- Links that were cut short, opened twice, or copied from a site in a folder with a space in its name.
- Closing or reloading while typing, saved text that was cut short, full storage, a tab still running
  the page from before `ends`, and a killed browser.
- Sketches at the limits of ticks, signals, parts and examples at once. They opened in under 2 s, and
  a flip or a search took under 1 s.

### Bugs

**1. After a browser crash, a link's sketch vanishes without a word, and another is shown in its place.**

- Input: open the page, change the first sketch's title and press Enter. A few seconds later, kill all
  of the browser's processes with SIGKILL. Start it again with the same profile, and go straight to a
  link to a sketch that you don't have. This one, after the page's address, holds a sketch called "L":
  `#eyJ0aXRsZSI6ICJMIiwgInRyYWNlIjogeyJsZW5ndGgiOiAzLCAic2lnbmFscyI6IFtbImEiLCAiIyJdXX0sICJyZXF1aXJlbWVudHMiOiBbImEiXX0`
- Right answer: the new title is kept, and "L" is added and open, as it is after a normal quit.
  README.md says that a link holds a whole sketch, and that work is saved in the browser. At the
  least, the page should say that the link wasn't opened.
- What it did: "L" was shown for about 0.2 s. Then the new title came back, "L" was gone from the tabs
  and from storage, and "Again and again" was open, as if the link had led there. There was no message,
  and Undo was disabled. The address had lost its `#…`, so a reload didn't bring "L" back. Following
  the original link again did.
- It happened in all five runs with the kill 2 to 20 s after the edit, and in five more where two tabs
  opened together. It didn't with the kill 70 s after, or when the page had already been open for 3 s.

### For the owner to decide

These are gaps that README.md names or allows, and that could hurt a user.

1. **Undo is all that protects a replaced drawing or a deleted sketch, and it ends in ways that are easy
   to miss.** Search in Deadline, and then open someone's link in a second tab. The first tab's Undo is
   cleared, and the drawing is gone for good, though the search said "Undo brings yours back". Undo also
   keeps just 200 steps, which README.md doesn't say: a sketch that was deleted 200 flips ago can't be
   brought back. Should a replaced or deleted thing be kept somewhere?
2. **`ends` over a deadline can be undecided where no future could make it hold.** In Until,
   `ends within 3 grant` is undecided at 13–15, and the panel says "The answer waits on ticks past the
   end". It could only hold where grant is true, and grant is false there. This follows from judging
   part by part, but Help's example, `p or not p`, looks far less like a real requirement. Should Help
   mention `ends`?
3. **The ticket's "no tick to spare" for `ends` holds one operator at a time.** In Until, flip request
   at tick 11, and ask about `ends ((request or grant) and grant)` there. It holds, and both signals
   light up at 11–12, though grant alone settles it. Is that enough?
4. **A tab that met full storage may never save again.** Fill storage and add a sketch in one tab. Then
   make room, and change a title in a second tab. The first tab now saves no edit, and never shows the
   second's. It does say "Your changes couldn't be saved", and asks before leaving, but a reload drops
   its new sketch. README.md describes another outcome, that it saves over the other tab's edit. Should
   the page say how to rescue the work?

## 2027-01-08, of 7e51794

A second look at the same code, where the review above didn't go. Two more bugs were found, both about
a field that's still being typed in. No verdict, and no sentence in the side panel, was wrong.

### What was tried

All of it was on the released site, in Chromium.

- The side panel's words, for every operator at every tick of 480 random sketches, with and without
  loops. In 13,611 questions, each step's verdict and sentence matched a separately written evaluator.
- What the search misses. For 690 random formulas, each beside a small variation, its answer was at
  least as telling as the best of all traces of up to 4 ticks and all loops of up to 3. Longer windows
  and equivalent formulas were tried by hand.
- Typing without Enter, and then a click, a tap, a drag, Ctrl+Z, a link, or an edit in another tab.
- Shortcuts after the focused control has gone, and coming back by Back after another tab has saved.
- Hostile links, with 20,000 brackets, huge numbers, markup, control characters and a signal called
  `__proto__`. Each was refused, or opened and survived a reload.
- Editing after saved text was refused, which kept that text. Copy link on plain HTTP, which worked.
- 100 sketches of 8 signals and 30 examples each, where a flip took about 0.5 s.
- A phone's screen, high contrast and printing.

### Bugs

**1. A link that opens in the same tab throws away the note, title or name that's being typed.**

- Input: on a fresh page, replace Deadline's note with "My own words", and leave the caret there. Send
  that tab to a sketch's link, such as the one to "L" above. Then go back to Deadline.
- Right answer: the note is "My own words", as it is if the tab is sent to any other page. README.md
  says that leaving the page saves each text field, and that closing it saves what you're typing.
- What it did: "L" opened, and Deadline had its old note. There was no warning, and Undo didn't bring
  the words back. A title, a signal's name and an example's name were lost in the same way. A formula
  stayed in its field.
- The field has to keep the focus until the link opens, and nothing was lost if Tab was pressed first.
  The tab was sent by DevTools' `Page.navigate`. A click on a bookmarked link should do the same, but
  the headless browser has no bookmarks to try.

**2. After a formula is typed, the first click on "Keep this trace" or the search often does nothing.**

- Input: on a fresh page of 1366 by 768, replace A with `always (ends request implies within 3 grant)`.
  Without pressing Enter, click "Keep this trace" once with the mouse. Or click "Find a trace that tells
  A and B apart", or B's Remove button.
- Right answer: the formula is used, and the button does its job. Leaving a field uses its formula, and
  the same click does keep the trace if the new A is `always (request implies within 3 grant)`.
- What it did: the formula was used, and the button moved out from under the pointer before it was let
  go. No example was kept, no search ran, and B stayed, each with no message. Someone who takes the
  trace for kept, and then opens an example over it, has only Undo to get it back.
- It happened in all 12 runs where the button moved, with presses of 10 and 100 ms, and in none of the 14
  where Enter came first. For the search, it's enough to change B to
  `always (request implies within 5 grant)`.

### For the owner to decide

1. **The search misses an off-by-one in a window of only ten ticks.** In Deadline, make A
   `always (request implies throughout 10 grant)`, and B the same with 11. It says that they agreed on
   all 800 traces, and said so at each of five tries. Yet A holds and B fails on 12 ticks, with request
   at 0, grant at 0–10 and the loop from 11. It also missed 12, 15, 16, 22, 25 and 30, each against one
   more, and `within 100` against `within 200`, which no trace of 64 ticks can tell apart. It does call
   its answer a hint, but this is the kind of slip that the page is for. Should it try harder?
2. **The search can tell apart two requirements that mean the same.** `ends within 3 grant` and
   `grant and throughout 1..4 not grant` agree on every endless run. Under "Do they mean the same?", the
   search replaces the drawing and says "A and B disagree on this trace", since A is undecided where B
   fails. README.md allows that, but the message is the same as for a real difference. Should it say
   that it found none where one holds and the other fails?
3. **In high contrast, the verdicts' bars and all the highlights vanish.** With `forced-colors: active`,
   light or dark, a computed track is only a few loose marks, so there's no seeing where a verdict starts
   or stops. The side panel still speaks of "highlighted ticks". Should the page support that mode?
4. **A printout is blank under the playhead.** In Deadline, move the playhead to tick 9, and print to PDF
   without backgrounds. The request at tick 9, which is why A fails, is missing from every track. Should
   the page be printable?
