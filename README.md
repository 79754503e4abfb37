# Timed Requirement Sketchpad

It's easy to write a timed requirement that says something slightly different from what you meant.
This page helps you find that out. You draw signals such as request and grant, and see at once whether
a requirement holds, fails or can't yet be decided, and which ticks are the reason.

It's a web page with no server, written in Stet. Stet's pages are experimental, and this one has only
been tried in Chromium.

## Getting started

You need Stet, and Node 22.15 or later. Run this in the project's folder, and open
http://127.0.0.1:8080.

    stet run --watch

Then catch a grant that comes too late:

1. Press **New**, and choose **Blank sketch**. It has the signals request and grant, which are false at
   all 24 ticks.
2. Click request's track at tick 2. On grant's track, drag from tick 7 to tick 8.
3. Replace the formula beside **A** with `always (request implies within 3 grant)`, and press Enter.
   Each part of it gets a track, and its verdict reads "fails at 0".
4. See why. Request is highlighted at tick 2 and grant at ticks 2–5, and the side panel gives these steps:

       always (request implies within 3 grant) fails at tick 0
       request implies within 3 grant fails at tick 2
       request is true at tick 2
       within 3 grant fails at tick 2
       grant is false at ticks 2–5

5. Drag grant's stretch two ticks to the left. A is now undecided, since a later request could still go
   unanswered. Switch on **Repeat forever**, and it holds.

The six sketches that a new visitor gets each show a common slip, and **New** has a fresh copy of each.
**Help** lists the conditions and the keys.

## What's proved, and what's only tested

The proofs cover the calculations, and not the page around them. So no proof says that what you type is
read correctly, that the screen shows the right words, or that work is never lost.

### Proved

These hold for every formula and trace, whether it ends or repeats. The files are in site/src/rules.

- **Verdicts are exact at every whole tick.** A track holds or fails exactly where the drawn signals settle
  it, working [part by part](#verdicts), and is undecided everywhere else (judge.stet, against meaning.stet).
- **What depends on time past the end is undecided.** A "holds" or "fails" is right, by the ordinary
  two-valued meaning, on every run that begins with the trace (future.stet).
- **On a repeating trace, every verdict is right for the endless run.** None is undecided, if the trace has
  the signals that the formula reads (future.stet, looping.stet).
- **Switching the loop on overturns no "holds" or "fails",** wherever it starts (looping.stet).
- **Appending a copy of the loop changes no verdict,** and each copied tick has that of its original. The
  loop may stay where it started, or move on to the copy (looping.stet).
- **Splitting or joining a stretch changes no track.** Inside a stretch, the split or join does happen, at
  just that edge of that signal, and never at or past the trace's end (splitting.stet, trace.stet).
- **Each part has its own exact track.** The whole formula comes first, and each operand is below its
  operator. A track or a signal is cut into bars with no gap or overlap, and all of a bar's ticks have the
  same value (parts.stet, signal.stet).
- **The highlights are enough.** However the signals are redrawn outside them, with the length and the loop
  left alone, the verdict stays the same (highlighting.stet).
- **Nothing else is highlighted.** A tick is highlighted exactly if it was asked about, or a highlighted
  verdict rests on it. On a repeating trace, the future never is (evidence.stet, against relevance.stet,
  and highlighting.stet).
- **A decided part rests on no spare tick of the parts just below it.** If only those ticks were known, and
  any one were left out, it would be undecided (sparing.stet).

Spare ticks are ruled out for one part at a time, so a whole formula's highlights needn't be the fewest
that would do. `(a or b) and b` may light up both signals, though `b` is enough. An undecided verdict
highlights all that it has looked at, and no proof says that each of those ticks matters.

These smaller things are proved too:

- Judging always ends, and can't panic unless it runs out of stack. The other proofs are about calls
  that return, and don't rule out a panic.
- Each step in the side panel is about some ticks of one part, and has that part's verdict at all of them.
- Painting a span sets just those ticks, and a flip changes just its own. A drag never changes a value
  that's hidden past the trace's end.
- Two tracks are said to disagree at just the ticks where they do, and a track is said to be undecided
  at just the ticks where it is.
- Changing a trace's length keeps its signals, and moves its loop's start only if that's cut off, to the
  new last tick.
- Adding a sketch, or deleting the open one, keeps all the others, in order.
- When another tab's sketches are taken in, the open one stays open if it's still there unchanged, or
  if it's the only one that changed.
- Each requirement has an id of its own. Removing a requirement or a sketch leaves the other ids on the
  same formulas. Adding or editing a sketch in this tab leaves each id with the same sketch and letter.

### Only tested

- **Undecided isn't overcautious.** If no signal is used both for and against a formula, an undecided
  verdict has one future that satisfies it and one that doesn't. This is tried on random formulas, but for
  `ends`, which uses its part both ways, only on examples.
- **Formulas are read and written correctly.** Every spelling of every operator is tried, alone and in
  random formulas. Random paraphrases are read back as the formulas that they came from.
- **Explanations have the right steps and words,** for each operator with each verdict. The future lights
  up on a signal just when the verdict is undecided.
- **Drags, picks and other edits do what they should.** Random edits are compared with plain lists, and
  have to leave a sketch within its limits and able to be read back. Adding, renaming or removing a signal
  changes no verdict.
- **Work is saved.** That's checked after each event of every page test, unless storage is full. Other
  tests leave the page from each text field, have a tab miss a save, and kill a real browser.
- **Unfinished text, folds and the explanation follow their requirements.** Random steps in two tabs are
  compared with a plain model.
- **A click does the same with or without Enter first.** Each control on the first screen that has a
  label of its own, and outlasts the edit, is tried after a formula is typed. Only some are tried after a
  title or a name, or by a finger.
- **The search finds what it's [sure to find](#comparing-requirements),** for every N.
- **The page shows the right things.** Its tracks, highlights, reasons and scores are compared with answers
  that were worked out by hand. Tests also try the examples, loops, Undo, links, the keys and the layout.
- **The colors can be read.** Scripts read the fills, but not the text's color, on three screens at a
  laptop's width, and every track of the six samples in forced colors. Both try light and dark.

## Rules and limits

A sketch has up to 64 ticks, 8 signals, 30 examples, and 4 requirements of 40 parts each.

### Drawing and loops

- Drag on a signal to draw a true stretch, slide it or pull its edges, and click to flip a tick. Erase
  draws false stretches, and Split cuts one in two.
- The slider moves the trace's end. The ticks that it hides are kept, but never read.
- With Repeat forever on, the last tick is followed by the loop's start, for good. The loop starts at the
  last tick when it's switched on. Drag its marker under the ruler's numbers, or give that the focus and
  use the arrow keys, Home and End. Each switch, drag or key press is one step of Undo, and none moves the
  playhead.
- The loop belongs to its trace, in examples, saved sketches and links. The same drawing with another
  loop, or none, is another trace.

### Writing requirements

- Each part of a requirement has a button to change, nest or remove it. You can also type, in words or
  as `G(request -> F[0,5] grant)`.
- `within 5` counts now and the next five ticks. `within 1..5` leaves out now.
- `until` needs its right side to happen. The left side needn't hold at that tick.
- `ends p` holds where `p` holds and then fails one tick later. It fails where `p` fails, and where `p`
  holds one tick later. Otherwise it's undecided. It binds as tightly as `next`, and has no symbol.
- Neither a split nor the trace's end ends a stretch. So if request is true at the last tick,
  `ends request` is undecided there, unless a loop's start decides it.
- No signal can be given the name `ends`, but a saved sketch or a link that has such a signal keeps it.
  There the word is the condition if a signal or a condition follows it, and otherwise the signal, so
  `ends ends` is where that signal's stretches end.
- The paraphrase under a formula puts brackets round what `not` or `ends` covers, unless that's a bare
  signal. It also puts them round an `and`, `or`, `iff` or `until` that's directly under `next`, `always`,
  `eventually`, `within` or `throughout`.

### Verdicts

- No trace that ends confirms an `always`, or refutes an `eventually`.
- Verdicts are worked out part by part, in Kleene's three-valued logic, so that each track follows from
  those below it. The page doesn't look for tautologies or contradictions, and its Help says so. Undecided
  therefore doesn't promise that the future could go either way. `p or not p` is undecided wherever `p`
  is, though no future could make it fail. Every future may also fail an undecided requirement, such as
  `ends within 3 grant` near the trace's end, or `G(request -> X grant) and G(request -> X !grant)` if the
  only request is at the last tick.

### Asking why

- Drag along the ruler or any computed track, or press Enter or move the playhead on that track. The ticks
  that explain the verdict there light up, and the side panel follows it down to the signals.
- If several ticks would each settle a verdict, the one that comes first in time from the tick in
  question is highlighted. If both sides would, the left is.
- Where `ends p` fails, one tick of `p` is highlighted: this one if `p` fails here, or else the next. Where
  it holds or is undecided, both are. Where it holds, the side panel follows both ticks down, and leaves
  out a step that it has already given.
- If an `until` fails though its left side never does, only its right side is highlighted. So it is if the
  left first fails at the very last tick to come round, since the right has failed everywhere by then.
- On a repeating trace, the side panel names only ticks on the ruler, and says when it goes round the loop.
  It names a window's ticks in the order that they come, each once, as in "ticks 21–23 and 0–2".
- The explained part and the folds stay with their requirements when another is removed, or when that's
  undone or redone. If the explained requirement goes, the whole of the one that takes its letter is
  explained, or else the last, and the playhead stays. Opening another sketch starts at the whole of A and
  tick 0, with nothing folded.

### Comparing requirements

- Keep a trace as an example, and say which verdict you intend for it at tick 0. Every requirement is then
  checked against it.
- Word a requirement in two ways, and the page says where they disagree on the board. If they never do but
  are undecided somewhere, it names those ticks.
- The page can search for a short trace that tells two requirements apart. It prefers one holding and the
  other failing on a trace that ends, then that on a trace that repeats, and last a difference with
  undecided.
- The search tries random traces, both ending and repeating, and some that are made to fit each window. It
  also tries each of your traces without a loop, and repeating from its first tick, its last tick and its
  own start.
- It's sure to find one kind of slip. Take `always (p implies throughout N q)`, or the same with `within`,
  where `p` is a signal, and `q` is another, with or without `not`. For each N up to 62, against N + 1, it
  finds a repeating trace of N + 2 ticks on which one holds and the other fails. Beyond that it's mostly
  random, and stops at 64 ticks, so finding nothing is only a hint.
- Only one holding where the other fails shows that two requirements differ in meaning.
  `ends within 3 grant` and `grant and throughout 1..4 not grant` agree on every endless run, yet the search
  says that they disagree, on a trace where one is undecided and the other fails.

### Typing

- A click uses what you've typed, and then does its own job, just as if you had pressed Enter first. A
  part's track or button, or a step in the side panel, is for the same place in the new formula. If there's
  no such place, the button does nothing, and the others ask about the whole formula.
- Closing the page saves what you're typing, and so does opening a link.
- A formula that can't be used yet stays with its requirement, exactly as typed, for as long as the page is
  open. It never appears in another requirement's field, and changes no verdict until it's used. It isn't
  saved or put in a link, so the browser asks before closing if any sketch has one.
- Renaming a signal doesn't rewrite such text, but it's read again with the new names. If that makes it
  usable, it waits for Enter, or for the focus to leave its field. Leaving the page still asks, unless the
  text now says just what the requirement does.
- The text goes when it's used, on Escape, or when its requirement or sketch is removed. It also goes when
  a pick, Undo, Redo or another tab changes its requirement, even by a rename.

### Saving, Undo and other tabs

- Your work is saved in the browser. Saved text is checked as it's read, and refused whole if any part is
  wrong, as when a requirement uses a signal that its sketch lacks. It's then left in the browser's
  storage, and the page says so.
- Undo keeps 200 steps, and ends at a reload. It's all that protects a drawing, since the page doesn't ask
  before an example or a search replaces the board's trace, or before a signal is removed from every
  example.
- Tabs share their sketches, and an edit in one clears the others' Undo. A tab doesn't save over sketches
  that it hasn't seen, unless both save at the same instant.
- Another tab's edits are known only from the sketches that it saves. If it removes one of two identical
  neighbors, whether requirements or sketches, there's no telling which. The one that's left then counts as
  new, and loses its unfinished text rather than show the other's. A tab that takes in several edits at
  once may also lose track of a requirement, or take one with the same formula for it.
- After a crash, your last save comes back a moment after the page opens. An edit that you make within that
  moment is lost.
- If storage is full, the page says that your changes couldn't be saved, and the browser asks before
  closing. If another tab saves meanwhile, this one may never save again, even once there's room, and a
  reload would lose its changes. To rescue them, keep it open and make room, as by deleting sketches in
  another tab. Then, for each sketch that you changed, press Copy link and open the link in a new tab. Copy
  any unfinished formulas by hand.
- Reload any tab that's still running an earlier version of the page. One from before loops drops them when
  it saves, and one from before `ends` can't read a sketch that uses it. An earlier version may also be
  unable to save once a link has been opened in another tab, and says so.

### Links

- Copy link puts a whole sketch in a link. A link is checked as saved text is, so one whose loop starts
  outside its trace is refused.
- A link's sketch is added after your own and opened. If you have it already, yours is opened.
- For a minute, a tab adds its link's sketch again if it's saved over by a tab that never saw it, or by the
  save that comes back after a crash. A sketch that you edit, delete or undo doesn't come back.

### Layout and colors

- The ruler stays in sight while any track is. So do the signals, if they and the ruler fit in a third of
  the window's height. A track or a field that gets the keyboard's focus is never hidden under them.
- In a window of 1366 by 768, the Examples table shows every column whole, even with four requirements and
  a scroll bar.
- Green means holds, and red means fails. With the system's forced colors on, a bar that holds is hollow,
  one that fails is solid, and one that's undecided is dashed. Each keeps its mark. Highlighted ticks are
  then tinted and edged in the system's highlight color, behind the signal's line.
- Print with backgrounds on, or the printout is blank under the playhead.

## Working on the code

    stet prove --thorough             # checks the proofs
    stet test --thorough --scripts    # runs the tests, some of them in Chromium, and needs Python 3.10
    stet release                      # writes the site to site/dist

The rules are in site/src/rules, which has no vars or views. Each name here is a .stet file.

- A trace is made of `signal`, `span` and `trace`. `timeline` says which drawn tick each time falls on, and
  `gesture` what a drag does.
- A `formula` is read by `parser`, written by `notation` and `paraphrase`, and changed by `choices`.
- `judge` gives each `verdict`, `parts` lays out the tracks, and `comparison` compares two of them.
  `evidence` finds the highlights, and `reasons` puts them into words.
- `search` tries the traces from `candidates`, and cuts and turns them with `rearranging`.
- A `notebook` holds each `sketch` and its `ids`, starts from `samples`, and is turned into text by `saved`.
- `any_time` proves that the drawn ticks are enough for all time. The other proofs are [named above](#proved).

The page is in site/src, and its views start from `app`.

- `pad` has the sketches and Undo, `saving` the browser's storage, and `drafts` the unfinished formulas.
- `sharing` copies and opens links, and `receipts` keeps a link's sketch from being saved over.
- `typing` decides when a field hands over its text, and `keys` has the shortcuts.
- `drawing` has the drag that's under way, and `playhead` the verdict that's being explained.
- `strips` keeps the ruler in sight on a board that scrolls sideways.

The styles are in site/style.css and site/styles. Tests are beside the files that they test, and each
folder's helpers.tests has what they share. The scripts in site/test try the built site in Chromium.

The definitions in meaning.stet, relevance.stet and future.stet, and the tests' plain models and lists of
spellings, look like copies of the code on purpose. Keep them apart from it, so that one slip can't change
both. A new spelling therefore needs a place in parser.tests too.

The page uses Stet's look, icons, data_table, undo, tabs, menus, dialog, toasts, tooltips and
shortcuts. It leaves out these parts:

- **tree_view.** A formula's rows share one axis of time with the signals, and each track takes the
  pointer and the arrow keys, which a tree keeps for itself.
- **zoomable** and **sortable.** A drag here edits ticks. Nothing is panned or reordered.
- **code_view.** A formula is one line that Enter accepts, and `CodeField` is for several.
- **panes.** The page scrolls as one sheet, and its side panel moves below the board on a narrow screen.
