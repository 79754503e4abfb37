# Timed Requirement Sketchpad

Draw signals, and see at once whether a timed requirement such as
`always (request implies within 5 grant)` holds, fails or can't yet be decided. It's for finding out
that a requirement says something slightly different from what you meant.

It's a web page with no server, written in Stet. Stet's pages are experimental, and this one has
only been tried in Chromium.

    stet run --watch                  # serves the page, and needs Node 22.15 or later
    stet prove --thorough             # checks the proofs
    stet test --thorough --scripts    # runs the tests, some of them in Chromium, and needs Python 3.10
    stet release                      # writes the site to site/dist

## Using it

- **Draw.** Drag on a signal to draw a true stretch, slide it or pull its edges, and click to flip a
  tick. Erase draws false stretches, and Split cuts one in two. The slider moves the trace's end, and
  keeps what it hides.
- **Repeat.** Switch on Repeat forever, and the last tick is followed by the loop's start, for good.
  Drag the marker under the ruler's numbers to move the start, or give it the focus and use the arrow
  keys, Home and End.
- **Write.** Each part of a requirement has its own track, and a button to change, nest or remove
  it. You can also type, in words or as `G(request -> F[0,5] grant)`. Help lists the conditions and
  the keys.
- **Ask why.** Drag along the ruler or any computed track. The ticks that explain the verdict there
  light up, and the side panel follows it down to the signals. By keyboard, press Enter or move the
  playhead on that track.
- **Compare.** Word a requirement in two ways, and have the page search for a short trace that tells
  them apart. It tries your own traces and random ones, both ending and repeating, and some that are
  made to fit each window. If the two never disagree on the board but are undecided somewhere, it
  names those ticks.
- **Keep examples.** Say which verdict you intend for each at tick 0, and every requirement is
  checked against them.

The six sketches that you start with each show a common slip. Your work is saved in the browser,
and Copy link puts a whole sketch in a link. A sketch has up to 64 ticks, 8 signals, 30 examples, and
4 requirements of 40 parts each.

A click uses what you've typed, and then does its own job, just as if you had pressed Enter first. A
part's track or button, or a step in the side panel, is for the same place in the new formula. If
there's no such place, the button does nothing, and the others ask about the whole formula.

Closing the page saves what you're typing, and so does opening a link. The browser asks before closing
if any sketch has an unfinished formula, or if storage is full. Tabs share their sketches, and an edit
in one clears the others' Undo.

The explained part and the folds stay with their requirements when another is removed, or when that's
undone or redone. If the explained requirement goes, the whole of the one that takes its letter is
explained, or else the last, and the playhead stays. Opening another sketch starts at the whole of A
and tick 0, with nothing folded.

The ruler stays in sight while any track is. So do the signals, if they and the ruler fit in a third of
the window's height. A track or a field that gets the keyboard's focus is never hidden under them.

In a window of 1366 by 768, the Examples table shows every column whole, even with four requirements.

With the system's forced colors on, a bar that holds is hollow, one that fails is solid, and one that's
undecided is dashed. Each keeps its mark. Highlighted ticks are tinted and edged in the system's
highlight color, behind the signal's line.

### Links

- A link's sketch is added after your own and opened. If you have it already, yours is opened.
- After a crash, your last save comes back a moment after the page opens, and the link's sketch is
  then added to that. An edit that you make within that moment is lost.
- For a minute, a tab adds its link's sketch again if it's saved over by a tab that never saw it. One
  that you edit, delete or undo doesn't come back.
- A tab that's still running an earlier version of the page may be unable to save once a link has been
  opened in another, and says so. Reload it first.

### What the search is sure to find

Take `always (p implies throughout N q)`, or the same with `within`, where `p` is a signal, and `q` is
another, with or without `not`. For each N up to 62, against N + 1, it finds a repeating trace of N + 2
ticks on which one holds and the other fails. Beyond that, finding nothing is only a hint.

### Traces that repeat

- The loop starts at the last tick when it's switched on. Lengthening the trace leaves the start alone,
  and cutting the start off moves it to the new last tick. Hidden ticks are never read.
- Each switch, drag or key press is one step of Undo, and none moves the playhead.
- Every part holds or fails at every tick, by its ordinary meaning on the endless run. Switching the
  loop on never overturns a holds or a fails.
- Highlights fall on drawn ticks, and never on the future. "First" means first in time from the tick in
  question. The side panel names only ticks on the ruler, and says when it goes round the loop.
- If an `until` fails though its left side never does, only its right side is highlighted. So it is if
  the left first fails at the very last tick to come round. The right has failed everywhere by then, so
  the left's tick would be one to spare.
- A window that goes round the loop is named in the order that its ticks come, each once, as in
  "ticks 21–23 and 0–2".
- The loop belongs to its trace, in examples, saved sketches and links. The same drawing with another
  loop, or none, is another trace. A link whose loop starts outside its trace is refused.
- The search prefers one requirement holding and the other failing on a trace that ends, then that on a
  trace that repeats, and last a difference with undecided. It tries each of your traces without a loop,
  and repeating from its first tick, its last tick and its own start.
- A browser that has saved sketches keeps just those. "Again and again" is in the New menu.
- A tab that's still running the page from before loops drops them when it saves.

### Where a stretch ends

- `ends p` holds where `p` holds and then fails one tick later, as in
  `always (ends request implies within 3 grant)`. It fails where `p` fails, and where `p` holds one tick
  later. Otherwise it's undecided. It binds as tightly as `next`, and has no symbol.
- The trace's end doesn't end a stretch, so `ends request` is undecided at the last tick if request is
  true there. On a trace that repeats, the loop's start decides it. A split doesn't end a stretch either.
- Where it fails, one tick of `p` is highlighted: this one if `p` fails here, or else the next. Where it
  holds or is undecided, both are. Where it holds, the side panel follows both ticks down, and leaves out
  a step that it has already given.
- No signal can be given the name `ends` now. A saved sketch or a link that already has such a signal
  keeps it. In that sketch, the word is the condition if a signal or a condition follows it, and otherwise
  the signal, so `ends ends` is where that signal's stretches end.
- The page from before `ends` can't read a sketch that uses it, so reload any tab that's still running it.

### Unfinished formulas

- Text that can't be used yet stays with its requirement, exactly as typed, for as long as the page is
  open. It never appears in another requirement's field, and changes no verdict until it's used. It
  isn't saved, or put in a link.
- Renaming a signal doesn't rewrite the text, but it's read again with the new names. If that makes it
  usable, it waits for Enter, or for the focus to leave its field. Leaving the page still asks, unless
  the text now says just what the requirement does.
- It goes when it's used, on Escape, or when its requirement or sketch is removed. It also goes when a
  pick, Undo, Redo or another tab changes its requirement, even by a rename.
- Another tab's edits are known only from the sketches that it saves. If it removes one of two
  identical neighbors, whether requirements or sketches, there's no telling which. The one that's left
  then counts as new, and loses its text rather than show the other's. A tab that takes in several
  edits at once may also lose track of a requirement, or take one with the same formula for it.

## Limits

- **Undo keeps 200 steps.** Anything older can't be brought back.
- **A tab that met full storage may never save again,** even once there's room, if another tab has saved
  meanwhile. It says that your changes couldn't be saved, and a reload would lose them. To rescue them,
  keep that tab open and make room, as by deleting sketches in another tab. Then, for each sketch that
  you changed, press Copy link and open the link in a new tab, where it's added beside the saved one.
  A link leaves out unfinished formulas, so copy those by hand.
- **A tab can save over another's edit** if both save at the same instant.
- **A difference with undecided doesn't show that two requirements differ in meaning.**
  `ends within 3 grant` and `grant and throughout 1..4 not grant` agree on every endless run, yet the
  search says that they disagree, on a trace where one is undecided and the other fails. Only one
  holding where the other fails shows a real difference.
- **A printout without backgrounds is blank under the playhead.** Print with backgrounds on.

## Rules that the brief left open

- **Undecided is worked out part by part,** in Kleene's three-valued logic, so that each track follows
  from those below it. So `p or not p` is undecided wherever `p` is, though no future could make it
  fail. A doomed requirement may be undecided too, as `G(request -> X grant) and G(request -> X !grant)`
  is if the only request is at the last tick. The page doesn't look for such tautologies or
  contradictions, and its Help says so.
- `within 5` counts now and the next five ticks. `within 1..5` leaves out now.
- `until` needs its right side to happen. The left side needn't hold at that tick.
- No trace that ends confirms an `always`, or refutes an `eventually`.
- If several ticks would each settle a verdict, the first is highlighted. If both sides would, the
  left is.
- Highlights follow each part's explanation, and needn't be the fewest. `(a or b) and b` may light up
  both signals, though `b` is enough.
- Undo is enough to protect a drawing, though it ends at a reload. The page doesn't ask before an
  example or a search replaces the board's trace, or before a signal is removed from every example.
- A paraphrase puts brackets round what `not` or `ends` covers, unless that's a bare signal. It also puts
  them round an `and`, `or`, `iff` or `until` that's directly under `next`, `always`, `eventually`,
  `within` or `throughout`.

## The rules, and what's proved

These are proved for every formula and trace, whether it ends or repeats. The files are in site/src/rules.

| Rule | What's proved | Where |
|-|-|-|
| Verdicts are exact at every whole tick. | A track has one verdict for each tick. It's "holds" or "fails" exactly where the drawn signals settle it, working part by part in three-valued logic. Everywhere else it's undecided. | judge.stet, against meaning.stet |
| What depends on time past the end is undecided. | A verdict of "holds" or "fails" is right, by the ordinary two-valued meaning, on every run that begins with the trace. So if two futures disagree, the verdict is undecided. | future.stet |
| On a repeating trace, every verdict is right for the endless run. | Each verdict is right, by the ordinary meaning, on the run that goes round the loop forever. No verdict is undecided, if the trace has the signals that the formula reads. | future.stet, looping.stet |
| Switching the loop on overturns nothing. | Wherever the loop starts, each "holds" and "fails" of the trace that ends stays as it was. | looping.stet |
| Appending a copy of the loop changes no verdict. | Each old tick keeps its verdict, and each copied tick has that of its original. The loop may stay where it started, or move on to the copy. | looping.stet |
| Splitting a stretch never changes a verdict. | Every track is the same after a split or a join, at any edge of any signal. Inside a stretch, the split or join does happen, at just that edge of that signal, and never at or past the trace's end. | splitting.stet, trace.stet |
| Each part has its own track. | The first row is the whole formula, each operand has a row below its operator's, and each row's track is exact. A track or a signal is cut into bars with no gap or overlap, and all of a bar's ticks have the same value. | parts.stet, signal.stet |
| The highlights are enough. | However the signals are redrawn outside their highlights, with the length and the loop left alone, the verdict stays the same. | highlighting.stet |
| Nothing else is highlighted. | A tick is highlighted exactly if it's the one that was asked about, or a highlighted verdict rests on it. On a repeating trace, the future never is. | evidence.stet, against relevance.stet, and highlighting.stet |
| A decided part rests on no spare tick of the parts just below it. | If only those ticks were known, and any one of them were left out, the part would be undecided. | sparing.stet |

It's also proved that:

- Judging always ends, and can't panic unless it runs out of stack.
- Each step in the side panel is about some ticks of one part, and has that part's verdict at all of
  them. Which steps are given, and the sentence under each, are only tested.
- Painting a span sets just those ticks, and a flip changes just its own. A drag never changes a
  value that's hidden past the trace's end.
- Two tracks are said to disagree at just the ticks where they do, and a track is said to be undecided
  at just the ticks where it is.
- Changing a trace's length keeps its signals, and moves its loop's start only if that's cut off, to the
  new last tick.
- Adding a sketch, or deleting the open one, keeps all the others, in order.
- When another tab's sketches are taken in, the open one stays open if it's still there unchanged, or
  if it's the only one that changed.
- Each requirement has an id of its own. Removing a requirement or a sketch leaves the other ids on the
  same formulas. Adding or editing a sketch in this tab leaves each id with the same sketch and letter.
  That unfinished text, folds and the explanation follow these ids is only tested.

### Where the proofs stop

- They cover the calculations, and not the page around them. Reading what's typed, putting results into
  words and on the screen, saving, links and Undo are only tested. So no proof says that work is never lost.
- "Undecided" doesn't promise that the future could go either way. `ends within 3 grant` can be
  undecided near the trace's end, at a tick where every future makes it fail.
- That a sketch has every signal that its requirements use is checked whenever it's loaded. That edits
  keep it so is only tested.
- Over a whole formula, the highlights aren't always the fewest that would do, since spare ticks are
  ruled out for one part at a time. An undecided verdict highlights all that it has looked at, and no
  proof says that each of those ticks matters.
- Apart from judging, the proofs are about calls that return, and don't rule out a panic.

## What's only tested

- That undecided isn't overcautious: if no signal is used both for and against a formula, an undecided
  verdict has one future that satisfies it and one that doesn't. This is tried on random formulas.
  `ends` uses its part both ways, so its undecided ticks are only tried on examples.
- That the time past the end lights up on a signal just when the verdict is undecided.
- Reading and writing formulas. Every spelling of every operator is tried alone, and in random
  formulas with the fewest brackets. A new spelling needs a place in parser.tests too.
- That a saved sketch or a link with a signal called `ends` still opens, and means what it did.
- The words of the explanations, for each operator with each verdict, and of the paraphrases. Random
  paraphrases are read back, word for word, as the formulas that they came from.
- That a pick changes just its own part, and which ticks a drag paints.
- That edits keep a sketch within its limits and able to be read back, and that adding, renaming or
  removing a signal changes no verdict. Random edits are compared with plain lists.
- That the sketches are saved as they are, unless storage is full. This is checked after each event of
  every page test (pad.stet).
- That leaving the page or opening a link saves each text field, and that a tab doesn't save over
  sketches that it hasn't seen, unless both save at the same instant.
- That unfinished text, folds and the explanation follow their requirements' ids, and that the ids are
  right after Undo, Redo and another tab's edits. Random steps in two tabs are compared with a plain model.
- That a link's sketch outlasts a crash, and a save that was made without knowing of it.
  site/test/crash.py kills a real browser.
- That a click does the same with or without Enter first. Each control on the first screen that has a
  label of its own, and outlasts the edit, is tried after a formula is typed. Some are tried after a
  title or a name, or by a finger.
- The examples, Undo, links and the keys, with and without loops, and dragging the loop's marker.
- That the side panel's words name only ticks on the ruler, which is tried on random repeating traces.
- That the ruler and the signals stay in sight and in line, and never hide the focus.
- That the Examples table fits a laptop's window, with room for a scroll bar.
- The search for a trace that tells two requirements apart. What it's sure to find is tried for every N.
  The rest is mostly random, and stops at 64 ticks, so finding none proves nothing.
- What the page draws. Page tests read back its tracks, highlights, reasons and scores, and some bars'
  places, classes and marks, and compare them with answers that were worked out by hand.
- That green means holds, red means fails, and a highlight can be seen. site/test/colors.py reads
  the pixels of three screens in Chromium, light and dark, at a laptop's width. It looks at fills, and
  not at the color of text.
- That each tick's verdict, highlight and signal can be seen in forced colors. site/test/forced_colors.py
  reads every track of the six samples, in Chromium's own light and dark themes.

At run time, saved text and links are checked as they're read, and refused whole if any part is wrong.
Saved text that's refused is left in the browser's storage, and the page says so.

## The code

site/src/rules has the rules, with no vars or views. In site/src, pad.stet has the sketches, their
history and the unfinished text, drawing.stet the drag that's under way, and playhead.stet the verdict
that's being explained. typing.stet says when a field hands over its text. rules/timeline.stet says
which drawn tick each time falls on, and strips.stet lets the ruler stay in sight on a board that
scrolls sideways. What belongs to a requirement is kept by its id, from rules/notebook.stet. The rest
is views and keys, starting from app.stet. The styles are in site/style.css and site/styles.

The page uses Stet's look, icons, data_table, undo, tabs, menus, dialog, toasts, tooltips and
shortcuts. It leaves out these parts:

- **tree_view.** A formula's rows share one axis of time with the signals, and each track takes the
  pointer and the arrow keys, which a tree keeps for itself.
- **zoomable** and **sortable.** A drag here edits ticks. Nothing is panned or reordered.
- **code_view.** A formula is one line that Enter accepts, and `CodeField` is for several.
- **panes.** The page scrolls as one sheet, and its side panel moves below the board on a narrow screen.
