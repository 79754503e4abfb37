// What the verdicts and the conditions mean, and which keys there are.
import icons { Icon }
import widgets/dialog
import widgets/shortcuts
import ./controls { IconButton }
import ./keys
import ./requirement_view { VerdictBadge }

const conditions = [
  ("always p", "G p", "p holds now and at every later tick."),
  ("eventually p", "F p", "p holds now or at some later tick."),
  (
    "within 5 p",
    "F[0,5] p",
    "p holds now or at one of the next 5 ticks. “within 1..5” leaves out now.",
  ),
  ("throughout 5 p", "G[0,5] p", "p holds now and at each of the next 5 ticks."),
  ("next p", "X p", "p holds one tick from now."),
  (
    "ends p",
    "",
    "p holds now and fails one tick from now, so this is the last tick of its stretch. "
      + "Neither a split nor the trace’s end counts as ending one.",
  ),
  ("not p", "!p", "p fails."),
  ("p until q", "p U q", "q holds now or later, and p holds at every tick before that."),
  ("p and q", "p && q", "Both hold."),
  ("p or q", "p || q", "At least one holds."),
  ("p implies q", "p -> q", "p fails, or q holds."),
  ("p iff q", "p <-> q", "Both hold, or both fail."),
]

var is_open = false

pub fn open() { @is_open = true }

pub view Help() {
  <button class="ghost small" aria-label="Help" on.click={open()}>
    <Icon name={icons.book_open}/><span class="wide-only">"Help"</span>
  </button>
  if @is_open {
    <dialog.Dialog class="help" aria-label="How it works" on.close={@is_open = false}>
      <header>
        <h2>"How it works"</h2>
        <IconButton label="Close" on.click={@is_open = false}><Icon name={icons.x}/></IconButton>
      </header>
      <Verdicts/>
      <Loops/>
      <h3>"Conditions"</h3>
      <dl class="terms">
        for (words, symbols, meaning) in conditions key words {
          <dt>
            <code>{words}</code>if not symbols.is_empty() { <code class="muted">{symbols}</code> }
          </dt>
          <dd>{meaning}</dd>
        }
      </dl>
      <p>"The first seven bind tightest, and then the rest in this order."</p>
      <h3>"Keys"</h3>
      <p>
        "On a signal’s track, Space flips the tick under the playhead, and Enter splits just before it. "
        "On a computed track, either of those asks why, as does moving the playhead. "
        "On the loop’s marker, the arrows, Home and End move its start."
      </p>
      <shortcuts.Sheet commands={keys.commands}/>
    </dialog.Dialog>
  }
}

view Verdicts() {
  <dl class="terms">
    <dt><VerdictBadge verdict={:holds}/></dt>
    <dd>"True, however the trace goes on."</dd>
    <dt><VerdictBadge verdict={:failed}/></dt>
    <dd>"False, however the trace goes on."</dd>
    <dt><VerdictBadge verdict={:undecided}/></dt>
    <dd>"It hangs on a part that needs ticks past the end."</dd>
  </dl>
  <p>
    "Each part is judged from the tracks just below it. So " <code>"p or not p"</code>
    " is undecided wherever p is, though no future could make it fail."
  </p>
}

view Loops() {
  <h3>"Loops"</h3>
  <p>
    "With Repeat forever on, the last tick is followed by the loop’s start, again and again, for all signals. "
    "Drag the marker on the ruler to move that start. The ticks that repeat are tinted."
  </p>
  <p>
    "Such a trace has no end, so nothing is undecided: “always” can hold, and “eventually” can fail. "
    "“next”, “ends”, “within” and “throughout” go round the loop as often as they need, "
    "and “until” still needs its right side to happen. An example keeps its own loop."
  </p>
}
