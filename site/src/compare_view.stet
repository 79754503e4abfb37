// How each of the other requirements differs from the one that's being explained.
import icons { Icon }
import widgets/toasts
import ./examples_view { put_on_board }
import ./pad
import ./playhead
import ./rules/candidates { attempts }
import ./rules/comparison { disagreements, undecided_spans }
import ./rules/search { tell_apart }
import ./rules/signal { max_ticks }
import ./rules/sketch { letter }
import ./rules/span { Span }

pub view Compare() {
  count = playhead.judged.size

  <section class="panel compare" tabindex="-1">
    <h2>"Do they mean the same?"</h2>
    if count == 1 {
      <p>"Word the requirement a second way, and see where the two part company."</p>
      <button class="small" on.click={pad.change(sketch => sketch.copy_requirement(0))}>
        <Icon name={icons.copy_plus}/>"Add a second requirement"
      </button>
    }
    for other in 0..count {
      if other != playhead.requirement {
        <Pair first={min(other, playhead.requirement)} second={max(other, playhead.requirement)}/>
      }
    }
  </section>
}

view Pair(first: Int, second: Int) {
  live names = "{letter(first)} and {letter(second)}"
  live spans = disagreements(playhead.judged[first][0].track, playhead.judged[second][0].track)
  live undecided = undecided_spans(playhead.judged[first][0].track)

  fn search() {
    formulas = pad.sketch.requirements
    known = pad.sketch.examples.map(example => example.trace) + [pad.sketch.trace]
    match tell_apart(formulas[first], formulas[second], pad.sketch.trace.names(), known: known) {
      some(trace) if trace == pad.sketch.trace =>
        toasts.show("This is the plainest trace that was found.")
      some(trace) => {
        put_on_board(trace)
        toasts.show("{@names} disagree on this trace. Undo brings yours back.")
      }
      none => toasts.show(
        "{@names} agreed on {attempts} random traces that end, and on {attempts} that repeat, "
          + "of up to {max_ticks} ticks. "
          + "That’s a hint, and not a proof."
      )
    }
  }

  <p>
    if not @spans.is_empty() {
      "{@names} disagree here at " <Ticks spans={@spans}/> "."
    } else if not @undecided.is_empty() {
      "{@names} never disagree here, but both are undecided at " <Ticks spans={@undecided}/>
      ". To decide them, try repeating the trace with Repeat forever."
    } else {
      "{@names} agree at every tick of this trace."
    }
  </p>
  <button class="small" on.click={search()}>
    <Icon name={icons.search}/>"Find a trace that tells {@names} apart"
  </button>
}

view Ticks(spans: [Span]) {
  <strong>{spans.map(span => span.text()).join(", ")}</strong>
}
