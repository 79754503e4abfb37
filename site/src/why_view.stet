// The explanation of the verdict under the playhead.
import ./playhead
import ./rules/notation
import ./rules/reasons { explain }
import ./rules/sketch { letter }
import ./typing { Timing }

pub view Why() {
  live steps = explain(playhead.parts, playhead.row, playhead.tick)
  live subject =
    "{if playhead.row > 0 { "this part of " } else { "" }}{letter(playhead.requirement)}"

  <section class="panel why" tabindex="-1">
    <h2>"Why {@subject} {@steps[0].finding}"</h2>
    <ol>
      // A part under `ends` may have several steps.
      for i, step in @steps key (step.row, @steps[..i].count(it => it.row == step.row)) {
        part = playhead.parts[step.row]
        <li class={step.verdict.name} data-mark={step.verdict.mark}>
          <button
            class="plain"
            data-leaves-field={Timing.after_click.name}
            on.click={
              playhead.select(playhead.requirement, part.path)
              playhead.move_to(step.ticks[0])
            }
          >
            <code>{notation.write(part.formula)}</code> " " <strong>{step.finding}</strong>
          </button>
          if not step.reason.is_empty() { <p>{step.reason}</p> }
        </li>
      }
    </ol>
    <p class="key">
      "The "
      <mark>"highlighted ticks"</mark>
      " are enough to determine this verdict. Drag along any computed track to ask about another."
    </p>
  </section>
}
