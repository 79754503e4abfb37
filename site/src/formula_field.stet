// The field in which a requirement is typed. The line below it says how the text is being read.
import router
import ./pad
import ./rules/formula { Formula }
import ./rules/notation
import ./rules/paraphrase { paraphrase }
import ./rules/parser { parse }
import ./rules/sketch { Sketch, letter }
import ./rules/trace { max_signals }

type Reading = ready(Formula) | needs_signals(Formula, names: Text) | refused(Text)

fn read(text: Str, sketch: Sketch) -> Reading {
  formula = parse(text) catch problem { return :refused(problem.message) }
  if not sketch.has_room_for(formula) {
    return :refused("A sketch can have up to {max_signals} signals.")
  }

  missing = sketch.missing_signals(formula)
  if missing.is_empty() { :ready(formula) } else { :needs_signals(formula, missing.join(", ")) }
}

pub view FormulaField(index: Int, formula: Formula) {
  var draft: Text? = none
  live text = notation.write(formula)
  live reading = if @draft is some(draft) {
    read(draft, pad.sketch)
  } else {
    Reading.ready(formula)
  }

  // A draft is out of date once the requirement has been changed in some other way.
  task drop_draft {
    restart on @text

    @draft = none
  }

  task guard_draft {
    run while @reading is not :ready(_)

    await router.ask_before_leaving("A formula isn’t finished. Leave anyway?")
  }

  fn accept(typed: Formula) {
    pad.change(sketch => sketch.set_requirement(index, typed))
    @draft = none
  }

  fn submit() {
    if @reading is :ready(typed) { accept(typed) }
  }

  <input
    aria-label="Formula {letter(index)}"
    aria-describedby="reading-{index}"
    aria-invalid={@reading is not :ready(_)}
    spellcheck="false"
    autocapitalize="off"
    autocomplete="off"
    value={@draft else @text}
    on.input={@draft = value}
    on.blur={submit()}
    on.keydown.enter={submit()}
    on.keydown.escape={@draft = none}
  />
  <p class="reading" id="reading-{index}" class.danger={@reading is not :ready(_)}>
    match @reading {
      :ready(typed) => {
        {paraphrase(typed)}
        if typed != formula { <strong>" Press Enter to use it."</strong> }
      }
      :needs_signals(typed, names) => {
        "Not among the signals: {names}. "
        <button class="link" on.click={accept(typed)}>"Add {names}"</button>
      }
      :refused(problem) => "{problem} The tracks still show the previous formula."
    }
  </p>
}
