// The field in which a requirement is typed. The line below it says how the text is being read.
import router
import ./drafts
import ./pad
import ./rules/formula { Formula }
import ./rules/notation
import ./rules/notebook { RequirementId }
import ./rules/paraphrase { paraphrase }
import ./rules/parser { parse }
import ./rules/sketch { Sketch, letter }
import ./rules/trace { max_signals }

type Reading = ready(Formula) | needs_signals(Formula, names: Text) | refused(Text)

fn read(text: Str, sketch: Sketch) -> Reading {
  formula = parse(text, names: sketch.trace.names()) catch problem {
    return :refused(problem.message)
  }

  if not sketch.has_room_for(formula) {
    return :refused("A sketch can have up to {max_signals} signals.")
  }

  missing = sketch.missing_signals(formula)
  if missing.is_empty() { :ready(formula) } else { :needs_signals(formula, missing.join(", ")) }
}

// The requirement whose field has the focus.
var focused: RequirementId? = none

// Leaving the page takes the focus from its field, which uses that one draft if it can.
fn is_lost_by_leaving(id: RequirementId, draft: Str) -> Bool {
  place = pad.notebook.find(id) else panic("a draft goes with its requirement")
  :ready(typed) = read(draft, pad.notebook.sketches[place.sketch]) else return true
  @focused != id and pad.notebook.formula(id) != typed
}

task guard_drafts {
  run while drafts.texts.any((id, draft) => is_lost_by_leaving(id, draft))

  await router.ask_before_leaving("A formula isn’t finished. Leave anyway?")
}

// A field that's removed while it has the focus gets no on.blur.
task forget_focus {
  run while @focused is some(id) and not pad.requirement_ids.has(id)

  @focused = none
}

pub view FormulaField(id: RequirementId, index: Int, formula: Formula) {
  live draft: Text? = drafts.texts.get(id)
  live text = notation.write(formula)
  live reading = if @draft is some(draft) {
    read(draft, pad.sketch)
  } else {
    Reading.ready(formula)
  }

  fn accept(typed: Formula) {
    pad.change(sketch => sketch.set_requirement(index, typed))
    drafts.drop(id)
  }

  fn submit() {
    if @reading is :ready(typed) { accept(typed) }
  }

  <input
    aria-label="Formula {letter(index)}"
    aria-describedby="reading-{index}"
    aria-invalid={@reading is not :ready(_)}
    spellcheck="false"
    autocapitalize="off"
    autocomplete="off"
    value={@draft else @text}
    on.input={drafts.set(id, value)}
    on.focus={@focused = id}
    on.blur={
      @focused = none
      submit()
    }
    on.keydown.enter={submit()}
    on.keydown.escape={drafts.drop(id)}
  />
  <p class="reading" id="reading-{index}" class.danger={@reading is not :ready(_)}>
    match @reading {
      :ready(typed) => {
        {paraphrase(typed)}
        if typed != formula { <strong>" Press Enter to use it."</strong> }
      }
      :needs_signals(typed, names) => {
        "Not among the signals: {names}. "
        <button class="link" on.click={accept(typed)}>"Add {names}"</button>
      }
      :refused(problem) => "{problem} The tracks still show the previous formula."
    }
  </p>
}
