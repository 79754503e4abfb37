// A requirement, with a computed track for each of its parts.
import icons { Icon }
import ./controls { IconButton }
import ./formula_field { FormulaField }
import ./lane { Bar, Beyond, Highlights, ScrubLane }
import ./pad
import ./picker { Picker }
import ./playhead
import ./rules/notation
import ./rules/notebook { RequirementId }
import ./rules/parts { Part, runs_of }
import ./rules/sketch { letter, max_requirements }
import ./rules/span { Span }
import ./rules/verdict { Verdict }

pub view Requirement(id: RequirementId) {
  var wants_fold = false
  live index = pad.requirement_ids.find(id) else panic("only the open sketch is drawn")
  live parts = playhead.judged[@index]
  live name = letter(@index)
  live is_explained = @index == playhead.requirement

  // The part that's being explained is never hidden.
  live is_folded = @wants_fold and not (@is_explained and playhead.row > 0)

  fn toggle_fold() {
    @wants_fold = not @is_folded
    if @is_explained { playhead.select(@index, []) }
  }

  <section class="requirement" aria-label="Requirement {@name}">
    <header>
      <button
        class="plain letter"
        aria-label="Explain {@name}"
        aria-pressed={@is_explained}
        on.click={playhead.select(@index, [])}
      >
        {@name}
      </button>
      <FormulaField id={id} index={@index} formula={@parts[0].formula}/>
      <div class="actions">
        <VerdictBadge verdict={@parts[0].track[playhead.tick]}>" at {playhead.tick}"</VerdictBadge>
        <IconButton
          label="{if @is_folded { "Show" } else { "Hide" }} the parts of {@name}"
          on.click={toggle_fold()}
        >
          if @is_folded {
            <Icon name={icons.chevron_down}/>
          } else {
            <Icon name={icons.chevron_up}/>
          }
        </IconButton>
        <CopyAndRemove index={@index}/>
      </div>
    </header>
    // A part's button outlasts an edit above it, even one that's made as it's clicked.
    for row, part in @parts key part.path {
      // allow(old-index): the row is only drawn, and no handler reads it.
      if row == 0 or not @is_folded { <PartRow index={@index} row={row} part={part}/> }
    }
  </section>
}

view CopyAndRemove(index: Int) {
  fn remove() {
    pad.remove_requirement(index)
    if index < pad.sketch.requirements.size { Window.focus("remove-{index}") }
  }

  count = pad.sketch.requirements.size

  <IconButton
    label="Try a variation of {letter(index)}"
    disabled={count >= max_requirements}
    on.click={pad.change(sketch => sketch.copy_requirement(index))}
  >
    <Icon name={icons.copy_plus}/>
  </IconButton>
  <IconButton
    id="remove-{index}"
    label="Remove requirement {letter(index)}"
    disabled={count == 1}
    on.click={remove()}
  >
    <Icon name={icons.x}/>
  </IconButton>
}

pub view VerdictBadge(verdict: Verdict, children: view()) {
  <span class="verdict {verdict.name}" data-mark={verdict.mark}>{verdict.word} children()</span>
}

view PartRow(index: Int, row: Int, part: Part) {
  live is_explained = index == playhead.requirement
  live evidence: List<Span> = if @is_explained { playhead.evidence.on_row(row) } else { [] }
  live text = notation.write(part.formula)

  <div
    class="track part"
    class.leaf={part.formula is :signal(_)}
    class.selected={@is_explained and row == playhead.row}
    data-part="{letter(index)}{row}"
  >
    <div class="track-label" style.--depth={part.path.size} class.nested={row > 0}>
      <Picker index={index} part={part}/>
    </div>
    <ScrubLane
      label="{letter(index)}: {@text}"
      reading={part.track[playhead.tick].word}
      on.choose={playhead.select(index, part.path)}
    >
      <Highlights spans={@evidence}/>
      for i, run in runs_of(part.track) key i {
        verdict = part.track[run.from]
        <Bar class="run {verdict.name}" span={run} data-mark={verdict.mark}>
          <span class="sr-only">"{verdict.word} at {run.text()}"</span>
        </Bar>
      }
    </ScrubLane>
    <Beyond spans={@evidence}/>
  </div>
}
