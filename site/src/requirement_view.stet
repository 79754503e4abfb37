// A requirement, with a computed track for each of its parts.
import ./lane { Bar, Beyond, Highlights, ScrubLane }
import ./playhead
import ./rules/notation
import ./rules/parts { Part, runs_of }
import ./rules/signal { Span }
import ./rules/sketch { letter }
import ./rules/verdict { Verdict }

pub view Requirement(index: Int, parts: [Part]) {
  <section class="requirement" aria-label="Requirement {letter(index)}">
    <header>
      <span class="letter" class.current={index == playhead.requirement}>{letter(index)}</span>
      <code>{notation.write(parts[0].formula)}</code>
      <VerdictBadge verdict={parts[0].track[playhead.tick]}>" at {playhead.tick}"</VerdictBadge>
    </header>
    for row, part in parts key row { <PartRow index={index} row={row} part={part}/> }
  </section>
}

pub view VerdictBadge(verdict: Verdict, children: view()) {
  <span class="verdict {verdict.name}" data-mark={verdict.mark}>{verdict.word} children()</span>
}

view PartRow(index: Int, row: Int, part: Part) {
  live is_explained = index == playhead.requirement
  live evidence: List<Span> = if @is_explained { playhead.evidence.on_row(row) } else { [] }
  live text = notation.write(part.formula)

  <div
    class="track part"
    class.selected={@is_explained and row == playhead.row}
    data-part="{letter(index)}{row}"
  >
    <div class="track-label" style.--depth={part.path.size} class.nested={row > 0}>
      <span class="operator">{notation.head(part.formula)}</span>
      if row > 0 and part.formula is not :signal(_) { <code title={@text}>{@text}</code> }
    </div>
    <ScrubLane
      label="{letter(index)}: {@text}"
      reading={part.track[playhead.tick].word}
      on.choose={playhead.select(index, part.path)}
    >
      <Highlights spans={@evidence}/>
      for i, run in runs_of(part.track) key i {
        verdict = part.track[run.from]
        <Bar class="run {verdict.name}" span={run} data-mark={verdict.mark}>
          <span class="sr-only">"{verdict.word} at {run.text()}"</span>
        </Bar>
      }
    </ScrubLane>
    <Beyond spans={@evidence}/>
  </div>
}
