// Lays a formula out as rows, one for each of its parts, with each above its operands.
import ./formula { Formula }
import ./judge { judge }
import ./meaning { is_track_of }
import ./span { Span, cut_into_spans, tiles }
import ./timeline { Timeline }
import ./trace { Trace }
import ./verdict { Verdict }

// `path` says which operand to take at each step down from the whole formula.
pub data Part {
  path: List<Int>,
  formula: Formula,
  track: List<Verdict>,
  timeline: Timeline,
  operand_rows: List<Int>,
}

// Whether the part in `row` has its exact track, and leads to rows below it that hold its operands.
pub spec fn is_laid_out(parts: [Part], row: Int, trace: Trace) -> Bool {
  part = parts.get(row) else return false
  rows = part.operand_rows
  is_track_of(part.track, part.formula, trace)
    and part.timeline == trace.timeline()
    and (every below in rows { row < below < parts.size })
    and match part.formula {
      :signal(_) => rows.size == 0
      :prefix(_, p) => rows.size == 1 and parts[rows[0]].formula == p
      :infix(_, p, q) =>
        rows.size == 2 and parts[rows[0]].formula == p and parts[rows[1]].formula == q
    }
}

pub spec fn are_laid_out(parts: [Part], trace: Trace) -> Bool {
  every row in 0..parts.size { is_laid_out(parts, row, trace) }
}

// Whether these are the parts of a formula on some trace, as parts_of gives them.
pub spec fn are_judged(parts: [Part]) -> Bool {
  any trace: Trace { are_laid_out(parts, trace) }
}

pub fn parts_of(formula: Formula, trace: Trace) -> List<Part> {
  claim result.size > 0 and result[0].formula == formula
  claim are_laid_out(result, trace)

  var parts = List<Part>()
  add_parts(edit parts, [], formula, trace)
  parts
}

fn add_parts(edit parts: List<Part>, path: [Int], formula: Formula, trace: Trace) {
  spec start = (old parts).size
  claim parts.size > start and parts[start].formula == formula
  claim every above in 0..start { identical(parts[above], (old parts)[above]) }
  claim every added in start..parts.size { is_laid_out(parts, added, trace) }

  row = parts.size
  track = judge(formula, trace)
  parts.push(Part { path, formula, track, timeline: trace.timeline(), operand_rows: [] })
  for side, operand in formula.operands() {
    parts[row].operand_rows.push(parts.size)
    add_parts(edit parts, path + [side], operand, trace)
  }
}

// Cuts a track wherever its verdict changes.
pub fn runs_of(track: [Verdict]) -> List<Span> {
  claim tiles(result, track.size)
  claim every run in result {
    every tick in run.from..run.to { track[tick] == track[run.from] }
  }

  claim every run in result { run.to == track.size or track[run.to] != track[run.from] }

  cut_into_spans(track.size, tick => track[tick] != track[tick - 1])
}
