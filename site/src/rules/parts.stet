// Lays a formula out as rows, one for each of its parts, with each above its operands.
import ./formula { Formula }
import ./judge { judge }
import ./signal { Span, cut_into_spans }
import ./trace { Trace }
import ./verdict { Verdict }

// `path` says which operand to take at each step down from the whole formula.
pub data Part { path: List<Int>, formula: Formula, track: List<Verdict>, operand_rows: List<Int> }

pub fn parts_of(formula: Formula, trace: Trace) -> List<Part> {
  var parts = List<Part>()
  add_parts(edit parts, [], formula, trace)
  parts
}

fn add_parts(edit parts: List<Part>, path: [Int], formula: Formula, trace: Trace) {
  row = parts.size
  parts.push(Part { path, formula, track: judge(formula, trace), operand_rows: [] })
  for side, operand in formula.operands() {
    parts[row].operand_rows.push(parts.size)
    add_parts(edit parts, path + [side], operand, trace)
  }
}

// Cuts a track wherever its verdict changes.
pub fn runs_of(track: [Verdict]) -> List<Span> {
  cut_into_spans(track.size, tick => track[tick] != track[tick - 1])
}

// Gathers the marked ticks into spans.
pub fn marked_spans(marks: [Bool]) -> List<Span> {
  cut_into_spans(marks.size, tick => marks[tick] != marks[tick - 1])
    .filter(span => marks[span.from])
}
