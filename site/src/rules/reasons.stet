// Tells the evidence in words, as steps that lead from a verdict down to the signals.
import ./evidence { Side, deciding_side, grounds, window }
import ./formula { Infix, Prefix }
import ./parts { Part }
import ./signal { Span }
import ./verdict { Verdict }

// The part in `row` has this verdict all through `span`.
pub data Step { key row: Int, span: Span, verdict: Verdict, finding: Text, reason: Text }

spec fn is_true_of(step: Step, parts: [Part]) -> Bool {
  part = parts.get(step.row) else return false
  step.span.from < step.span.to
    and every tick in step.span.from..step.span.to { part.track.get(tick) == step.verdict }
}

pub fn explain(parts: [Part], row: Int, tick: Int) -> List<Step> {
  claim every step in result { is_true_of(step, parts) }

  steps_from(parts, row, Span.at(tick))
}

// A step about several ticks ends its branch, since each of them may have its own reason.
fn steps_from(parts: [Part], row: Int, wanted: Span) -> List<Step> {
  claim every step in result { is_true_of(step, parts) }

  part = parts[row]
  span = telling_ticks(part.track, wanted) else return []
  verdict = part.track[span.from]
  finding = "{verb(part, verdict)} at {span.text()}"
  if span.ticks() > 1 { return [Step { row, span, verdict, finding, reason: "" }] }

  var steps: List<Step> = [
    Step { row, span, verdict, finding, reason: reason(parts, row, span.from) },
  ]
  for side, ground in grounds(parts, row, span.from) {
    steps.append(steps_from(parts, part.operand_rows[side], ground))
  }

  steps
}

// Narrows a span to ticks in the trace that share a verdict. An undecided tick tells the most.
fn telling_ticks(track: [Verdict], span: Span) -> Span? {
  end = min(span.to, track.size)
  if span.from >= end { return none }
  if track[span.from..end].find(:undecided) is some(offset) { return Span.at(span.from + offset) }
  change = track[span.from..end].find_where(verdict => verdict != track[span.from])
  Span { from: span.from, to: change.map(offset => span.from + offset) else end }
}

fn verb(part: Part, verdict: Verdict) -> Text {
  if part.formula is not :signal(_) or verdict == :undecided { return verdict.verb }
  if verdict == :holds { "is true" } else { "is false" }
}

fn reason(parts: [Part], row: Int, tick: Int) -> Text {
  part = parts[row]
  (verdict, spans) = (part.track[tick], grounds(parts, row, tick))
  match part.formula {
    :signal(_) => ""
    :prefix(operator, _) => prefix_reason(operator, verdict, tick, spans[0].from)
    :infix(:until, _, _) => until_reason(verdict, spans[0], spans[1])
    :infix(operator, _, _) => {
      sides = part.operand_rows.map(below => parts[below].track[tick])
      connective_reason(operator, verdict, deciding_side(operator, sides[0], sides[1]))
    }
  }
}

const waits = "The answer waits on ticks past the end."

fn prefix_reason(operator: Prefix, verdict: Verdict, tick: Int, witness: Int) -> Text {
  looks = match operator {
    :within(interval) | :throughout(interval) => "It looks at {window(interval, tick).text()}"
    :next => "It looks at tick {tick + 1}"
    else => "It looks from tick {tick} on"
  }

  match (operator, verdict) {
    (:negation, :undecided) => "So is its condition."
    (:negation, _) => "It’s the opposite of its condition."
    (:always, :undecided) =>
      "Nothing has broken it so far, but no finite trace can confirm “always”."
    (:eventually, :undecided) =>
      "Nothing has met it so far, but no finite trace can refute “eventually”."
    (_, :undecided) => "{looks}. {waits}"
    (:next, _) => "{looks}."
    (:within(_), :failed) => "{looks}, and its condition never holds there."
    (:throughout(_), :holds) => "{looks}, and its condition holds all that time."
    _ => "{looks}, and its condition {verdict.verb} at tick {witness}."
  }
}

fn until_reason(verdict: Verdict, left: Span, right: Span) -> Text {
  match verdict {
    :holds if left.ticks() == 0 => "The right side holds at once, so the left isn’t needed."
    :holds => "The left side lasts until the right holds, at tick {right.from}."
    :failed => "The left side fails at tick {left.from}, before the right has held."
    :undecided => waits
  }
}

table connective_reason(operator: Infix, verdict: Verdict, side: Side) -> Str {
  _        | :undecided | _     => "It hangs on a side that’s undecided."
  :both    | :holds     | _     => "Both sides hold."
  :both    | :failed    | _     => "One side fails, which is enough."
  :either  | :holds     | _     => "One side holds, which is enough."
  :either  | :failed    | _     => "Both sides fail."
  :implies | :holds     | :left => "It holds vacuously, since its premise fails."
  :implies | :holds     | _     => "Its conclusion holds."
  :implies | :failed    | _     => "Its premise holds, but its conclusion fails."
  _        | :holds     | _     => "The two sides agree."
  _        | :failed    | _     => "The two sides disagree."
}
