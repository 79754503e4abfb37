// Tells the evidence in words, as steps that lead from a verdict down to the signals.
import ./evidence { Side, deciding_side, grounds, window }
import ./formula { Infix, Prefix }
import ./parts { Part }
import ./span { Span, cut_into_spans }
import ./timeline { Timeline }
import ./verdict { Verdict }

// The part in `row` has this verdict at all of `ticks`, which are in the order that they come.
pub data Step { row: Int, ticks: List<Int>, verdict: Verdict, finding: Text, reason: Text }

spec fn is_true_of(step: Step, parts: [Part]) -> Bool {
  part = parts.get(step.row) else return false
  step.ticks.size > 0 and every tick in step.ticks { part.track.get(tick) == step.verdict }
}

pub fn explain(parts: [Part], row: Int, tick: Int) -> List<Step> {
  claim every step in result { is_true_of(step, parts) }

  var steps = List<Step>()
  add_steps(edit steps, parts, row, Span.at(tick))
  steps
}

// A step about several ticks ends its branch, since each of them may have its own reason.
fn add_steps(edit steps: List<Step>, parts: [Part], row: Int, times: Span) {
  proved require every step in steps { is_true_of(step, parts) }
  claim every step in steps { is_true_of(step, parts) }

  part = parts[row]
  ticks = telling_ticks(part.track, part.timeline.ticks_in(times))
  tick = ticks.first() else return

  // Two branches can meet under an `ends` that's inside another.
  if steps.any(step => step.row == row and step.ticks == ticks) { return }
  verdict = part.track[tick]
  finding = "{verb(part, verdict)} at {named(ticks)}"
  if ticks.size > 1 {
    return steps.push(Step { row, ticks, verdict, finding, reason: "" })
  }

  steps.push(Step { row, ticks, verdict, finding, reason: reason(parts, row, tick) })
  for side, ground in grounds(parts, row, tick) {
    below = part.operand_rows[side]

    // The two ticks that end a stretch have opposite verdicts, so each needs its own step.
    if part.formula is :prefix(:ends, _) and verdict == :holds {
      for time in ground.from..ground.to { add_steps(edit steps, parts, below, Span.at(time)) }
    } else {
      add_steps(edit steps, parts, below, ground)
    }
  }
}

// Narrows some ticks to those that share a verdict. An undecided tick tells the most.
fn telling_ticks(track: [Verdict], ticks: [Int]) -> List<Int> {
  if ticks.first_where(tick => track[tick] == :undecided) is some(tick) { return [tick] }
  change = ticks.find_where(tick => track[tick] != track[ticks[0]])
  ticks[..change else ticks.size]
}

// As in "tick 3", "ticks 3–5", or round a loop, "ticks 21–23 and 0–2".
fn named(ticks: [Int]) -> Text {
  runs = cut_into_spans(ticks.size, i => ticks[i] != ticks[i - 1] + 1).map(run => {
    if run.ticks() == 1 { "{ticks[run.from]}" } else { "{ticks[run.from]}–{ticks[run.to - 1]}" }
  })

  "{if ticks.size == 1 { "tick" } else { "ticks" }} {runs.join(" and ")}"
}

fn verb(part: Part, verdict: Verdict) -> Text {
  if part.formula is not :signal(_) or verdict == :undecided { return verdict.verb }
  if verdict == :holds { "is true" } else { "is false" }
}

fn reason(parts: [Part], row: Int, tick: Int) -> Text {
  part = parts[row]
  (verdict, timeline, spans) = (part.track[tick], part.timeline, grounds(parts, row, tick))
  words = match part.formula {
    :signal(_) => ""
    :prefix(:ends, _) => ends_reason(verdict, timeline, tick, spans[0].from)
    :prefix(operator, _) => prefix_reason(operator, verdict, timeline, tick, spans[0].from)
    :infix(:until, _, _) => until_reason(verdict, timeline, spans[0], spans[1])
    :infix(operator, _, _) => {
      sides = part.operand_rows.map(below => parts[below].track[tick])
      connective_reason(operator, verdict, deciding_side(operator, sides[0], sides[1]))
    }
  }

  start = timeline.loop_start else return words

  // A window is named whole, even if its witness comes before the loop's end.
  goes_round = match part.formula {
    :prefix(:within(interval) | :throughout(interval), _) =>
      window(interval, tick).to > timeline.length
    :prefix(:always, _) if verdict == :holds => true
    :prefix(:eventually, _) if verdict == :failed => true
    :infix(:until, _, _) if verdict == :failed and spans[0].ticks() == 0 => true
    else => spans.any(times => times.to > timeline.length)
  }

  if goes_round { "{words} It goes round the loop, back to tick {start}." } else { words }
}

const waits = "The answer waits on ticks past the end."

fn prefix_reason(
  operator: Prefix,
  verdict: Verdict,
  timeline: Timeline,
  tick: Int,
  witness: Int,
) -> Text {
  looks = match operator {
    :within(interval) | :throughout(interval) => looks_at(timeline, window(interval, tick))
    :next => looks_at(timeline, Span.at(tick + 1))
    else => "It looks from tick {tick} on"
  }

  match (operator, verdict) {
    (:negation, :undecided) => "So is its condition."
    (:negation, _) => "It’s the opposite of its condition."
    (:always, :undecided) =>
      "Nothing has broken it so far, but no finite trace can confirm “always”."
    (:eventually, :undecided) =>
      "Nothing has met it so far, but no finite trace can refute “eventually”."
    (_, :undecided) => "{looks}. {waits}"
    (:next, _) => "{looks}."
    (:within(_) | :eventually, :failed) => "{looks}, and its condition never holds there."
    (:throughout(_) | :always, :holds) => "{looks}, and its condition holds all that time."
    _ => "{looks}, and its condition {verdict.verb} at tick {timeline.tick_at(witness)}."
  }
}

fn looks_at(timeline: Timeline, times: Span) -> Text {
  "It looks at {if timeline.repeats() { named(timeline.ticks_in(times)) } else { times.text() }}"
}

fn ends_reason(verdict: Verdict, timeline: Timeline, tick: Int, witness: Int) -> Text {
  next = timeline.tick_at(tick + 1)
  match verdict {
    :holds => "Its condition holds at tick {tick} and fails at tick {next}, so a stretch ends here."
    :failed if witness == tick =>
      "Its condition fails at tick {tick}, so there’s no stretch to end."
    :failed => "Its condition holds one tick later, at tick {next}, so no stretch ends here."
    :undecided => "It needs its condition to hold at tick {tick} and fail at tick {next}. {waits}"
  }
}

fn until_reason(verdict: Verdict, timeline: Timeline, left: Span, right: Span) -> Text {
  match verdict {
    :holds if left.ticks() == 0 => "The right side holds at once, so the left isn’t needed."
    :holds => "The left side lasts until the right holds, at tick {timeline.tick_at(right.from)}."
    :failed if left.ticks() == 0 => "The right side never holds from here on, and it has to."
    :failed =>
      "The left side fails at tick {timeline.tick_at(left.from)}, before the right has held."
    :undecided => waits
  }
}

table connective_reason(operator: Infix, verdict: Verdict, side: Side) -> Str {
  _        | :undecided | _     => "It hangs on a side that’s undecided."
  :both    | :holds     | _     => "Both sides hold."
  :both    | :failed    | _     => "One side fails, which is enough."
  :either  | :holds     | _     => "One side holds, which is enough."
  :either  | :failed    | _     => "Both sides fail."
  :implies | :holds     | :left => "It holds vacuously, since its premise fails."
  :implies | :holds     | _     => "Its conclusion holds."
  :implies | :failed    | _     => "Its premise holds, but its conclusion fails."
  _        | :holds     | _     => "The two sides agree."
  _        | :failed    | _     => "The two sides disagree."
}
