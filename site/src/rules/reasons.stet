// Tells the evidence in words, as steps that lead from a verdict down to the signals.
import ./evidence { Side, deciding_side, grounds, window }
import ./formula { Formula, Infix, Prefix }
import ./parts { Part }
import ./span { Span, in_words, spans_of }
import ./timeline { Timeline }
import ./verdict { Verdict }

// The part in `row` has this verdict at all of `ticks`, which are in the order that they come.
pub data Step { row: Int, ticks: List<Int>, verdict: Verdict, finding: Text, reason: Text }

spec fn is_true_of(step: Step, parts: [Part]) -> Bool {
  part = parts.get(step.row) else return false
  step.ticks.size > 0 and every tick in step.ticks { part.track.get(tick) == step.verdict }
}

pub fn explain(parts: [Part], row: Int, tick: Int) -> List<Step> {
  claim every step in result { is_true_of(step, parts) }

  var steps = List<Step>()
  add_steps(edit steps, parts, row, Span.at(tick))
  steps
}

// A step about several ticks ends its branch, since each of them may have its own reason.
fn add_steps(edit steps: List<Step>, parts: [Part], row: Int, times: Span) {
  proved require every step in steps { is_true_of(step, parts) }
  claim every step in steps { is_true_of(step, parts) }

  part = parts[row]
  ticks = telling_ticks(part.track, part.timeline.ticks_in(times))
  tick = ticks.first() else return

  // Two branches can meet under an `ends` that's inside another.
  if steps.any(step => step.row == row and step.ticks == ticks) { return }
  verdict = part.track[tick]
  finding = "{verb(part, verdict)} at {in_words(spans_of(ticks))}"
  if ticks.size > 1 {
    return steps.push(Step { row, ticks, verdict, finding, reason: "" })
  }

  steps.push(Step { row, ticks, verdict, finding, reason: reason(parts, row, tick) })
  for side, ground in grounds(parts, row, tick) {
    below = part.operand_rows[side]

    // The two ticks that end a stretch have opposite verdicts, so each needs its own step.
    if part.formula is :prefix(:ends, _) and verdict == :holds {
      for time in ground.from..ground.to { add_steps(edit steps, parts, below, Span.at(time)) }
    } else {
      add_steps(edit steps, parts, below, ground)
    }
  }
}

// Narrows some ticks to those that share a verdict. An undecided tick tells the most.
fn telling_ticks(track: [Verdict], ticks: [Int]) -> List<Int> {
  if ticks.first_where(tick => track[tick] == :undecided) is some(tick) { return [tick] }
  change = ticks.find_where(tick => track[tick] != track[ticks[0]])
  ticks[..change else ticks.size]
}

fn verb(part: Part, verdict: Verdict) -> Text {
  if part.formula is not :signal(_) or verdict == :undecided { return verdict.verb }
  if verdict == :holds { "is true" } else { "is false" }
}

fn reason(parts: [Part], row: Int, tick: Int) -> Text {
  part = parts[row]
  (verdict, timeline, spans) = (part.track[tick], part.timeline, grounds(parts, row, tick))
  words = match part.formula {
    :signal(_) => ""
    :prefix(operator, _) => prefix_reason(operator, verdict, timeline, tick, spans[0].from)
    :infix(:until, _, _) => until_reason(verdict, timeline, spans[0], spans[1])
    :infix(operator, _, _) => {
      sides = part.operand_rows.map(below => parts[below].track[tick])
      connective_reason(operator, verdict, deciding_side(operator, sides[0], sides[1]))
    }
  }

  if timeline.loop_start is some(start) and speaks_past_last_tick(part, tick, spans) {
    return "{words} It goes round the loop, back to tick {start}."
  }

  words
}

// Whether the reason speaks of any time after the last tick. `spans` are the verdict's grounds.
fn speaks_past_last_tick(part: Part, tick: Int, spans: [Span]) -> Bool {
  if is_about_all_time(part.formula, part.track[tick], spans) { return true }

  // A window is named whole, even if its witness comes before the loop's end.
  length = part.timeline.length
  if part.formula.interval() is some(interval) { return window(interval, tick).to > length }
  spans.any(times => times.to > length)
}

// An operator that has no deadline, and never finds the tick that it's looking for, has looked at
// all the time to come. Its grounds don't show that, since they stop once they have each tick,
// which may be at the last.
fn is_about_all_time(formula: Formula, verdict: Verdict, spans: [Span]) -> Bool {
  match formula {
    :prefix(:always, _) => verdict == :holds
    :prefix(:eventually, _) => verdict == :failed
    // With no tick of the left side to blame, it fails because the right side never holds.
    :infix(:until, _, _) => verdict == :failed and spans[0].ticks() == 0
    else => false
  }
}

const waits = "The answer waits on ticks past the end."

// `witness` is the first time that the verdict rests on.
fn prefix_reason(
  operator: Prefix,
  verdict: Verdict,
  timeline: Timeline,
  tick: Int,
  witness: Int,
) -> Text {
  seen_at = timeline.tick_at(witness)
  match (operator, verdict) {
    (:negation, :undecided) => "So is its condition."
    (:negation, _) => "It’s the opposite of its condition."
    (:next, :undecided) => "{looks_at(timeline, Span.at(tick + 1))}. {waits}"
    (:next, _) => "{looks_at(timeline, Span.at(tick + 1))}."
    (:ends, _) => ends_reason(verdict, timeline, tick, witness)
    (:always, :undecided) =>
      "Nothing has broken it so far, but no finite trace can confirm “always”."
    (:eventually, :undecided) =>
      "Nothing has met it so far, but no finite trace can refute “eventually”."
    (:within(interval) | :throughout(interval), :undecided) =>
      "{looks_at(timeline, window(interval, tick))}. {waits}"
    (:always, _) => "It looks from tick {tick} on, and {found(:failed, verdict, seen_at)}."
    (:eventually, _) => "It looks from tick {tick} on, and {found(:holds, verdict, seen_at)}."
    (:throughout(interval), _) =>
      "{looks_at(timeline, window(interval, tick))}, and {found(:failed, verdict, seen_at)}."
    (:within(interval), _) =>
      "{looks_at(timeline, window(interval, tick))}, and {found(:holds, verdict, seen_at)}."
  }
}

fn looks_at(timeline: Timeline, times: Span) -> Text {
  "It looks at {in_words(timeline.on_ruler(times))}"
}

// What came of looking along the ticks for one where the condition has the `sought` verdict.
fn found(sought: Verdict, verdict: Verdict, seen_at: Int) -> Text {
  if verdict == sought { return "its condition {verdict.verb} at tick {seen_at}" }
  "its condition {if sought == :holds { "never holds there" } else { "holds all that time" }}"
}

fn ends_reason(verdict: Verdict, timeline: Timeline, tick: Int, witness: Int) -> Text {
  next = timeline.tick_at(tick + 1)
  match verdict {
    :holds => "Its condition holds at tick {tick} and fails at tick {next}, so a stretch ends here."
    :failed if witness == tick =>
      "Its condition fails at tick {tick}, so there’s no stretch to end."
    :failed => "Its condition holds one tick later, at tick {next}, so no stretch ends here."
    :undecided => "It needs its condition to hold at tick {tick} and fail at tick {next}. {waits}"
  }
}

fn until_reason(verdict: Verdict, timeline: Timeline, left: Span, right: Span) -> Text {
  match verdict {
    :holds if left.ticks() == 0 => "The right side holds at once, so the left isn’t needed."
    :holds => "The left side lasts until the right holds, at tick {timeline.tick_at(right.from)}."
    :failed if left.ticks() == 0 => "The right side never holds from here on, and it has to."
    :failed =>
      "The left side fails at tick {timeline.tick_at(left.from)}, before the right has held."
    :undecided => waits
  }
}

table connective_reason(operator: Infix, verdict: Verdict, side: Side) -> Str {
  _        | :undecided | _     => "It hangs on a side that’s undecided."
  :both    | :holds     | _     => "Both sides hold."
  :both    | :failed    | _     => "One side fails, which is enough."
  :either  | :holds     | _     => "One side holds, which is enough."
  :either  | :failed    | _     => "Both sides fail."
  :implies | :holds     | :left => "It holds vacuously, since its premise fails."
  :implies | :holds     | _     => "Its conclusion holds."
  :implies | :failed    | _     => "Its premise holds, but its conclusion fails."
  _        | :holds     | _     => "The two sides agree."
  _        | :failed    | _     => "The two sides disagree."
}
