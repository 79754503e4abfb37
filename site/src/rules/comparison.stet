// Compares two requirements' tracks on one trace.
import ./span { Span, covers, marked_spans }
import ./verdict { Verdict }

pub fn disagreements(first: [Verdict], second: [Verdict]) -> List<Span> {
  claim every tick: Int {
    covers(result, tick) == (0 <= tick < first.size and first.get(tick) != second.get(tick))
  }

  marked_spans(List.filled_by(first.size, tick => first[tick] != second[tick]))
}

pub fn undecided_spans(track: [Verdict]) -> List<Span> {
  claim every tick: Int { covers(result, tick) == (track.get(tick) == :undecided) }

  marked_spans(track.map(verdict => verdict == :undecided))
}
