// Works out a formula's track from the tracks of its parts.
import ./formula { Formula, Infix, Prefix }
import ./meaning { is_exact, is_track_of }
import ./trace { Trace }
import ./verdict { Verdict, both, either, opposite, verdict_at, verdict_of }

// Returns the formula's verdict at each tick of the trace.
pub fn judge(formula: Formula, trace: Trace) -> List<Verdict> {
  claim is_track_of(result, formula, trace)
  claim never panics except ["deep recursion"]
  claim terminates

  match formula {
    :signal(name) => List.filled_by(trace.length, tick => verdict_of(trace.value(name, tick)))
    :prefix(operator, operand) => {
      track = judge(operand, trace)
      List.filled_by(trace.length, tick => judge_prefix(operator, track, tick))
    }
    :infix(operator, left, right) => {
      (left_track, right_track) = (judge(left, trace), judge(right, trace))
      prove every tick in 0..trace.length {
        is_exact(judge_infix(operator, left_track, right_track, tick), formula, trace, tick)
      }

      List.filled_by(trace.length, tick => judge_infix(operator, left_track, right_track, tick))
    }
  }
}

// All the ticks past the end are alike, so the first of them stands for the rest.
pub fn judge_prefix(operator: Prefix, track: [Verdict], tick: Int) -> Verdict {
  require 0 <= tick < track.size
  claim never panics
  claim terminates

  match operator {
    :negation => opposite(track[tick])
    :next => verdict_at(track, tick + 1)
    :always => seek(:failed, track, tick, track.size)
    :eventually => seek(:holds, track, tick, track.size)
    :within(interval) => seek(:holds, track, tick + interval.first, tick + interval.last)
    :throughout(interval) => seek(:failed, track, tick + interval.first, tick + interval.last)
  }
}

// One tick from `first` to `last` with the `decisive` verdict settles the matter. To settle it the
// other way, every one of those ticks has to be decided.
fn seek(decisive: Verdict, track: [Verdict], first: Int, last: Int) -> Verdict {
  require decisive != :undecided and 0 <= first <= last
  claim (result == decisive) == any t in first..=last { t < track.size and track[t] == decisive }
  claim (result == opposite(decisive))
    == (last < track.size and every t in first..=last { track[t] == opposite(decisive) })

  var is_open = last >= track.size
  for tick in first..min(last + 1, track.size) {
    if track[tick] == decisive { return decisive }
    if track[tick] == :undecided { is_open = true }
  }

  if is_open { :undecided } else { opposite(decisive) }
}

pub fn judge_infix(operator: Infix, left: [Verdict], right: [Verdict], tick: Int) -> Verdict {
  (p, q) = (left[tick], right[tick])
  match operator {
    :both => both(p, q)
    :either => either(p, q)
    :implies => either(opposite(p), q)
    :iff => either(both(p, q), both(opposite(p), opposite(q)))
    :until => judge_until(left, right, tick)
  }
}

fn judge_until(left: [Verdict], right: [Verdict], start: Int) -> Verdict {
  require left.size == right.size and 0 <= start
  claim (result == :holds) == any goal in start..left.size {
    right[goal] == :holds and every t in start..goal { left[t] == :holds }
  }

  claim (result == :failed) == any stop in start..left.size {
    left[stop] == :failed and every t in start..=stop { right[t] == :failed }
  }

  for tick in start..left.size {
    if right[tick] == :holds { return :holds }
    if left[tick] != :holds { break }
  }

  for tick in start..left.size {
    if right[tick] != :failed { break }
    if left[tick] == :failed { return :failed }
  }

  :undecided
}
