// Works out a formula's track from the tracks of its parts.
import ./any_time { a_track_is_always_exact }
import ./formula { Formula, Infix, Prefix }
import ./meaning { is_exact, is_track_of }
import ./signal { Edge }
import ./span { Span }
import ./timeline { Timeline, horizon_of, the_horizon_is_far_enough, times_cover_two_runs }
import ./trace { Trace }
import ./verdict { Verdict, both, either, opposite, verdict_at, verdict_of, verdict_then }

// Returns the formula's verdict at each tick of the trace.
pub fn judge(formula: Formula, trace: Trace) -> List<Verdict> {
  claim is_track_of(result, formula, trace)
  claim never panics except ["deep recursion"]
  claim terminates

  timeline = trace.timeline()
  match formula {
    :signal(name) => List.filled_by(trace.length, tick => verdict_of(trace.value(name, tick)))
    :prefix(operator, operand) => {
      track = judge(operand, trace)
      proof a_track_is_always_exact(track, operand, trace)
      prove every tick in 0..trace.length {
        is_exact(judge_prefix(operator, track, timeline, tick), formula, trace, tick)
      } by {
        the_horizon_is_far_enough(timeline, Span { from: tick, to: tick + trace.length + 1 })
      }

      List.filled_by(trace.length, tick => judge_prefix(operator, track, timeline, tick))
    }
    :infix(operator, p, q) => {
      (left, right) = (judge(p, trace), judge(q, trace))
      proof a_track_is_always_exact(left, p, trace)
      proof a_track_is_always_exact(right, q, trace)
      prove every tick in 0..trace.length {
        is_exact(judge_infix(operator, left, right, timeline, tick), formula, trace, tick)
      }

      List.filled_by(trace.length, tick => judge_infix(operator, left, right, timeline, tick))
    }
  }
}

pub fn judge_prefix(operator: Prefix, track: [Verdict], timeline: Timeline, tick: Int) -> Verdict {
  require 0 <= tick < track.size and track.size == timeline.length
  claim never panics
  claim terminates

  // A trace's length from now, every tick that's to come has come.
  match operator {
    :negation => opposite(track[tick])
    :next => verdict_at(track, timeline, tick + 1)
    :ends => both(track[tick], opposite(verdict_at(track, timeline, tick + 1)))
    :always => seek(:failed, track, timeline, tick, tick + track.size)
    :eventually => seek(:holds, track, timeline, tick, tick + track.size)
    :within(i) => seek(:holds, track, timeline, tick + i.first, tick + i.last)
    :throughout(i) => seek(:failed, track, timeline, tick + i.first, tick + i.last)
  }
}

// One time from `first` to `last` with the `decisive` verdict settles the matter. To settle it the
// other way, every one of those times has to be decided.
fn seek(
  decisive: Verdict,
  track: [Verdict],
  timeline: Timeline,
  first: Size,
  last: Size,
) -> Verdict {
  require decisive != :undecided and first <= last and track.size == timeline.length
  claim (result == decisive)
    == any t in first..=last { verdict_then(track, timeline, t) == decisive }
  claim (result == opposite(decisive))
    == every t in first..=last { verdict_then(track, timeline, t) == opposite(decisive) }

  // These times cover some ticks up to the last one, and then perhaps some from the loop's start.
  from = timeline.tick_at(first)
  to = from + last + 1 - first
  proof times_cover_two_runs(timeline, first, last, from, to)
  before_end = scan(decisive, track, from, min(to, track.size))
  if before_end == decisive or to <= track.size { return before_end }
  start = timeline.loop_start else return :undecided
  after_end = scan(decisive, track, start, min(start + to - track.size, from))
  if after_end == opposite(decisive) { before_end } else { after_end }
}

// The same for the drawn ticks from `from` up to `to`. Most of judging is spent here.
fn scan(decisive: Verdict, track: [Verdict], from: Edge, to: Edge) -> Verdict {
  require decisive != :undecided and to <= track.size
  claim (result == decisive) == any t in from..to { track[t] == decisive }
  claim (result == opposite(decisive)) == every t in from..to { track[t] == opposite(decisive) }

  var is_open = false
  for tick in from..to {
    if track[tick] == decisive { return decisive }
    if track[tick] == :undecided { is_open = true }
  }

  if is_open { :undecided } else { opposite(decisive) }
}

pub fn judge_infix(
  operator: Infix,
  left: [Verdict],
  right: [Verdict],
  timeline: Timeline,
  tick: Int,
) -> Verdict {
  (p, q) = (left[tick], right[tick])
  match operator {
    :both => both(p, q)
    :either => either(p, q)
    :implies => either(opposite(p), q)
    :iff => either(both(p, q), both(opposite(p), opposite(q)))
    :until => judge_until(left, right, timeline, tick)
  }
}

fn judge_until(left: [Verdict], right: [Verdict], timeline: Timeline, start: Int) -> Verdict {
  require 0 <= start < timeline.length

  spec end = horizon_of(timeline, start)
  claim (result == :holds) == any goal in start..end {
    verdict_then(right, timeline, goal) == :holds
      and every t in start..goal { verdict_then(left, timeline, t) == :holds }
  }

  claim (result == :failed)
    == ((every t in start..end { verdict_then(right, timeline, t) == :failed })
      or any stop in start..end {
        verdict_then(left, timeline, stop) == :failed
          and every t in start..=stop { verdict_then(right, timeline, t) == :failed }
      })

  horizon = timeline.horizon(start)
  for time in start..horizon {
    if verdict_at(right, timeline, time) == :holds { return :holds }
    if verdict_at(left, timeline, time) != :holds { break }
  }

  for time in start..horizon {
    if verdict_at(right, timeline, time) != :failed { return :undecided }
    if verdict_at(left, timeline, time) == :failed { break }
  }

  :failed
}
