// Proves that relevance.stet gives a verdict of holds or fails no tick to spare. If all that's
// known of its operands is the ticks that it rests on, less any one of them, then it's undecided.
import ./formula { Infix, Prefix }
import ./judge { judge_infix, judge_prefix }
import ./relevance { prefix_rests_on, rests_on_left, rests_on_right }
import ./timeline { Timeline, tick_of }
import ./verdict { Verdict, verdict_then }

pub proof fn a_prefix_spares_no_tick(
  operator: Prefix,
  track: [Verdict],
  timeline: Timeline,
  tick: Int,
  known: [Verdict],
  spared: Int,
) {
  require track.size == timeline.length and known.size == track.size and 0 <= tick < track.size
  require judge_prefix(operator, track, timeline, tick) != :undecided
  require every at, it in known {
    it == :undecided
      or (it == track[at] and any time: Int {
        tick_of(timeline, time) == at and prefix_rests_on(operator, track, timeline, tick, time)
      })
  }

  require prefix_rests_on(operator, track, timeline, tick, spared)
  require verdict_then(known, timeline, spared) == :undecided
  claim judge_prefix(operator, known, timeline, tick) == :undecided
}

pub proof fn an_infix_spares_no_tick(
  operator: Infix,
  left: [Verdict],
  right: [Verdict],
  timeline: Timeline,
  tick: Int,
  known_left: [Verdict],
  known_right: [Verdict],
  spared: Int,
) {
  require right.size == left.size and known_left.size == left.size and known_right.size == left.size
  require left.size == timeline.length and 0 <= tick < left.size

  spec verdict = judge_infix(operator, left, right, timeline, tick)

  require verdict != :undecided
  require every at, it in known_left {
    it == :undecided
      or (it == left[at] and any time: Int {
        tick_of(timeline, time) == at
          and rests_on_left(operator, verdict, left, right, timeline, tick, time)
      })
  }

  require every at, it in known_right {
    it == :undecided
      or (it == right[at] and any time: Int {
        tick_of(timeline, time) == at
          and rests_on_right(operator, verdict, left, right, timeline, tick, time)
      })
  }

  require (rests_on_left(operator, verdict, left, right, timeline, tick, spared)
      and verdict_then(known_left, timeline, spared) == :undecided)
    or (rests_on_right(operator, verdict, left, right, timeline, tick, spared)
      and verdict_then(known_right, timeline, spared) == :undecided)

  claim judge_infix(operator, known_left, known_right, timeline, tick) == :undecided
}
