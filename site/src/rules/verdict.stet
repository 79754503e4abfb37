// A verdict is what a trace shows about a formula at one tick.
import ./timeline { Timeline, tick_of }

pub table Verdict | word: Str   | verb: Str      | mark: Str {
  holds           | "holds"     | "holds"        | "✓"
  failed          | "fails"     | "fails"        | "✕"
  undecided       | "undecided" | "is undecided" | "?"
}

pub table verdict_of(value: Bool?) -> Verdict {
  some(true)  => :holds
  some(false) => :failed
  none        => :undecided
}

pub table opposite(verdict: Verdict) -> Verdict {
  :holds     => :failed
  :failed    => :holds
  :undecided => :undecided
}

pub table both(left: Verdict, right: Verdict) -> Verdict {
  :failed | _       => :failed
  _       | :failed => :failed
  :holds  | :holds  => :holds
  _       | _       => :undecided
}

pub table either(left: Verdict, right: Verdict) -> Verdict {
  :holds  | _       => :holds
  _       | :holds  => :holds
  :failed | :failed => :failed
  _       | _       => :undecided
}

// A track has a verdict for each tick of the trace. Past a trace's end, nothing is decided.
pub fn verdict_at(track: [Verdict], timeline: Timeline, time: Size) -> Verdict {
  claim result == verdict_then(track, timeline, time)

  tick = timeline.tick_at(time)
  if tick < track.size { track[tick] } else { :undecided }
}

pub spec fn verdict_then(track: [Verdict], timeline: Timeline, time: Int) -> Verdict {
  track.get(tick_of(timeline, time)) else :undecided
}
