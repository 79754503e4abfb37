// A verdict is what a trace shows about a formula at one tick.

pub table Verdict | word: Str   | verb: Str      | mark: Str {
  holds           | "holds"     | "holds"        | "✓"
  failed          | "fails"     | "fails"        | "✕"
  undecided       | "undecided" | "is undecided" | "?"
}

pub table verdict_of(value: Bool?) -> Verdict {
  some(true)  => :holds
  some(false) => :failed
  none        => :undecided
}

pub table opposite(verdict: Verdict) -> Verdict {
  :holds     => :failed
  :failed    => :holds
  :undecided => :undecided
}

pub table both(left: Verdict, right: Verdict) -> Verdict {
  :failed | _       => :failed
  _       | :failed => :failed
  :holds  | :holds  => :holds
  _       | _       => :undecided
}

pub table either(left: Verdict, right: Verdict) -> Verdict {
  :holds  | _       => :holds
  _       | :holds  => :holds
  :failed | :failed => :failed
  _       | _       => :undecided
}

// A track has a verdict for each tick of the trace. After those, nothing is decided.
pub fn verdict_at(track: [Verdict], tick: Int) -> Verdict {
  if tick < track.size { track[tick] } else { :undecided }
}
