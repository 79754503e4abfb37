import ./signal { Signal }
import ./trace { Trace }
import ./verdict { Verdict }

// A trace of the signals a and b, which is as long as a's picture.
pub fn trace_of(a: Str, b: Str = "") -> Trace {
  signals = [("a", a), ("b", b)].filter_map(((name, picture)) => Signal.from_picture(name, picture))
  Trace { length: a.replace("|", "").size, signals }
}

pub fn marks(track: [Verdict]) -> Text { track.map(verdict => verdict.mark).join("") }
