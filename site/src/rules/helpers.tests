import random
import ./formula { Formula, Infix, Interval, Prefix }
import ./signal { Signal }
import ./trace { Trace }
import ./verdict { Verdict }

// A trace of the signals a and b, which is as long as a's picture.
pub fn trace_of(a: Str, b: Str = "") -> Trace {
  signals = [("a", a), ("b", b)].filter_map(((name, picture)) => Signal.from_picture(name, picture))
  Trace { length: a.replace("|", "").size, signals }
}

pub fn repeating(start: Int, a: Str, b: Str = "") -> Trace {
  Trace { ..trace_of(a, b), loop_start: start }
}

pub fn marks(track: [Verdict]) -> Text { track.map(verdict => verdict.mark).join("") }

// A formula over a and b, with up to `depth` operators inside one another.
pub fn random_formula(edit rng: random.Rng, depth: Int) -> Formula {
  if depth == 0 or rng.below(6) == 0 {
    return :signal(if rng.below(2) == 0 { "a" } else { "b" })
  }

  operand = random_formula(edit rng, depth - 1)
  if rng.below(2) == 0 {
    operator = Infix.all[rng.below(Infix.all.size)]
    return :infix(operator, operand, random_formula(edit rng, depth - 1))
  }

  first = rng.below(3)
  operators = prefixes(Interval { first, last: first + rng.below(4) })
  :prefix(operators[rng.below(operators.size)], operand)
}

pub fn prefixes(interval: Interval) -> List<Prefix> {
  [:negation, :next, :ends, :always, :eventually, :within(interval), :throughout(interval)]
}

pub fn random_trace(edit rng: random.Rng) -> Trace {
  var a = "", b = ""
  for _ in 0..=rng.below(10) {
    a.add(if rng.below(2) == 0 { "#" } else { "." })
    b.add(if rng.below(2) == 0 { "#" } else { "." })
  }

  trace_of(a, b)
}

// It may have hidden ticks, which nothing should read.
pub fn random_repeating_trace(edit rng: random.Rng) -> Trace {
  drawn = random_trace(edit rng)
  length = if rng.below(2) == 0 { drawn.length } else { 1 + rng.below(drawn.length) }
  Trace { ..drawn, length, loop_start: rng.below(length) }
}

// A test that calls this runs twice, with a trace that ends and with one that repeats.
pub fn either_trace(edit rng: random.Rng) -> Trace {
  if each(false, true) { random_repeating_trace(edit rng) } else { random_trace(edit rng) }
}
