import ./formula { Interval, max_delay }
import ./helpers { marks, repeating, trace_of }
import ./parser { parse }
import ./signal { Signal, max_ticks }
import ./trace { max_signals }

const a = Formula.signal("a")
const b = Formula.signal("b")

fn prefixed(operator: Prefix, picture: Str) -> Text {
  marks(judge(:prefix(operator, a), trace_of(picture)))
}

fn joined(operator: Infix, left: Str, right: Str) -> Text {
  marks(judge(:infix(operator, a, b), trace_of(left, right)))
}

test "the connectives go tick by tick" {
  expect prefixed(:negation, ".#") == "✓✕"
  expect joined(:both, "..##", ".#.#") == "✕✕✕✓"
  expect joined(:either, "..##", ".#.#") == "✕✓✓✓"
  expect joined(:implies, "..##", ".#.#") == "✓✓✕✓"
  expect joined(:iff, "..##", ".#.#") == "✓✕✕✓"
}

test "what needs ticks past the end is undecided" {
  expect prefixed(:next, ".#.") == "✓✕?"
  expect prefixed(:always, "#.##") == "✕✕??"
  expect prefixed(:eventually, ".#..") == "✓✓??"
  expect joined(:until, "##.#.##", "..#....") == "✓✓✓✕✕??"
}

test "a stretch ends at its last tick, and not at a split or at the trace's end" {
  expect prefixed(:ends, "###..#.") == "✕✕✓✕✕✓✕"
  expect prefixed(:ends, "##|##.") == "✕✕✕✓✕"
  expect prefixed(:ends, "#.##") == "✓✕✕?"
  expect prefixed(:ends, "#") == "?" and prefixed(:ends, ".") == "✕"
}

test "over an undecided part, ends still fails if one of its two ticks rules it out" {
  trace = trace_of("...#", "##..")
  expect marks(judge(parse("a or (b and always (a or not a))"), trace)) == "??✕✓"
  expect marks(judge(parse("ends (a or (b and always (a or not a)))"), trace)) == "??✕?"
  expect marks(judge(parse("a or always (a or not a)"), trace)) == "???✓"
  expect marks(judge(parse("ends (a or always (a or not a))"), trace)) == "??✕?"
}

test "both ends of an interval count" {
  expect prefixed(:within(Interval { first: 0, last: 2 }), "...#....") == "✕✓✓✓✕✕??"
  expect prefixed(:within(Interval { first: 1, last: 2 }), "...#....") == "✕✓✓✕✕✕??"
  expect prefixed(:throughout(Interval { first: 0, last: 2 }), ".####.##") == "✕✓✓✕✕✕??"
  expect prefixed(:throughout(Interval { first: 2, last: 2 }), "..#.") == "✓✕??"
}

test "an interval may lie wholly past the end" {
  expect prefixed(:within(Interval { first: max_delay, last: max_delay }), "#") == "?"
}

test "each signal of a full trace is judged by its own row" {
  var trace = Trace { length: max_ticks, signals: [] }
  for row in 0..max_signals {
    trace.signals.push(Signal { name: "s{row}" })
    trace.signals[row].flip(row * 9)
  }

  for row in 0..max_signals {
    expect marks(judge(:signal("s{row}"), trace))
      == "✕".repeat(row * 9) + "✓" + "✕".repeat(63 - row * 9)
  }
}

test "a signal that the trace doesn't have is undecided" {
  expect marks(judge(:signal("c"), trace_of("#.", ".#"))) == "??"
}

fn on_loop(text: Str, start: Int, left: Str, right: Str) -> Text {
  marks(judge(parse(text), repeating(start, left, right)))
}

test on_loop {
  "next a", 1, ".#.", ""               => "✓✕✓"
  "next a", 2, ".#.", ""               => "✓✕✕"
  "ends a", 0, "#.##", ""              => "✓✕✕✕"
  "ends a", 1, "#.##", ""              => "✓✕✕✓"
  "ends a", 3, "#.##", ""              => "✓✕✕✕"
  "always a", 2, "#.##", ""            => "✕✕✓✓"
  "always a", 1, "#.##", ""            => "✕✕✕✕"
  "eventually a", 2, ".#..", ""        => "✓✓✕✕"
  "eventually a", 1, ".#..", ""        => "✓✓✓✓"
  "within 1..2 a", 1, ".#...", ""      => "✓✕✕✓✓"
  "throughout 2 a", 1, ".#.##", ""     => "✕✕✕✓✕"
  "within 999..999 a", 1, "..#.", ""   => "✕✕✓✕"
  "throughout 3..999 a", 3, "#..#", "" => "✓✓✓✓"
  "a until b", 0, "..##", "#..."       => "✓✕✓✓"
  "a until b", 1, "####", "#..."       => "✓✕✕✕"
  "always eventually a", 1, "..#", ""  => "✓✓✓"
  "eventually always a", 1, "..#", ""  => "✕✕✕"
}
