import ./helpers { random_formula, repeating, trace_of }
import ./parser { parse }
import ./span { Span }

fn found(first: Str, second: Str) -> Text {
  trace = tell_apart(parse(first), parse(second), ["a", "b"]) else return "nothing"
  ending = trace.loop_start.map(start => ", from {start}") else ""
  "{trace.length} ticks, a={trace.signals[0].picture()} b={trace.signals[1].picture()}{ending}"
}

expect found("within 4 a", "within 5 a") == "6 ticks, a=.....# b="
expect found("within 40 a", "within 41 a") == "42 ticks, a={".".repeat(41)}# b="
expect found("not within 3 a", "throughout 3 not a") == "nothing"
expect found("not G b", "F not b") == "nothing"

// A trace that ends is best, even if a loop would be shorter.
expect found("G (a -> within 5 b)", "F b") == "7 ticks, a=# b=......#"

expect found("throughout 20 (a iff next not a)", "a and not a")
  == "22 ticks, a={"#.".repeat(10)}# b="

// A difference with undecided is still found, if there's no better.
expect found("a or not a", "X a or not X a") == "1 ticks, a= b="

test "two requirements that no ending sets against each other get a short trace that repeats" {
  (first, second, most_ticks) = each(
    ("G F b", "F G b", 4),
    ("G (a -> F b)", "G (b -> F a)", 4),
    ("a U b", "(a U b) or G a", 4),
    ("G (a -> within 5 b)", "G (a -> F b)", 7),
    ("G (a -> within 60 b)", "G (a -> F b)", 62),
  )

  trace = tell_apart(parse(first), parse(second), ["a", "b"]) else panic("nothing was found")
  expect trace.loop_start is not none and trace.length <= most_ticks
  verdicts = [first, second].map(text => judge(parse(text), trace)[0])
  expect verdicts.has(:holds) and verdicts.has(:failed)
  expect trace.signals.sum(signal => signal.values.count(value => value)) <= 2
}

test "a known trace is tried with and without a loop, whichever it has" {
  (burst, pattern) = ("G[0,9] a and G[10,19] !a and F[20,20] a", "##########..........")
  (ends, repeats) = (trace_of("{pattern}#"), repeating(0, pattern))
  expect tell_apart(parse(burst), parse("a and !a"), ["a", "b"], known: [repeats]) == ends
  expect tell_apart(parse("G F ({burst})"), parse("F G ({burst})"), ["a", "b"], known: [ends])
      is some(trace)
    and trace.loop_start == 0
    and trace.length == 20
}

test "a trace that's found does tell the two apart" {
  var rng = random.new(u64(each(0..12)))
  (first, second) = (random_formula(edit rng, 3), random_formula(edit rng, 3))
  if tell_apart(first, second, ["a", "b"]) is some(trace) {
    expect judge(first, trace)[0] != judge(second, trace)[0]
  }
}

test "a difference that a known trace shows at any tick is found, however rare it is" {
  var rng = random.new(u64(each(0..12)))
  (start, high, low) = (rng.below(20), 10 + rng.below(10), 10 + rng.below(10))
  pattern = "#".repeat(high) + ".".repeat(low) + "#"
  var known = trace_of(".".repeat(start) + pattern)

  // None of this is needed: splits, another signal, and what's hidden past the end.
  for _ in 0..20 {
    known.signals[1].flip(rng.below(max_ticks))
    known.signals[rng.below(2)].toggle_split(rng.below(max_ticks))
  }

  (first, second) = (
    parse("throughout {high - 1} a and throughout {high}..{high + low - 1} not a"),
    parse("throughout {high - 1} a and throughout {high}..{high + low} not a"),
  )

  trace = tell_apart(first, second, ["a", "b"], known: [trace_of("#."), known])
  expect trace.map(it => (judge(first, it)[0], judge(second, it)[0]))
    == some((Verdict.holds, Verdict.failed))
  expect trace == trace_of(pattern)
}

test "a trace that's found has none of a known trace's splits" {
  burst = "throughout 9 a and throughout 10..19 not a"
  known = trace_of(".#####|#####.....|.....#")
  trace = tell_apart(parse(burst), parse("{burst} and F[20,20] !a"), ["a", "b"], known: [known])
  expect trace.map(it => it.signals[0].picture()) == "##########..........#"
}

test "every window of up to 62 is told from the next, by one request on the shortest trace" {
  set_time_limit(5m)
  (operator, negation) = (each("throughout", "within"), each("", "not "))
  ticks = each(0..=62)

  // The two signals take turns among others, and the two requirements at being first.
  names: [Text] = ["a", "b", "c"]
  (p, q) = (names[ticks % 3], names[(ticks + 1 + ticks / 3 % 2) % 3])
  pair = [ticks, ticks + 1].map(n => parse("always ({p} implies {operator} {n} {negation}{q})"))
  trace = tell_apart(pair[ticks % 2], pair[1 - ticks % 2], names) else panic("nothing was found")

  (strict, lax) = if operator == "within" { (pair[0], pair[1]) } else { (pair[1], pair[0]) }
  expect (judge(strict, trace)[0], judge(lax, trace)[0]) == (Verdict.failed, Verdict.holds)

  // The longer window has to see q change at its last tick, so no shorter trace will do.
  expect trace.length == ticks + 2
  for signal in trace.signals {
    stretches = signal.stretches(trace.length).filter(it => it.value).map(it => it.span)
    if signal.name == q {
      expect stretches.size == 1
    } else {
      expect stretches == if signal.name == p { [Span.at(0)] } else { [] }
    }
  }
}
