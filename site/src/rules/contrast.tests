import ./helpers { random_formula, trace_of }
import ./parser { parse }

fn found(first: Str, second: Str) -> Text {
  trace = tell_apart(parse(first), parse(second), ["a", "b"]) else return "nothing"
  "{trace.length} ticks, a={trace.signals[0].picture()} b={trace.signals[1].picture()}"
}

expect found("within 4 a", "within 5 a") == "6 ticks, a=.....# b="
expect found("G (a -> within 5 b)", "G (a -> F b)") == "6 ticks, a=# b="
expect found("within 40 a", "within 41 a") == "42 ticks, a={".".repeat(41)}# b="
expect found("not within 3 a", "throughout 3 not a") == "nothing"

test "a trace that's found does tell the two apart" {
  var rng = random.new(u64(each(0..12)))
  (first, second) = (random_formula(edit rng, 3), random_formula(edit rng, 3))
  if tell_apart(first, second, ["a", "b"]) is some(trace) {
    expect judge(first, trace)[0] != judge(second, trace)[0]
  }
}

test "a difference that a known trace shows at any tick is found, however rare it is" {
  var rng = random.new(u64(each(0..12)))
  (start, high, low) = (rng.below(20), 10 + rng.below(10), 10 + rng.below(10))
  pattern = "#".repeat(high) + ".".repeat(low) + "#"
  var known = trace_of(".".repeat(start) + pattern)

  // None of this is needed: splits, another signal, and what's hidden past the end.
  for _ in 0..20 {
    known.signals[1].flip(rng.below(max_ticks))
    known.signals[rng.below(2)].toggle_split(rng.below(max_ticks))
  }

  (first, second) = (
    parse("throughout {high - 1} a and throughout {high}..{high + low - 1} not a"),
    parse("throughout {high - 1} a and throughout {high}..{high + low} not a"),
  )

  trace = tell_apart(first, second, ["a", "b"], known: [trace_of("#."), known])
  expect trace.map(it => (judge(first, it)[0], judge(second, it)[0]))
    == some((Verdict.holds, Verdict.failed))
  expect trace == trace_of(pattern)
}

test "a trace that's found has none of a known trace's splits" {
  burst = "throughout 9 a and throughout 10..19 not a"
  known = trace_of(".#####|#####.....|.....#")
  trace = tell_apart(parse(burst), parse("{burst} and F[20,20] !a"), ["a", "b"], known: [known])
  expect trace.map(it => it.signals[0].picture()) == "##########..........#"
}
