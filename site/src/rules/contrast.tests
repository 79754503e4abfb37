import ./helpers { random_formula }
import ./parser { parse }

fn found(first: Str, second: Str) -> Text {
  trace = tell_apart(parse(first), parse(second), ["a", "b"]) else return "nothing"
  "{trace.length} ticks, a={trace.signals[0].picture()} b={trace.signals[1].picture()}"
}

expect found("within 4 a", "within 5 a") == "6 ticks, a=.....# b="
expect found("G (a -> within 5 b)", "G (a -> F b)") == "6 ticks, a=# b="
expect found("within 40 a", "within 41 a") == "42 ticks, a={".".repeat(41)}# b="
expect found("not within 3 a", "throughout 3 not a") == "nothing"

test "a trace that's found does tell the two apart" {
  var rng = random.new(u64(each(0..12)))
  (first, second) = (random_formula(edit rng, 3), random_formula(edit rng, 3))
  if tell_apart(first, second, ["a", "b"]) is some(trace) {
    expect judge(first, trace)[0] != judge(second, trace)[0]
  }
}
