import random
import ./helpers { marks, random_formula, random_trace, trace_of }

// A plain model of a run that follows the trace, and then keeps a and b steady forever.
data SteadyRun { trace: Trace, a: Bool, b: Bool }

fn SteadyRun.satisfies(self, formula: Formula, at: Int) -> Bool {
  tick = min(at, @trace.length)
  later = ticks(tick, @trace.length)
  match formula {
    :signal(name) => @trace.value(name, tick) else (if name == "a" { @a } else { @b })
    :prefix(:negation, p) => not @satisfies(p, tick)
    :prefix(:next, p) => @satisfies(p, tick + 1)
    :prefix(:always, p) => later.all(t => @satisfies(p, t))
    :prefix(:eventually, p) => later.any(t => @satisfies(p, t))
    :prefix(:within(i), p) => ticks(i.first, i.last).any(delay => @satisfies(p, tick + delay))
    :prefix(:throughout(i), p) => ticks(i.first, i.last).all(delay => @satisfies(p, tick + delay))
    :infix(:both, p, q) => @satisfies(p, tick) and @satisfies(q, tick)
    :infix(:either, p, q) => @satisfies(p, tick) or @satisfies(q, tick)
    :infix(:implies, p, q) => not @satisfies(p, tick) or @satisfies(q, tick)
    :infix(:iff, p, q) => @satisfies(p, tick) == @satisfies(q, tick)
    :infix(:until, p, q) => {
      goal = later.first_where(t => @satisfies(q, t)) else return false
      later.all(t => t >= goal or @satisfies(p, t))
    }
  }
}

fn ticks(first: Int, last: Int) -> List<Int> { List.filled_by(last - first + 1, i => first + i) }

// Whether the signal's having this value can ever help the formula to hold.
fn is_helped_by(formula: Formula, name: Str, value: Bool) -> Bool {
  match formula {
    :signal(other) => other == name and value
    :prefix(operator, p) => is_helped_by(p, name, value != (operator == :negation))
    :infix(:iff, p, q) =>
      [true, false].any(it => is_helped_by(p, name, it) or is_helped_by(q, name, it))
    :infix(operator, p, q) =>
      is_helped_by(p, name, value != (operator == :implies)) or is_helped_by(q, name, value)
  }
}

test "if no signal pulls both ways, undecided means that two futures disagree" (seed: u64) {
  var rng = random.new(seed)
  (formula, trace) = (random_formula(edit rng, 3), random_trace(edit rng))
  pulls_both_ways = ["a", "b"].any(name => [true, false].all(it => is_helped_by(formula, name, it)))
  runs = List.filled_by(4, i => SteadyRun { trace, a: i < 2, b: i % 2 == 0 })

  for tick, verdict in judge(formula, trace) {
    satisfied = runs.count(run => run.satisfies(formula, tick))
    match verdict {
      :holds => expect satisfied == 4
      :failed => expect satisfied == 0
      :undecided => expect pulls_both_ways or 0 < satisfied < 4
    }
  }
}

test "parts are judged one at a time, so a tautology about unseen ticks is undecided" {
  next_a = Formula.prefix(:next, :signal("a"))
  expect marks(judge(:infix(:either, next_a, :prefix(:negation, next_a)), trace_of("#."))) == "✓?"
}
