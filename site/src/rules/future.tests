import random
import ./formula { Interval }
import ./helpers { marks, random_formula, random_repeating_trace, random_trace, trace_of }

// A plain model of a run that follows the trace, and then keeps a and b steady forever.
data SteadyRun { trace: Trace, a: Bool, b: Bool }

fn SteadyRun.satisfies(self, formula: Formula, at: Int) -> Bool {
  tick = min(at, @trace.length)
  later = ticks(tick, @trace.length)
  match formula {
    :signal(name) => @trace.value(name, tick) else (if name == "a" { @a } else { @b })
    :prefix(:negation, p) => not @satisfies(p, tick)
    :prefix(:next, p) => @satisfies(p, tick + 1)
    :prefix(:ends, p) => @satisfies(p, tick) and not @satisfies(p, tick + 1)
    :prefix(:always, p) => later.all(t => @satisfies(p, t))
    :prefix(:eventually, p) => later.any(t => @satisfies(p, t))
    :prefix(:within(i), p) => ticks(i.first, i.last).any(delay => @satisfies(p, tick + delay))
    :prefix(:throughout(i), p) => ticks(i.first, i.last).all(delay => @satisfies(p, tick + delay))
    :infix(:both, p, q) => @satisfies(p, tick) and @satisfies(q, tick)
    :infix(:either, p, q) => @satisfies(p, tick) or @satisfies(q, tick)
    :infix(:implies, p, q) => not @satisfies(p, tick) or @satisfies(q, tick)
    :infix(:iff, p, q) => @satisfies(p, tick) == @satisfies(q, tick)
    :infix(:until, p, q) => {
      goal = later.first_where(t => @satisfies(q, t)) else return false
      later.all(t => t >= goal or @satisfies(p, t))
    }
  }
}

fn ticks(first: Int, last: Int) -> List<Int> { List.filled_by(last - first + 1, i => first + i) }

// Whether the signal's having this value can ever help the formula to hold.
fn is_helped_by(formula: Formula, name: Str, value: Bool) -> Bool {
  match formula {
    :signal(other) => other == name and value
    :prefix(:ends, p) => [true, false].any(it => is_helped_by(p, name, it))
    :prefix(operator, p) => is_helped_by(p, name, value != (operator == :negation))
    :infix(:iff, p, q) =>
      [true, false].any(it => is_helped_by(p, name, it) or is_helped_by(q, name, it))
    :infix(operator, p, q) =>
      is_helped_by(p, name, value != (operator == :implies)) or is_helped_by(q, name, value)
  }
}

test "if no signal pulls both ways, undecided means that two futures disagree" (seed: u64) {
  var rng = random.new(seed)
  (formula, trace) = (random_formula(edit rng, 3), random_trace(edit rng))
  pulls_both_ways = ["a", "b"].any(name => [true, false].all(it => is_helped_by(formula, name, it)))
  runs = List.filled_by(4, i => SteadyRun { trace, a: i < 2, b: i % 2 == 0 })

  for tick, verdict in judge(formula, trace) {
    satisfied = runs.count(run => run.satisfies(formula, tick))
    match verdict {
      :holds => expect satisfied == 4
      :failed => expect satisfied == 0
      :undecided => expect pulls_both_ways or 0 < satisfied < 4
    }
  }
}

test "parts are judged one at a time, so a tautology about unseen ticks is undecided" {
  next_a = Formula.prefix(:next, :signal("a"))
  expect marks(judge(:infix(:either, next_a, :prefix(:negation, next_a)), trace_of("#."))) == "✓?"
}

// A plain model of the endless run, which walks from each tick to the one that follows it.
fn walk(trace: Trace, from: Int, steps: Int) -> List<Int> {
  var visited: List<Int> = [from]
  for step in 0..steps {
    is_last = visited[step] == trace.length - 1
    visited.push(if is_last { trace.loop_start else panic("it ends") } else { visited[step] + 1 })
  }

  visited
}

fn truths(formula: Formula, trace: Trace) -> List<Bool> {
  sides = formula.operands().map(operand => truths(operand, trace))
  List.filled_by(trace.length, tick => {
    later = walk(trace, tick, 3 * trace.length)
    match formula {
      :signal(name) => trace.value(name, tick) == some(true)
      :prefix(:negation, _) => not sides[0][tick]
      :prefix(:next, _) => sides[0][later[1]]
      :prefix(:ends, _) => later.find_where(t => not sides[0][t]) == some(1)
      :prefix(:always, _) => later.all(t => sides[0][t])
      :prefix(:eventually, _) => later.any(t => sides[0][t])
      :prefix(:within(i), _) => walk(trace, tick, i.last)[i.first..].any(t => sides[0][t])
      :prefix(:throughout(i), _) => walk(trace, tick, i.last)[i.first..].all(t => sides[0][t])
      :infix(:both, _, _) => sides[0][tick] and sides[1][tick]
      :infix(:either, _, _) => sides[0][tick] or sides[1][tick]
      :infix(:implies, _, _) => not sides[0][tick] or sides[1][tick]
      :infix(:iff, _, _) => sides[0][tick] == sides[1][tick]
      :infix(:until, _, _) => {
        goal = later.find_where(t => sides[1][t]) else return false
        later[..goal].all(t => sides[0][t])
      }
    }
  })
}

test "on a repeating trace, each verdict is that of the endless run" (seed: u64, far: Interval) {
  var rng = random.new(seed)
  (inner, trace) = (random_formula(edit rng, 4), random_repeating_trace(edit rng))
  for formula in [inner, :prefix(:within(far), inner), :prefix(:throughout(far), inner)] {
    expect marks(judge(formula, trace))
      == truths(formula, trace).map(it => if it { "✓" } else { "✕" }).join("")
  }
}

test "appending a copy of the loop changes no verdict, wherever the loop then starts" (seed: u64) {
  var rng = random.new(seed)
  (formula, trace) = (random_formula(edit rng, 4), random_repeating_trace(edit rng))
  start = trace.loop_start else panic("it ends")
  visited = walk(trace, 0, 2 * trace.length - start - 1)
  var longer = trace.with_length(visited.size)
  for edit signal in longer.signals {
    for time, tick in visited { signal.values[time] = signal.values[tick] }
  }

  track = judge(formula, trace)
  for new_start in [start, trace.length] {
    expect judge(formula, Trace { ..copy longer, loop_start: new_start })
      == visited.map(tick => track[tick])
  }
}

test "switching the loop on only settles what was undecided" (seed: u64) {
  var rng = random.new(seed)
  (formula, trace) = (random_formula(edit rng, 4), random_repeating_trace(edit rng))
  track = judge(formula, trace)
  for tick, before in judge(formula, Trace { ..trace, loop_start: none }) {
    expect before == :undecided or before == track[tick]
  }
}
