// Makes a new trace from some of another's ticks.
import ./signal { Signal, max_ticks }
import ./span { Span }
import ./trace { Trace }

// A start that's inside the loop turns the loop round, so the run goes on as it would have.
pub fn starting_at(trace: Trace, start: Int) -> Trace {
  ticks = trace.timeline().ticks_in(Span { from: start, to: start + trace.length })
  made_of(trace, ticks, trace.loop_start.map(it => max(it - start, 0)))
}

pub fn without_tick(trace: Trace, tick: Int) -> Trace {
  ticks = List.filled_by(trace.length - 1, at => if at < tick { Int(at) } else { at + 1 })
  start = trace.loop_start.map(it => min(if it > tick { it - 1 } else { it }, ticks.size - 1))
  made_of(trace, ticks, start)
}

// A trace that ends, in which this one's loop is written out as far as will fit.
pub fn unrolled(trace: Trace) -> Trace {
  made_of(trace, List.filled_by(max_ticks, time => Int(trace.timeline().tick_at(time))), none)
}

// A trace that has the values of just these ticks, and no splits.
fn made_of(trace: Trace, ticks: [Int], loop_start: Int?) -> Trace {
  signals = trace.signals.map(signal => {
    var made = Signal { name: signal.name }
    for at, tick in ticks { made.values[at] = signal.values[tick] }
    made
  })

  Trace { length: ticks.size, signals, loop_start }
}
