// Proves that splitting a stretch, or joining its pieces again, never changes a verdict.
import ./any_time { furthest }
import ./formula { Formula }
import ./judge { judge }
import ./meaning { agree }
import ./trace { Trace }

pub proof fn splitting_changes_no_verdict(formula: Formula, trace: Trace, row: Int, edge: Int) {
  require 0 <= row < trace.signals.size

  spec split = trace.with_split_toggled(row, edge)
  claim if judge(formula, trace) returns before {
    if judge(formula, split) returns after { before == after }
  }

  prove every tick in 0..trace.length { agree(formula, trace, split, tick) } by {
    only_values_matter(formula, trace, split, tick)
  }
}

proof fn only_values_matter(formula: Formula, a: Trace, b: Trace, tick: Int) {
  require a.has_values_of(b) and tick >= 0
  claim agree(formula, a, b, tick)

  match formula {
    :signal(_) => {}
    :prefix(_, p) => {
      prove every t in tick..tick + furthest { agree(p, a, b, t) } by {
        only_values_matter(p, a, b, t)
      }
    }
    :infix(_, p, q) => {
      prove every t in tick..tick + furthest { agree(p, a, b, t) } by {
        only_values_matter(p, a, b, t)
      }

      prove every t in tick..tick + furthest { agree(q, a, b, t) } by {
        only_values_matter(q, a, b, t)
      }
    }
  }
}
