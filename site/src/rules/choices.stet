// What a part of a formula can be turned into with one pick. Each choice is a whole formula, so
// there's never a hole that has no track.
import ./formula { Delay, Formula, Infix, Interval, Prefix }

const usual_interval = Interval { first: 0, last: 5 }

// Returns the formula with `part` in place of whatever `path` leads to.
pub fn with_part(formula: Formula, path: [Int], take part: Formula) -> Formula {
  side = path.first() else return part
  match formula {
    :signal(_) => formula
    :prefix(operator, operand) => :prefix(operator, with_part(operand, path[1..], part))
    :infix(operator, left, right) if side == 0 =>
      :infix(operator, with_part(left, path[1..], part), right)
    :infix(operator, left, right) => :infix(operator, left, with_part(right, path[1..], part))
  }
}

// The same operands under each operator that fits them, or else each of the signals.
pub fn alternatives(part: Formula, names: [Text]) -> List<Formula> {
  match part {
    :signal(_) => names.map(name => Formula.signal(name))
    :prefix(_, operand) => under_prefixes(operand, interval: part.interval() else usual_interval)
    :infix(_, left, right) => Infix.all.map(operator => Formula.infix(operator, left, right))
  }
}

pub fn under_prefixes(part: Formula, interval: Interval = usual_interval) -> List<Formula> {
  operators: List<Prefix> = [
    :always,
    :eventually,
    :within(interval),
    :throughout(interval),
    :next,
    :ends,
    :negation,
  ]
  operators.map(operator => Formula.prefix(operator, part))
}

// The part joined to a signal by each operator. That's a signal it doesn't use yet, if there is
// one.
pub fn joinings(part: Formula, names: [Text]) -> List<Formula> {
  used = part.signals()
  other = Formula.signal(names.first_where(name => not used.has(name)) else used[0])
  Infix.all.map(operator => Formula.infix(operator, part, other))
}

pub fn with_interval(part: Formula, interval: Interval) -> Formula {
  match part {
    :prefix(:within(_), operand) => :prefix(:within(interval), operand)
    :prefix(:throughout(_), operand) => :prefix(:throughout(interval), operand)
    else => part
  }
}

// An end that's moved past the other one takes that along.
pub fn with_first(interval: Interval, first: Delay) -> Interval {
  Interval { first, last: max(first, interval.last) }
}

pub fn with_last(interval: Interval, last: Delay) -> Interval {
  Interval { first: min(interval.first, last), last }
}
