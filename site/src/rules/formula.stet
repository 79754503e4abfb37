// A formula is a condition on signals, which may look ahead in time.

// Each part has a track on the page, so their number is limited.
pub const max_parts = 40
pub const max_delay = 999

pub type Delay = Int where 0 <= it <= max_delay

// The ticks from `first` to `last` after the present one. Both ends count, and 0 is now.
pub data Interval { first: Delay, last: Delay } where first <= last

pub type Prefix =
  | negation
  | next
  | ends
  | always
  | eventually
  | within(Interval)
  | throughout(Interval)

pub type Infix = both | either | implies | iff | until

pub type Formula = signal(Text) | prefix(Prefix, Formula) | infix(Infix, Formula, Formula)

pub fn Formula.operands(self) -> List<Formula> {
  match self {
    :signal(_) => []
    :prefix(_, operand) => [operand]
    :infix(_, left, right) => [left, right]
  }
}

// The interval of its outermost operator, if that has one.
pub fn Formula.interval(self) -> Interval? {
  if self is :prefix(:within(interval) | :throughout(interval), _) { interval } else { none }
}

pub fn Formula.part_count(self) -> Int { 1 + @operands().sum(operand => operand.part_count()) }

// The signals that it reads, in order, with repeats.
pub fn Formula.signals(self) -> List<Text> {
  if self is :signal(name) { [name] } else { @operands().flat_map(operand => operand.signals()) }
}

pub fn Formula.renamed(self, from: Str, to: Str) -> Formula {
  match self {
    :signal(name) => :signal(if name == from { to } else { name })
    :prefix(operator, operand) => :prefix(operator, operand.renamed(from, to))
    :infix(operator, left, right) =>
      :infix(operator, left.renamed(from, to), right.renamed(from, to))
  }
}
