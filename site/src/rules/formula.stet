// A formula is a condition on signals, which may look ahead in time.

pub const max_delay = 999

pub type Delay = Int where 0 <= it <= max_delay

// The ticks from `first` to `last` after the present one. Both ends count, and 0 is now.
pub data Interval { first: Delay, last: Delay } where first <= last

pub type Prefix = negation | next | always | eventually | within(Interval) | throughout(Interval)
pub type Infix = both | either | implies | iff | until

pub type Formula = signal(Text) | prefix(Prefix, Formula) | infix(Infix, Formula, Formula)
