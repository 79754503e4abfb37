// Writes a formula in words, which parser.stet can read back.
import ./formula { Formula, Infix, Interval, Prefix }

pub table prefix_word(operator: Prefix) -> Str {
  :negation      => "not"
  :next          => "next"
  :ends          => "ends"
  :always        => "always"
  :eventually    => "eventually"
  :within(_)     => "within"
  :throughout(_) => "throughout"
}

pub table infix_word(operator: Infix) -> Str {
  :both    => "and"
  :either  => "or"
  :implies => "implies"
  :iff     => "iff"
  :until   => "until"
}

// The outermost operator alone, or a signal's name.
pub fn head(formula: Formula) -> Text {
  match formula {
    :signal(name) => name
    :prefix(operator, _) => prefix_text(operator)
    :infix(operator, _, _) => infix_word(operator)
  }
}

pub fn write(formula: Formula) -> Text {
  match formula {
    :signal(name) => name
    :prefix(_, operand) => "{head(formula)} {bracket_if(operand is :infix(_, _, _), operand)}"
    :infix(operator, left, right) => {
      before = bracket_if(not reads_clearly_before(operator, left), left)
      "{before} {head(formula)} {bracket_if(right is :infix(_, _, _), right)}"
    }
  }
}

// "always a implies b" is often misread, so it gets brackets that the parser could do without.
fn reads_clearly_before(operator: Infix, left: Formula) -> Bool {
  match left {
    :signal(_) | :prefix(:negation, :signal(_)) => true
    :prefix(_, _) => false
    :infix(inner, _, _) => inner == operator and operator is (:both | :either)
  }
}

fn bracket_if(needs_brackets: Bool, formula: Formula) -> Text {
  if needs_brackets { "({write(formula)})" } else { write(formula) }
}

fn prefix_text(operator: Prefix) -> Text {
  match operator {
    :within(interval) | :throughout(interval) => "{prefix_word(operator)} {interval_text(interval)}"
    else => prefix_word(operator)
  }
}

fn interval_text(interval: Interval) -> Text {
  if interval.first == 0 { "{interval.last}" } else { "{interval.first}..{interval.last}" }
}
