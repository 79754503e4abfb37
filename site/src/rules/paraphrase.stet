// Spells out what a formula asks for, including the small print that its notation hides.
import ./formula { Formula, Infix, Interval, Prefix }

pub fn paraphrase(formula: Formula) -> Text {
  words = clause(formula)
  begins_with_name = formula.signals().any(name => words.starts_with("{name} is "))
  if begins_with_name { "{words}." } else { "{words[..1].upper_ascii()}{words[1..]}." }
}

fn clause(formula: Formula) -> Text {
  match formula {
    :signal(name) => "{name} is true"
    :prefix(:negation, :signal(name)) => "{name} is false"
    :prefix(operator, operand) => {
      // An implication begins with "if", so its left side can't be taken for the whole operand.
      needs_brackets = if operator is (:negation | :ends) {
        operand is not :signal(_)
      } else {
        operand is :infix(:both | :either | :iff | :until, _, _)
      }

      "{opening(operator)} {if needs_brackets { "({clause(operand)})" } else { clause(operand) }}"
    }
    :infix(operator, left, right) => {
      // A clause at the end of the sentence needs no brackets to show where it stops.
      last = if right is :infix(_, _, _) { enclosed(right) } else { clause(right) }
      join(operator, enclosed(left), last)
    }
  }
}

fn enclosed(formula: Formula) -> Text {
  if formula is (:signal(_) | :prefix(:negation, :signal(_))) { return clause(formula) }
  "({clause(formula)})"
}

fn opening(operator: Prefix) -> Text {
  match operator {
    :negation => "it’s not so that"
    :next => "one tick later,"
    :ends => "it’s the last tick of a stretch where"
    :always => "at this tick and every later one,"
    :eventually => "at this tick or some later one,"
    :within(interval) => "{timing("at some point", interval)},"
    :throughout(interval) => "{timing("at every point", interval)},"
  }
}

fn timing(quantifier: Str, interval: Interval) -> Text {
  if interval.first == interval.last {
    return "exactly {interval.last.with_noun("tick", "ticks")} later"
  }

  "{quantifier} {interval.first} to {interval.last} ticks later"
}

fn join(operator: Infix, left: Str, right: Str) -> Text {
  match operator {
    :both => "{left} and {right}"
    :either => "{left} or {right}"
    :implies => "if {left}, then {right}"
    :iff => "{left} exactly if {right}"
    :until => "{left} until {right}, which has to happen"
  }
}
