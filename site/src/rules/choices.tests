import random
import ./helpers { random_formula, trace_of }
import ./notation
import ./parser { parse }
import ./parts { parts_of }

// Each row of the board, as its path and its label.
fn rows_of(formula: Formula) -> List<(List<Int>, Text)> {
  parts_of(formula, trace_of(".")).map(part => (part.path, notation.head(part.formula)))
}

fn written(formulas: [Formula]) -> Text { formulas.map(it => notation.write(it)).join(", ") }

test "a pick replaces the part in its row, and leaves the other rows alone" (seed: u64) {
  var rng = random.new(seed)
  formula = random_formula(edit rng, 4)
  for row, part in parts_of(formula, trace_of(".")) {
    var rows = rows_of(formula)
    rows.remove_range(row + 1, row + part.formula.part_count())
    rows[row].1 = "picked"
    expect rows_of(with_part(formula, part.path, :signal("picked"))) == rows
  }
}

test "another operator keeps the operands in order, and the interval" {
  expect written(alternatives(parse("a or b"), []))
    == "a and b, a or b, a implies b, a iff b, a until b"
  expect written(alternatives(parse("{each("within", "throughout")} 2..3 a"), []))
    == "always a, eventually a, within 2..3 a, throughout 2..3 a, next a, ends a, not a"
}

test "moving one end of an interval keeps the operator and the other end" {
  word = each("within", "throughout")
  part = parse("{word} 2..6 a")
  interval = part.interval() else panic("it has an interval")
  expect with_interval(part, with_first(interval, 3)) == parse("{word} 3..6 a")
  expect with_interval(part, with_last(interval, 3)) == parse("{word} 2..3 a")
}
