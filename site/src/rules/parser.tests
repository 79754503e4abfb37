import random
import ./helpers { random_formula }

fn reread(text: Str) -> Text {
  notation.write(parse(text)) catch problem { problem.message }
}

test "prefixes bind tightest, and the reading is shown with brackets" {
  expect reread("always a implies within 5 ticks b") == "(always a) implies within 5 b"
  expect reread("a or b and c until d") == "a or (b and (c until d))"
  expect reread("a implies b implies c iff d") == "(a implies (b implies c)) iff d"
  expect reread("a and b and not notify") == "a and b and not notify"
}

test "the usual symbols are read too" {
  expect reread("G(req -> F[1,5] ack)") == "always (req implies within 1..5 ack)"
  expect reread("!a U X b || G[0,2] c") == "(not a until next b) or throughout 2 c"
  expect reread("□(a → ◇b)") == "always (a implies eventually b)"
}

test "a mistake is explained" {
  expect reread(each("", "a and")) == "Expected a signal or a condition at the end."
  expect reread("always (a") == "Expected a closing bracket at the end."
  expect reread("a b") == "Expected and, or, implies, iff or until, but found “b”."
  expect reread("a or or") == "Expected a signal or a condition, but found “or”."
  expect reread("é") == "Expected a signal or a condition, but found “é”."
  expect reread("within 1000 a") == "Expected a number of ticks from 0 to 999, but found “1000”."
  expect reread("within 5..2 a") == "The interval 5..2 ends before it begins."
}

test "the largest formula is read, and a larger one is refused" {
  largest = parse("not ".repeat(20) + "a until ".repeat(9) + "not a")
  expect largest.part_count() == max_parts and parse(notation.write(largest)) == largest
  text = each("not ".repeat(40), "(".repeat(9999), "a and ".repeat(9999), "a until ".repeat(9999))
  expect reread("{text}a") == "A requirement can have up to 40 parts."
}

test "whatever is written reads back the same" (seed: u64) {
  var rng = random.new(seed)
  formula = random_formula(edit rng, 4)
  expect parse(notation.write(formula)) == formula
}

test "no text makes the parser panic" (text: Text) { _ = reread(text) }
