import random
import ./helpers { random_formula }
import ./parser { parse }

fn said(text: Str) -> Text { paraphrase(parse(text)) }

expect said("always (a implies within 5 b)")
  == "At this tick and every later one, if a is true, then at some point 0 to 5 ticks later, b is true."

expect said("always a implies b")
  == "If (at this tick and every later one, a is true), then b is true."

expect said("not a until b") == "a is false until b is true, which has to happen."
expect said("a and (b or next c)") == "a is true and (b is true or one tick later, c is true)."
expect said("throughout 1..1 a") == "Exactly 1 tick later, a is true."
expect said("throughout 1..3 a") == "At every point 1 to 3 ticks later, a is true."
expect said("within 2..2 a") == "Exactly 2 ticks later, a is true."
expect said("eventually a") == "At this tick or some later one, a is true."
expect said("a iff not b") == "a is true exactly if b is false."
expect said("not (a or b)") == "It’s not so that (a is true or b is true)."
expect said("not not a") == "It’s not so that (a is false)."
expect said("next next not a") == "One tick later, one tick later, a is false."
expect said("(a or b) and c") == "(a is true or b is true) and c is true."

test "mutual exclusion doesn't read as if grant had to be true" {
  expect said("always not (request and grant)")
    == "At this tick and every later one, it’s not so that (request is true and grant is true)."
}

expect said("not eventually grant")
  == "It’s not so that (at this tick or some later one, grant is true)."

expect said("request and next (grant or request)")
  == "request is true and one tick later, (grant is true or request is true)."

test "a paraphrase shows just what it is whose stretch ends" {
  expect said("ends a") == "It’s the last tick of a stretch where a is true."
  expect said("ends a or b") == "(it’s the last tick of a stretch where a is true) or b is true."
  expect said("ends (a or b)") == "It’s the last tick of a stretch where (a is true or b is true)."
  expect said("ends next a") == "It’s the last tick of a stretch where (one tick later, a is true)."
}

// Each phrase, and the notation that it stands for.
const glossary = [
  ("it’s not so that", "not"),
  ("one tick later,", "next"),
  ("it’s the last tick of a stretch where", "ends"),
  ("at this tick and every later one,", "always"),
  ("at this tick or some later one,", "eventually"),
  ("at some point", "within"),
  ("at every point", "throughout"),
  (", which has to happen", ""),
  (" ticks later,", ""),
  (" tick later,", ""),
  (" to ", ".."),
  ("exactly if", "<->"),
  ("exactly 0", "within 0..0"),
  ("exactly 1", "within 1..1"),
  ("exactly 2", "within 2..2"),
  (", then", " implies"),
  ("a is false", "not a"),
  ("b is false", "not b"),
  (" is true", ""),
]

// Reads a paraphrase as someone would who takes an opening phrase to cover as little as it can, and
// an "if" to run on to the end of its brackets.
fn read_back(sentence: Str) -> Formula {
  var words = "({sentence.lower_ascii().replace(".", "")})"
  for (phrase, written) in glossary { words = words.replace(phrase, written) }

  var text = "", open_ifs = List<Int>()
  for word in words.replace("(", " ( ").replace(")", " ) ").words() {
    match word {
      "(" => open_ifs.push(0)
      "if" => open_ifs[open_ifs.size - 1] += 1
      ")" => text.add(")".repeat(open_ifs.pop() else panic("a stray bracket")))
      else => {}
    }

    text.add(if word == "if" { "( " } else { "{word} " })
  }

  parse(text)
}

// Over a single tick, `throughout` and `within` mean the same and are worded alike.
fn with_single_ticks_alike(formula: Formula) -> Formula {
  match formula {
    :signal(_) => formula
    :prefix(:throughout(ticks), p) if ticks.first == ticks.last =>
      :prefix(:within(ticks), with_single_ticks_alike(p))
    :prefix(operator, p) => :prefix(operator, with_single_ticks_alike(p))
    :infix(operator, p, q) =>
      :infix(operator, with_single_ticks_alike(p), with_single_ticks_alike(q))
  }
}

test "any paraphrase reads back as its own formula, and shows where each not stops" (seed: u64) {
  var rng = random.new(seed)
  for depth in 1..=4 {
    formula = random_formula(edit rng, depth)
    sentence = paraphrase(formula)
    expect read_back(sentence) == with_single_ticks_alike(formula)
    expect not sentence.replace("not so that (", "").contains("not so that")
  }
}
