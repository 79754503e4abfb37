import random
import ./helpers { prefixes, random_formula }

fn reread(text: Str) -> Text {
  notation.write(parse(text)) catch problem { problem.message }
}

test "prefixes bind tightest, and the reading is shown with brackets" {
  expect reread("always a implies within 5 ticks b") == "(always a) implies within 5 b"
  expect reread("a or b and c until d") == "a or (b and (c until d))"
  expect reread("a implies b implies c iff d") == "(a implies (b implies c)) iff d"
  expect reread("a and b and not notify") == "a and b and not notify"
  expect reread("ends a or ends b until c") == "(ends a) or ((ends b) until c)"
}

test "the usual symbols are read too" {
  expect reread("G(req -> F[1,5] ack)") == "always (req implies within 1..5 ack)"
  expect reread("!a U X b || G[0,2] c") == "(not a until next b) or throughout 2 c"
  expect reread("□(a → ◇b)") == "always (a implies eventually b)"
}

// These are written out here, and not taken from the parser, so that a slip there shows.
table infix_spellings(operator: Infix) -> Str {
  :both    => "and;&&;&;∧"
  :either  => "or;||;|;∨"
  :implies => "implies;->;=>;→"
  :iff     => "iff;<->;<=>;↔"
  :until   => "until;U"
}

fn prefix_spellings(operator: Prefix) -> Text {
  match operator {
    :negation => "not;!;¬"
    :next => "next;X"
    :ends => "ends"
    :always => "always;G;□"
    :eventually => "eventually;F;◇"
    :within(interval) => timed_spellings("within", ["eventually", "F", "◇"], interval)
    :throughout(interval) => timed_spellings("throughout", ["always", "G", "□"], interval)
  }
}

fn timed_spellings(word: Str, untimed: [Str], interval: Interval) -> Text {
  (first, last) = (interval.first, interval.last)
  var spellings = "{word} {first}..{last};{word} {first}..{last} ticks;{word} [{first}, {last}]"
  for spelling in untimed { spellings.add(";{spelling}[{first},{last}]") }
  if first == 0 {
    spellings.add(";{word} {last};{word} {last} tick;{word} {last} ticks")
  }

  spellings
}

test "every spelling of a connective is read as that connective" {
  for operator in Infix.all {
    for spelling in infix_spellings(operator).split(';') {
      meant = Formula.infix(operator, :signal("a"), :signal("b"))
      expect parse("a {spelling} b") == meant and parse("(a){spelling}(b)") == meant
    }
  }
}

test "every spelling of a prefix is read as that prefix" {
  for operator in prefixes(Interval { first: each(0, 2, 999), last: 999 }) {
    for spelling in prefix_spellings(operator).split(';') {
      meant = Formula.prefix(operator, :signal("a"))
      expect parse("{spelling} a") == meant and parse("{spelling}(a)") == meant
    }
  }
}

// The order that Help gives.
table tightness(formula: Formula) -> Int {
  :infix(:iff, _, _)     => 0
  :infix(:implies, _, _) => 1
  :infix(:either, _, _)  => 2
  :infix(:both, _, _)    => 3
  :infix(:until, _, _)   => 4
  _                      => 5
}

// Writes a formula in any of its spellings, with brackets only if it's looser than `needed`.
fn typed(edit rng: random.Rng, formula: Formula, needed: Int = 0) -> Text {
  own = tightness(formula)
  text: Text = match formula {
    :signal(name) => name
    :prefix(operator, operand) =>
      "{one_of(edit rng, prefix_spellings(operator))} {typed(edit rng, operand, own)}"
    :infix(operator, left, right) => {
      (before, after) = if operator is (:both | :either) { (own, own + 1) } else { (own + 1, own) }
      spelling = one_of(edit rng, infix_spellings(operator))
      "{typed(edit rng, left, before)} {spelling} {typed(edit rng, right, after)}"
    }
  }

  if own < needed { "({text})" } else { text }
}

fn one_of(edit rng: random.Rng, spellings: Str) -> Text {
  choices = spellings.split(';').list()
  choices[rng.below(choices.size)]
}

test "a formula in mixed spellings, with the fewest brackets, is read as it was meant" (seed: u64) {
  var rng = random.new(seed)
  for _ in 0..10 {
    formula = random_formula(edit rng, 4)
    expect parse(typed(edit rng, formula)) == formula
  }
}

test "no operator's spelling can be a signal's name, though a name may begin with one" {
  timed = prefixes(Interval { first: 0, last: 5 }).map(operator => prefix_spellings(operator))
  joining = Infix.all.map(operator => Text(infix_spellings(operator)))
  for word in (timed + joining).join(" ").replace(";", " ").words() {
    expect not is_signal_name(word)
    if word.bytes.all(byte => byte is 'a'..='z' | 'A'..='Z') {
      for name in ["{word}_", "{word}1", "{word}y"] { expect parse(name) == Formula.signal(name) }
    }
  }
}

test "beside a signal that's called ends, the word is the condition only before an operand" {
  (signal, a) = (Formula.signal("ends"), Formula.signal("a"))
  cases: List<(Text, Formula)> = [
    ("ends", signal),
    ("( ends )", signal),
    ("ends ends", :prefix(:ends, signal)),
    ("ends(a)", :prefix(:ends, a)),
    ("ends!a", :prefix(:ends, :prefix(:negation, a))),
    ("ends order", :prefix(:ends, :signal("order"))),
    ("ends U ends a", :infix(:until, signal, :prefix(:ends, a))),
  ]
  for (text, meant) in cases { expect parse(text, names: ["ends"]) == meant }
}

test "any formula over a signal that's called ends is read as it was meant" (seed: u64) {
  var rng = random.new(seed)
  for _ in 0..10 {
    formula = random_formula(edit rng, 4).renamed("a", "ends")
    for text in [typed(edit rng, formula), notation.write(formula)] {
      expect parse(text, names: ["ends", "b"]) == formula
    }
  }
}

test is_signal_name {
  "_Req_2"            => true
  "sixteen_letters_"  => true
  "seventeen_letters" => false
  ""                  => false
  "2nd"               => false
  "a-b"               => false
  "true"              => false
  "false"             => false
}

test "a mistake is explained" {
  expect reread(each("", "a and", "ends")) == "Expected a signal or a condition at the end."
  expect reread("always (a") == "Expected a closing bracket at the end."
  expect reread("a b") == "Expected and, or, implies, iff or until, but found “b”."
  expect reread("a or or") == "Expected a signal or a condition, but found “or”."
  expect reread("é") == "Expected a signal or a condition, but found “é”."
  expect reread("within 1000 a") == "Expected a number of ticks from 0 to 999, but found “1000”."
  expect reread("within 5..2 a") == "The interval 5..2 ends before it begins."
  expect reread("F[5] a") == "Expected both ends of the interval, as in [1,5], but found “]”."
  expect reread("F[1,5) a") == "Expected a closing ], but found “)”."
  expect reread("a order") == "Expected and, or, implies, iff or until, but found “order”."
  expect reread("a Up") == "Expected and, or, implies, iff or until, but found “Up”."
}

test "the largest formula is read, and a larger one is refused" {
  largest = parse("not ".repeat(20) + "a until ".repeat(9) + "not a")
  expect largest.part_count() == max_parts and parse(notation.write(largest)) == largest
  text = each("not ".repeat(40), "(".repeat(9999), "a and ".repeat(9999), "a until ".repeat(9999))
  expect reread("{text}a") == "A requirement can have up to 40 parts."
}

test "whatever is written reads back the same" (seed: u64) {
  var rng = random.new(seed)
  formula = random_formula(edit rng, 4)
  expect parse(notation.write(formula)) == formula
}

// A requirement is saved as text, so one that could be picked but not read back would be lost.
test "the deepest formulas read back, whichever operators they nest" {
  operator = Infix.all[each(0..5)]
  (nests_left, has_prefixes) = (each(true, false), each(true, false))
  var formula = Formula.signal("a")
  while formula.part_count() < max_parts {
    if formula.part_count() == max_parts - 1 or (has_prefixes and formula is :infix(_, _, _)) {
      formula = :prefix(:within(Interval { first: 999, last: 999 }), formula)
    } else if nests_left {
      formula = :infix(operator, formula, :signal("b"))
    } else {
      formula = :infix(operator, :signal("b"), formula)
    }
  }

  expect parse(notation.write(formula)) == formula
}

test "no text makes the parser panic" (text: Text) { _ = reread(text) }
