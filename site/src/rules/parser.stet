// Reads a formula that's written in words, or in the usual symbols of temporal logic.
import scan { Scanner }
import ./formula { Delay, Formula, Infix, Interval, Prefix, max_delay, max_parts }
import ./notation { infix_word }

pub data Problem { message: Text }

pub const max_name_size = 16

const digits = ascii_set_where(c => c is '0'..='9')
const word_bytes = ascii_set_where(c => c is 'a'..='z' | 'A'..='Z' | '0'..='9' | '_')
const reserved_words = "not next ends always eventually within throughout and or implies iff until tick ticks G F X U true false"

// From the loosest to the tightest. A prefix is tighter than any of them.
const precedence: List<Infix> = [:iff, :implies, :either, :both, :until]

pub fn is_signal_name(name: Str) -> Bool {
  1 <= name.size <= max_name_size
    and name.bytes.all(byte => word_bytes.has(byte))
    and not name[0].is_digit()
    and not reserved_words.words().list().has(name)
}

// `names` are the sketch's signals, which only matter if one of them is called "ends".
pub fn parse(text: Str, names: [Text] = []) -> Formula fails Problem {
  var input = scan.new(text)
  formula = parse_infix(edit input, names, 0) catch TooDeep(_) { fail too_large() }
  if input.skip_to_token() is not none {
    fail expected(edit input, "and, or, implies, iff or until")
  }

  if formula.part_count() > max_parts { fail too_large() }
  formula
}

// `and` and `or` group to the left, and the others to the right.
fn parse_infix(edit input: Scanner, names: [Text], level: Int) -> Formula {
  max_depth 500

  operator = precedence.get(level) else return parse_operand(edit input, names)
  right_level = if operator is (:both | :either) { level + 1 } else { level }
  var formula = parse_infix(edit input, names, level + 1)
  while eat_infix(edit input, operator) {
    formula = :infix(operator, formula, parse_infix(edit input, names, right_level))
    if formula.part_count() > max_parts { fail too_large() }
  }

  formula
}

fn parse_operand(edit input: Scanner, names: [Text]) -> Formula {
  if input.eat_token("(") {
    inner = parse_infix(edit input, names, 0)
    if not input.eat_token(")") { fail expected(edit input, "a closing bracket") }
    return inner
  }

  if names.has("ends") and eat_lone_ends(edit input) { return :signal("ends") }
  if eat_prefix(edit input) is some(operator) {
    return :prefix(operator, parse_infix(edit input, names, precedence.size))
  }

  problem = expected(edit input, "a signal or a condition")
  name = input.eat_word(word_bytes)
  if not is_signal_name(name) { fail problem }
  :signal(name)
}

// A signal could be called "ends" before that was a condition, and saved sketches may still have
// one. Unlike the condition, it's followed by a connective, a closing bracket or nothing.
fn eat_lone_ends(edit input: Scanner) -> Bool {
  var ahead = copy input
  if not eat_any(edit ahead, ["ends"]) { return false }
  is_lone = ahead.skip_to_token() is (none | some(')'))
    or Infix.all.any(operator => eat_infix(edit ahead, operator))
  is_lone and eat_any(edit input, ["ends"])
}

fn eat_infix(edit input: Scanner, operator: Infix) -> Bool {
  if input.eat_keyword(infix_word(operator), word_bytes) { return true }
  match operator {
    :both => eat_any(edit input, ["&&", "&", "∧"])
    :either => eat_any(edit input, ["||", "|", "∨"])
    :implies => eat_any(edit input, ["->", "=>", "→"])
    :iff => eat_any(edit input, ["<->", "<=>", "↔"])
    :until => eat_any(edit input, ["U"])
  }
}

fn eat_prefix(edit input: Scanner) -> Prefix? {
  if eat_any(edit input, ["not", "!", "¬"]) { return :negation }
  if eat_any(edit input, ["next", "X"]) { return :next }
  if eat_any(edit input, ["ends"]) { return :ends }
  if eat_any(edit input, ["within"]) { return :within(parse_interval(edit input)) }
  if eat_any(edit input, ["throughout"]) { return :throughout(parse_interval(edit input)) }
  if eat_any(edit input, ["always", "G", "□"]) {
    return if input.skip_to_token() == '[' {
      :throughout(parse_interval(edit input))
    } else {
      :always
    }
  }

  if eat_any(edit input, ["eventually", "F", "◇"]) {
    return if input.skip_to_token() == '[' {
      :within(parse_interval(edit input))
    } else {
      :eventually
    }
  }

  none
}

// Reads "5", "5 ticks", "1..5" or "[1,5]".
fn parse_interval(edit input: Scanner) -> Interval {
  is_bracketed = input.eat_token("[")
  var first: Delay = 0, last = parse_delay(edit input)
  if eat_any(edit input, ["..", ","]) {
    first = last
    last = parse_delay(edit input)
  } else if is_bracketed {
    fail expected(edit input, "both ends of the interval, as in [1,5]")
  }

  if is_bracketed and not input.eat_token("]") { fail expected(edit input, "a closing ]") }
  if first > last {
    fail Problem { message: "The interval {first}..{last} ends before it begins." }
  }

  _ = eat_any(edit input, ["ticks", "tick"])
  Interval { first, last }
}

fn parse_delay(edit input: Scanner) -> Delay {
  problem = expected(edit input, "a number of ticks from 0 to {max_delay}")
  number = input.eat_word(digits).to_int() else fail problem
  Delay.of(number) else fail problem
}

// A spelling that's a word has to be a whole one, so that "notify" isn't read as "not ify".
fn eat_any(edit input: Scanner, spellings: [Str]) -> Bool {
  for spelling in spellings {
    is_word = word_bytes.has(spelling[0])
    if is_word and input.eat_keyword(spelling, word_bytes) { return true }
    if not is_word and input.eat_token(spelling) { return true }
  }

  false
}

fn expected(edit input: Scanner, wanted: Str) -> Problem {
  _ = input.skip_to_token()
  next = input.peek() else return Problem { message: "Expected {wanted} at the end." }
  var ahead = copy input
  word = ahead.eat_word(word_bytes)
  found = if word.is_empty() { "{next}" } else { "{word}" }
  Problem { message: "Expected {wanted}, but found “{found}”." }
}

fn too_large() -> Problem {
  Problem { message: "A requirement can have up to {max_parts} parts." }
}
