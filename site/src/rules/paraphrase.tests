import ./parser { parse }

fn said(text: Str) -> Text { paraphrase(parse(text)) }

expect said("always (a implies within 5 b)")
  == "At this tick and every later one, if a is true, then at some point 0 to 5 ticks later, b is true."

expect said("always a implies b")
  == "If (at this tick and every later one, a is true), then b is true."

expect said("not a until b") == "a is false until b is true, which has to happen."
expect said("a and (b or next c)") == "a is true and (b is true or one tick later, c is true)."
expect said("throughout 1..1 a") == "Exactly 1 tick later, a is true."
expect said("throughout 1..3 a") == "At every point 1 to 3 ticks later, a is true."
expect said("within 2..2 a") == "Exactly 2 ticks later, a is true."
expect said("eventually a") == "At this tick or some later one, a is true."
expect said("a iff not b") == "a is true exactly if b is false."
expect said("not (a or b)") == "It’s not so that a is true or b is true."
expect said("(a or b) and c") == "(a is true or b is true) and c is true."

test "mutual exclusion doesn't read as if grant had to be true" {
  expect said("always not (request and grant)")
    == "At this tick and every later one, it’s not so that (request is true and grant is true)."
}

expect said("not eventually grant")
  == "It’s not so that (at this tick or some later one, grant is true)."

expect said("request and next (grant or request)")
  == "request is true and one tick later, (grant is true or request is true)."
