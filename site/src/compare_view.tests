import test_tabs { css, open_tab, role }
import ./helpers { drag, enter, laptop, loop_start, repeat_from, true_stretches }

with test_tabs

fn both_undecided(names: Str, ticks: Str) -> Text {
  "{names} never disagree here, but both are undecided at {ticks}. "
    + "To decide them, try repeating the trace with Repeat forever."
}

test "a trace that tells two requirements apart is put on the board, until it's undone" {
  tab = open_tab("/")
  expect tab.texts(css(".compare p")) == ["A and B disagree here at ticks 0–9."]
  tab.click("Find a trace that tells A and B apart")
  tab.click("Find a trace that tells A and B apart")
  expect (true_stretches(tab, "request"), true_stretches(tab, "grant")) == ("tick 0", "tick 6")
  expect tab.is_visible("7 ticks") and loop_start(tab) is not none
  expect tab.texts(css(".requirement .verdict")) == ["fails at 0", "holds at 0"]
  tab.click("Undo")
  expect true_stretches(tab, "grant") == "ticks 5–6, ticks 16–17" and loop_start(tab) is none
}

test "a second search says that it found nothing plainer, and adds no step to Undo" {
  tab = laptop()
  for _ in 0..2 { tab.click("Find a trace that tells A and B apart") }
  expect tab.is_visible("This is the plainest trace that was found.") and tab.is_visible("7 ticks")
  tab.click("Undo")
  expect tab.is_visible("24 ticks") and tab.is_disabled("Undo")
}

test "a difference with undecided is put on the board if there's no better" {
  tab = laptop()
  enter(tab, "Formula A", "ends within 3 grant")
  enter(tab, "Formula B", "grant and throughout 1..4 not grant")
  tab.click("Find a trace that tells A and B apart")
  expect tab.is_visible("A and B disagree on this trace. Undo brings yours back.")
  expect tab.is_visible("1 tick") and loop_start(tab) is none
  expect tab.texts(css(".stretch")) == ["false at tick 0", "false at tick 0"]
  expect tab.texts(css(".requirement .verdict")) == ["undecided at 0", "fails at 0"]
}

test "a trace that ends is found if there is one, even if the board's repeats" {
  tab = open_tab("/")
  tab.click(role(:tab, "Until"))
  repeat_from(tab, 6)
  tab.click("Find a trace that tells A and B apart")
  expect loop_start(tab) is none
  expect tab.texts(css(".requirement .verdict")) == ["holds at 0", "fails at 0"]
}

test "the search tells apart requirements that only differ on endless runs" {
  set_time_limit(3m)
  tab = open_tab("/")
  (a, b) = each(
    ("always eventually grant", "eventually always grant"),
    ("always (request implies eventually grant)", "always (grant implies eventually request)"),
    ("request until grant", "(request until grant) or always request"),
  )

  enter(tab, "Formula A", a)
  enter(tab, "Formula B", b)
  tab.click("Find a trace that tells A and B apart")
  expect loop_start(tab) is not none and tab.count(css(".ruler span")) <= 4
  expect tab.texts(css(".requirement .verdict")).sorted() == ["fails at 0", "holds at 0"]
}

test "a search that finds nothing says so, and leaves the trace alone" {
  tab = open_tab("/")
  tab.click("Explain B")
  tab.click("Remove requirement B")
  tab.click("Add a second requirement")
  enter(tab, "Formula B", "not eventually (request and throughout 5 not grant)")
  expect tab.texts(css(".compare p")) == [both_undecided("A and B", "ticks 10–23")]
  tab.click("Find a trace that tells A and B apart")
  expect tab.has_text(css(".toast"), "not a proof") and tab.is_visible("24 ticks")
  expect tab.has_text(css(".toast"), "400 random traces that end, and on 400 that repeat")
}

test "no trace of either kind tells apart two ways of saying that grant drops" {
  tab = open_tab("/")
  enter(tab, "Formula A", "not always grant")
  enter(tab, "Formula B", "eventually not grant")
  tab.click("Find a trace that tells A and B apart")
  expect tab.has_text(css(".toast"), "A and B agreed") and tab.is_visible("24 ticks")
}

test "the requirement that's being explained is compared with each of the others" {
  tab = open_tab("/")
  tab.click("Try a variation of B")
  tab.click("Explain C")
  expect tab.texts(css(".compare p"))
    == ["A and C disagree here at ticks 0–9.", both_undecided("B and C", "ticks 0–23")]
}

test "each search is for its own pair of requirements" {
  tab = open_tab("/")
  tab.click("Try a variation of B")
  tab.click("Explain C")
  tab.click("Find a trace that tells B and C apart")
  expect tab.has_text(css(".toast"), "B and C agreed") and tab.is_visible("24 ticks")
  enter(tab, "Formula C", "eventually grant")
  tab.click("Find a trace that tells B and C apart")
  expect tab.texts(css(".requirement .verdict"))[1..] == ["holds at 0", "fails at 0"]
}

test "two requirements that the board or an example tells apart aren't said to agree" {
  tab = open_tab("/")
  burst = "throughout 9 request and throughout 10..19 not request"
  enter(tab, "Formula A", "always ({burst} implies within 20..22 grant)")
  enter(tab, "Formula B", "always ({burst} implies within 20..25 grant)")
  drag(tab, "Draw request", 0.5, 9.5)
  expect tab.texts(css(".compare p")) == ["A and B disagree here at tick 0."]
  if each(false, true) {
    tab.click("Keep this trace")
    tab.click("Open Just in time")
  }

  tab.click("Find a trace that tells A and B apart")
  expect tab.has_text(css(".toast"), "A and B disagree on this trace.")
  expect tab.texts(css(".requirement .verdict")) == ["fails at 0", "holds at 0"]
}

test "two requirements are only said to agree once they're decided at every tick" {
  tab = open_tab("/")
  enter(tab, "Formula A", "always eventually grant")
  enter(tab, "Formula B", "eventually always grant")
  expect tab.texts(css(".compare p")) == [both_undecided("A and B", "ticks 0–23")]
  repeat_from(tab, 16)
  expect tab.texts(css(".compare p")) == ["A and B disagree here at ticks 0–23."]
  repeat_from(tab, 18)
  expect tab.texts(css(".compare p")) == ["A and B agree at every tick of this trace."]
  expect tab.texts(css(".requirement .verdict")) == ["fails at 0", "fails at 0"]
}

test "each stretch at which both are undecided is named" {
  tab = open_tab("/")
  for field in ["Formula A", "Formula B"] { enter(tab, field, "grant and always eventually grant") }
  expect tab.texts(css(".compare p")) == [both_undecided("A and B", "ticks 5–6, ticks 16–17")]
}

test "the search finds a window that's one tick too long" {
  set_time_limit(3m)
  (operator, ticks, condition, verdicts) = each(
    ("throughout", 10, "grant", "holds at 0, fails at 0"),
    ("throughout", 30, "grant", "holds at 0, fails at 0"),
    ("throughout", 62, "grant", "holds at 0, fails at 0"),
    ("within", 40, "not grant", "fails at 0, holds at 0"),
  )

  tab = open_tab("/")
  enter(tab, "Formula A", "always (request implies {operator} {ticks} {condition})")
  enter(tab, "Formula B", "always (request implies {operator} {ticks + 1} {condition})")
  tab.click("Find a trace that tells A and B apart")
  expect tab.texts(css(".requirement .verdict")).join(", ") == verdicts
  expect true_stretches(tab, "request") == "tick 0"
  expect true_stretches(tab, "grant") == "ticks 0–{ticks}"
  expect tab.is_visible("{ticks + 2} ticks") and loop_start(tab) == ticks + 1
}
