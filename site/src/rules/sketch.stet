// A sketch is one sheet of the pad: a trace, some requirements, and the examples they're tried on.
import ./formula { Formula, max_parts }
import ./parser { is_signal_name, max_name_size }
import ./signal { Signal }
import ./trace { Trace, max_signals }
import ./verdict { Verdict }

pub const max_requirements = 4
pub const max_examples = 30

pub type Requirements = List<Formula> where 1 <= it.size <= max_requirements

// `intended` is the verdict that a requirement ought to give the trace at tick 0.
pub data Example { name: Text, trace: Trace, intended: Verdict }

pub data Sketch {
  title: Text,
  note: Text = "",
  trace: Trace,
  requirements: Requirements,
  examples: List<Example> = [],
}

// Requirements are known by the letters A, B and so on.
pub fn letter(index: Int) -> Text { "{Char(u8('A' + index))}" }

pub fn Sketch.reads_signal(self, name: Str) -> Bool {
  @requirements.any(formula => formula.signals().has(name))
}

// Why a signal can't be given this name, or none if it can.
pub fn Sketch.objection_to_name(self, name: Str) -> Text? {
  if @trace.find(name) is not none { return "There’s already a signal called {name}." }
  if is_signal_name(name) { return none }
  "A signal’s name is one word of up to {max_name_size} letters, digits and underscores. "
    + "It can’t be an operator, or begin with a digit."
}

pub fn Sketch.unused_name(self) -> Text {
  var number = 1
  while @trace.find("signal{number}") is not none { number += 1 }
  "signal{number}"
}

pub fn Sketch.add_signal(edit self, name: Str) {
  if @trace.signals.size >= max_signals or @objection_to_name(name) is not none { return }
  @change_signals(signals => signals.push(Signal { name }))
}

pub fn Sketch.rename_signal(edit self, from: Str, to: Str) {
  if @objection_to_name(to) is not none { return }
  @requirements = @requirements.map(formula => formula.renamed(from, to))
  @change_signals(signals => {
    for edit signal in signals {
      if signal.name == from { signal.name = to }
    }
  })
}

pub fn Sketch.remove_signal(edit self, name: Str) {
  if @reads_signal(name) { return }
  @change_signals(signals => signals.retain(signal => signal.name != name))
}

// The examples always have the same signals as the trace on the board.
fn Sketch.change_signals(edit self, change: fn(edit List<Signal>)) {
  change(edit @trace.signals)
  for edit example in @examples { change(edit example.trace.signals) }
}

// The signals that a formula names and the sketch doesn't have.
pub fn Sketch.missing_signals(self, formula: Formula) -> List<Text> {
  var missing = List<Text>()
  for name in formula.signals() {
    if @trace.find(name) is none and not missing.has(name) { missing.push(name) }
  }

  missing
}

pub fn Sketch.has_room_for(self, formula: Formula) -> Bool {
  formula.part_count() <= max_parts
    and @trace.signals.size + @missing_signals(formula).size <= max_signals
}

// Adds any signals that the formula needs.
pub fn Sketch.set_requirement(edit self, index: Int, formula: Formula) {
  if not @has_room_for(formula) { return }
  for name in @missing_signals(formula) { @add_signal(name) }
  @requirements[index] = formula
}

pub fn Sketch.copy_requirement(edit self, index: Int) {
  if @requirements.size < max_requirements { @requirements.push(@requirements[index]) }
}

pub fn Sketch.remove_requirement(edit self, index: Int) {
  if @requirements.size > 1 { _ = @requirements.remove(index) }
}

pub fn Sketch.is_trace_kept(self) -> Bool { @examples.any(example => example.trace == @trace) }

pub fn Sketch.can_keep_trace(self) -> Bool {
  not @is_trace_kept() and @examples.size < max_examples
}

pub fn Sketch.keep_trace(edit self, intended: Verdict) {
  if not @can_keep_trace() { return }
  var number = @examples.size + 1
  while @examples.any(example => example.name == "Example {number}") { number += 1 }
  @examples.push(Example { name: "Example {number}", trace: @trace, intended })
}
