// A sketch as plain text. What's read may have been written by anyone, so all of it is checked.
import ./parser { is_signal_name, parse }
import ./signal { Signal }
import ./sketch { Example, Requirements, Sketch, max_examples }
import ./trace { Length, Trace, max_signals }
import ./verdict { Verdict }

// Each signal is its name and its picture.
pub data SavedTrace { length: Length, signals: List<(Text, Text)> }

pub data SavedExample { name: Text, intended: Verdict, trace: SavedTrace }

pub data SavedSketch {
  title: Text,
  note: Text = "",
  trace: SavedTrace,
  requirements: List<Text>,
  examples: List<SavedExample> = [],
}

pub fn SavedSketch.read(self) -> Sketch? {
  trace = try @trace.read()
  formulas = @requirements.map(text => parse(text)) catch _ { return none }
  if formulas.any(formula => formula.signals().any(name => trace.find(name) is none)) {
    return none
  }

  if @examples.size > max_examples { return none }
  var sketch = Sketch {
    title: @title,
    note: @note,
    trace,
    requirements: try Requirements.of(formulas),
  }

  for example in @examples {
    kept = try example.trace.read()
    if kept.names() != trace.names() { return none }
    sketch.examples.push(Example { name: example.name, trace: kept, intended: example.intended })
  }

  sketch
}

fn SavedTrace.read(self) -> Trace? {
  if @signals.size > max_signals { return none }
  var trace = Trace { length: @length, signals: [] }
  for (name, picture) in @signals {
    if not is_signal_name(name) or trace.find(name) is not none { return none }
    trace.signals.push(try Signal.from_picture(name, picture))
  }

  trace
}
