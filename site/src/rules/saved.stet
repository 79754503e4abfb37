// A sketch as plain text. What's read may have been written by anyone, so all of it is checked.
import codec
import json { Json }
import ./notation
import ./notebook { Notebook }
import ./parser { is_signal_name, parse }
import ./signal { Signal }
import ./sketch { Example, Requirements, Sketch, max_examples }
import ./trace { Length, Trace, max_signals }
import ./verdict { Verdict }

// Each signal is its name and its picture.
pub data SavedTrace { length: Length, signals: List<(Text, Text)>, loop_start: Int? = none }

pub data SavedExample { name: Text, intended: Verdict, trace: SavedTrace }

pub data SavedSketch {
  title: Text,
  note: Text = "",
  trace: SavedTrace,
  requirements: List<Text>,
  examples: List<SavedExample> = [],
}

// Says that a link has been opened. site/src/receipts.stet has what it's for.
pub data Receipt { id: Text, expires: Moment }

pub data SavedNotebook { sketches: List<SavedSketch>, open: Int, receipts: List<Receipt> = [] }

pub SavedTrace is Json
pub SavedExample is Json
pub SavedSketch is Json
pub Receipt is Json
pub SavedNotebook is Json { omits_defaults = true }

pub fn SavedNotebook.read(self) -> Notebook? {
  sketches = @sketches.filter_map(sketch => sketch.read())
  if sketches.size < @sketches.size or not (0 <= @open < sketches.size) { return none }
  Notebook(sketches).with_open(@open)
}

pub fn SavedSketch.read(self) -> Sketch? {
  trace = try @trace.read()
  formulas = @requirements.map(text => parse(text, names: trace.names())) catch _ { return none }
  if formulas.any(formula => formula.signals().any(name => trace.find(name) is none)) {
    return none
  }

  if @examples.size > max_examples { return none }
  var sketch = Sketch {
    title: @title,
    note: @note,
    trace,
    requirements: try Requirements.of(formulas),
  }

  for example in @examples {
    kept = try example.trace.read()
    if kept.names() != trace.names() { return none }
    sketch.examples.push(Example { name: example.name, trace: kept, intended: example.intended })
  }

  sketch
}

fn SavedTrace.read(self) -> Trace? {
  if @signals.size > max_signals { return none }
  if @loop_start is some(start) and not (0 <= start < @length) { return none }
  var trace = Trace { length: @length, signals: [], loop_start: @loop_start }
  for (name, picture) in @signals {
    // A sketch from before the condition `ends` may have a signal of that name.
    if not (is_signal_name(name) or name == "ends") or trace.find(name) is not none { return none }
    trace.signals.push(try Signal.from_picture(name, picture))
  }

  trace
}

pub fn SavedNotebook.of(notebook: Notebook) -> SavedNotebook {
  SavedNotebook {
    sketches: notebook.sketches.map(sketch => SavedSketch.of(sketch)),
    open: notebook.open,
  }
}

fn SavedSketch.of(sketch: Sketch) -> SavedSketch {
  SavedSketch {
    title: sketch.title,
    note: sketch.note,
    trace: SavedTrace.of(sketch.trace),
    requirements: sketch.requirements.map(formula => notation.write(formula)),
    examples: sketch.examples.map(example => SavedExample {
      name: example.name,
      intended: example.intended,
      trace: SavedTrace.of(example.trace),
    }),
  }
}

fn SavedTrace.of(trace: Trace) -> SavedTrace {
  SavedTrace {
    length: trace.length,
    signals: trace.signals.map(signal => (signal.name, signal.picture())),
    loop_start: trace.loop_start,
  }
}

// A link holds the whole sketch after its #, which browsers don't send to the host.
pub fn to_fragment(sketch: Sketch) -> Text { codec.base64_url(json.encode(SavedSketch.of(sketch))) }

pub fn from_fragment(fragment: Str) -> Sketch? {
  bytes = try codec.from_base64_exact(fragment, codec.base64_url_safe)
  (try json.try_decode<SavedSketch>(try bytes.utf8())).read()
}
