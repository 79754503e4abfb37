// A signal is a named value that's true or false at each tick.
import ./span { Span, cut_into_spans, tiles }

pub const max_ticks = 64

pub type Tick = Int where 0 <= it < max_ticks

// The line just before the tick with the same number.
pub type Edge = Int where 0 <= it <= max_ticks

pub data Stretch { span: Span, value: Bool }

// `splits` marks the edges where two stretches of the same value touch. They're kept apart from the
// values, which are all that a verdict reads.
pub data Signal {
  key name: Text,
  values: [Bool; max_ticks] = [false; max_ticks],
  splits: [Bool; max_ticks] = [false; max_ticks],
}

// Whether one stretch ends and another begins at this edge.
pub fn Signal.has_boundary(self, edge: Int) -> Bool {
  0 < edge < max_ticks and (@splits[edge] or @values[edge - 1] != @values[edge])
}

pub fn Signal.stretches(self, length: Edge) -> List<Stretch> {
  claim tiles(result.map(stretch => stretch.span), length)
  claim every stretch in result {
    every tick in stretch.span.from..stretch.span.to { @values[tick] == stretch.value }
  }

  spans = cut_into_spans(length, tick => @has_boundary(tick))
  spans.map(span => Stretch { span, value: @values[span.from] })
}

// Sets the ticks in `span`, which join any stretch of that value that they touch.
pub fn Signal.paint(edit self, span: Span, value: Bool) {
  claim every tick in 0..max_ticks {
    @values[tick] == if span.from <= tick < span.to { value } else { (old @values)[tick] }
  }

  for tick in 0..max_ticks {
    if span.has(tick) { @values[tick] = value }
    if span.has(tick) or span.has(tick - 1) { @splits[tick] = false }
  }
}

pub fn Signal.flip(edit self, tick: Tick) {
  claim every at in 0..max_ticks { (@values[at] != (old @values)[at]) == (at == tick) }

  @paint(Span.at(tick), not @values[tick])
}

// Splits the stretch that crosses this edge, or joins the two pieces that meet there.
pub fn Signal.toggle_split(edit self, edge: Int) {
  claim @values == old @values and @name == old @name
  claim every at in 0..max_ticks {
    (@splits[at] != (old @splits)[at]) == (at == edge and at > 0 and @values[at - 1] == @values[at])
  }

  if 0 < edge < max_ticks and @values[edge - 1] == @values[edge] {
    @splits[edge] = not @splits[edge]
  }
}

// Reads a picture such as "..##|#", in which a dot is false, a hash is true and a bar is a split.
// The ticks after it are false.
pub fn Signal.from_picture(name: Str, picture: Str) -> Signal? {
  var signal = Signal { name }, tick = 0, splits = Set<Int>()
  for mark in picture.bytes {
    if mark == '|' {
      splits.add(tick)
      continue
    }

    if tick >= max_ticks or mark is not ('.' | '#') { return none }
    signal.values[tick] = mark == '#'
    tick += 1
  }

  for edge in splits { signal.toggle_split(edge) }
  signal
}

pub fn Signal.picture(self) -> Text {
  var pieces = @stretches(max_ticks), picture = ""
  if pieces.last() is some(last) and not last.value and not @splits[last.span.from] {
    _ = pieces.pop()
  }

  for piece in pieces {
    if @splits[piece.span.from] { picture.add("|") }
    picture.add((if piece.value { "#" } else { "." }).repeat(piece.span.ticks()))
  }

  picture
}
