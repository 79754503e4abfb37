// A signal is a named value that's true or false at each tick.

pub const max_ticks = 64

pub type Tick = Int where 0 <= it < max_ticks

// The line just before the tick with the same number.
pub type Edge = Int where 0 <= it <= max_ticks

// The ticks from `from` up to `to`, without `to` itself.
pub data Span { from: Int, to: Int }

pub fn Span.at(tick: Int) -> Span { Span { from: tick, to: tick + 1 } }

pub fn Span.has(self, tick: Int) -> Bool { @from <= tick < @to }

pub fn Span.ticks(self) -> Int { @to - @from }

pub fn Span.text(self) -> Text {
  if @ticks() == 1 { "tick {@from}" } else { "ticks {@from}–{@to - 1}" }
}

pub spec fn covers(spans: [Span], tick: Int) -> Bool {
  any span in spans { span.from <= tick < span.to }
}

// Whether the spans follow one another from tick 0 up to `length`, with no gap and no overlap.
pub spec fn tiles(spans: [Span], length: Int) -> Bool {
  (spans.last()?.to else 0) == length and every i, span in spans {
    span.from == (if i == 0 { 0 } else { spans[i - 1].to }) and 0 <= span.from < span.to <= length
  }
}

// Cuts the first `length` ticks into spans, with a new one at each tick that `begins_span`.
pub fn cut_into_spans(length: Size, begins_span: fn(Int) -> Bool) -> List<Span> {
  claim tiles(result, length)
  claim every tick in 0..length { covers(result, tick) }
  claim every span in result {
    every tick in span.from + 1..span.to { not begins_span(tick) }
  }

  claim every span in result { span.to == length or begins_span(span.to) }

  var spans = List<Span>(), from = 0
  for to in 1..length + 1 {
    invariant 0 <= from < to and tiles(spans, from) and (to <= length or from == length)
    invariant every tick in 0..from { covers(spans, tick) }
    invariant every tick in from + 1..to { not begins_span(tick) }

    if to == length or begins_span(to) {
      spans.push(Span { from, to })
      from = to
    }
  }

  spans
}

pub data Stretch { span: Span, value: Bool }

// `splits` marks the edges where two stretches of the same value touch. They're kept apart from the
// values, which are all that a verdict reads.
pub data Signal {
  key name: Text,
  values: [Bool; max_ticks] = [false; max_ticks],
  splits: [Bool; max_ticks] = [false; max_ticks],
}

// Whether one stretch ends and another begins at this edge.
pub fn Signal.has_boundary(self, edge: Int) -> Bool {
  0 < edge < max_ticks and (@splits[edge] or @values[edge - 1] != @values[edge])
}

pub fn Signal.stretches(self, length: Edge) -> List<Stretch> {
  claim tiles(result.map(stretch => stretch.span), length)
  claim every stretch in result {
    every tick in stretch.span.from..stretch.span.to { @values[tick] == stretch.value }
  }

  spans = cut_into_spans(length, tick => @has_boundary(tick))
  spans.map(span => Stretch { span, value: @values[span.from] })
}

// Sets the ticks in `span`, which join any stretch of that value that they touch.
pub fn Signal.paint(edit self, span: Span, value: Bool) {
  claim every tick in 0..max_ticks {
    @values[tick] == if span.from <= tick < span.to { value } else { (old @values)[tick] }
  }

  for tick in 0..max_ticks {
    if span.has(tick) { @values[tick] = value }
    if span.has(tick) or span.has(tick - 1) { @splits[tick] = false }
  }
}

pub fn Signal.flip(edit self, tick: Tick) {
  claim every at in 0..max_ticks { (@values[at] != (old @values)[at]) == (at == tick) }

  @paint(Span.at(tick), not @values[tick])
}

// Splits the stretch that crosses this edge, or joins the two pieces that meet there.
pub fn Signal.toggle_split(edit self, edge: Int) {
  claim @values == old @values and @name == old @name
  claim every at in 0..max_ticks {
    (@splits[at] != (old @splits)[at]) == (at == edge and at > 0 and @values[at - 1] == @values[at])
  }

  if 0 < edge < max_ticks and @values[edge - 1] == @values[edge] {
    @splits[edge] = not @splits[edge]
  }
}

// Reads a picture such as "..##|#", in which a dot is false, a hash is true and a bar is a split.
// The ticks after it are false.
pub fn Signal.from_picture(name: Str, picture: Str) -> Signal? {
  var signal = Signal { name }, tick = 0, splits = Set<Int>()
  for mark in picture.bytes {
    if mark == '|' {
      splits.add(tick)
      continue
    }

    if tick >= max_ticks or mark is not ('.' | '#') { return none }
    signal.values[tick] = mark == '#'
    tick += 1
  }

  for edge in splits { signal.toggle_split(edge) }
  signal
}

pub fn Signal.picture(self) -> Text {
  var pieces = @stretches(max_ticks), picture = ""
  if pieces.last() is some(last) and not last.value and not @splits[last.span.from] {
    _ = pieces.pop()
  }

  for piece in pieces {
    if @splits[piece.span.from] { picture.add("|") }
    picture.add((if piece.value { "#" } else { "." }).repeat(piece.span.ticks()))
  }

  picture
}
