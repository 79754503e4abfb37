// A span is a run of ticks.

// The ticks from `from` up to `to`, without `to` itself.
pub data Span { from: Int, to: Int }

pub fn Span.at(tick: Int) -> Span { Span { from: tick, to: tick + 1 } }

pub fn Span.has(self, tick: Int) -> Bool { @from <= tick < @to }

pub fn Span.ticks(self) -> Int { @to - @from }

pub fn Span.text(self) -> Text { in_words([self]) }

// As in "tick 3", "ticks 3–5", or round a loop, "ticks 21–23 and 0–2".
pub fn in_words(spans: [Span]) -> Text {
  var words = if spans is [only] and only.ticks() == 1 { "tick " } else { "ticks " }
  for i, span in spans {
    if i > 0 { words.add(" and ") }
    words.add(if span.ticks() == 1 { "{span.from}" } else { "{span.from}–{span.to - 1}" })
  }

  words
}

pub spec fn covers(spans: [Span], tick: Int) -> Bool {
  any span in spans { span.from <= tick < span.to }
}

// Whether the spans follow one another from tick 0 up to `length`, with no gap and no overlap.
pub spec fn tiles(spans: [Span], length: Int) -> Bool {
  (spans.last()?.to else 0) == length and every i, span in spans {
    span.from == (if i == 0 { 0 } else { spans[i - 1].to }) and 0 <= span.from < span.to <= length
  }
}

// Cuts the first `length` ticks into spans, with a new one at each tick that `begins_span`.
pub fn cut_into_spans(length: Size, begins_span: fn(Int) -> Bool) -> List<Span> {
  claim tiles(result, length)
  claim every tick in 0..length { covers(result, tick) }
  claim every span in result {
    every tick in span.from + 1..span.to { not begins_span(tick) }
  }

  claim every span in result { span.to == length or begins_span(span.to) }

  var spans = List<Span>(), from = 0
  for to in 1..length + 1 {
    invariant 0 <= from < to and tiles(spans, from) and (to <= length or from == length)
    invariant every tick in 0..from { covers(spans, tick) }
    invariant every tick in from + 1..to { not begins_span(tick) }

    if to == length or begins_span(to) {
      spans.push(Span { from, to })
      from = to
    }
  }

  spans
}

// Gathers the marked ticks into spans.
pub fn marked_spans(marks: [Bool]) -> List<Span> {
  claim every tick: Int {
    covers(result, tick) == (0 <= tick < marks.size and marks[tick])
  }

  cut_into_spans(marks.size, tick => marks[tick] != marks[tick - 1])
    .filter(span => marks[span.from])
}

// Gathers the ticks that follow one another into spans, and keeps their order.
pub fn spans_of(ticks: [Int]) -> List<Span> {
  var spans = List<Span>()
  for tick in ticks {
    if spans.last()?.to == tick { spans[spans.size - 1].to += 1 } else { spans.push(Span.at(tick)) }
  }

  spans
}
