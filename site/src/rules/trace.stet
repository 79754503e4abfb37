// A trace is what has been seen of some signals, from tick 0 to its end. If it has a loop, its last
// tick is followed by the loop's start, forever.
import ./signal { Signal, Tick, max_ticks }
import ./timeline { Timeline }

pub const max_signals = 8

pub type Length = Int where 1 <= it <= max_ticks

// The signals keep what was drawn past `length`, so a trace can be shortened and lengthened again
// with nothing lost. No verdict reads those ticks.
pub data Trace { length: Length, signals: List<Signal>, loop_start: Tick? = none }
  where (loop_start else 0) < length

pub fn Trace.timeline(self) -> Timeline { Timeline { length: @length, loop_start: @loop_start } }

// A loop's start that's cut off moves to the new last tick.
pub fn Trace.with_length(self, length: Length) -> Trace {
  claim result.length == length and result.signals == @signals
  claim if (@loop_start else 0) < length {
    result.loop_start == @loop_start
  } else {
    result.loop_start == some(length - 1)
  }

  Trace { length, signals: @signals, loop_start: @loop_start.map(start => min(start, length - 1)) }
}

pub fn Trace.find(self, name: Str) -> Int? { @signals.find_where(signal => signal.name == name) }

// Returns none where the trace doesn't say: past its end, or for a signal that it doesn't have.
pub fn Trace.value(self, name: Str, tick: Int) -> Bool? {
  if tick < 0 or tick >= @length { return none }
  @signals[try @find(name)].values[tick]
}

pub fn Trace.names(self) -> List<Text> { @signals.map(signal => signal.name) }

pub fn Trace.with_split_toggled(self, row: Int, edge: Int) -> Trace {
  require 0 <= row < @signals.size
  claim @has_values_of(result)

  // Just this edge of this signal changes, and only if it's between two like ticks of the trace.
  claim every other, signal in @signals {
    every at in 0..max_ticks {
      (result.signals[other].splits[at] != signal.splits[at])
        == (other == row
          and at == edge
          and 0 < at < @length
          and signal.values[at - 1] == signal.values[at])
    }
  }

  var split = copy self
  if edge < @length { split.signals[row].toggle_split(edge) }
  split
}

pub spec fn Trace.has_values_of(self, other: Trace) -> Bool {
  @timeline() == other.timeline()
    and @signals.size == other.signals.size
    and every row, signal in @signals {
      signal.name == other.signals[row].name and signal.values == other.signals[row].values
    }
}

test "a trace says nothing past its end, even where something was drawn" {
  trace = Trace { length: 2, signals: [Signal.from_picture("a", ".##") else panic("bad picture")] }
  expect [0, 1, 2].map(tick => trace.value("a", tick)) == [some(false), some(true), none]
  expect trace.value("b", 0) is none
}
