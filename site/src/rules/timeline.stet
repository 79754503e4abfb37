// Which drawn tick each time falls on. Time counts up from 0 forever, and until the trace's last
// tick the two are the same. After that, a trace that repeats goes back to its loop's start. On one
// that ends, the tick just past the end stands for all the time that's left.
import ./signal { Edge, Tick }
import ./span { Span, spans_of }
import ./trace { Length }

pub data Timeline { length: Length, loop_start: Tick? } where (loop_start else 0) < length

// A time with no limit. A claim about every Int would give the run a last tick.
pub spec data Time { tick: Int }

pub fn Timeline.repeats(self) -> Bool { @loop_start is not none }

pub fn Timeline.tick_at(self, time: Size) -> Edge {
  claim result == tick_of(self, time)

  if time < @length { return time }
  start = @loop_start else return @length
  proof rounds_are_a_remainder(self, start, time)
  start + (time - start) % (@length - start)
}

// From `time` up to its horizon, each tick that's still to come is visited just once. So nothing
// has to look any further.
pub fn Timeline.horizon(self, time: Size) -> Int {
  claim result == horizon_of(self, time)

  start = @loop_start else return max(time, @length) + 1
  max(time, start) + @length - start
}

// The trace's ticks that these times fall on, each once, in the order that they come.
pub fn Timeline.ticks_in(self, times: Span) -> List<Int> {
  var ticks = List<Int>()
  for time in times.from..min(times.to, @horizon(times.from)) {
    tick = @tick_at(time)
    if tick < @length { ticks.push(tick) }
  }

  ticks
}

// Where these times are on the ruler, which counts on past the end of a trace that has one.
pub fn Timeline.on_ruler(self, times: Span) -> List<Span> {
  if @repeats() { spans_of(@ticks_in(times)) } else { [times] }
}

pub spec fn tick_of(timeline: Timeline, time: Int) -> Int {
  claim if time < timeline.length { result == time } else { 0 <= result <= timeline.length }
  claim (result == timeline.length) == (time >= timeline.length and not timeline.repeats())
  decreases max(time, 0)

  if time < timeline.length { return time }
  start = timeline.loop_start else return timeline.length
  tick_of(timeline, time - (timeline.length - start))
}

pub spec fn horizon_of(timeline: Timeline, time: Int) -> Int {
  match timeline.loop_start {
    some(start) => max(timeline.length, time + timeline.length - start)
    none => max(timeline.length, time) + 1
  }
}

// The times from `first` to `last` fall on a run of ticks that begins at `from`. If that would pass
// the last tick, the rest of them fall on a run from the loop's start, or else past the end.
pub proof fn times_cover_two_runs(timeline: Timeline, first: Int, last: Int, from: Int, to: Int) {
  require 0 <= first <= last and from == tick_of(timeline, first) and to == from + last + 1 - first

  spec length = timeline.length
  spec start = timeline.loop_start else length
  spec again_to = if timeline.repeats() {
    min(start + to - length, from)
  } else {
    min(to, length + 1)
  }

  claim every time in first..=last {
    from <= tick_of(timeline, time) < min(to, length) or start <= tick_of(timeline, time) < again_to
  } by {
    time_goes_on_from_its_tick(timeline, first, time)
  }

  claim every tick in from..min(to, length) {
    any time in first..=last { tick_of(timeline, time) == tick }
  } by {
    time_goes_on_from_its_tick(timeline, first, first + tick - from)
  }

  claim every tick in start..again_to {
    any time in first..=last { tick_of(timeline, time) == tick }
  } by {
    time_goes_on_from_its_tick(timeline, first, first + length - from + tick - start)
  }
}

proof fn time_goes_on_from_its_tick(timeline: Timeline, time: Int, later: Int) {
  require 0 <= time <= later
  claim tick_of(timeline, later) == tick_of(timeline, tick_of(timeline, time) + later - time)
  decreases time

  if time >= timeline.length and timeline.loop_start is some(start) {
    time_goes_on_from_its_tick(
      timeline,
      time - timeline.length + start,
      later - timeline.length + start,
    )
  }
}

pub proof fn the_horizon_is_far_enough(timeline: Timeline, times: Span) {
  require times.from >= 0
  claim every time in times.from..times.to {
    any earlier in times.from..min(times.to, horizon_of(timeline, times.from)) {
      tick_of(timeline, earlier) == tick_of(timeline, time)
    }
  } by {
    nothing_is_new_past_the_horizon(timeline, times.from, time)
  }
}

pub proof fn nothing_is_new_past_the_horizon(timeline: Timeline, from: Int, time: Int) {
  require 0 <= from <= time
  claim any earlier in from..horizon_of(timeline, from) {
    earlier <= time and tick_of(timeline, earlier) == tick_of(timeline, time)
  }

  decreases time

  if time >= horizon_of(timeline, from) {
    nothing_is_new_past_the_horizon(
      timeline,
      from,
      time - timeline.length + (timeline.loop_start else timeline.length - 1),
    )
  }
}

proof fn rounds_are_a_remainder(timeline: Timeline, start: Int, time: Int) {
  require timeline.loop_start == some(start) and time >= start
  claim tick_of(timeline, time) == start + (time - start) % (timeline.length - start)
  decreases time

  if time >= timeline.length {
    rounds_are_a_remainder(timeline, start, time - timeline.length + start)
  }
}

test "time goes round the loop, or stays just past the end" {
  ticks = [0, 1, 2, 3, 4, 5, 6, 999]
  expect ticks.map(time => Timeline { length: 3, loop_start: 1 }.tick_at(time))
    == [0, 1, 2, 1, 2, 1, 2, 1]
  expect ticks.map(time => Timeline { length: 3, loop_start: none }.tick_at(time))
    == [0, 1, 2, 3, 3, 3, 3, 3]
}
