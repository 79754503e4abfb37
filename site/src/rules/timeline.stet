// Which drawn tick each time falls on. Time counts up from 0 forever, and until the trace's last
// tick the two are the same. After that, a trace that repeats goes back to its loop's start. On one
// that ends, the tick just past the end stands for all the time that's left.
import ./signal { Edge, Span, Tick }
import ./trace { Length }

pub data Timeline { length: Length, loop_start: Tick? } where (loop_start else 0) < length

pub fn Timeline.repeats(self) -> Bool { @loop_start is not none }

pub fn Timeline.tick_at(self, time: Size) -> Edge {
  claim result == tick_of(self, time)

  if time < @length { return time }
  start = @loop_start else return @length
  start + (time - start) % (@length - start)
}

// From `time` up to its horizon, each tick that's still to come is visited just once. So nothing
// has to look any further.
pub fn Timeline.horizon(self, time: Size) -> Int {
  claim result == horizon_of(self, time)

  start = @loop_start else return max(time, @length) + 1
  max(time, start) + @length - start
}

// The trace's ticks that these times fall on, each once, in the order that they come.
pub fn Timeline.ticks_in(self, times: Span) -> List<Int> {
  var ticks = List<Int>()
  for time in times.from..min(times.to, @horizon(times.from)) {
    tick = @tick_at(time)
    if tick < @length { ticks.push(tick) }
  }

  ticks
}

pub spec fn tick_of(timeline: Timeline, time: Int) -> Int {
  claim if time < timeline.length { result == time } else { 0 <= result <= timeline.length }
  claim (result == timeline.length) == (time >= timeline.length and not timeline.repeats())
  decreases max(time, 0)

  if time < timeline.length { return time }
  start = timeline.loop_start else return timeline.length
  tick_of(timeline, time - (timeline.length - start))
}

pub spec fn horizon_of(timeline: Timeline, time: Int) -> Int {
  match timeline.loop_start {
    some(start) => max(timeline.length, time + timeline.length - start)
    none => max(timeline.length, time) + 1
  }
}

test "time goes round the loop, or stays just past the end" {
  ticks = [0, 1, 2, 3, 4, 5, 6, 999]
  expect ticks.map(time => Timeline { length: 3, loop_start: 1 }.tick_at(time))
    == [0, 1, 2, 1, 2, 1, 2, 1]
  expect ticks.map(time => Timeline { length: 3, loop_start: none }.tick_at(time))
    == [0, 1, 2, 3, 3, 3, 3, 3]
}
