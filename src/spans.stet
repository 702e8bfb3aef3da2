// Sets of times within a period, such as an hour or the whole dial.

// From `start` up to but not including `end`.
pub data Span { start: i32, end: i32 }

pub spec fn covers(spans: [Span], time: Int) -> Bool {
  any span in spans { span.start <= time < span.end }
}

pub type Spans { pub readonly period: Int, pub readonly all: List<Span> }
  claim every span in @all { 0 <= span.start < span.end <= @period }
  // The spans are in order, with a gap between each and the next.
  claim every later in 0..@all.size {
    every earlier in 0..later { @all[earlier].end < @all[later].start }
  }

pub fn Spans.new(period: Int, room: Size) -> Spans {
  claim result.period == period and result.all.is_empty()

  var all = List<Span>()
  all.reserve_exact(room)
  Spans { period, all }
}

// Adds up to a period's worth of times, which go round to its start if they run past its end.
pub fn Spans.add_round(edit self, start: Int, length: Int) {
  require 0 < length <= @period

  claim @period == old @period
  claim every time in 0..@period {
    covers(@all, time) == (covers(old @all, time) or (time - start).floor_mod(@period) < length)
  }

  first = start.floor_mod(@period)
  @add(first, min(first + length, @period))
  if first + length > @period { @add(0, first + length - @period) }
}

// This is quickest if the times are near the last span, as they usually are.
pub fn Spans.add(edit self, start: Int, end: Int) {
  require 0 <= start < end <= @period

  claim @period == old @period
  claim every time: Int {
    covers(@all, time) == (covers(old @all, time) or start <= time < end)
  }

  var joined = Span { start: i32(start), end: i32(end) }, after = @all.size
  while after > 0 and @all[after - 1].start > end {
    invariant every at in after..@all.size { @all[at].start > end }

    after -= 1
  }

  var first = after
  while first > 0 and @all[first - 1].end >= start {
    invariant joined.start == if first == after { start } else { min(start, @all[first].start) }
    invariant joined.end == if first == after { end } else { max(end, @all[after - 1].end) }

    first -= 1
    joined.start = min(joined.start, @all[first].start)
    joined.end = max(joined.end, @all[first].end)
  }

  if first == after {
    @all.insert(first, joined)
  } else {
    @all[first] = joined
    if first + 1 < after { @all.remove_range(first + 1, after) }
  }
}

test "spans hold just the times that were added" (added: List<(i8, u8)>) {
  var spans = Spans(100, 0), is_in = [false; 100]
  for (start, size) in added {
    length = Int(size) % 20 + 1
    spans.add_round(start, length)
    for time in Int(start)..start + length { is_in[time.floor_mod(100)] = true }
  }

  for time in 0..100 {
    expect spans.all.any(span => span.start <= time < span.end) == is_in[time]
  }

  for index in 1..spans.all.size { expect spans.all[index - 1].end < spans.all[index].start }
}
