// What a range or an index picks along one axis.

must not panic

import bytes { Bytes }
import json { Json }

// A number of positions or elements.
pub type Count = Int where it >= 0

pub type Step = Int where it != 0

// The positions start, start + step and so on, of which there are `count`. The same positions
// always make an equal Span, since the step is 1 if there's no second one, and the start is 0 if
// there's no first. Changing one field could break that and panic, so they're read-only.
pub data Span { pub readonly start: Count, pub readonly step: Step, pub readonly count: Count }
  where if count <= 1 { step == 1 }, if count == 0 { start == 0 }

// With read-only fields, callers need this line to save a span inside a record of their own.
pub Span is Json, Bytes

pub fn Span.new(start: Count, step: Step, count: Count) -> Span {
  Span { start: if count == 0 { 0 } else { start }, step: if count <= 1 { 1 } else { step }, count }
}

internal fn Span.empty() -> Span { Span(0, 1, 0) }

// The position that it ends on, which is the lowest if it goes backward. It's never negative, but
// returning a Count would add a test of that to every call.
internal fn Span.last(self) -> Int {
  proved require @count > 0 and @fits(Int.max_value())
  claim result == @at(@count - 1)

  @start + (@count - 1) * @step
}

// The span's position number i, counting from 0.
pub spec fn Span.at(self, i: Int) -> Int { @start + i * @step }

// Whether the first and last positions are on an axis of this size.
pub spec fn Span.fits(self, size: Int) -> Bool {
  @count == 0 or (@start < size and 0 <= @at(@count - 1) < size)
}

// The positions that `next` picks from among this span's.
internal fn Span.then(self, next: Span, size: Count) -> Span {
  proved require @fits(size) and next.fits(@count)
  claim result.count == next.count and result.fits(size)
  claim every i in 0..next.count { result.at(i) == @at(next.at(i)) }

  if next.count == 0 { return Span.empty() }
  Span(@start + next.start * @step, @step * next.step, next.count)
}

// A range as it's written, start:stop:step. A negative start or stop counts from the end, and a
// missing one reaches as far as the axis does.
pub data Range { start: Int? = none, stop: Int? = none, step: Step = 1 }

// Returns the positions that the range picks from an axis of this size.
pub fn Range.resolve(self, size: Count) -> Span {
  // It steps from the clipped start, and picks each position until it reaches the clipped stop.
  claim every i: Count {
    (i < result.count) == @is_before_stop(@first(size) + i * @step, size)
  }

  claim every i in 0..result.count { result.at(i) == @first(size) + i * @step }

  // Nothing outside the axis is ever picked.
  claim result.fits(size)
  claim every i in 0..result.count { 0 <= result.at(i) < size }

  if @step > 0 {
    start = clip(@start else 0, size, 0, size)
    stop = clip(@stop else size, size, 0, size)
    if start >= stop { return Span.empty() }
    Span(start, @step, (stop - start - 1) / @step + 1)
  } else {
    start = clip(@start else size, size, -1, size - 1)
    stop = if @stop is some(bound) { clip(bound, size, -1, size - 1) } else { -1 }
    if start <= stop { return Span.empty() }

    // The step isn't negated, since the lowest Int has no opposite.
    Span(start, @step, (stop - start + 1) / @step + 1)
  }
}

fn clip(bound: Int, size: Count, low: Int, high: Int) -> Int {
  max(low, min(if bound < 0 { bound + size } else { bound }, high))
}

// A range that resolves to this span on an axis of just this size. It leaves out a bound wherever
// that means the same.
internal fn Span.short_range(self, size: Count) -> Range {
  proved require @fits(size)
  claim result.resolve(size) == self

  if @count == 0 { return Range { start: 0, stop: 0 } }

  last = @last()
  if @step > 0 {
    Range {
      start: if @start == 0 { none } else { @start },
      stop: if @step >= size - last { none } else { last + 1 },
      step: @step,
    }
  } else {
    Range {
      start: if @start == size - 1 { none } else { @start },
      stop: if last + @step < 0 { none } else { last - 1 },
      step: @step,
    }
  }
}

// A range that resolves to this span on any axis that has room for it.
internal fn Span.pinned_range(self) -> Range {
  proved require @fits(Int.max_value())
  claim every size: Count {
    if @fits(size) { result.resolve(size) == self }
  }

  if @count == 0 { return Range { start: 0, stop: 0 } }

  last = @last()
  if @step > 0 { return Range { start: @start, stop: last + 1, step: @step } }

  // A stop of -1 would count from the end.
  Range { start: @start, stop: if last == 0 { none } else { last - 1 }, step: @step }
}

// Returns the one position that an index picks, or none if it's outside an axis of this size.
pub fn resolve_index(index: Int, size: Count) -> Span? {
  claim (result is not none) == (-size <= index < size)
  claim if result is some(span) {
    span.count == 1 and span.start == from_start(index, size) and span.fits(size)
  }

  position = if index < 0 { index + size } else { index }
  if 0 <= position < size { Span(position, 1, 1) } else { none }
}

// The claims above are written in these terms.

pub spec fn from_start(position: Int, size: Int) -> Int {
  if position < 0 { size + position } else { position }
}

// Where a range begins. A start that lies before the axis, in the range's direction, moves onto it.
pub spec fn Range.first(self, size: Int) -> Int {
  start = @start else return if @step > 0 { 0 } else { size - 1 }
  if @step > 0 { max(from_start(start, size), 0) } else { min(from_start(start, size), size - 1) }
}

// Whether a position is on the axis, and short of the range's stop.
pub spec fn Range.is_before_stop(self, position: Int, size: Int) -> Bool {
  if not (0 <= position < size) { return false }
  stop = @stop else return true
  if @step > 0 { position < from_start(stop, size) } else { position > from_start(stop, size) }
}
