// The stretches of storage that hold a view's elements.

must not panic

part lemmas/runs

import ./axis { Axis, is_join }
import ./layout { last_axis, last_offset, offset_is_stored, offset_of, picked_count, stored_count }
import ./span { Count, Span }

// Both are in elements, and not bytes.
pub data Run { start: Count, length: Count }

// The array has more elements than an Int can count, so its offsets can't be given.
pub data TooLarge {}

pub TooLarge is Shown {
  fn text(self) -> Text { "the array has more than {Int.max_value()} elements" }
}

// Works out each run as it's asked for, since a view can have billions.
pub type Runs {
  axes: List<Axis>,

  // The number of elements in all of the runs, including those that have been returned.
  pub readonly element_count: Count,

  // How many elements have been returned, and the next one's place in its row and in storage.
  done: Count,
  column: Count,
  offset: Count,
}
  claim @done <= @element_count
  claim if @done < @element_count {
    @axes.size > 0
      and picked_count(@axes) == @element_count
      and stored_count(@axes) <= Int.max_value()
      and @offset == offset_of(@axes, @done)
      and is_column(@axes[@axes.size - 1].span, @column, @done)
  }

spec fn is_column(row: Span, column: Int, done: Int) -> Bool {
  row.count > 0 and column == done % row.count and (row.step != 1 or column == 0)
}

// How many elements have been returned.
pub spec fn Runs.position(self) -> Int { @done }

// The offset in storage of element number n.
pub spec fn Runs.offset_at(self, n: Int) -> Int { offset_of(@axes, n) }

internal fn Runs.new(axes: [Axis]) -> Runs fails TooLarge {
  claim fails == (picked_count(axes) > 0 and stored_count(axes) > Int.max_value())
  claim if succeeds {
    result.position() == 0
      and result.element_count == picked_count(axes)
      and every n in 0..picked_count(axes) { result.offset_at(n) == offset_of(axes, n) }
  }

  proof empty_axis_picks_nothing(axes)
  if axes.any(axis => axis.span.count == 0) {
    return Runs { axes: [], element_count: 0, done: 0, column: 0, offset: 0 }
  }

  var stored: Count = 1, element_count: Count = 1
  for at, axis in axes {
    invariant stored == stored_count(axes[..at]) and element_count == picked_count(axes[..at])

    proof counts_with_next_axis(axes, at)
    stored = stored.checked_mul(axis.source.size) else fail TooLarge {}
    element_count *= axis.span.count
  }

  rows = join_whole_axes(axes)
  offset = find_offset(rows, 0)
  Runs { axes: rows, element_count, done: 0, column: 0, offset }
}

// Rows that are picked whole and one after another make one long row. Joining them here means that
// a run takes the same time however many of them it has. The result always has an axis.
fn join_whole_axes(axes: [Axis]) -> List<Axis> {
  proved require picked_count(axes) > 0 and stored_count(axes) <= Int.max_value()
  claim result.size > 0 and picks_the_same(result, axes)

  var joined = List<Axis>(), last = Axis.inserted(is_empty: false)
  for at, axis in axes {
    // Joining changes how the axes so far are described, and not what they pick.
    invariant picks_the_same(joined + [last], axes[..at])

    proof counts_with_next_axis(axes, at)
    proof same_with_axis(joined + [last], axes[..at], axis)
    proof last_two_fit(joined, last, axis)
    if last.joined_with(axis) is some(both) {
      proof same_when_joined(joined, last, axis, both, axes[..at + 1])
      last = both
    } else {
      joined.push(last)
      last = axis
    }
  }

  joined.push(last)
  joined
}

// The offset in storage of the result's element number n.
fn find_offset(axes: [Axis], n: Count) -> Count {
  proved require n < picked_count(axes) and stored_count(axes) <= Int.max_value()
  claim result == offset_of(axes, n)

  var offset = 0, stride = 1, row = n
  for at, axis in reverse axes {
    invariant 0 <= offset < stride and 0 <= row < picked_count(axes[..at])
    invariant stored_count(axes[..at]) * stride == stored_count(axes)
    invariant offset_of(axes[..at], row) * stride + offset == offset_of(axes, n)

    proof peel_axis(axes, at, row, stride, offset)
    position = axis.span.start + row % axis.span.count * axis.span.step
    offset += position * stride
    stride *= axis.source.size
    row /= axis.span.count
  }

  offset
}

pub Runs is Iterator {
  fn next(edit self) -> Run? {
    claim terminates
    claim (result is none) == (old @position() == @element_count)
    claim @element_count == old @element_count and @axes == old @axes

    // A run holds the next elements, and as many of them as are adjacent.
    claim if result is some(run) {
      run.length > 0
        and @position() == old @position() + run.length
        and (every i in 0..run.length { run.start + i == @offset_at(old @position() + i) })
        and (@position() == @element_count or @offset_at(@position()) != run.start + run.length)
    } else {
      @position() == old @position()
    }

    if @done == @element_count { return none }

    // A row's last element can be right before the next row's first, even if the step isn't 1.
    start = @offset
    var length = 0
    while @done < @element_count and @offset - start == length {
      invariant length >= 0 and @done == old @done + length and (length > 0 or @offset == start)
      decreases @element_count - @done

      length += @advance()
    }

    Run { start, length }
  }
}

// Moves past a whole row if its elements are adjacent, or else past one. Returns how many that was.
fn Runs.advance(edit self) -> Count {
  proved require @done < @element_count
  claim @element_count == old @element_count and @axes == old @axes
  claim result > 0 and @done == old @done + result
  claim every n in old @done..@done { offset_of(@axes, n) == old @offset + (n - old @done) }

  proof along_row(@axes, @done)
  row = @axes[@axes.size - 1].span
  length = if row.step == 1 { row.count } else { 1 }
  @done += length
  if @column + length < row.count {
    @column += 1
    @offset += row.step
  } else if @done < @element_count {
    @column = 0
    @offset = find_offset(@axes, @done)
  }

  length
}
