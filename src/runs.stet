// The stretches of storage that hold a view's elements.

must not panic

import ./axis { Axis }
import ./span { Count }

// Both are in elements, and not bytes.
pub data Run { start: Count, length: Count }

// The array has more elements than an Int can count, so its offsets can't be given.
pub data TooLarge {}

pub TooLarge is Shown {
  fn text(self) -> Text { "the array has more than {Int.max_value()} elements" }
}

// Works out each run as it's asked for, since a view can have billions.
pub type Runs {
  axes: List<Axis>,

  // The number of elements in all of the runs, including those that have been returned.
  pub readonly element_count: Count,

  // How many elements have been returned, and the next one's place in its row and in storage.
  done: Count,
  column: Count,
  offset: Count,
}

internal fn Runs.new(axes: [Axis]) -> Runs fails TooLarge {
  if axes.any(axis => axis.span.count == 0) {
    return Runs { axes: [], element_count: 0, done: 0, column: 0, offset: 0 }
  }

  var stored: Count = 1, element_count: Count = 1
  for axis in axes {
    stored = stored.checked_mul(axis.source.size) else fail TooLarge {}
    element_count *= axis.span.count
  }

  rows = join_whole_axes(axes)
  offset = find_offset(rows, 0)
  Runs { axes: rows, element_count, done: 0, column: 0, offset }
}

// Rows that are picked whole and one after another make one long row. Joining them here means that
// a run takes the same time however many of them it has. The result always has an axis.
fn join_whole_axes(axes: [Axis]) -> List<Axis> {
  var joined = List<Axis>(), last = Axis.inserted(is_empty: false)
  for axis in axes {
    if last.joined_with(axis) is some(both) {
      last = both
    } else {
      joined.push(last)
      last = axis
    }
  }

  joined.push(last)
  joined
}

// The offset in storage of the result's element number n.
fn find_offset(axes: [Axis], n: Count) -> Count {
  var offset = 0, stride = 1, row = n
  for axis in reverse axes {
    position = axis.span.start + row % axis.span.count * axis.span.step
    offset += position * stride
    stride *= axis.source.size
    row /= axis.span.count
  }

  offset
}

pub Runs is Iterator {
  fn next(edit self) -> Run? {
    if @done == @element_count { return none }

    // A row's last element can be right before the next row's first, even if the step isn't 1.
    start = @offset
    var length = 0
    while @done < @element_count and @offset - start == length { length += @advance() }
    Run { start, length }
  }
}

// Moves past a whole row if its elements are adjacent, or else past one. Returns how many that was.
fn Runs.advance(edit self) -> Count {
  row = @axes[@axes.size - 1].span
  length = if row.step == 1 { row.count } else { 1 }
  @done += length
  if @column + length < row.count {
    @column += 1
    @offset += row.step
  } else if @done < @element_count {
    @column = 0
    @offset = find_offset(@axes, @done)
  }

  length
}
