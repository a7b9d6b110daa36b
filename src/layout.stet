// What a view picks, defined for the claims on composing, spans and runs. Nothing here is compiled.
//
// An element is known by its offset, which is how many elements come before it in row-major order.

import ./axis { Axis, all_after, all_before }
import ./shape { Dimension }
import ./span { Span }

// The number of elements in the array.
pub spec fn stored_count(axes: [Axis]) -> Int {
  claim result >= 0

  last = axes.last() else return 1
  stored_count(axes[..axes.size - 1]) * last.source.size
}

// The number of elements in the result.
pub spec fn picked_count(axes: [Axis]) -> Int {
  claim result >= 0

  last = axes.last() else return 1
  picked_count(axes[..axes.size - 1]) * last.span.count
}

// The number of elements that a shape has room for.
pub spec fn elements_in(dimensions: [Dimension]) -> Int {
  last = dimensions.last() else return 1
  elements_in(dimensions[..dimensions.size - 1]) * last.size
}

// The offset in the array of the element that has offset n in the result.
pub spec fn offset_of(axes: [Axis], n: Int) -> Int {
  last = axes.last() else return 0
  if last.span.count == 0 { return 0 }

  row = offset_of(axes[..axes.size - 1], n / last.span.count)
  row * last.source.size + last.span.at(n % last.span.count)
}

// The number of elements that a caller reads by looping over each span in turn.
pub spec fn count_by_spans(spans: [Span]) -> Int {
  last = spans.last() else return 1
  count_by_spans(spans[..spans.size - 1]) * last.count
}

// The offset of that caller's element number n, in an array with these dimensions.
pub spec fn offset_by_spans(spans: [Span], dimensions: [Dimension], n: Int) -> Int {
  span = spans.last() else return 0
  dimension = dimensions.last() else return 0
  if span.count == 0 { return 0 }

  row = offset_by_spans(spans[..spans.size - 1], dimensions[..dimensions.size - 1], n / span.count)
  row * dimension.size + span.at(n % span.count)
}

// Every element that's picked is in the array.
pub proof fn offset_is_stored(axes: [Axis], n: Int) {
  require 0 <= n < picked_count(axes)
  claim 0 <= offset_of(axes, n) < stored_count(axes)
  decreases axes.size

  if axes.last() is some(last) {
    rest = axes[..axes.size - 1]
    offset_is_stored(rest, n / last.span.count)
  }
}

pub proof fn last_axis(axes: [Axis], axis: Axis) {
  claim stored_count(axes + [axis]) == stored_count(axes) * axis.source.size
  claim picked_count(axes + [axis]) == picked_count(axes) * axis.span.count
  claim all_before(axes + [axis])
    == all_before(axes) + if axis.before() is some(one) { [one] } else { [] }
  claim all_after(axes + [axis])
    == all_after(axes) + if axis.after() is some(one) { [one] } else { [] }
}

pub proof fn last_offset(axes: [Axis], axis: Axis, n: Int) {
  require axis.span.count > 0
  claim offset_of(axes + [axis], n)
    == offset_of(axes, n / axis.span.count) * axis.source.size + axis.span.at(n % axis.span.count)
}

pub proof fn split_offset(n: Int, rows: Int, width: Int) {
  require 0 <= rows, 0 <= width, 0 <= n < rows * width
  claim width > 0 and 0 <= n / width < rows and 0 <= n % width < width
}

pub proof fn join_offset(row: Int, column: Int, rows: Int, width: Int) {
  require 0 <= row < rows, 0 <= column < width
  claim 0 <= row * width + column < rows * width
  claim (row * width + column) / width == row and (row * width + column) % width == column
}

pub proof fn span_is_inside(span: Span, size: Int, i: Int) {
  require span.fits(size), 0 <= i < span.count
  claim 0 <= span.at(i) < size
}
