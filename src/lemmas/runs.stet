// The arithmetic behind the claims on runs.

part of runs

spec fn picks_the_same(a: [Axis], b: [Axis]) -> Bool {
  opaque

  stored_count(a) == stored_count(b)
    and picked_count(a) == picked_count(b)
    and every n in 0..picked_count(a) { offset_of(a, n) == offset_of(b, n) }
}

proof fn is_empty_if_an_axis_is(axes: [Axis]) {
  claim (picked_count(axes) == 0) == axes.any(axis => axis.span.count == 0)
}

proof fn count_fits(axis: Axis) { claim axis.span.count <= axis.source.size }

proof fn picks_fit(axes: [Axis]) {
  claim picked_count(axes) <= stored_count(axes)
  decreases axes.size

  if axes.last() is some(last) {
    rest = axes[..axes.size - 1]
    picks_fit(rest)
    count_fits(last)
    product_grows(picked_count(rest), last.span.count, stored_count(rest), last.source.size)
  }
}

proof fn prefix_is_smaller(axes: [Axis], at: Int) {
  require 0 <= at <= axes.size, picked_count(axes) > 0
  claim 0 < picked_count(axes[..at]) <= stored_count(axes[..at]) <= stored_count(axes)
  decreases axes.size

  picks_fit(axes[..at])
  if at < axes.size {
    rest = axes[..axes.size - 1]
    count_fits(axes[axes.size - 1])
    prefix_is_smaller(rest, at)
    prove rest[..at] == axes[..at]
  }
}

proof fn one_more_axis(axes: [Axis], at: Int) {
  require 0 <= at < axes.size, picked_count(axes) > 0
  claim axes[..at + 1] == axes[..at] + [axes[at]]
  claim stored_count(axes[..at + 1]) == stored_count(axes[..at]) * axes[at].source.size
  claim picked_count(axes[..at + 1]) == picked_count(axes[..at]) * axes[at].span.count
  claim 0 < picked_count(axes[..at + 1]) <= stored_count(axes[..at + 1]) <= stored_count(axes)

  prefix_is_smaller(axes, at + 1)
}

proof fn unit_picks_the_same(unit: Axis) {
  require unit.role is :inserted and unit.span.count == 1
  claim picks_the_same([unit], [])
}

proof fn same_with_axis(a: [Axis], b: [Axis], axis: Axis) {
  require picks_the_same(a, b)
  claim picks_the_same(a + [axis], b + [axis])
  claim stored_count(a + [axis]) == stored_count(b + [axis])
    and picked_count(a + [axis]) == picked_count(b + [axis])

  last_axis(a, axis)
  last_axis(b, axis)
  prove every n in 0..picked_count(a + [axis]) {
    offset_of(a + [axis], n) == offset_of(b + [axis], n)
  } by {
    split_offset(n, picked_count(a), axis.span.count)
    last_offset(a, axis, n)
    last_offset(b, axis, n)
  }
}

proof fn last_two_fit(axes: [Axis], a: Axis, b: Axis) {
  require picked_count(axes + [a] + [b]) > 0
  claim a.source.size * b.source.size <= stored_count(axes + [a] + [b])

  last_axis(axes, a)
  last_axis(axes + [a], b)
  picks_fit(axes)
  prove stored_count(axes) >= 1
  mul_monotonic(1, stored_count(axes), a.source.size * b.source.size)
}

proof fn same_when_joined(axes: [Axis], a: Axis, b: Axis, both: Axis, all: [Axis]) {
  require picks_the_same(axes + [a] + [b], all), is_join(both, a, b)
  claim picks_the_same(axes + [both], all)

  last_axis(axes, a)
  last_axis(axes + [a], b)
  last_axis(axes, both)
  prove picked_count(axes + [both]) == picked_count(axes + [a] + [b])
  prove stored_count(axes + [both]) == stored_count(axes + [a] + [b])
  prove every n in 0..picked_count(axes + [both]) {
    offset_of(axes + [both], n) == offset_of(axes + [a] + [b], n)
  } by {
    joined_offset(axes, a, b, both, n)
  }
}

proof fn joined_offset(axes: [Axis], a: Axis, b: Axis, both: Axis, n: Int) {
  require is_join(both, a, b), n >= 0, both.span.count > 0
  claim offset_of(axes + [both], n) == offset_of(axes + [a] + [b], n)

  divide_twice(n, b.span.count, a.span.count)
  last_offset(axes, both, n)
  last_offset(axes + [a], b, n)
  last_offset(axes, a, n / b.span.count)
}

proof fn divide_twice(n: Int, width: Int, height: Int) {
  require n >= 0, width > 0, height > 0
  claim n / (height * width) == n / width / height
  claim n % (height * width) == n / width % height * width + n % width

  join_offset(n / width % height, n % width, height, width)
  division_is_unique(n, height * width, n / width / height, n / width % height * width + n % width)
}

proof fn peel_axis(axes: [Axis], at: Int, row: Int, stride: Int, offset: Int) {
  require 0 <= at < axes.size, 0 <= row < picked_count(axes[..at + 1]), 0 <= offset < stride

  spec axis = axes[at]
  spec count = axis.span.count
  claim count > 0
    and 0 <= row / count < picked_count(axes[..at])
    and 0 <= axis.span.at(row % count) < axis.source.size
  claim 0
    <= axis.span.at(row % count) * stride + offset
    < axis.source.size * stride
    <= stored_count(axes[..at + 1]) * stride
  claim stored_count(axes[..at + 1]) == stored_count(axes[..at]) * axis.source.size
  claim offset_of(axes[..at + 1], row)
    == offset_of(axes[..at], row / count) * axis.source.size + axis.span.at(row % count)

  prove axes[..at + 1] == axes[..at] + [axis]
  last_axis(axes[..at], axis)
  split_offset(row, picked_count(axes[..at]), count)
  span_is_inside(axis.span, axis.source.size, row % count)
  join_offset(axis.span.at(row % count), offset, axis.source.size, stride)
  last_offset(axes[..at], axis, row)
  picks_fit(axes[..at])
  mul_monotonic(1, stored_count(axes[..at]), axis.source.size * stride)
}

proof fn along_row(axes: [Axis], n: Int) {
  require axes.size > 0, 0 <= n < picked_count(axes)

  spec row = axes[axes.size - 1].span
  claim row.count > 0
  spec end = n - n % row.count + row.count
  claim end <= picked_count(axes) and end % row.count == 0
  claim every m in n..end {
    m % row.count == n % row.count + (m - n)
      and offset_of(axes, m) == offset_of(axes, n) + (m - n) * row.step
      and 0 <= offset_of(axes, m) < stored_count(axes)
  }

  rows = picked_count(axes[..axes.size - 1])
  split_offset(n, rows, row.count)
  join_offset(n / row.count, row.count - 1, rows, row.count)
  index_splits(n / row.count + 1, 0, row.count)
  prove every m in n..end {
    m % row.count == n % row.count + (m - n)
      and offset_of(axes, m) == offset_of(axes, n) + (m - n) * row.step
      and 0 <= offset_of(axes, m) < stored_count(axes)
  } by {
    index_splits(n / row.count, n % row.count + (m - n), row.count)
    offset_is_stored(axes, m)
  }
}
