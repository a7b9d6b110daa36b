// The arithmetic behind the claims on runs.

part of runs

spec fn picks_the_same(a: [Axis], b: [Axis]) -> Bool {
  opaque

  stored_count(a) == stored_count(b)
    and picked_count(a) == picked_count(b)
    and every n in 0..picked_count(a) { offset_of(a, n) == offset_of(b, n) }
}

proof fn empty_axis_picks_nothing(axes: [Axis]) {
  claim (picked_count(axes) == 0) == axes.any(axis => axis.span.count == 0)
}

proof fn picks_fit(axes: [Axis]) {
  claim picked_count(axes) <= stored_count(axes)
  decreases axes.size

  if axes.last() is some(last) {
    rest = axes[..axes.size - 1]
    picks_fit(rest)
  }
}

proof fn prefix_is_smaller(axes: [Axis], at: Int) {
  require 0 <= at <= axes.size, picked_count(axes) > 0
  claim 0 < picked_count(axes[..at]) <= stored_count(axes[..at]) <= stored_count(axes)
  decreases axes.size

  picks_fit(axes[..at])
  if at < axes.size {
    rest = axes[..axes.size - 1]
    prefix_is_smaller(rest, at)
  }
}

proof fn counts_with_next_axis(axes: [Axis], at: Int) {
  require 0 <= at < axes.size, picked_count(axes) > 0
  claim axes[..at + 1] == axes[..at] + [axes[at]]
  claim stored_count(axes[..at + 1]) == stored_count(axes[..at]) * axes[at].source.size
  claim picked_count(axes[..at + 1]) == picked_count(axes[..at]) * axes[at].span.count
  claim 0 < picked_count(axes[..at + 1]) <= stored_count(axes[..at + 1]) <= stored_count(axes)

  prefix_is_smaller(axes, at + 1)
}

proof fn same_with_axis(a: [Axis], b: [Axis], axis: Axis) {
  require picks_the_same(a, b)
  claim picks_the_same(a + [axis], b + [axis])
  claim stored_count(a + [axis]) == stored_count(b + [axis])
    and picked_count(a + [axis]) == picked_count(b + [axis])
}

proof fn last_two_fit(axes: [Axis], a: Axis, b: Axis) {
  require picked_count(axes + [a] + [b]) > 0
  claim a.source.size * b.source.size <= stored_count(axes + [a] + [b])

  picks_fit(axes)
}

proof fn same_when_joined(axes: [Axis], a: Axis, b: Axis, both: Axis, all: [Axis]) {
  require picks_the_same(axes + [a] + [b], all), is_join(both, a, b)
  claim picks_the_same(axes + [both], all)

  last_axis(axes + [a], b)
  prove every n in 0..picked_count(axes + [both]) {
    offset_of(axes + [both], n) == offset_of(axes + [a] + [b], n)
  } by {
    joined_offset(axes, a, b, both, n)
  }
}

proof fn joined_offset(axes: [Axis], a: Axis, b: Axis, both: Axis, n: Int) {
  require is_join(both, a, b), n >= 0, both.span.count > 0
  claim offset_of(axes + [both], n) == offset_of(axes + [a] + [b], n)

  divide_twice(n, b.span.count, a.span.count)
  last_offset(axes, both, n)
}

proof fn divide_twice(n: Int, width: Int, height: Int) {
  require n >= 0, width > 0, height > 0
  claim n / (height * width) == n / width / height
  claim n % (height * width) == n / width % height * width + n % width
}

proof fn peel_axis(axes: [Axis], at: Int, row: Int, stride: Int, offset: Int) {
  require 0 <= at < axes.size, 0 <= row < picked_count(axes[..at + 1]), 0 <= offset < stride

  spec axis = axes[at]
  spec count = axis.span.count
  claim count > 0
    and 0 <= row / count < picked_count(axes[..at])
    and 0 <= axis.span.at(row % count) < axis.source.size
  claim 0
    <= axis.span.at(row % count) * stride + offset
    < axis.source.size * stride
    <= stored_count(axes[..at + 1]) * stride
  claim stored_count(axes[..at + 1]) == stored_count(axes[..at]) * axis.source.size
  claim offset_of(axes[..at + 1], row)
    == offset_of(axes[..at], row / count) * axis.source.size + axis.span.at(row % count)

  picks_fit(axes[..at])
}

proof fn along_row(axes: [Axis], n: Int) {
  require axes.size > 0, 0 <= n < picked_count(axes)

  spec row = axes[axes.size - 1].span
  claim row.count > 0
  spec end = n - n % row.count + row.count
  claim end <= picked_count(axes) and end % row.count == 0
  claim every m in n..end {
    m % row.count == n % row.count + (m - n)
      and offset_of(axes, m) == offset_of(axes, n) + (m - n) * row.step
      and 0 <= offset_of(axes, m) < stored_count(axes)
  }

  prove every m in n..end {
    m % row.count == n % row.count + (m - n)
      and offset_of(axes, m) == offset_of(axes, n) + (m - n) * row.step
      and 0 <= offset_of(axes, m) < stored_count(axes)
  } by {
    offset_is_stored(axes, m)
  }
}
