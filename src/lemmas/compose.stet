// Why each step of composing keeps the elements that are picked.

part of compose

proof fn add_dropped(axes: [Axis], first: [Axis], second: [Axis], axis: Axis) {
  require is_composition(axes, first, second), axis.role is :dropped
  claim is_composition(axes + [axis], first + [axis], second)
}

proof fn add_inserted(axes: [Axis], first: [Axis], second: [Axis], axis: Axis) {
  require is_composition(axes, first, second), axis.role is :inserted
  claim is_composition(axes + [axis], first, second + [axis])

  last_axis(axes, axis)
  last_axis(second, axis)
}

proof fn add_pair(
  axes: [Axis],
  first: [Axis],
  second: [Axis],
  outer: Axis,
  inner: Axis,
  merged: Axis?,
) {
  require is_composition(axes, first, second)
  require outer.role is not :dropped,
    inner.before() == outer.after(),
    is_merger(merged, outer, inner)
  claim is_composition(
    if merged is some(axis) { axes + [axis] } else { axes },
    first + [outer],
    second + [inner],
  )

  last_axis(first, outer)
  if merged is some(axis) { last_axis(axes, axis) }
  prove every n in 0..picked_count(second + [inner]) {
    offset_of(if merged is some(axis) { axes + [axis] } else { axes }, n)
      == offset_of(first + [outer], offset_of(second + [inner], n))
  } by {
    offset_in_turn(first, second, outer, inner, n)
    if merged is some(axis) { last_offset(axes, axis, n) }
  }
}

proof fn offset_in_turn(first: [Axis], second: [Axis], outer: Axis, inner: Axis, n: Int) {
  require inner.source.size == outer.span.count, 0 <= n < picked_count(second) * inner.span.count
  claim inner.span.count > 0
    and 0 <= n / inner.span.count < picked_count(second)
    and 0 <= n % inner.span.count < inner.span.count
  claim offset_of(first + [outer], offset_of(second + [inner], n))
    == offset_of(first, offset_of(second, n / inner.span.count)) * outer.source.size
      + outer.span.at(inner.span.at(n % inner.span.count))

  count = inner.span.count
  offset_is_stored(second, n / count)
  span_is_inside(inner.span, inner.source.size, n % count)
}

proof fn first_dimension(axes: [Axis]) {
  claim if axes.size > 0 {
    all_before(axes)
      == (if axes[0].before() is some(one) { [one] } else { [] }) + all_before(axes[1..])
  }

  claim if axes.size > 0 {
    all_after(axes)
      == (if axes[0].after() is some(one) { [one] } else { [] }) + all_after(axes[1..])
  }
}
