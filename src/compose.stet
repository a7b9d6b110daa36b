// Merges two views' axes, where the second view selects from the result of the first.

must not panic

import ./axis { Axis, all_after, all_before, is_merger }
import ./layout {
  last_axis, last_offset, join_offset, offset_is_stored, offset_of, picked_count, span_is_inside,
  split_offset, stored_count,
}

internal fn compose_axes(first: [Axis], second: [Axis]) -> List<Axis> {
  proved require all_before(second) == all_after(first)
  claim is_composition(result, first, second)

  var axes = List<Axis>(), i: Size = 0, j: Size = 0
  while i < first.size or j < second.size {
    // The axes that are done have been composed, and those that are left still line up.
    invariant is_composition(axes, first[..i], second[..j])
    invariant all_before(second[j..]) == all_after(first[i..])

    proof first_dimension(first[i..])
    proof first_dimension(second[j..])
    if i < first.size and first[i].role is :dropped {
      proof add_dropped(axes, first[..i], second[..j], first[i])
      axes.push(first[i])
      i += 1
    } else if second[j].role is :inserted {
      proof add_inserted(axes, first[..i], second[..j], second[j])
      axes.push(second[j])
      j += 1
    } else {
      merged = first[i].then(second[j])
      proof add_pair(axes, first[..i], second[..j], first[i], second[j], merged)
      if merged is some(axis) { axes.push(axis) }
      i += 1
      j += 1
    }
  }

  axes
}

// It has the first view's array and the second's result, and its element number n is the one that
// the first view gives the second as its element number n.
pub spec fn is_composition(axes: [Axis], first: [Axis], second: [Axis]) -> Bool {
  opaque

  all_before(axes) == all_before(first)
    and all_after(axes) == all_after(second)
    and picked_count(axes) == picked_count(second)
    and stored_count(second) == picked_count(first)
    and every n in 0..picked_count(second) {
      offset_of(axes, n) == offset_of(first, offset_of(second, n))
    }
}

proof fn add_dropped(axes: [Axis], first: [Axis], second: [Axis], axis: Axis) {
  require is_composition(axes, first, second), axis.role is :dropped
  claim is_composition(axes + [axis], first + [axis], second)

  last_axis(first, axis)
}

proof fn add_inserted(axes: [Axis], first: [Axis], second: [Axis], axis: Axis) {
  require is_composition(axes, first, second), axis.role is :inserted
  claim is_composition(axes + [axis], first, second + [axis])

  last_axis(axes, axis)
  last_axis(second, axis)
}

proof fn add_pair(
  axes: [Axis],
  first: [Axis],
  second: [Axis],
  outer: Axis,
  inner: Axis,
  merged: Axis?,
) {
  require is_composition(axes, first, second)
  require outer.role is not :dropped,
    inner.before() == outer.after(),
    is_merger(merged, outer, inner)
  claim is_composition(
    if merged is some(axis) { axes + [axis] } else { axes },
    first + [outer],
    second + [inner],
  )

  last_axis(first, outer)
  if merged is some(axis) { last_axis(axes, axis) }
  prove every n in 0..picked_count(second + [inner]) {
    offset_of(if merged is some(axis) { axes + [axis] } else { axes }, n)
      == offset_of(first + [outer], offset_of(second + [inner], n))
  } by {
    offset_in_turn(first, second, outer, inner, n)
    if merged is some(axis) { last_offset(axes, axis, n) }
  }
}

proof fn offset_in_turn(first: [Axis], second: [Axis], outer: Axis, inner: Axis, n: Int) {
  require inner.source.size == outer.span.count, 0 <= n < picked_count(second) * inner.span.count
  claim inner.span.count > 0
    and 0 <= n / inner.span.count < picked_count(second)
    and 0 <= n % inner.span.count < inner.span.count
  claim offset_of(first + [outer], offset_of(second + [inner], n))
    == offset_of(first, offset_of(second, n / inner.span.count)) * outer.source.size
      + outer.span.at(inner.span.at(n % inner.span.count))

  count = inner.span.count
  offset_is_stored(second, n / count)
  span_is_inside(inner.span, inner.source.size, n % count)
}

proof fn first_dimension(axes: [Axis]) {
  claim if axes.size > 0 {
    all_before(axes)
      == (if axes[0].before() is some(one) { [one] } else { [] }) + all_before(axes[1..])
  }

  claim if axes.size > 0 {
    all_after(axes)
      == (if axes[0].after() is some(one) { [one] } else { [] }) + all_after(axes[1..])
  }
}
