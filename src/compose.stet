// Merges two views' axes, where the second view selects from the result of the first.

must not panic

part lemmas/compose

import ./axis { Axis, all_after, all_before, is_merger }
import ./layout {
  last_axis, last_offset, offset_is_stored, offset_of, picked_count, span_is_inside, stored_count,
}

internal fn compose_axes(first: [Axis], second: [Axis]) -> List<Axis> {
  proved require all_before(second) == all_after(first)
  claim is_composition(result, first, second)
  claim terminates

  var axes = List<Axis>(), i: Size = 0, j: Size = 0
  while i < first.size or j < second.size {
    // The axes that are done have been composed, and those that are left still line up.
    invariant is_composition(axes, first[..i], second[..j])
    invariant all_before(second[j..]) == all_after(first[i..])
    decreases first.size - i + second.size - j

    proof first_dimension(first[i..])
    proof first_dimension(second[j..])
    if i < first.size and first[i].role is :dropped {
      proof add_dropped(axes, first[..i], second[..j], first[i])
      axes.push(first[i])
      i += 1
    } else if second[j].role is :inserted {
      proof add_inserted(axes, first[..i], second[..j], second[j])
      axes.push(second[j])
      j += 1
    } else {
      merged = first[i].then(second[j])
      proof add_pair(axes, first[..i], second[..j], first[i], second[j], merged)
      if merged is some(axis) { axes.push(axis) }
      i += 1
      j += 1
    }
  }

  axes
}

// It has the first view's array and the second's result, and its element number n is the one that
// the first view gives the second as its element number n.
pub spec fn is_composition(axes: [Axis], first: [Axis], second: [Axis]) -> Bool {
  opaque

  all_before(axes) == all_before(first)
    and all_after(axes) == all_after(second)
    and picked_count(axes) == picked_count(second)
    and stored_count(second) == picked_count(first)
    and every n in 0..picked_count(second) {
      offset_of(axes, n) == offset_of(first, offset_of(second, n))
    }
}
