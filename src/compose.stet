// Merges two views' axes, where the second view selects from the result of the first.

must not panic

import ./axis { Axis, all_after, all_before }

internal fn compose_axes(first: [Axis], second: [Axis]) -> List<Axis> {
  proved require all_before(second) == all_after(first)

  var axes = List<Axis>(), i: Size = 0, j: Size = 0
  while i < first.size or j < second.size {
    invariant i <= first.size and j <= second.size and axes.size <= i + j
    invariant all_before(second[j..]) == all_after(first[i..])

    proof first_dimension(first[i..])
    proof first_dimension(second[j..])
    if i < first.size and first[i].role is :dropped {
      axes.push(first[i])
      i += 1
    } else if second[j].role is :inserted {
      axes.push(second[j])
      j += 1
    } else {
      if first[i].then(second[j]) is some(axis) { axes.push(axis) }
      i += 1
      j += 1
    }
  }

  axes
}

proof fn first_dimension(axes: [Axis]) {
  claim if axes.size > 0 {
    all_before(axes)
      == (if axes[0].before() is some(one) { [one] } else { [] }) + all_before(axes[1..])
  }

  claim if axes.size > 0 {
    all_after(axes)
      == (if axes[0].after() is some(one) { [one] } else { [] }) + all_after(axes[1..])
  }
}
