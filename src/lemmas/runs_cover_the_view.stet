// The reasons behind the claims on offsets_read and forward_runs: that runs cover each selected
// element once, and that a forward view's are in storage order.

part of proved

// The inverse of offset_of: where a selected element is in the result.
spec fn place_of(axes: [Axis], offset: Int) -> Int {
  last = axes.last() else return 0
  size = last.source.size
  if size == 0 { return 0 }

  place_of(axes[..axes.size - 1], offset / size) * last.span.count
    + (offset % size - last.span.start) / last.span.step
}

proof fn covers_once(offsets: [Int], axes: [Axis]) {
  require offsets.size == picked_count(axes), are_in_order(offsets, axes)
  claim every offset: Int { offsets.has(offset) == is_selected(axes, offset) }
  claim every j in 0..offsets.size {
    every i in 0..j { offsets[i] != offsets[j] }
  }

  claim every offset in offsets { 0 <= offset < stored_count(axes) }

  prove every n in 0..offsets.size {
    is_selected(axes, offsets[n])
      and place_of(axes, offsets[n]) == n
      and 0 <= offsets[n] < stored_count(axes)
  } by {
    picked_is_selected(axes, n)
    offset_is_stored(axes, n)
  }

  prove every offset: Int {
    if is_selected(axes, offset) { offsets.has(offset) }
  } by {
    selected_is_picked(axes, offset)
  }
}

proof fn picked_is_selected(axes: [Axis], n: Int) {
  require 0 <= n < picked_count(axes)
  claim is_selected(axes, offset_of(axes, n)) and place_of(axes, offset_of(axes, n)) == n
  decreases axes.size

  if axes.last() is some(last) {
    rest = axes[..axes.size - 1]
    count = last.span.count
    picked_is_selected(rest, n / count)
    offset_is_stored(rest, n / count)
    span_is_inside(last.span, last.source.size, n % count)
  }
}

proof fn selected_is_picked(axes: [Axis], offset: Int) {
  require is_selected(axes, offset)
  claim 0 <= place_of(axes, offset) < picked_count(axes)
  claim offset_of(axes, place_of(axes, offset)) == offset
  decreases axes.size

  if axes.last() is some(last) {
    rest = axes[..axes.size - 1]
    size = last.source.size
    selected_is_picked(rest, offset / size)
    column = (offset % size - last.span.start) / last.span.step
    prove every i in 0..last.span.count {
      if last.span.at(i) == offset % size { column == i }
    }
  }
}

proof fn one_more_run(runs: [Run], offsets: [Int], run: Run) {
  require every offset: Int { is_in_a_run(runs, offset) == offsets.has(offset) }
  claim every offset: Int {
    is_in_a_run(runs + [run], offset)
      == (offsets + range_list(run.start, run.start + run.length)).has(offset)
  }

  added = range_list(run.start, run.start + run.length)
  prove every offset in run.start..run.start + run.length {
    (offsets + added)[offsets.size + offset - run.start] == offset and (offsets + added).has(offset)
  }
}

proof fn forward_selects_the_same(forward: [Axis], axes: [Axis]) {
  require are_forward_of(forward, axes)
  claim picked_count(forward) == picked_count(axes) and stored_count(forward) == stored_count(axes)
  claim every offset: Int { is_selected(forward, offset) == is_selected(axes, offset) }
  decreases axes.size

  if axes.last() is some(last) {
    forward_selects_the_same(forward[..axes.size - 1], axes[..axes.size - 1])
    prove every offset: Int { is_selected(forward, offset) == is_selected(axes, offset) } by {
      if last.source.size > 0 {
        same_positions(forward[axes.size - 1], last, offset % last.source.size)
      }
    }
  }
}

proof fn same_positions(forward: Axis, axis: Axis, position: Int) {
  require is_forward_of(forward, axis)

  spec count = axis.span.count
  claim (any i in 0..count { forward.span.at(i) == position })
    == (any i in 0..count { axis.span.at(i) == position })

  prove every i in 0..count {
    axis.span.at(i) == forward.span.at(if axis.span.step > 0 { i } else { count - 1 - i })
  }
}

proof fn offsets_rise(axes: [Axis], n: Int) {
  require 0 < n < picked_count(axes), every axis in axes { axis.span.step > 0 }
  claim offset_of(axes, n - 1) < offset_of(axes, n)
  decreases axes.size

  if axes.last() is some(last) {
    rest = axes[..axes.size - 1]
    count = last.span.count
    if n % count == 0 { offsets_rise(rest, n / count) }
  }
}
