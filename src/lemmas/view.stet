// The reasons behind the claims on a view's shapes, spans and forward form.

part of view

proof fn own_spans_pick_the_same(axes: [Axis]) {
  spec spans = own_spans(axes)
  spec dimensions = all_before(axes)
  claim spans.size == dimensions.size
  claim every i, span in spans { span.fits(dimensions[i].size) }
  claim picked_count(axes) == if has_empty_insertion(axes) { 0 } else { count_by_spans(spans) }
  claim every n in 0..picked_count(axes) {
    offset_by_spans(spans, dimensions, n) == offset_of(axes, n)
  }

  decreases axes.size

  if axes.last() is some(last) {
    rest = axes[..axes.size - 1]
    own_spans_pick_the_same(rest)

    prove every n in 0..picked_count(axes) {
      offset_by_spans(spans, dimensions, n) == offset_of(axes, n)
    } by {
      split_offset(n, picked_count(rest), last.span.count)
    }
  }
}

proof fn forward_keeps_dimensions(forward: [Axis], axes: [Axis]) {
  require are_forward_of(forward, axes)
  claim all_before(forward) == all_before(axes) and all_after(forward) == all_after(axes)
  decreases axes.size

  if axes.size > 0 {
    forward_keeps_dimensions(forward[..axes.size - 1], axes[..axes.size - 1])
  }
}

proof fn shapes_hold_the_elements(axes: [Axis]) {
  claim elements_in(all_before(axes)) == stored_count(axes)
  claim elements_in(all_after(axes)) == picked_count(axes)
  decreases axes.size

  if axes.size > 0 { shapes_hold_the_elements(axes[..axes.size - 1]) }
}
