// The reasons behind the claims on a view's shapes, spans, selection and forward form.

part of view

proof fn own_spans_pick_the_same(axes: [Axis]) {
  spec spans = own_spans(axes)
  spec dimensions = all_before(axes)
  claim spans.size == dimensions.size
  claim every i, span in spans { span.fits(dimensions[i].size) }
  claim picked_count(axes) == if has_empty_insertion(axes) { 0 } else { count_by_spans(spans) }
  claim every n in 0..picked_count(axes) {
    offset_by_spans(spans, dimensions, n) == offset_of(axes, n)
  }

  decreases axes.size

  if axes.last() is some(last) {
    rest = axes[..axes.size - 1]
    own_spans_pick_the_same(rest)

    prove every n in 0..picked_count(axes) {
      offset_by_spans(spans, dimensions, n) == offset_of(axes, n)
    } by {
      split_offset(n, picked_count(rest), last.span.count)
    }
  }
}

proof fn resolves_back(axes: [Axis], terms: [Term]) {
  require terms.size == axes.size, every k in 0..axes.size { is_term_for(terms[k], axes[k]) }
  claim picks_in(terms) == all_before(axes).size
  claim not has_index_outside(terms, all_before(axes))
  claim every other: List<Axis> {
    if are_resolved(other, terms, all_before(axes)) { other == axes }
  }

  picks_match_dimensions(axes, terms)
  prove every k in 0..axes.size {
    if axes[k].role is not :inserted {
      all_before(axes).get(picks_in(terms[..k])) == axes[k].source
    }
  } by {
    picks_match_dimensions(axes[..k], terms[..k])
  }
}

proof fn names_spell_the_terms(axes: [Axis], selection: Selection) {
  require has_usable_names(axes), selection.leading.is_empty(), selection.trailing.is_empty()
  require selection.named == named_picks(axes)
  claim is_matched(selection, all_before(axes))
  claim spelled_out(selection, all_before(axes)) == axes.map(axis => axis.term())
  claim are_picks_for(selection.named, axes.filter(axis => not is_kept_whole(axis)))

  sources_are_dimensions(axes)
  names_find_their_axes(axes, axes.size)
  picks_are_in_order(axes)
}

spec fn named_picks(axes: [Axis]) -> [NamedPick] { axes.filter_map(axis => axis.named_pick()) }

proof fn sources_are_dimensions(axes: [Axis]) {
  require every axis in axes { axis.role is not :inserted }
  claim all_before(axes) == axes.map(axis => axis.source)
  decreases axes.size

  if axes.size > 0 { sources_are_dimensions(axes[..axes.size - 1]) }
}

proof fn picks_are_in_order(axes: [Axis]) {
  require every axis in axes { axis.source.name is not none }
  claim are_picks_for(named_picks(axes), axes.filter(axis => not is_kept_whole(axis)))
  decreases axes.size

  if axes.size > 0 { picks_are_in_order(axes[..axes.size - 1]) }
}

// The picks for the first n axes go to those axes, and to no others.
proof fn names_find_their_axes(axes: [Axis], n: Int) {
  require has_usable_names(axes), 0 <= n <= axes.size

  spec named = named_picks(axes[..n])
  claim every k in 0..named.size { has_its_axis(named, k, axes.map(axis => axis.source), 0, n) }
  claim every k, axis in axes {
    pick_named(named, axis.source.name) == if k < n { axis.named_pick()?.pick } else { none }
  }

  decreases n

  if n > 0 { names_find_their_axes(axes, n - 1) }
}

spec fn is_term_for(term: Term, axis: Axis) -> Bool {
  is_resolved(axis, term, axis.source) and not is_outside(term, axis.source)
}

proof fn picks_match_dimensions(axes: [Axis], terms: [Term]) {
  require terms.size == axes.size,
    every k in 0..axes.size { (terms[k] is :pick(_)) == (axes[k].role is not :inserted) }
  claim picks_in(terms) == all_before(axes).size
}

proof fn forward_keeps_dimensions(forward: [Axis], axes: [Axis]) {
  require are_forward_of(forward, axes)
  claim all_before(forward) == all_before(axes) and all_after(forward) == all_after(axes)
  decreases axes.size

  if axes.size > 0 {
    forward_keeps_dimensions(forward[..axes.size - 1], axes[..axes.size - 1])
  }
}

proof fn shapes_hold_the_elements(axes: [Axis]) {
  claim elements_in(all_before(axes)) == stored_count(axes)
  claim elements_in(all_after(axes)) == picked_count(axes)
  decreases axes.size

  if axes.size > 0 { shapes_hold_the_elements(axes[..axes.size - 1]) }
}
