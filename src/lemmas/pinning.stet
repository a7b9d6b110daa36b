// Why a pinned selection picks the same positions from a larger array.

part of view

pub proof fn pinned_picks_the_same(view: View, grown: Shape) {
  require is_grown_from(grown.dimensions, all_before(view.axes))
  claim view.pinned_selection().resolve(grown) returns later
    and all_after(later.axes) == all_after(view.axes)
    and own_spans(later.axes) == own_spans(view.axes)
    and has_empty_insertion(later.axes) == has_empty_insertion(view.axes)

  pinned = view.pinned_selection()
  terms = view.axes.map(axis => axis.pinned_term())
  pinned_terms_resolve(view.axes, terms, grown.dimensions)
  if has_own_names(view.axes) {
    pinned_names_spell_the_terms(view.axes, pinned, grown.dimensions)
  }

  if pinned.resolve(grown) returns later { alike_axes_pick_the_same(later.axes, view.axes) }
}

// Whether the axes differ only in their array's sizes.
spec fn are_alike(later: [Axis], axes: [Axis]) -> Bool {
  later.size == axes.size and every k, axis in axes {
    later[k].role == axis.role
      and later[k].span == axis.span
      and later[k].source.name == axis.source.name
  }
}

proof fn pinned_terms_resolve(axes: [Axis], terms: [Term], grown: [Dimension]) {
  require terms == axes.map(axis => axis.pinned_term()), is_grown_from(grown, all_before(axes))
  claim picks_in(terms) == grown.size
  claim not has_index_outside(terms, grown)
  claim every later: List<Axis> {
    if are_resolved(later, terms, grown) { are_alike(later, axes) }
  }

  resolves_back(axes, terms)
  prove every k in 0..axes.size {
    if axes[k].role is not :inserted {
      all_before(axes).get(picks_in(terms[..k])) == axes[k].source
    }
  } by {
    picks_match_dimensions(axes[..k], terms[..k])
  }
}

proof fn pinned_names_spell_the_terms(axes: [Axis], pinned: Selection, grown: [Dimension]) {
  require has_own_names(axes), is_grown_from(grown, all_before(axes))
  require pinned.leading.is_empty(), pinned.trailing.is_empty()
  require are_pinned_picks_for(pinned.named, axes)
  claim is_matched(pinned, grown)
  claim spelled_out(pinned, grown) == axes.map(axis => axis.pinned_term())

  distinct_names_are_found(pinned.named)
}

proof fn distinct_names_are_found(named: [NamedPick]) {
  require every k in 0..named.size {
    every j in 0..k { named[j].name != named[k].name }
  }

  claim every each in named { pick_named(named, each.name) == each.pick }
  decreases named.size

  if named.size > 0 { distinct_names_are_found(named[..named.size - 1]) }
}

proof fn alike_axes_pick_the_same(later: [Axis], axes: [Axis]) {
  require are_alike(later, axes)
  claim all_after(later) == all_after(axes) and own_spans(later) == own_spans(axes)
  claim has_empty_insertion(later) == has_empty_insertion(axes)
  decreases axes.size

  if axes.size > 0 {
    alike_axes_pick_the_same(later[..axes.size - 1], axes[..axes.size - 1])
  }
}
