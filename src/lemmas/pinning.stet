// Why a pinned selection picks the same positions from a larger array.

part of view

pub proof fn pinned_picks_the_same(view: View, grown: Shape) {
  require is_grown_from(grown.dimensions, all_before(view.axes))
  claim view.pinned_selection().resolve(grown) returns later
    and all_after(later.axes) == all_after(view.axes)
    and own_spans(later.axes) == own_spans(view.axes)
    and has_empty_insertion(later.axes) == has_empty_insertion(view.axes)

  pinned = view.pinned_selection()
  written_spells_the_terms(pinned, view.axes, :pinned, grown.dimensions)
  pinned_terms_resolve(view.axes, terms_for(view.axes, :pinned), grown.dimensions)
  if pinned.resolve(grown) returns later { alike_axes_pick_the_same(later.axes, view.axes) }
}

// Whether the axes differ only in their array's sizes.
spec fn are_alike(later: [Axis], axes: [Axis]) -> Bool {
  later.size == axes.size and every k, axis in axes {
    later[k].role == axis.role
      and later[k].span == axis.span
      and later[k].source.name == axis.source.name
  }
}

proof fn pinned_terms_resolve(axes: [Axis], terms: [Term], grown: [Dimension]) {
  require terms == terms_for(axes, :pinned), is_grown_from(grown, all_before(axes))
  claim picks_in(terms) == grown.size
  claim not has_index_outside(terms, grown)
  claim every later: List<Axis> {
    if are_resolved(later, terms, grown) { are_alike(later, axes) }
  }

  picks_meet_their_axes(axes, terms)
}

proof fn alike_axes_pick_the_same(later: [Axis], axes: [Axis]) {
  require are_alike(later, axes)
  claim all_after(later) == all_after(axes) and own_spans(later) == own_spans(axes)
  claim has_empty_insertion(later) == has_empty_insertion(axes)
  decreases axes.size

  if axes.size > 0 {
    alike_axes_pick_the_same(later[..axes.size - 1], axes[..axes.size - 1])
  }
}
