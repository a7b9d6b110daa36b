// Why a view's selection, in either form, has the view's terms and resolves back to its axes.

part of writing

// The array may have grown, since matching only goes by the axes' names and number.
pub proof fn written_spells_the_terms(
  selection: Selection,
  axes: [Axis],
  form: Form,
  dimensions: [Dimension],
) {
  require is_written(selection, axes, form), is_grown_from(dimensions, all_before(axes))
  claim is_matched(selection, dimensions)
  claim spelled_out(selection, dimensions) == terms_for(axes, form)

  if has_usable_names(axes, form) {
    picks_are_in_order(axes, form)
    prove selection.named == named_picks(axes, form)
    names_find_their_axes(axes, form, dimensions, axes.size)
  } else {
    picks_match_dimensions(axes, terms_for(axes, form))
  }
}

pub proof fn resolves_back(axes: [Axis], terms: [Term]) {
  require terms.size == axes.size, every k in 0..axes.size { is_term_for(terms[k], axes[k]) }
  claim picks_in(terms) == all_before(axes).size
  claim not has_index_outside(terms, all_before(axes))
  claim every other: List<Axis> {
    if are_resolved(other, terms, all_before(axes)) { other == axes }
  }

  picks_meet_their_axes(axes, terms)
}

spec fn named_picks(axes: [Axis], form: Form) -> [NamedPick] {
  axes.filter_map(axis => if needs_pick(axis, form) { named_pick(axis, form) } else { none })
}

proof fn picks_are_in_order(axes: [Axis], form: Form) {
  require every axis in axes { axis.source.name is not none }
  claim are_picks_for(named_picks(axes, form), picked_axes(axes, form), form)
  decreases axes.size

  if axes.size > 0 { picks_are_in_order(axes[..axes.size - 1], form) }
}

// The picks for the first n axes go to those axes, and to no others.
proof fn names_find_their_axes(axes: [Axis], form: Form, dimensions: [Dimension], n: Int) {
  require has_usable_names(axes, form), 0 <= n <= axes.size
  require dimensions.size == axes.size,
    every k, axis in axes { dimensions[k].name == axis.source.name }

  spec named = named_picks(axes[..n], form)
  claim every k in 0..named.size { has_its_axis(named, k, dimensions, 0, n) }
  claim every k, axis in axes {
    pick_named(named, axis.source.name)
      == if k < n and is_picked(axis, form) { named_pick(axis, form)?.pick } else { none }
  }

  decreases n

  if n > 0 { names_find_their_axes(axes, form, dimensions, n - 1) }
}

spec fn is_term_for(term: Term, axis: Axis) -> Bool {
  is_resolved(axis, term, axis.source) and not is_outside(term, axis.source)
}

// Resolving gives each pick the next dimension, which is that of the axis that it was written for.
pub proof fn picks_meet_their_axes(axes: [Axis], terms: [Term]) {
  require terms.size == axes.size,
    every k in 0..axes.size { (terms[k] is :pick(_)) == (axes[k].role is not :inserted) }
  claim picks_in(terms) == all_before(axes).size
  claim every k in 0..axes.size {
    if axes[k].role is not :inserted {
      all_before(axes).get(picks_in(terms[..k])) == axes[k].source
    }
  } by {
    picks_match_dimensions(axes[..k], terms[..k])
  }

  picks_match_dimensions(axes, terms)
}

proof fn picks_match_dimensions(axes: [Axis], terms: [Term]) {
  require terms.size == axes.size,
    every k in 0..axes.size { (terms[k] is :pick(_)) == (axes[k].role is not :inserted) }
  claim picks_in(terms) == all_before(axes).size
}
