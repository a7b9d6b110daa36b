// Why a view's selection resolves back to that view.

part of view

proof fn resolves_back(axes: [Axis], terms: [Term]) {
  require terms.size == axes.size, every k in 0..axes.size { is_term_for(terms[k], axes[k]) }
  claim picks_in(terms) == all_before(axes).size
  claim not has_index_outside(terms, all_before(axes))
  claim every other: List<Axis> {
    if are_resolved(other, terms, all_before(axes)) { other == axes }
  }

  picks_match_dimensions(axes, terms)
  prove every k in 0..axes.size {
    if axes[k].role is not :inserted {
      all_before(axes).get(picks_in(terms[..k])) == axes[k].source
    }
  } by {
    picks_match_dimensions(axes[..k], terms[..k])
  }
}

spec fn is_term_for(term: Term, axis: Axis) -> Bool {
  is_resolved(axis, term, axis.source) and not is_outside(term, axis.source)
}

proof fn picks_match_dimensions(axes: [Axis], terms: [Term]) {
  require terms.size == axes.size,
    every k in 0..axes.size { (terms[k] is :pick(_)) == (axes[k].role is not :inserted) }
  claim picks_in(terms) == all_before(axes).size
}
