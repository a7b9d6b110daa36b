// Writes a view's axes as a selection, in the short form or the pinned one.

must not panic

part lemmas/writing

import ./axis { Axis, all_before, is_kept_whole }
import ./resolve {
  are_resolved, has_index_outside, has_its_axis, is_matched, is_outside, is_resolved, pick_named,
  picks_in, spelled_out,
}
import ./selection { NamedPick, Selection, Term }
import ./shape { Dimension, is_grown_from }
import ./span { Range }

// The short form leaves out all that it can, so it only holds for the view's own array. The pinned
// form leaves out nothing that would change its meaning if the array grew. Only `term_for` and
// `needs_pick` tell them apart. Some functions are inline so that each form gets its own code,
// since small views are slower to write without that.
pub type Form = short | pinned

// It picks by name if it can, and otherwise has a term for every axis.
internal inline fn write_selection(axes: [Axis], form: Form) -> Selection {
  claim is_written(result, axes, form)

  if not can_pick_by_name(axes, form) {
    return Selection { leading: axes.map(axis => term_for(axis, form)) }
  }

  Selection {
    named: axes.filter_map(axis => {
      if needs_pick(axis, form) { named_pick(axis, form) } else { none }
    }),
  }
}

// A term that resolves to this axis.
internal inline fn term_for(axis: Axis, form: Form) -> Term {
  match axis.role {
    :kept => match form {
      :short => :pick(:range(axis.span.short_range(axis.source.size)))
      :pinned => :pick(:range(axis.span.pinned_range()))
    }
    :dropped => :pick(:index(axis.span.start))
    :inserted => if axis.span.count == 0 { :empty_axis } else { :new_axis }
  }
}

// A selection by name leaves out an axis whose term is `:`, which a pinned term never is.
fn needs_pick(axis: Axis, form: Form) -> Bool {
  claim result == is_picked(axis, form)

  form is :pinned or term_for(axis, form) != :pick(:range(Range {}))
}

// The axis's term as a pick by name, or none if it has no name, as an inserted one never does.
fn named_pick(axis: Axis, form: Form) -> NamedPick? {
  claim (result is none) == (axis.source.name is none)

  :pick(pick) = term_for(axis, form) else return none
  NamedPick { name: try axis.source.name, pick }
}

// Every axis needs a name. Resolving refuses a pick by a name that two axes share, so they can only
// share one if both are left out.
inline fn can_pick_by_name(axes: [Axis], form: Form) -> Bool {
  claim result == has_usable_names(axes, form)

  var picked = Map<Str, Bool>()
  for at, axis in axes {
    // The map has just the names so far, and says whether each one's axes are picked.
    invariant has_usable_names(axes[..at], form)
    invariant every seen: Text {
      picked.has(seen) == any k in 0..at { axes[k].source.name == seen }
    }

    invariant every k in 0..at {
      if axes[k].source.name is some(seen) { picked.get(seen) == is_picked(axes[k], form) }
    }

    name = axis.source.name else return false
    is_needed = needs_pick(axis, form)
    if picked.put(name, is_needed) is some(was_needed) and (is_needed or was_needed) {
      return false
    }
  }

  true
}

// The claims above, and View's, are written in these terms.

// By name, each axis that's picked has the pick that it would have by position.
pub spec fn is_written(selection: Selection, axes: [Axis], form: Form) -> Bool {
  selection.trailing.is_empty()
    and if has_usable_names(axes, form) {
      selection.leading.is_empty() and are_picks_for(selection.named, picked_axes(axes, form), form)
    } else {
      selection.leading == terms_for(axes, form) and selection.named.is_empty()
    }
}

pub spec fn terms_for(axes: [Axis], form: Form) -> [Term] { axes.map(axis => term_for(axis, form)) }

// The pinned form picks from every axis, and the short form from those that aren't kept whole.
pub spec fn is_picked(axis: Axis, form: Form) -> Bool { form is :pinned or not is_kept_whole(axis) }

pub spec fn picked_axes(axes: [Axis], form: Form) -> [Axis] {
  axes.filter(axis => is_picked(axis, form))
}

// Whether no axis is inserted, each has a name, and none that's picked shares its name.
pub spec fn has_usable_names(axes: [Axis], form: Form) -> Bool {
  every k, axis in axes {
    axis.role is not :inserted
      and axis.source.name is not none
      and (not is_picked(axis, form) or every other in 0..axes.size {
        other == k or axes[other].source.name != axis.source.name
      })
  }
}

pub spec fn are_picks_for(named: [NamedPick], axes: [Axis], form: Form) -> Bool {
  named.size == axes.size and every k, axis in axes {
    axis.source.name == named[k].name and term_for(axis, form) == :pick(named[k].pick)
  }
}
