// A selection as the user gave it, which doesn't depend on any shape.

must not panic

import ./printer { selection_text }
import ./resolve {
  ResolveError, are_resolved, has_index_outside, is_matched, is_true_of, resolve_terms, spell_out,
  spelled_out,
}
import ./shape { Shape }
import ./span { Range }
import ./view { View }

// An index drops its axis from the result, and a range keeps it.
pub type Pick = index(Int) | range(Range)

// A pick uses up one of the array's axes. The others insert an axis of size 1 or 0. An empty axis
// is what's left of a new one after a later selection has picked nothing from it.
pub type Term = pick(Pick) | new_axis | empty_axis

pub data NamedPick { name: Text, pick: Pick }

// The leading terms apply to the array's first axes, and the trailing terms to its last. The
// ellipsis stands for the axes in between, which are kept whole unless they're picked by name.
pub data Selection {
  leading: List<Term> = [],
  trailing: List<Term> = [],
  named: List<NamedPick> = [],
}

// The text is in the notation, and parses to an equal selection.
pub Selection is Shown {
  fn text(self) -> Text { selection_text(self) }
}

// Works out what the selection picks from an array of this shape.
pub fn Selection.resolve(self, shape: Shape) -> View fails ResolveError {
  claim if succeeds { result.source() == shape }

  // Once each pick has its axis, the only thing that can be wrong is an index outside it.
  claim if is_matched(self, shape.dimensions) {
    terms = spelled_out(self, shape.dimensions)
    fails == has_index_outside(terms, shape.dimensions)
      and if succeeds { are_resolved(result.axes, terms, shape.dimensions) }
  } else {
    fails
  }

  // An error never blames a name, an index or an axis that isn't at fault.
  claim if fails ResolveError(error) { is_true_of(error, self, shape.dimensions) }

  View(resolve_terms(spell_out(self, shape), shape.dimensions))
}
