// Matches a selection's terms to a shape's axes.

must not panic

import ./axis { Axis, all_before }
import ./printer { axis_label, quoted_name }
import ./selection { NamedPick, Pick, Selection, Term }
import ./shape { Dimension, Shape }
import ./span { Count, Range, from_start }

// An `axis` counts from 0, in the shape that the selection was applied to.
pub type ResolveError =
  | outside(IndexOutside)
  | too_many_picks(TooManyPicks)
  | unknown_name(Text)
  | ambiguous_name(Text)
  | picked_twice(Text)

pub data IndexOutside { index: Int, axis: Count, dimension: Dimension }
pub data TooManyPicks { picks: Count, axes: Count }

pub ResolveError is Shown {
  fn text(self) -> Text {
    match self {
      :outside(IndexOutside { index, axis, dimension }) => {
        label = axis_label(axis, dimension.name)
        "index {index} is outside axis {label}, whose size is {dimension.size}"
      }
      :too_many_picks(TooManyPicks { picks, axes }) =>
        "the selection picks from {picks.with_noun("axis", "axes")}, but the array has {axes}"
      :unknown_name(name) => "no axis is named {quoted_name(name)}"
      :ambiguous_name(name) => "more than one axis is named {quoted_name(name)}"
      :picked_twice(name) => "axis {quoted_name(name)} is picked twice"
    }
  }
}

// Up to this many names, searching the shape for each is quicker than indexing it.
const few_names = 16

// Replaces the ellipsis and the names, to leave one pick for each of the shape's axes.
internal fn spell_out(selection: Selection, shape: Shape) -> List<Term> fails ResolveError {
  claim if succeeds { pick_count(result) == shape.dimensions.size }
  claim succeeds == is_matched(selection, shape.dimensions)
  claim if succeeds { result == spelled_out(selection, shape.dimensions) }
  claim if fails ResolveError(error) { is_true_of(error, selection, shape.dimensions) }

  rank = shape.dimensions.size
  front = pick_count(selection.leading)
  back = pick_count(selection.trailing)
  if front + back > rank {
    fail :too_many_picks(TooManyPicks { picks: front + back, axes: rank })
  }

  // A view's selection can name every axis, and a search for each would take quadratic time.
  index = if selection.named.size > few_names { index_names(shape.dimensions) } else { Map() }

  var middle = List<Pick?>.filled(rank - front - back, none)
  for done, NamedPick { name, pick } in selection.named {
    invariant middle.size == rank - front - back
    invariant every k in 0..done {
      has_its_axis(selection.named, k, shape.dimensions, front, rank - back)
    }

    invariant every i in 0..middle.size {
      middle[i] == pick_named(selection.named[..done], shape.dimensions[front + i].name)
    }

    axis = if index.get(name) is some(:only(found)) { found } else { find_axis(shape, name) }
    at = axis - front
    if not (0 <= at < middle.size) or middle[at] is not none { fail :picked_twice(name) }
    middle[at] = pick
  }

  selection.leading + middle.map(pick => Term.pick(pick else :range(Range {}))) + selection.trailing
}

fn pick_count(terms: [Term]) -> Size { terms.count(term => term is :pick(_)) }

fn find_axis(shape: Shape, name: Str) -> Size fails ResolveError {
  claim succeeds
    == any at in 0..shape.dimensions.size { is_only_axis_named(shape.dimensions, at, name) }
  claim if succeeds {
    result < shape.dimensions.size and is_only_axis_named(shape.dimensions, result, name)
  }

  first = shape.dimensions.find_where(each => each.name == name) else fail :unknown_name(name)
  if shape.dimensions[first + 1..].any(each => each.name == name) { fail :ambiguous_name(name) }
  first
}

// Which of a shape's axes have a name.
type Holder = only(Size) | several

fn index_names(dimensions: [Dimension]) -> Map<Str, Holder> {
  claim every name, holder in result {
    if holder is :only(at) {
      at < dimensions.size and is_only_axis_named(dimensions, at, name)
    }
  }

  var index = Map<Str, Holder>()
  for at, dimension in dimensions {
    invariant every k in 0..at {
      if dimensions[k].name is some(seen) { index.has(seen) }
    }

    invariant every seen, holder in index {
      if holder is :only(k) { k < at and is_only_axis_named(dimensions[..at], k, seen) }
    }

    name = dimension.name else continue
    index[name] = if index.has(name) { :several } else { :only(at) }
  }

  index
}

// Makes an axis of each term, and gives the picks their dimensions in order.
internal fn resolve_terms(terms: [Term], dimensions: [Dimension]) -> List<Axis> fails ResolveError {
  proved require pick_count(terms) == dimensions.size
  claim if succeeds {
    all_before(result) == dimensions and are_resolved(result, terms, dimensions)
  }

  claim fails == has_index_outside(terms, dimensions)
  claim if fails ResolveError(error) {
    error is :outside(outside) and is_stray_index(outside, terms, dimensions)
  }

  var axes = List<Axis>(), used: Size = 0
  for at, term in terms {
    invariant used == pick_count(terms[..at]) and axes.size == at
    invariant all_before(axes) == dimensions[..used]
    invariant every k in 0..at {
      is_resolved(axes[k], terms[k], dimensions.get(picks_in(terms[..k])))
    }

    invariant every k in 0..at {
      not is_outside(terms[k], dimensions.get(picks_in(terms[..k])))
    }

    match term {
      :new_axis => axes.push(Axis.inserted(is_empty: false))
      :empty_axis => axes.push(Axis.inserted(is_empty: true))
      :pick(:range(range)) => {
        axes.push(Axis.kept(dimensions[used], range))
        used += 1
      }
      :pick(:index(index)) => {
        dimension = dimensions[used]
        axis = Axis.dropped(dimension, index)
          else fail :outside(IndexOutside { index, axis: used, dimension })

        axes.push(axis)
        used += 1
      }
    }
  }

  axes
}

// The claims above are written in these terms.

pub spec fn picks_in(terms: [Term]) -> Int { terms.count(term => term is :pick(_)) }

// Whether there's an axis for each pick, whether it goes by position or by name.
pub spec fn is_matched(selection: Selection, dimensions: [Dimension]) -> Bool {
  from = picks_in(selection.leading)
  to = dimensions.size - picks_in(selection.trailing)
  from <= to and every k in 0..selection.named.size {
    has_its_axis(selection.named, k, dimensions, from, to)
  }
}

// Whether name number k is new, and belongs to just one axis, which is one of those in from..to.
pub spec fn has_its_axis(
  named: [NamedPick],
  k: Int,
  dimensions: [Dimension],
  from: Int,
  to: Int,
) -> Bool {
  (every j in 0..k { named[j].name != named[k].name })
    and any at in from..to { is_only_axis_named(dimensions, at, named[k].name) }
}

pub spec fn is_only_axis_named(dimensions: [Dimension], at: Int, name: Str) -> Bool {
  dimensions[at].name == name
    and every other in 0..dimensions.size { other == at or dimensions[other].name != name }
}

// Each axis that the ellipsis stands for gets the pick that has its name, or else is kept whole.
pub spec fn spelled_out(selection: Selection, dimensions: [Dimension]) -> [Term] {
  from = picks_in(selection.leading)
  to = dimensions.size - picks_in(selection.trailing)

  // The code uses Range's defaults, so this doesn't, or it would share a slip in them.
  whole = Range { start: none, stop: none, step: 1 }
  middle = dimensions[from..to].map(
    dimension => Term.pick(pick_named(selection.named, dimension.name) else :range(whole))
  )
  selection.leading + middle + selection.trailing
}

pub spec fn pick_named(named: [NamedPick], name: Text?) -> Pick? {
  claim (result is none) == every each in named { name != each.name }

  last = named.last() else return none
  if name == last.name { last.pick } else { pick_named(named[..named.size - 1], name) }
}

// Each term has its axis, and each pick is applied to the next dimension.
pub spec fn are_resolved(axes: [Axis], terms: [Term], dimensions: [Dimension]) -> Bool {
  axes.size == terms.size and every k in 0..terms.size {
    is_resolved(axes[k], terms[k], dimensions.get(picks_in(terms[..k])))
  }
}

pub spec fn is_resolved(axis: Axis, term: Term, dimension: Dimension?) -> Bool {
  match term {
    :new_axis => axis.role is :inserted and axis.span.count == 1
    :empty_axis => axis.role is :inserted and axis.span.count == 0
    :pick(:range(range)) => axis.role is :kept
      and dimension == axis.source
      and axis.span == range.resolve(axis.source.size)
    :pick(:index(index)) => axis.role is :dropped
      and dimension == axis.source
      and axis.span.start == from_start(index, axis.source.size)
  }
}

pub spec fn has_index_outside(terms: [Term], dimensions: [Dimension]) -> Bool {
  any k in 0..terms.size { is_outside(terms[k], dimensions.get(picks_in(terms[..k]))) }
}

pub spec fn is_outside(term: Term, dimension: Dimension?) -> Bool {
  term is :pick(:index(index)) and dimension is some(axis) and not (-axis.size <= index < axis.size)
}

// Whether what an error says is so, and is a reason to refuse the selection.
pub spec fn is_true_of(error: ResolveError, selection: Selection, dimensions: [Dimension]) -> Bool {
  named = selection.named
  from = picks_in(selection.leading)
  to = dimensions.size - picks_in(selection.trailing)
  match error {
    :outside(outside) => is_matched(selection, dimensions)
      and is_stray_index(outside, spelled_out(selection, dimensions), dimensions)
    :too_many_picks(TooManyPicks { picks, axes }) => picks > axes
      and picks == picks_in(selection.leading) + picks_in(selection.trailing)
      and axes == dimensions.size
    :unknown_name(name) => (any each in named { each.name == name })
      and every dimension in dimensions { dimension.name != name }
    :ambiguous_name(name) => (any each in named { each.name == name })
      and any j in 0..dimensions.size {
        dimensions[j].name == name and any i in 0..j { dimensions[i].name == name }
      }

    // The other pick is by name too, or else by position.
    :picked_twice(name) => any k in 0..named.size {
      named[k].name == name
        and ((any j in 0..k { named[j].name == name })
          or any at in 0..dimensions.size { dimensions[at].name == name and not (from <= at < to) })
    }
  }
}

// Whether the terms give this index to this axis, which has no such position.
pub spec fn is_stray_index(outside: IndexOutside, terms: [Term], dimensions: [Dimension]) -> Bool {
  term = Term.pick(:index(outside.index))
  dimensions.get(outside.axis) == outside.dimension
    and is_outside(term, outside.dimension)
    and any k in 0..terms.size { terms[k] == term and picks_in(terms[..k]) == outside.axis }
}
