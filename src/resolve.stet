// Matches a selection's terms to a shape's axes.

must not panic

import ./axis { Axis, all_before }
import ./selection { NamedPick, Pick, Selection, Term }
import ./shape { Dimension, Shape }
import ./span { Count, Range }

// An `axis` counts from 0, in the shape that the selection was applied to.
pub type ResolveError =
  | outside(IndexOutside)
  | too_many_picks(TooManyPicks)
  | unknown_name(Text)
  | ambiguous_name(Text)
  | picked_twice(Text)

pub data IndexOutside { index: Int, axis: Count, dimension: Dimension }
pub data TooManyPicks { picks: Count, axes: Count }

pub ResolveError is Shown {
  fn text(self) -> Text {
    match self {
      :outside(IndexOutside { index, axis, dimension }) => {
        label = if dimension.name is some(name) { "\"{name}\"" } else { "{axis}" }
        "index {index} is outside axis {label}, whose size is {dimension.size}"
      }
      :too_many_picks(TooManyPicks { picks, axes }) =>
        "the selection picks from {picks.with_noun("axis", "axes")}, but the array has {axes}"
      :unknown_name(name) => "no axis is named \"{name}\""
      :ambiguous_name(name) => "more than one axis is named \"{name}\""
      :picked_twice(name) => "axis \"{name}\" is picked twice"
    }
  }
}

// Replaces the ellipsis and the names, to leave one pick for each of the shape's axes.
internal fn spell_out(selection: Selection, shape: Shape) -> List<Term> fails ResolveError {
  claim if succeeds { pick_count(result) == shape.dimensions.size }

  rank = shape.dimensions.size
  front = pick_count(selection.leading)
  back = pick_count(selection.trailing)
  if front + back > rank {
    fail :too_many_picks(TooManyPicks { picks: front + back, axes: rank })
  }

  var middle = List<Pick?>.filled(rank - front - back, none)
  for NamedPick { name, pick } in selection.named {
    at = find_axis(shape, name) - front
    if not (0 <= at < middle.size) or middle[at] is not none { fail :picked_twice(name) }
    middle[at] = pick
  }

  selection.leading + middle.map(pick => Term.pick(pick else :range(Range {}))) + selection.trailing
}

fn pick_count(terms: [Term]) -> Size { terms.count(term => term is :pick(_)) }

fn find_axis(shape: Shape, name: Str) -> Size fails ResolveError {
  first = shape.dimensions.find_where(each => each.name == name) else fail :unknown_name(name)
  if shape.dimensions[first + 1..].any(each => each.name == name) { fail :ambiguous_name(name) }
  first
}

// Makes an axis of each term, and gives the picks their dimensions in order.
internal fn resolve_terms(terms: [Term], dimensions: [Dimension]) -> List<Axis> fails ResolveError {
  proved require pick_count(terms) == dimensions.size
  claim if succeeds { all_before(result) == dimensions }

  var axes = List<Axis>(), used: Size = 0
  for at, term in terms {
    invariant used == pick_count(terms[..at]) and axes.size == at
    invariant all_before(axes) == dimensions[..used]

    match term {
      :new_axis => axes.push(Axis.inserted(is_empty: false))
      :empty_axis => axes.push(Axis.inserted(is_empty: true))
      :pick(:range(range)) => {
        axes.push(Axis.kept(dimensions[used], range))
        used += 1
      }
      :pick(:index(index)) => {
        dimension = dimensions[used]
        axis = Axis.dropped(dimension, index)
          else fail :outside(IndexOutside { index, axis: used, dimension })

        axes.push(axis)
        used += 1
      }
    }
  }

  axes
}
