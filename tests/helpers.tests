// What the tests share: inputs for the model and the package, and ways to compare their answers.

import array_slice { Dimension, Shape, Span, View, compose, parse }
import random { Rng }
import ./model { Array, Choice, Edge, Name, Word }

pub fn grid(times: Size = 12) -> Shape {
  Shape.named([("time", times), ("lat", 180), ("lon", 360)])
}

// Generated lists of words are nearly always errors or empty, so these are drawn from a seed, and
// lean toward selections that pick something.
pub fn random_edges(edit rng: Rng) -> List<Edge> {
  List.filled_by(rng.below(5), _ => Edge {
    size: if rng.below(20) == 0 { 0 } else { 1 + rng.below(4) },
    name: Name.all.get(rng.below(5)),
  })
}

pub fn random_words(edit rng: Rng, rank: Int) -> List<Word> {
  List.filled_by(rng.below(rank + 2), _ => match rng.below(40) {
    0 => Word.inserted_empty
    1..=5 => Word.inserted
    6..=10 => Word.dots
    11..=14 => Word.by_name(Name.all[rng.below(3)], random_choice(edit rng))
    else => Word.choice(random_choice(edit rng))
  })
}

fn random_choice(edit rng: Rng) -> Choice {
  if rng.below(4) == 0 { return :single(rng.below(5) - 2) }
  steps = [1, 1, 1, -1, -1, 2, -2, 3]
  :stepped(random_bound(edit rng), random_bound(edit rng), steps[rng.below(steps.size)])
}

fn random_bound(edit rng: Rng) -> Int? {
  if rng.below(4) == 0 { rng.below(13) - 6 } else { none }
}

// One selection of a chain, with what the model and the package have picked after it.
pub data Turn {
  // How many were drawn before it, including any that were refused.
  draw: Int,

  words: List<Word>,

  // The same selection, with no names or dots.
  by_position: List<Word>,

  array: Array,
  view: View,
}

// Draws selections, and applies each to the result of the one before, in both the model and the
// package. They have to refuse the same ones, which are left out of the chain.
pub fn random_chain(edit rng: Rng, edges: [Edge], draws: Int) -> List<Turn> {
  var array = model.numbered(edges), view = parse("").resolve(shape_of(edges)), turns = List<Turn>()
  for draw in 0..draws {
    words = random_words(edit rng, array.edges.size)
    expected = model.select(array, words)
    view = view.select(parse(model.notation(words))) catch _ {
      expect expected is none
      continue
    }

    by_position = model.in_axis_order(array.edges, words) else panic("the model can't match these")
    array = expected else panic("the model refuses {model.notation(words)}")
    turns.push(Turn { draw, words, by_position, array, view })
  }

  turns
}

pub fn shape_of(edges: [Edge]) -> Shape {
  Shape { dimensions: edges.map(edge => Dimension { size: edge.size, name: edge.name?.name }) }
}

// What a user would be shown: the result's shape, or the error.
pub fn outcome(text: Str, shape: Shape) -> Text {
  view = parse(text).resolve(shape) catch error { return "{error}" }
  "{view.shape()}"
}

// The text of a composed selection, which has to be the one that the view of the two in turn gives.
pub fn composed(first: Str, second: Str, shape: Shape) -> Text {
  both = compose(parse(first), parse(second), shape)
  expect both == parse(first).resolve(shape).select(parse(second)).selection()
  "{both}"
}

// More than any test expects from `runs_of`, so a run too many still shows.
const runs_listed = 10

// The start and length of each of a view's first runs. It doesn't list them all, since a small
// change to a selection from a huge array can give it billions.
pub fn runs_of(view: View) -> List<(Int, Int)> {
  var listed = List<(Int, Int)>()
  for run in view.runs() {
    listed.push((run.start, run.length))
    if listed.size == runs_listed { break }
  }

  listed
}

// Whether a view has the model's shape, and its spans have the model's positions and lead to the
// model's elements.
pub fn agrees(view: View, expected: Array) -> Bool {
  view.shape() == shape_of(expected.edges)
    and view.spans().map(positions_of) == model.positions_to_read(expected)
    and offsets_by_spans(view) == expected.elements
}

fn positions_of(span: Span) -> List<Int> {
  List.filled_by(span.count, i => span.start + i * span.step)
}

fn offsets_by_spans(view: View) -> List<Int> {
  // An array with no axes has no span that could be empty.
  sizes = view.source().sizes()
  if sizes.is_empty() and view.shape().sizes().has(0) { return [] }

  var offsets: List<Int> = [0]
  for axis, span in view.spans() {
    offsets = offsets.flat_map(outer => positions_of(span).map(at => outer * sizes[axis] + at))
  }

  offsets
}
