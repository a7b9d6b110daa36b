// Compares pieces with the model's, for many selections and chunk sizes. piece_examples.tests has
// the cases that were worked out by hand.

import array_slice { Dimension, Piece, Role, Shape, View, parse }
import random
import ./helpers { Turn, random_chain, random_edges, shape_of }
import ./model { Array, Edge, Holding, Word }

fn offsets(view: View) -> List<Int> {
  view.runs().list().flat_map(run => List.filled_by(run.length, i => run.start + i))
}

fn holding(piece: Piece) -> Holding {
  Holding {
    chunk: piece.chunk.map(number => Int(number)),
    offsets: offsets(piece.in_chunk),
    places: offsets(piece.in_result),
    is_whole: piece.is_whole,
  }
}

fn roles(view: View) -> List<Role> { view.axes.map(axis => axis.role) }

// Returns the number of pieces.
fn check(view: View, array: Array, edges: [Edge], chunk_sizes: [Int]) -> Int {
  expected = model.split(array, edges, chunk_sizes)
  expect view.pieces(chunk_sizes).total == expected.size
  pieces = view.pieces(chunk_sizes).list()
  expect pieces.map(holding) == expected

  chunk_shape = Shape {
    dimensions: List.filled_by(edges.size, axis => Dimension {
      size: chunk_sizes[axis],
      name: edges[axis].name?.name,
    }),
  }

  for piece in pieces {
    expect piece.in_chunk.source() == chunk_shape and roles(piece.in_chunk) == roles(view)
    expect piece.in_result.source() == shape_of(array.edges)
    expect piece.in_result.axes.all(axis => axis.role is :kept and axis.span.step == 1)
    expect piece.in_chunk.shape() == piece.in_result.shape()
    for each in [piece.in_chunk, piece.in_result] {
      expect parse("{each.selection()}").resolve(each.source()) == each
    }
  }

  pieces.size
}

test "every range on a short axis is split as the model splits it" {
  edges = [Edge { size: each(0..=12) }]
  for start in -6..=6 {
    for stop in [none, some(-3), some(2), some(5)] {
      for step in [-3, -2, -1, 1, 2, 3] {
        words = [Word.choice(:stepped(start, stop, step))]
        array = model.select(model.numbered(edges), words) else panic("a range is never an error")
        view = parse(model.notation(words)).resolve(shape_of(edges))
        for chunk_size in [1, 2, 3, 4, 5, 13] { _ = check(view, array, edges, [chunk_size]) }
      }
    }
  }
}

test "a chain of selections is split as the model splits it" {
  var rng = random.new(4), several = 0
  for _ in 0..4_000 {
    edges = random_edges(edit rng)
    chunk_sizes = edges.map(_ => 1 + rng.below(5))
    for Turn { array, view, .. } in random_chain(edit rng, edges, draws: 3) {
      if check(view, array, edges, chunk_sizes) > 2 { several += 1 }
    }
  }

  expect several > 1_000
}
