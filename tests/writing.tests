// How a composed selection, or a view's own, is written.

import array_slice { Dimension, Shape, compose, parse }
import random
import ./helpers { Turn, composed, grid, random_chain, random_edges, shape_of }
import ./model

fn written(text: Str, shape: Shape) -> Text {
  view = parse(text).resolve(shape)
  expect parse("{view.selection()}").resolve(shape) == view
  "{view.selection()}"
}

test "a composed selection picks by name" {
  expect composed("time=6:", "::3, -1", grid()) == "time=6::3, lat=179"
  expect composed("time=6:", "time=::3, lat=-1", grid()) == "time=6::3, lat=179"
  expect composed("lat=10:20", "lat=2:5", grid()) == "lat=12:15"
}

test "a view's picks are in the array's order, and a parsed selection's are as typed" {
  typed = each("lon=::-2, time=3", "3, :, ::-2")
  expect written(typed, grid()) == "time=3, lon=::-2"
  expect "{parse(typed)}" == typed
}

test "an axis is left out only if its term is a colon" {
  expect written("lat=0:999", grid()) == "..."
  expect composed("lon=::-1", "lon=::-1", grid()) == "..."
  expect written("lat=5:5", grid()) == "lat=0:0"
  expect written("lon=::-1", grid()) == "lon=::-1"
  expect written("", Shape.named([("t", 0), ("x", 4)])) == "t=0:0"
  expect "{parse("lat=:")}" == "lat=:"
}

test "a picked name is in quotes only if it needs them" {
  expect written("1:, -1", Shape.named([("sea level", 3), (`a"b`, 5)]))
    == `"sea level"=1:, "a""b"=4`
  expect written("0, 1", Shape.named([("", 3), ("None", 5)])) == `""=0, None=1`
}

test "an axis of size 1 is picked by an index, and left out if it's kept" {
  shape = Shape.named([("t", 1), ("x", 4)])
  expect written("0", shape) == "t=0"
  expect written(each("0:1", "::-1"), shape) == "..."
}

test "a selection goes by position while its result has an inserted axis" {
  expect written("newaxis, time=3", grid()) == "newaxis, 3, :, :"
  expect composed(each("newaxis, time=3", "newaxis, 3, :, :"), "0", grid()) == "time=3"
  expect composed("newaxis, time=3", "1:", grid()) == "emptyaxis, 3, :, :"
}

test "a selection goes by position if an axis has no name" {
  shape = Shape { dimensions: [Dimension { size: 12, name: "time" }, Dimension { size: 180 }] }
  expect written("time=3", shape) == "3, :"
  expect written("", Shape([12, 180])) == ":, :"
}

test "a shared name only matters if one of its axes is picked" {
  shape = Shape.named([("x", 3), ("y", 5), ("x", 4)])
  expect written("1", shape) == "1, :, :"
  expect written("..., 1:", shape) == ":, :, 1:"
  expect composed("0", "y=2, x=3", shape) == "0, 2, 3"
  expect written("y=1", shape) == "y=1"
  expect written("", shape) == "..."
}

test "each of a piece's views goes by the names of its own array" {
  [only] = parse("newaxis, 1:3").resolve(Shape.named([("x", 4)])).pieces([4]).list()
    else panic("there should be one piece")
  expect "{only.in_chunk.selection()}" == "newaxis, 1:3"
  expect "{only.in_result.selection()}" == ":, :"

  // The result has only one of the two axes that share a name.
  pieces = parse("0").resolve(Shape.named([("x", 3), ("x", 4)])).pieces([2, 2])
  expect pieces.map(piece => "{piece.in_chunk.selection()} to {piece.in_result.selection()}")
    == ["0, : to x=:2", "0, : to x=2:"]
}

test "a chain of selections is written as the model names the same chain with no names" {
  var rng = random.new(5), by_name = 0, with_shared_name = 0
  for _ in 0..10_000 {
    edges = random_edges(edit rng)
    shape = shape_of(edges)
    is_shared = edges.any(a => a.name is not none and edges.count(b => b.name == a.name) > 1)
    var so_far = parse("")
    var nameless = so_far.resolve(Shape(shape.sizes()))
    for Turn { words, by_position, .. } in random_chain(edit rng, edges, draws: 3) {
      nameless = nameless.select(parse(model.notation(by_position)))
      so_far = compose(so_far, parse(model.notation(words)), shape)
      expect "{so_far}" == model.with_names("{nameless.selection()}", edges)

      if so_far.named.is_empty() { continue }
      by_name += 1
      if is_shared { with_shared_name += 1 }
    }
  }

  expect by_name > 1_000 and with_shared_name > 10
}
