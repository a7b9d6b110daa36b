// The selection that goes in a link, which has to outlive the array's growth.

import array_slice { Shape, Span, View, parse }
import random
import ./cases { agrees, random_edges, random_words, shape_of }
import ./model

fn grid(times: Size = 12) -> Shape { Shape.named([("time", times), ("lat", 180), ("lon", 360)]) }

// What a viewer puts in a link.
fn link(view: View) -> Text { "{view.selection()}" }

test "a link picks the times that the user saw, once there are more" {
  seen = parse("time=6:12").resolve(grid()).select(parse("lat=-1"))
  later = parse(link(seen)).resolve(grid(times: 24))
  expect "{later.shape()}" == "(time=6, lon=360)"
  expect later.spans() == [Span(6, 1, 6), Span(179, 1, 1), Span(0, 1, 360)]
}

test "a link to any chain of selections picks the same positions from a larger array" {
  var rng = random.new(6), picked = 0
  for _ in 0..6_000 {
    edges = random_edges(edit rng)
    var grown = shape_of(edges)
    for edit dimension in grown.dimensions {
      dimension.size += [0, 1, 2, 7, Int.max_value() - dimension.size][rng.below(5)]
    }

    var array = model.numbered(edges), view = parse("").resolve(shape_of(edges))
    for _ in 0..3 {
      words = random_words(edit rng, array.edges.size)
      array = model.select(array, words) else continue
      view = view.select(parse(model.notation(words)))
      expect agrees(view, array)

      later = parse(link(view)).resolve(grown)
      expect later.shape() == view.shape() and later.spans() == view.spans()
      if array.elements.size > 1 { picked += 1 }
    }
  }

  expect picked > 5_000
}
