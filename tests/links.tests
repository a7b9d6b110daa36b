// The selection that goes in a link, which has to outlive the array's growth.

import array_slice { Dimension, Shape, Span, View, parse }
import random
import ./helpers { Turn, agrees, composed, grid, outcome, random_chain, random_edges, shape_of }
import ./model

// What a viewer puts in a link.
fn link(view: View) -> Text { "{view.pinned_selection()}" }

fn pinned(text: Str, shape: Shape) -> Text {
  view = parse(text).resolve(shape)
  expect parse(link(view)) == view.pinned_selection() and parse(link(view)).resolve(shape) == view
  link(view)
}

test "a link picks the times that the user saw, once there are more" {
  seen = parse("time=6:12").resolve(grid()).select(parse("lat=-1"))
  expect link(seen) == "time=6:12, lat=179, lon=0:360"
  expect composed("time=6:12", "lat=-1", grid()) == "time=6:, lat=179"

  later = parse(link(seen)).resolve(grid(times: 24))
  expect "{later.shape()}" == "(time=6, lon=360)"
  expect later.spans() == [Span(6, 1, 6), Span(179, 1, 1), Span(0, 1, 360)]
}

test "a link is clipped or refused like any other selection, if the array has shrunk" {
  kept = "time=6:12, lat=179, lon=0:360"
  expect outcome(kept, grid(times: 8)) == "(time=2, lon=360)"
  expect outcome(kept, Shape.named([("time", 12), ("lat", 90), ("lon", 360)]))
    == `index 179 is outside axis "lat", whose size is 90`
}

test "a forward view is written and pinned with its axes turned around" {
  forward = parse("time=::-5, lon=::-1").resolve(grid()).forward()
  expect "{forward.selection()}" == "time=1::5"
  expect link(forward) == "time=1:12:5, lat=0:180, lon=0:360"
}

test "a later selection can drop an inserted axis or add one, which decides if names are used" {
  dropped = parse("newaxis, time=3").resolve(grid()).select(parse("0"))
  expect link(dropped) == "time=3, lat=0:180, lon=0:360"

  added = parse("time=3").resolve(grid()).select(parse("newaxis"))
  expect "{added.selection()}" == "3, newaxis, :, :"
  expect link(added) == "3, newaxis, 0:180, 0:360"
}

test "a pinned range stops just beyond its last position" {
  expect pinned("time=6::3", grid()) == "time=6:10:3, lat=0:180, lon=0:360"
  expect pinned("time=::-1, lat=5:5, lon=-1:", grid()) == "time=11::-1, lat=0:0, lon=359:360"
}

test "a pinned backward range has no stop only if it reaches 0" {
  (typed, text, span) = each(
    (":5:-1", "11:5:-1", Span(11, -1, 6)),
    ("::-5", "11:0:-5", Span(11, -5, 3)),
    ("10::-5", "10::-5", Span(10, -5, 3)),
  )
  expect pinned(typed, Shape([12])) == text
  expect parse(text).resolve(Shape([30])).spans() == [span]
}

test "a pinned range of one position goes forward" {
  expect pinned("0::-1, 3:2:-4, ::99", Shape([5, 5, 5])) == "0:1, 3:4, 0:1"
}

test "a view is pinned by position unless each axis has a name of its own" {
  expect pinned("y=1", Shape.named([("x", 3), ("x", 4), ("y", 5)])) == "0:3, 0:4, 1"
  partly = Shape { dimensions: [Dimension { size: 12, name: "time" }, Dimension { size: 180 }] }
  expect pinned("time=3", partly) == "3, 0:180"
  expect pinned("newaxis, time=3", grid()) == "newaxis, 3, 0:180, 0:360"
  expect pinned("3, emptyaxis", grid()) == "3, emptyaxis, 0:180, 0:360"
  expect pinned("-1", Shape.named([("sea level", 3), ("", 2)])) == `"sea level"=2, ""=0:2`
}

test "the smallest and largest arrays can be pinned" {
  most = Int.max_value()
  expect pinned("", Shape.named([("time", 0), ("x", 4)])) == "time=0:0, x=0:4"
  expect pinned("", Shape([])) == "..."
  expect pinned("newaxis", Shape([])) == "newaxis"
  expect pinned("", Shape([most])) == "0:9223372036854775807"
  expect pinned("::{most - 1}", Shape([most])) == "0:{most}:{most - 1}"
  expect pinned("::-{most - 1}", Shape([most])) == "{most - 1}::-{most - 1}"
}

test "a link to any chain of selections picks the same positions from a larger array" {
  var rng = random.new(6), picked = 0
  for _ in 0..6_000 {
    edges = random_edges(edit rng)
    var grown = shape_of(edges)
    for edit dimension in grown.dimensions {
      dimension.size += [0, 1, 2, 7, Int.max_value() - dimension.size][rng.below(5)]
    }

    for Turn { array, view, .. } in random_chain(edit rng, edges, draws: 3) {
      expect agrees(view, array)

      // The model doesn't know where an inserted axis stands among dropped ones.
      terms = link(view).split_text(", ")
      picks = terms.filter(term => not ["newaxis", "emptyaxis", "..."].has(term))
      expect picks.join(", ") == model.pinned_picks(array, edges).join(", ")
      expect parse(link(view)).resolve(shape_of(edges)) == view

      later = parse(link(view)).resolve(grown)
      expect later.shape() == view.shape() and later.spans() == view.spans()
      if array.elements.size > 1 { picked += 1 }
    }
  }

  expect picked > 5_000
}
