import array_slice { Shape, Span, View, parse }
import random
import ./helpers { Turn, agrees, composed, random_chain, random_edges, shape_of }

fn in_turn(shape: Shape, texts: [Str]) -> View {
  var view = parse("...").resolve(shape)
  for text in texts { view = view.select(parse(text)) }
  view
}

test "a chain of selections picks what the model picks in turn" {
  var rng = random.new(2), picked = 0
  for _ in 0..8_000 {
    edges = random_edges(edit rng)
    for Turn { draw, array, view, .. } in random_chain(edit rng, edges, draws: 4) {
      expect agrees(view, array) and view.source() == shape_of(edges)
      expect parse("{view.selection()}").resolve(shape_of(edges)) == view
      if draw > 0 and array.elements.size > 1 { picked += 1 }
    }
  }

  expect picked > 5_000
}

test "steps multiply, and two reversals cancel" {
  expect in_turn(Shape([100]), ["10:90:2", "::-3"]).spans() == [Span(88, -6, 14)]
  expect in_turn(Shape([7]), ["::-1", "::-1"]) == in_turn(Shape([7]), [])
}

test "the second selection is held to the first one's result" {
  expect in_turn(Shape([100]), [":10", "5:50"]).spans() == [Span(5, 1, 5)]
  expect in_turn(Shape([100]), [":10", "10"]) fails :outside(_)
  expect in_turn(Shape.named([("x", 3), ("y", 3)]), ["x=0", "x=0"]) fails :unknown_name("x")
}

test "an inserted axis can be dropped or emptied" {
  expect in_turn(Shape([3]), ["newaxis", "0"]) == in_turn(Shape([3]), [])
  expect in_turn(Shape([3]), ["newaxis", "1:"]).shape() == Shape([0, 3])
  expect in_turn(Shape([3]), ["newaxis", "1:", "0"]) fails :outside(_)
}

test "the spans pick nothing once an inserted axis is empty" {
  expect in_turn(Shape([3]), ["newaxis", "1:"]).spans() == [Span(0, 1, 0)]
  expect in_turn(Shape([3, 4]), ["1, emptyaxis"]).spans() == [Span(0, 1, 0), Span(0, 1, 0)]
  expect in_turn(Shape([]), ["emptyaxis"]).spans() == []
}

test "an empty range leaves the other axes' spans alone" {
  expect in_turn(Shape([3, 4]), ["newaxis, 0:0"]).spans() == [Span(0, 1, 0), Span(0, 1, 4)]
}

test "huge steps don't overflow" {
  most = Int.max_value()
  expect in_turn(Shape([most]), ["::{most - 1}", "::-{most}"]).spans() == [Span(most - 1, 1, 1)]
  expect in_turn(Shape([most]), ["::{1 << 31}", "::{1 << 31}"]).spans() == [Span(0, 1 << 62, 2)]
}

test "two selections become one that can be written down" {
  expect composed("1:-1, ..., ::2", "0, 5:, ::-1", Shape([12, 18, 36])) == "1, 5:, 34::-2"
  expect composed("::-1", "2:5", Shape([10])) == "7:4:-1"
  expect composed("::-1", "::-1", Shape([10])) == ":"
  expect composed("3:", "9:", Shape([10])) == "0:0"
  expect composed("newaxis", "1:, -1", Shape([10])) == "emptyaxis, 9"
  expect composed("newaxis", "0", Shape([])) == "..."
  expect composed("10", "...", Shape([10])) fails :outside(_)
}

test "an error in the second selection counts axes in the first one's result" {
  shown = composed("0", ":, 6", Shape([4, 5, 6])) catch error { "{error}" }
  expect shown == "index 6 is outside axis 1, whose size is 6"
}
