import array_slice { Dimension, Shape, parse }
import random
import ./helpers { agrees, outcome, random_edges, random_words, shape_of }
import ./model { Edge, Word }

// Returns whether the selection picked anything.
fn check(edges: [Edge], words: [Word]) -> Bool {
  expected = model.select(model.numbered(edges), words)
  view = parse(model.notation(words)).resolve(shape_of(edges)) catch _ {
    expect expected is none
    return false
  }

  expect expected is some(array) and agrees(view, array)
  not view.shape().sizes().has(0)
}

test "every small range and index agrees with the model" {
  bounds: List<Int?> = [none, -6, -5, -4, -3, -2, -1, 0, 1, 2, 3, 4, 5, 6]
  for size in 0..=4 {
    for index in -6..=6 { _ = check([Edge { size }], [:choice(:single(index))]) }
    for start in bounds {
      for stop in bounds {
        for step in [-3, -2, -1, 1, 2, 3] {
          _ = check([Edge { size }], [:choice(:stepped(start, stop, step))])
        }
      }
    }
  }
}

test "random selections agree with the model" {
  var rng = random.new(1), picked = 0
  for _ in 0..20_000 {
    edges = random_edges(edit rng)
    if check(edges, random_words(edit rng, edges.size)) { picked += 1 }
  }

  expect 8_000 < picked < 16_000  // Both successes and errors have to be common.
}

test "names and positions can be mixed" {
  grid = helpers.grid()
  expect outcome("1:-1, ..., ::2", grid) == "(time=10, lat=180, lon=180)"
  expect outcome("lon=:10, time=0", grid) == "(lat=180, lon=10)"
  expect outcome("time=0, ..., ::2", grid) == "(lat=180, lon=180)"
  expect outcome("newaxis, 0, lon=5, ..., None", grid) == "(1, lat=180, 1)"
  expect outcome("0, ..., 0, 0", grid) == "()"
}

test "an error says which axis is at fault" {
  grid = Shape.named([("time", 12), ("x", 3), ("x", 3)])
  expect outcome("12", grid) == `index 12 is outside axis "time", whose size is 12`
  expect outcome("None, 0, -4", Shape([1, 3])) == "index -4 is outside axis 1, whose size is 3"
  expect outcome("0:0, 3", Shape([1, 3])) == "index 3 is outside axis 1, whose size is 3"
  expect outcome("0, 0, ..., 0, 0", grid) == "the selection picks from 4 axes, but the array has 3"
  expect outcome(":", Shape([])) == "the selection picks from 1 axis, but the array has 0"
  expect outcome("Time=0", grid) == `no axis is named "Time"`
  expect outcome("x=0", grid) == `more than one axis is named "x"`
  expect outcome(each("time=0, time=0", "0, time=1", "time=0, ..., :, :, :"), grid)
    == `axis "time" is picked twice`
}

test "too many picks are reported before a bad name, and that before a bad index" {
  grid = Shape.named([("x", 3), ("y", 3)])
  expect outcome("z=0, 9, 9, 9", grid) == "the selection picks from 3 axes, but the array has 2"
  expect outcome("9, z=0, x=0", grid) == `no axis is named "z"`
  expect outcome("y=8, x=9", grid) == `index 9 is outside axis "x", whose size is 3`
}

test "a shared name is refused however far apart its axes are" {
  var shape = Shape { dimensions: List.filled_by(300, at => Dimension { size: 2, name: "a{at}" }) }
  shape.dimensions[each(0, 1)].name = "x"
  expect parse("x=0, a299=1").resolve(shape).shape().dimensions.size == 298

  shape.dimensions[each(2, 5, 70, 299)].name = "x"
  expect parse("x=0").resolve(shape) fails :ambiguous_name("x")
}

test "many names are matched and refused as a few are" {
  count = each(1..40)
  var dimensions = List.filled_by(count, k => Dimension { size: 50, name: "x{k}" })
  dimensions += List.filled(each(2, 3), Dimension { size: 2, name: "y" })
  dimensions.push(Dimension { size: 3 })
  shape = Shape { dimensions }

  picks = List.filled_by(count, k => "x{k}={k}").reversed().join(", ")
  by_position = List.filled_by(count, k => "{k}").join(", ")
  expect parse(picks).resolve(shape) == parse(by_position).resolve(shape)
  expect parse("{picks}, y=0, z=0").resolve(shape) fails :ambiguous_name("y")
  expect parse("{picks}, z=0, y=0").resolve(shape) fails :unknown_name("z")
  expect parse("{picks}, {each("x0=1", "1")}").resolve(shape) fails :picked_twice("x0")
}
