// Making a shape from the numbers in a file's header, which may be damaged.

import array_slice { NegativeSize, Shape }

// What a reader of files would show: the shape, or the error.
fn shown(sizes: [Int]) -> Text {
  shape = Shape.from_sizes(sizes) catch error { return "{error}" }
  "{shape}"
}

fn shown_with_names(axes: [(Str?, Int)]) -> Text {
  shape = Shape.from_named_sizes(axes) catch error { return "{error}" }
  "{shape}"
}

test "a negative size is an error that can be shown" {
  expect shown([-1, 5]) == "the size of axis 0 is -1, but must be at least 0"
  expect shown([12, -1, -5]) == "the size of axis 1 is -1, but must be at least 0"
  expect shown([Int.min_value()])
    == "the size of axis 0 is -9223372036854775808, but must be at least 0"
}

test "the error names its axis as a chunk error does" {
  expect shown_with_names([("time", 12), ("lat", -1), ("lon", -5)])
    == `the size of axis "lat" is -1, but must be at least 0`
  expect shown_with_names([("time", 12), (none, -1)])
    == "the size of axis 1 is -1, but must be at least 0"
  expect shown_with_names([(`a"b`, -2)]) == `the size of axis "a""b" is -2, but must be at least 0`
  expect Shape.from_named_sizes([(`a"b`, -2)]) fails NegativeSize {
    size: -2,
    axis: 0,
    name: some(`a"b`),
  }
}

test "sizes that aren't negative make a shape" {
  expect shown([0, Int.max_value()]) == "(0, 9223372036854775807)"
  expect shown([]) == "()" and shown_with_names([]) == "()"
  expect Shape.from_named_sizes([("time", 12), ("lat", 180), ("lon", 360)])
    == Shape.named([("time", 12), ("lat", 180), ("lon", 360)])
  expect shown_with_names([("x", 0), ("x", 4), (none, 5), ("", 6)]) == `(x=0, x=4, 5, ""=6)`
}

test "any sizes give a shape of just those, or else blame the first negative one" (
  sizes: List<Int>,
) {
  expect shown(sizes)
    == if sizes.find_where(size => size < 0) is some(axis) {
      "the size of axis {axis} is {sizes[axis]}, but must be at least 0"
    } else {
      "({sizes.map(size => "{size}").join(", ")})"
    }
}
