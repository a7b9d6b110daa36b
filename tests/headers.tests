// Making a shape from the numbers in a file's header, which may be damaged.

import array_slice { Count, Shape }

// What a reader of files would show: the shape, or the error.
fn shown(sizes: [Int]) -> Text { "{Shape(sizes.map(size => Count(size)))}" }

test "a negative size is an error that can be shown" {
  expect shown([-1, 5]) == "the size of axis 0 is -1, but must be at least 0"
}

test "any sizes give a shape of just those, or else blame the first negative one" (
  sizes: List<Int>,
) {
  expect shown(sizes)
    == if sizes.find_where(size => size < 0) is some(axis) {
      "the size of axis {axis} is {sizes[axis]}, but must be at least 0"
    } else {
      "({sizes.map(size => "{size}").join(", ")})"
    }
}
