// Making a shape from the numbers in a file's header, which may be damaged.

import array_slice { Count, Shape }

// What a reader of files would show: the shape, or the error.
fn shown(sizes: [Int]) -> Text { "{Shape(sizes.map(size => Count(size)))}" }

test "a negative size is an error that can be shown" {
  expect shown([-1, 5]) == "the size of axis 0 is -1, but must be at least 0"
}
