const most = Int.max_value()
const least = Int.min_value()

test "a range picks what Python's does" {
  expect Range {}.resolve(5) == Span(0, 1, 5)
  expect Range { start: 1, stop: -1 }.resolve(5) == Span(1, 1, 3)
  expect Range { step: 2 }.resolve(5) == Span(0, 2, 3)
  expect Range { step: -1 }.resolve(5) == Span(4, -1, 5)
  expect Range { start: -2, stop: 0, step: -2 }.resolve(5) == Span(3, -2, 2)
  expect Range { stop: -1, step: -1 }.resolve(5).count == 0
  expect Range { start: 3, stop: 1 }.resolve(5).count == 0
}

test "a range is clipped to the axis" {
  expect Range { start: -100, stop: 100, step: 3 }.resolve(5) == Span(0, 3, 2)
  expect Range { start: 100, stop: -100, step: -3 }.resolve(5) == Span(4, -3, 2)
  expect Range { start: 5 }.resolve(5).count == 0
  expect Range { start: -6, step: -1 }.resolve(5).count == 0
  expect Range { step: each(1, -1) }.resolve(0).count == 0
}

test "the largest numbers don't overflow" {
  expect Range { start: least, stop: most }.resolve(most) == Span(0, 1, most)
  expect Range { start: most, stop: least, step: -1 }.resolve(most) == Span(most - 1, -1, most)
  expect Range { step: least }.resolve(most) == Span(most - 1, 1, 1)
  expect Range { step: most - 1 }.resolve(most) == Span(0, most - 1, 2)
}

test "an index has to be on the axis" {
  expect resolve_index(each(0, -5), 5) == Span(0, 1, 1)
  expect resolve_index(each(4, -1), 5) == Span(4, 1, 1)
  expect resolve_index(each(5, -6, most, least), 5) is none
  expect resolve_index(each(0, -1), 0) is none
}
