import array_slice { Count, Run, Shape, TooLarge, parse }
import random
import ./helpers { random_edges, random_words, runs_of, shape_of }
import ./model

fn resolved_runs(text: Str, sizes: [Count]) -> List<(Int, Int)> {
  runs_of(parse(text).resolve(Shape(sizes)))
}

// Groups offsets into the longest runs that they make.
fn grouped(offsets: [Int]) -> List<Run> {
  var runs = List<Run>()
  for at, offset in offsets {
    if at > 0 and offset == offsets[at - 1] + 1 {
      runs[runs.size - 1].length += 1
    } else {
      runs.push(Run { start: offset, length: 1 })
    }
  }

  runs
}

test "the runs are the model's elements, in its order or in storage's" {
  var rng = random.new(3), several = 0
  for _ in 0..30_000 {
    edges = random_edges(edit rng)
    words = random_words(edit rng, edges.size)
    expected = model.select(model.numbered(edges), words) else continue
    view = parse(model.notation(words)).resolve(shape_of(edges))
    expect view.forward().runs().list() == grouped(expected.elements.sorted())
    expect view.forward().shape() == view.shape()

    runs = view.runs()
    expect runs.element_count == expected.elements.size
    found = (take runs).list()
    expect found == grouped(expected.elements)
    if found.size > 1 { several += 1 }
  }

  expect several > 2_000
}

test "whole rows make one run" {
  expect resolved_runs("1:3", [4, 5, 6]) == [(30, 60)]
  expect resolved_runs("::2, newaxis", [4, 5, 6]) == [(0, 30), (60, 30)]
  expect resolved_runs(":2, 1:3", [4, 5, 6]) == [(6, 12), (36, 12)]
}

test "a run carries on from the end of one row to the start of the next" {
  expect resolved_runs(":, ::2", [2, 3]) == [(0, 1), (2, 2), (5, 1)]
}

test "a backward range is read backward" {
  expect resolved_runs("::-1", [3]) == [(2, 1), (1, 1), (0, 1)]
  expect resolved_runs("::-1", [2, 3]) == [(3, 3), (0, 3)]
}

test "a backward range can be read forward in one run" {
  view = parse("::-1, ::-1").resolve(Shape([1 << 31, 1 << 31]))
  expect view.forward().runs().list() == [Run { start: 0, length: 1 << 62 }]
}

test "a backward step of any size is turned around" {
  step = each(2, 101, 1 << 32, Int.max_value() - 1)
  view = parse("::-{step}").resolve(Shape([step + 1]))
  expect runs_of(view.forward()) == [(0, 1), (step, 1)]
}

test "a single element has one run, and an empty result has none" {
  expect resolved_runs(each("", "newaxis"), []) == [(0, 1)]
  expect resolved_runs(each("2:2", "emptyaxis", ":, 9:"), [4, 5]) == []
}

test "an array can have as many elements as an Int can count" {
  most = Int.max_value()
  expect resolved_runs("", [7, 7, most / 49]) == [(0, most)]
  expect resolved_runs("::-6, -1, -1", [7, 7, most / 49]) == [(most - 1, 1), (most / 7 - 1, 1)]
  expect resolved_runs("0, 0", [1 << 32, 1 << 31]) fails TooLarge {}
  expect resolved_runs("", [most, most, 0]) == []
  expect resolved_runs("0:0", [most, most]) == []
}

test "runs are worked out one at a time" {
  runs = parse("::2, ::2").resolve(Shape([1 << 31, 1 << 31])).runs()
  expect runs.element_count == 1 << 60 and runs.get(3) == Run { start: 6, length: 1 }
}

// There are far too many to list.
test "a huge backward range has a run for each element" {
  width = Int.max_value() / 49
  runs = parse("6,1,::-1").resolve(Shape([7, 7, width])).runs()
  expect runs.element_count == width and runs.get(2) == Run { start: 44 * width - 3, length: 1 }
}
