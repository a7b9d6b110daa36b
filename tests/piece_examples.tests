// Pieces and chunk errors that were worked out by hand. pieces_against_model.tests tries many more
// selections and chunk sizes.

import array_slice { Dimension, Piece, Pieces, Shape, SizeBelowOne, Span, WrongSizeCount, parse }
import ./helpers { runs_of }

const most = Int.max_value()

fn split(text: Str, shape: Shape, chunk_sizes: [Int]) -> Pieces {
  parse(text).resolve(shape).pieces(chunk_sizes)
}

fn total_or_error(text: Str, shape: Shape, chunk_sizes: [Int]) -> Text {
  "{split(text, shape, chunk_sizes).total} pieces" catch error { "{error}" }
}

fn span_text(span: Span) -> Text { "({span.start}, {span.step}, {span.count})" }

fn described(piece: Piece) -> Text {
  takes = piece.in_chunk.spans().map(span_text).join(" ")
  puts = piece.in_result.spans().map(span_text).join(" ")
  "{piece.chunk} takes {takes}, puts {puts}{if piece.is_whole { ", whole" } else { "" }}"
}

test "a stepped range is split where the chunks meet" {
  pieces = split("1:9:3", Shape([10]), [4])
  expect pieces.total == 2
  expect pieces.map(described)
    == ["[0] takes (1, 1, 1), puts (0, 1, 1)", "[1] takes (0, 3, 2), puts (1, 1, 2)"]
}

test "a chunk can be larger than the array" {
  pieces = split(":", Shape([10]), [each(64, most)])
  expect pieces.total == 1
  expect pieces.map(described) == ["[0] takes (0, 1, 10), puts (0, 1, 10), whole"]
}

test "a backward range's pieces still come from the lowest chunk to the highest" {
  pieces = split("::-1", Shape([10]), [4])
  expect pieces.total == 3
  expect pieces.map(described) == [
    "[0] takes (3, -1, 4), puts (6, 1, 4), whole",
    "[1] takes (3, -1, 4), puts (2, 1, 4), whole",
    "[2] takes (1, -1, 2), puts (0, 1, 2), whole",
  ]
}

test "a piece's views are ordinary views of the chunk and of the result" {
  grid = Shape.named([("time", 4), ("lat", 5), ("lon", 7)])
  pieces = split("time=-1, lat=2:, lon=3:", grid, [1, 3, 4])
  expect pieces.total == 4

  all = (take pieces).list()
  expect all.map(piece => "{piece.chunk}") == ["[3, 0, 0]", "[3, 0, 1]", "[3, 1, 0]", "[3, 1, 1]"]
  expect all.map(piece => piece.is_whole) == [false, false, false, true]

  last = all[3]
  expect "{last.in_chunk.shape()}" == "(lat=2, lon=3)"
  expect "{last.in_result.shape()}" == "(lat=2, lon=3)"
  expect "{last.in_chunk.source()}" == "(time=1, lat=3, lon=4)"
  expect runs_of(last.in_chunk) == [(0, 3), (4, 3)]
  expect "{last.in_result.source()}" == "(lat=3, lon=4)"
  expect runs_of(last.in_result) == [(5, 3), (9, 3)]
  expect "{last.in_chunk.selection()}" == "time=0, lat=:2, lon=:3"
  expect "{last.in_result.selection()}" == "lat=1:, lon=1:"
  expect runs_of(last.in_chunk.select(parse("lat=-1"))) == [(4, 3)]
}

test "a piece's views can be pinned" {
  pieces = split("lat=2:4, lon=::-3", Shape.named([("lat", 5), ("lon", 7)]), [3, 4])
  first = pieces.first() else panic("there should be a piece")
  expect first.chunk == [0, 0]
  expect "{first.in_chunk.pinned_selection()}" == "lat=2:3, lon=3::-3"
  expect "{first.in_result.pinned_selection()}" == "lat=0:1, lon=1:3"
}

test "a piece's view of its chunk can be split into smaller chunks" {
  outer = split("1::3", Shape([16]), [8]).first() else panic("there should be a piece")
  inner = outer.in_chunk.pieces([4])
  expect inner.total == 2
  expect inner.map(described)
    == ["[0] takes (1, 1, 1), puts (0, 1, 1)", "[1] takes (0, 3, 2), puts (1, 1, 2)"]
}

test "a composed view with an inserted axis is split" {
  pieces = parse("newaxis, ::-2").resolve(Shape([10])).select(parse(":, 1:4")).pieces([4])
  expect pieces.total == 2
  expect (copy pieces).map(piece => "{piece.in_chunk.shape()}") == ["(1, 1)", "(1, 2)"]
  expect pieces.map(described) == [
    "[0] takes (3, 1, 1), puts (0, 1, 1) (2, 1, 1)",
    "[1] takes (3, -2, 2), puts (0, 1, 1) (0, 1, 2)",
  ]
}

test "an empty result has no pieces" {
  pieces = each(
    split("5:5", Shape([10]), [4]),
    split("emptyaxis", Shape([10]), [4]),
    split("emptyaxis", Shape([]), []),
    split("", Shape([most, most, 0]), [1, 1, 1]),
  )
  expect pieces.total == 0 and pieces.list() == []
}

test "an array with no axes is one chunk" {
  pieces = split("", Shape([]), [])
  expect pieces.total == 1
  [piece] = pieces.list() else panic("there should be one piece")
  expect piece.is_whole and piece.chunk == []
  expect runs_of(piece.in_chunk) == [(0, 1)] and runs_of(piece.in_result) == [(0, 1)]
}

test "the number of sizes is checked first, even for an empty result" {
  grid = Shape.named([("time", 4), ("lat", 5)])
  expect split("0:0", grid, [0]) fails :wrong_size_count(WrongSizeCount { sizes: 1, axes: 2 })
  expect total_or_error("0:0", grid, [0]) == "the array has 2 axes, but the chunks have 1"
  expect total_or_error("newaxis", Shape([4]), [1, 1])
    == "the array has 1 axis, but the chunks have 2"
  expect total_or_error("", Shape([]), [1]) == "the array has 0 axes, but the chunks have 1"
}

test "the first size below 1 is refused, even for an empty result" {
  grid = Shape.named([("time", 4), ("lat", 5)])
  expect split("0:0", grid, [2, 0]) fails :size_below_one(SizeBelowOne {
    size: 0,
    axis: 1,
    dimension: Dimension { size: 5, name: "lat" },
  })

  expect total_or_error("0:0", grid, [2, 0])
    == `the chunk size of axis "lat" is 0, but must be at least 1`
  expect total_or_error("newaxis", Shape([4, 5]), [-1, 0])
    == "the chunk size of axis 0 is -1, but must be at least 1"
  expect total_or_error("0", Shape([most, most, most]), [1, 1, -most - 1])
    == "the chunk size of axis 2 is -9223372036854775808, but must be at least 1"
  expect total_or_error("", Shape.named([(`a"b`, 4)]), [0])
    == `the chunk size of axis "a""b" is 0, but must be at least 1`
}

test "a weekly sample of a year's readings touches few of its chunks" {
  grid = Shape.named([("time", 8760), ("lat", 721), ("lon", 1440)])
  pieces = split("time=::168, lat=690:, lon=-50:", grid, [24, 100, 100])
  expect pieces.total == 212 and (copy pieces).count() == 212
  expect pieces.last().map(described)
    == "[364, 7, 14] takes (0, 1, 1) (0, 1, 21) (0, 1, 40), puts (52, 1, 1) (10, 1, 21) (10, 1, 40)"
}

test "chunks that a step jumps over take no time, in an array that's too large for runs" {
  pieces = split("::4000000000000000000, -1", Shape([most, most]), [1000, 1000])
  expect pieces.total == 3 and (copy pieces).count() == 3
  expect pieces.last().map(described)
    == "[8000000000000000, 9223372036854775] takes (0, 1, 1) (806, 1, 1), puts (2, 1, 1)"
}

test "there can be as many pieces as an Int can count" {
  huge = Shape([most, most])
  pieces = split("0", huge, [1, 1])
  expect pieces.total == most
  expect pieces.first().map(described) == "[0, 0] takes (0, 1, 1) (0, 1, 1), puts (0, 1, 1), whole"
  expect split("", Shape([7, 7, most / 49]), [1, 1, 1]).total == most
  expect split("0:2", huge, [1, 1]) fails :too_many_chunks
  expect total_or_error("0:2", huge, [1, 1])
    == "the selection touches more than 9223372036854775807 chunks"
}

test "the total stays the same as pieces come, and they stay finished" {
  var pieces = split("", Shape([3]), [4])
  expect pieces.next() is not none and pieces.total == 1
  expect pieces.next() is none and pieces.next() is none and pieces.total == 1
}
