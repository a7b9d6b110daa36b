// Splits a view among the chunks of a chunked array.

must not panic

import ./axis { Axis }
import ./chunked_axis { AxisPiece, ChunkedAxis }
import ./printer { axis_label }
import ./shape { Dimension }
import ./span { Count }
import ./view { View }

// The selected elements that one chunk holds. Its two views have the same shape, and their elements
// pair off in order.
pub data Piece {
  // The chunk's number along each of the array's axes.
  chunk: List<Count>,

  // What to take, as a view of the chunk at its full size.
  in_chunk: View,

  // Where to put it, as a view of the result.
  in_result: View,

  // Whether every element of the chunk is selected, apart from its padding.
  is_whole: Bool,
}

// An `axis` counts from 0 among the array's own axes, which leaves out inserted ones.
pub type ChunkError =
  | wrong_size_count(WrongSizeCount)
  | size_below_one(SizeBelowOne)
  | too_many_chunks

pub data WrongSizeCount { sizes: Count, axes: Count }
pub data SizeBelowOne { size: Int, axis: Count, dimension: Dimension }

pub ChunkError is Shown {
  fn text(self) -> Text {
    match self {
      :wrong_size_count(WrongSizeCount { sizes, axes }) =>
        "the array has {axes.with_noun("axis", "axes")}, but the chunks have {sizes}"
      :size_below_one(SizeBelowOne { size, axis, dimension }) =>
        "the chunk size of axis {axis_label(axis, dimension)} is {size}, but must be at least 1"
      :too_many_chunks => "the selection touches more than {Int.max_value()} chunks"
    }
  }
}

// Works out each piece as it's asked for, since a view can have billions.
pub type Pieces {
  axes: List<ChunkedAxis>,

  // The number of pieces, including those that have been returned.
  pub readonly total: Count,

  done: Count,
}

internal fn Pieces.new(view: View, chunk_sizes: [Int]) -> Pieces fails ChunkError {
  check_sizes(view.source().dimensions, chunk_sizes)
  if view.axes.any(axis => axis.span.count == 0) { return Pieces { axes: [], total: 0, done: 0 } }

  axes = with_chunk_sizes(view.axes, chunk_sizes)
  var total: Count = 1
  for axis in axes {
    total = total.checked_mul(axis.piece_count()) else fail :too_many_chunks
  }

  Pieces { axes, total, done: 0 }
}

fn check_sizes(dimensions: [Dimension], sizes: [Int]) fails ChunkError {
  if sizes.size != dimensions.size {
    fail :wrong_size_count(WrongSizeCount { sizes: sizes.size, axes: dimensions.size })
  }

  if sizes.find_where(size => size < 1) is some(axis) {
    fail :size_below_one(SizeBelowOne { size: sizes[axis], axis, dimension: dimensions[axis] })
  }
}

// Gives the sizes to the array's own axes, in order.
fn with_chunk_sizes(axes: [Axis], sizes: [Int]) -> List<ChunkedAxis> {
  var chunked = List<ChunkedAxis>(), used: Size = 0
  for axis in axes {
    if axis.role is :inserted {
      chunked.push(ChunkedAxis(axis, 1))
    } else {
      chunked.push(ChunkedAxis(axis, sizes[used]))
      used += 1
    }
  }

  chunked
}

pub Pieces is Iterator {
  fn next(edit self) -> Piece? {
    if @done == @total { return none }

    piece = assemble(find_axis_pieces(@axes, @done))
    @done += 1
    piece
  }
}

// What piece number n has of each axis. The last axis changes fastest.
fn find_axis_pieces(axes: [ChunkedAxis], n: Count) -> List<AxisPiece> {
  var found = List<AxisPiece>(), row = n
  for axis in reverse axes {
    count = axis.piece_count()
    found.push(axis.piece(row % count))
    row /= count
  }

  found.reverse()
  found
}

// An inserted axis has no chunk number, and a dropped one isn't in the result.
fn assemble(along: [AxisPiece]) -> Piece {
  Piece {
    chunk: along.filter_map(each => if each.in_chunk.role is :inserted {
      none
    } else {
      each.chunk
    }),
    in_chunk: View(along.map(each => each.in_chunk)),
    in_result: View(along.filter_map(each => if each.in_chunk.role is :dropped {
      none
    } else {
      each.in_result
    })),
    is_whole: along.all(each => each.is_whole),
  }
}
