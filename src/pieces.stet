// Splits a view among the chunks of a chunked array.

must not panic

part lemmas/piece_total

import ./axis { Axis, all_before }
import ./chunked_axis { AxisPiece, ChunkedAxis, chunks_entered }
import ./printer { axis_label }
import ./shape { Dimension }
import ./span { Count }
import ./view { View }

// The selected elements that one chunk holds. Its two views have the same shape, and their elements
// pair off in order.
pub data Piece {
  // The chunk's number along each of the array's axes.
  chunk: List<Count>,

  // What to take, as a view of the chunk at its full size. Its runs are only right for a row-major
  // chunk, so read any other by its spans.
  in_chunk: View,

  // Where to put it, as a view of the result.
  in_result: View,

  // Whether every element of the chunk is selected, apart from its padding.
  is_whole: Bool,
}

// An `axis` counts from 0 among the array's own axes, which leaves out inserted ones.
pub type ChunkError =
  | wrong_size_count(WrongSizeCount)
  | size_below_one(SizeBelowOne)
  | too_many_chunks

pub data WrongSizeCount { sizes: Count, axes: Count }
pub data SizeBelowOne { size: Int, axis: Count, dimension: Dimension }

pub ChunkError is Shown {
  fn text(self) -> Text {
    match self {
      :wrong_size_count(WrongSizeCount { sizes, axes }) =>
        "the array has {axes.with_noun("axis", "axes")}, but the chunks have {sizes}"
      :size_below_one(SizeBelowOne { size, axis, dimension }) => {
        label = axis_label(axis, dimension.name)
        "the chunk size of axis {label} is {size}, but must be at least 1"
      }
      :too_many_chunks => "the selection touches more than {Int.max_value()} chunks"
    }
  }
}

// Works out each piece as it's asked for, since a view can have billions.
pub type Pieces {
  axes: List<ChunkedAxis>,

  // The number of pieces, including those that have been returned.
  pub readonly total: Count,

  done: Count,
}
  claim @done <= @total
  claim @total == 0 or @total == piece_total(@axes)

internal fn Pieces.new(view: View, chunk_sizes: [Int]) -> Pieces fails ChunkError {
  spec dimensions = all_before(view.axes)
  claim succeeds
    == (are_sizes_for(chunk_sizes, dimensions)
      and chunks_touched(view.axes, chunk_sizes) <= Int.max_value())
  claim if fails ChunkError(error) { is_first_fault(error, dimensions, chunk_sizes) }
  claim if succeeds {
    result.position() == 0
      and result.total == chunks_touched(view.axes, chunk_sizes)
      and if result.total > 0 { are_chunked(chunked_axes(result), view.axes, chunk_sizes) }
  }

  check_sizes(view.source().dimensions, chunk_sizes)
  proof empty_axis_touches_no_chunks(view.axes, chunk_sizes)
  if view.axes.any(axis => axis.span.count == 0) { return Pieces { axes: [], total: 0, done: 0 } }

  axes = with_chunk_sizes(view.axes, chunk_sizes)
  var total: Count = 1
  proof total_is_chunks_touched(axes, view.axes, chunk_sizes)
  for at, axis in axes {
    invariant total == piece_total(axes[..at])

    proof total_with_next_axis(axes, at)
    total = total.checked_mul(axis.piece_count()) else fail :too_many_chunks
  }

  Pieces { axes, total, done: 0 }
}

fn check_sizes(dimensions: [Dimension], sizes: [Int]) fails ChunkError {
  claim succeeds == are_sizes_for(sizes, dimensions)
  claim if fails ChunkError(error) { is_first_fault(error, dimensions, sizes) }

  if sizes.size != dimensions.size {
    fail :wrong_size_count(WrongSizeCount { sizes: sizes.size, axes: dimensions.size })
  }

  if sizes.find_where(size => size < 1) is some(axis) {
    fail :size_below_one(SizeBelowOne { size: sizes[axis], axis, dimension: dimensions[axis] })
  }
}

// Gives the sizes to the array's own axes, in order.
fn with_chunk_sizes(axes: [Axis], sizes: [Int]) -> List<ChunkedAxis> {
  proved require are_sizes_for(sizes, all_before(axes))
  proved require every axis in axes { axis.span.count > 0 }
  claim are_chunked(result, axes, sizes)

  var chunked = List<ChunkedAxis>(), used: Size = 0
  for at, axis in axes {
    invariant used == all_before(axes[..at]).size and used <= sizes.size
    invariant are_chunked(chunked, axes[..at], sizes[..used])

    if axis.role is :inserted {
      chunked.push(ChunkedAxis(axis, 1))
    } else {
      chunked.push(ChunkedAxis(axis, sizes[used]))
      used += 1
    }
  }

  chunked
}

pub Pieces is Iterator {
  fn next(edit self) -> Piece? {
    claim terminates
    claim (result is none) == (old @done == @total)
    claim @total == old @total and @axes == old @axes
    claim if result is some(piece) {
      is_made_of(piece, axis_pieces(@axes, old @done)) and @done == old @done + 1
    } else {
      @done == old @done
    }

    if @done == @total { return none }

    piece = assemble(find_axis_pieces(@axes, @done))
    @done += 1
    piece
  }
}

// What piece number n has of each axis. The last axis changes fastest.
fn find_axis_pieces(axes: [ChunkedAxis], n: Count) -> List<AxisPiece> {
  claim result == axis_pieces(axes, n)

  var found = List<AxisPiece>(), row = n
  for at, axis in reverse axes {
    invariant row >= 0 and axis_pieces(axes[..at], row) + found.reversed() == axis_pieces(axes, n)

    count = axis.piece_count()
    found.push(axis.piece(row % count))
    row /= count
  }

  found.reverse()
  found
}

fn assemble(along: [AxisPiece]) -> Piece {
  claim is_made_of(result, along)

  Piece {
    chunk: along.filter_map(chunk_number),
    in_chunk: View(along.map(each => each.in_chunk)),
    in_result: View(along.filter_map(result_axis)),
    is_whole: along.all(each => each.is_whole),
  }
}

fn chunk_number(piece: AxisPiece) -> Count? {
  if piece.in_chunk.role is :inserted { none } else { piece.chunk }
}

fn result_axis(piece: AxisPiece) -> Axis? {
  if piece.in_chunk.role is :dropped { none } else { piece.in_result }
}

// The claims above are written in these terms.

// How many pieces have been returned.
pub spec fn Pieces.position(self) -> Int { @done }

// This isn't a method, since the package would then have to export ChunkedAxis.
pub spec fn chunked_axes(pieces: Pieces) -> [ChunkedAxis] { pieces.axes }

pub spec fn are_sizes_for(sizes: [Int], dimensions: [Dimension]) -> Bool {
  sizes.size == dimensions.size and every size in sizes { size >= 1 }
}

// Whether what an error says about the sizes is so, and no earlier error applies.
pub spec fn is_first_fault(error: ChunkError, dimensions: [Dimension], sizes: [Int]) -> Bool {
  match error {
    :wrong_size_count(wrong) =>
      wrong.sizes == sizes.size and wrong.axes == dimensions.size and wrong.sizes != wrong.axes
    :size_below_one(SizeBelowOne { size, axis, dimension }) => sizes.size == dimensions.size
      and sizes.get(axis) == size
      and size < 1
      and dimension == dimensions[axis]
      and every earlier in 0..axis { sizes[earlier] >= 1 }
    :too_many_chunks => are_sizes_for(sizes, dimensions)
  }
}

// The number of chunks that hold a selected element.
pub spec fn chunks_touched(axes: [Axis], sizes: [Int]) -> Int {
  last = axes.last() else return 1
  rest = axes[..axes.size - 1]
  if last.role is :inserted { return chunks_touched(rest, sizes) * last.span.count }

  size = sizes.last() else return 0
  if size < 1 { return 0 }
  chunks_touched(rest, sizes[..sizes.size - 1]) * chunks_entered(last.span, size, last.span.count)
}

// Whether `chunked` has these axes, with a size for each one that isn't inserted.
pub spec fn are_chunked(chunked: [ChunkedAxis], axes: [Axis], sizes: [Int]) -> Bool {
  last = chunked.last() else return axes.size == 0 and sizes.size == 0
  if axes.size == 0 or axes[axes.size - 1] != last.axis { return false }
  if last.axis.role is :inserted {
    return are_chunked(chunked[..chunked.size - 1], axes[..axes.size - 1], sizes)
  }

  sizes.size > 0
    and sizes[sizes.size - 1] == last.chunk_size
    and are_chunked(chunked[..chunked.size - 1], axes[..axes.size - 1], sizes[..sizes.size - 1])
}

pub spec fn piece_total(axes: [ChunkedAxis]) -> Int {
  claim result >= 1

  last = axes.last() else return 1
  piece_total(axes[..axes.size - 1]) * last.piece_count()
}

// What piece number n has of each axis.
pub spec fn axis_pieces(axes: [ChunkedAxis], n: Int) -> [AxisPiece] {
  claim result.size == axes.size

  last = axes.last() else return []
  count = last.piece_count()
  axis_pieces(axes[..axes.size - 1], n / count) + [last.piece(n.floor_mod(count))]
}

pub spec fn is_made_of(piece: Piece, along: [AxisPiece]) -> Bool {
  piece.chunk == chunk_numbers(along)
    and piece.in_chunk.axes == chunk_axes(along)
    and piece.in_result.axes == result_axes(along)
    and piece.is_whole == along.all(each => each.is_whole)
}

pub spec fn chunk_numbers(along: [AxisPiece]) -> [Count] {
  along.filter_map(each => if each.in_chunk.role is :inserted { none } else { each.chunk })
}

pub spec fn chunk_axes(along: [AxisPiece]) -> [Axis] { along.map(each => each.in_chunk) }

pub spec fn result_axes(along: [AxisPiece]) -> [Axis] {
  along.filter_map(each => if each.in_chunk.role is :dropped { none } else { each.in_result })
}
