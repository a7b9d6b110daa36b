// The reasons behind all_pieces's claim that a piece is whole just if it takes all of its chunk.

part of proved

proof fn whole_pieces_take_everything(
  found: [Piece],
  chunked: [ChunkedAxis],
  axes: [Axis],
  sizes: [Int],
) {
  require are_chunked(chunked, axes, sizes)
  require found.size == piece_total(chunked), are_first_pieces(found, chunked)
  claim every n, piece in found {
    piece.is_whole == takes_everything(piece, all_before(axes), sizes)
  } by {
    left_out_is_an_element(chunked, axes, sizes, n)
    if piece.is_whole {
      prove every offset in 0..stored_count(piece.in_chunk.axes) {
        element_at(all_before(axes), sizes, piece.chunk, offset) is none
          or is_selected(piece.in_chunk.axes, offset)
      } by {
        whole_piece_takes(chunked, axes, sizes, n, offset)
      }
    }
  }
}

// An offset in a chunk is a row of the other axes, and a column of the last.
proof fn last_column(chunked: [ChunkedAxis], axes: [Axis], sizes: [Int], n: Int, offset: Int) {
  require are_chunked(chunked, axes, sizes), chunked.size > 0
  require 0 <= n < piece_total(chunked), offset >= 0

  spec last = chunked[chunked.size - 1]
  spec size = last.chunk_size
  spec along = axis_pieces(chunked, n)
  spec others = axis_pieces(chunked[..chunked.size - 1], n / last.piece_count())
  spec piece = along[along.size - 1]
  spec other_axes = axes[..axes.size - 1]
  spec other_sizes = without_size_of(last.axis, sizes)
  claim stored_count(chunk_axes(along)) == stored_count(chunk_axes(others)) * size
  claim is_selected(chunk_axes(along), offset)
    == (is_selected(chunk_axes(others), offset / size)
      and has_position(piece.in_chunk.span, offset % size))
  claim (element_at(all_before(axes), sizes, chunk_numbers(along), offset) is none)
    == (element_at(all_before(other_axes), other_sizes, chunk_numbers(others), offset / size)
        is none
      or offset % size >= length_of(piece, last))

  last_axis_piece(chunked, n)
  last_axis(chunk_axes(others), piece.in_chunk)
  last_axis(other_axes, last.axis)
  last_selected(chunk_axes(others), piece.in_chunk, offset)
  if last.axis.role is :inserted {
    prove size == 1 and piece.chunk == 0 and offset / size == offset and offset % size == 0
  } else {
    prove sizes == other_sizes + [size]
    last_element(
      all_before(other_axes),
      last.axis.source,
      other_sizes,
      size,
      chunk_numbers(others),
      piece.chunk,
      offset,
    )
  }
}

proof fn whole_piece_takes(
  chunked: [ChunkedAxis],
  axes: [Axis],
  sizes: [Int],
  n: Int,
  offset: Int,
) {
  require are_chunked(chunked, axes, sizes), 0 <= n < piece_total(chunked)

  spec along = axis_pieces(chunked, n)

  require along.all(each => each.is_whole), 0 <= offset < stored_count(chunk_axes(along))

  claim element_at(all_before(axes), sizes, chunk_numbers(along), offset) is none
    or is_selected(chunk_axes(along), offset)

  decreases chunked.size

  if chunked.last() is some(last) {
    rest = chunked[..chunked.size - 1]
    row = n / last.piece_count()
    last_column(chunked, axes, sizes, n, offset)
    whole_piece_takes(
      rest,
      axes[..axes.size - 1],
      without_size_of(last.axis, sizes),
      row,
      offset / last.chunk_size,
    )
    whole_axis_has(along[rest.size], last, n % last.piece_count(), offset % last.chunk_size)
  }
}

// How many of a chunk's positions along one axis aren't padding.
spec fn length_of(piece: AxisPiece, chunked: ChunkedAxis) -> Int {
  min(chunked.chunk_size, chunked.axis.source.size - piece.chunk * chunked.chunk_size)
}

proof fn avoids_padding(piece: AxisPiece, chunked: ChunkedAxis, n: Int) {
  require is_axis_piece(piece, chunked, n)
  claim piece.in_chunk.span.fits(length_of(piece, chunked))

  span = piece.in_chunk.span
  first = piece.in_result.span.start
  prove piece.chunk * chunked.chunk_size + span.at(0) == chunked.axis.span.at(first)
}

proof fn whole_axis_has(piece: AxisPiece, chunked: ChunkedAxis, n: Int, column: Int) {
  require is_axis_piece(piece, chunked, n), piece.is_whole
  claim if 0 <= column < length_of(piece, chunked) { has_position(piece.in_chunk.span, column) }

  avoids_padding(piece, chunked, n)
  span = piece.in_chunk.span
  prove span.step == 1 or span.step == -1
  prove span.at(if span.step > 0 { column } else { span.count - 1 - column }) == column
}

// A position that the piece doesn't take, unless it's whole.
spec fn column_left_out(piece: AxisPiece) -> Int {
  span = piece.in_chunk.span
  if piece.is_whole or min(span.start, span.at(span.count - 1)) > 0 { return 0 }
  if span.step == 1 or span.step == -1 { span.count } else { 1 }
}

proof fn column_is_left_out(piece: AxisPiece, chunked: ChunkedAxis, n: Int) {
  require is_axis_piece(piece, chunked, n)
  claim 0 <= column_left_out(piece) < length_of(piece, chunked)
  claim piece.is_whole or not has_position(piece.in_chunk.span, column_left_out(piece))
}

spec fn offset_left_out(along: [AxisPiece]) -> Int {
  last = along.last() else return 0
  offset_left_out(along[..along.size - 1]) * last.in_chunk.source.size + column_left_out(last)
}

proof fn left_out_is_an_element(chunked: [ChunkedAxis], axes: [Axis], sizes: [Int], n: Int) {
  require are_chunked(chunked, axes, sizes), 0 <= n < piece_total(chunked)

  spec along = axis_pieces(chunked, n)
  spec offset = offset_left_out(along)
  claim 0 <= offset < stored_count(chunk_axes(along))
  claim element_at(all_before(axes), sizes, chunk_numbers(along), offset) is not none
  claim along.all(each => each.is_whole) or not is_selected(chunk_axes(along), offset)

  decreases chunked.size

  if chunked.last() is some(last) {
    rest = chunked[..chunked.size - 1]
    row = n / last.piece_count()
    others = axis_pieces(rest, row)
    piece = along[rest.size]
    left_out_is_an_element(rest, axes[..axes.size - 1], without_size_of(last.axis, sizes), row)
    column_is_left_out(piece, last, n % last.piece_count())
    join_offset(
      offset_left_out(others),
      column_left_out(piece),
      stored_count(chunk_axes(others)),
      last.chunk_size,
    )

    // An element is left out if its row is, or its column is.
    last_column(chunked, axes, sizes, n, offset)
  }
}
