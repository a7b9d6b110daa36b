// The reasons behind all_pieces's claims that the pieces have their shapes, copy the right elements
// and fill each place once.

part of proved

spec fn are_first_pieces(found: [Piece], chunked: [ChunkedAxis]) -> Bool {
  every n, piece in found { is_made_of(piece, axis_pieces(chunked, n)) }
}

proof fn no_chunks_no_elements(axes: [Axis], sizes: [Int]) {
  require are_sizes_for(sizes, all_before(axes)), chunks_touched(axes, sizes) == 0
  claim picked_count(axes) == 0
  decreases axes.size

  if axes.last() is some(last) and last.span.count > 0 {
    no_chunks_no_elements(axes[..axes.size - 1], without_size_of(last, sizes))
  }
}

spec fn without_size_of(axis: Axis, sizes: [Int]) -> [Int] {
  if axis.role is :inserted or sizes.size == 0 { sizes } else { sizes[..sizes.size - 1] }
}

proof fn pieces_copy_the_view(found: [Piece], chunked: [ChunkedAxis], view: View, sizes: [Int]) {
  require are_chunked(chunked, view.axes, sizes)
  require found.size == piece_total(chunked), are_first_pieces(found, chunked)
  claim every n, piece in found { has_its_shapes(piece, view, sizes) } by {
    shapes_match(chunked, view.axes, sizes, n)
  }

  claim every n, piece in found { copies_rightly(piece, view, sizes) } by {
    counts_match(chunked, view.axes, sizes, n)
    prove every k in 0..picked_count(piece.in_chunk.axes) {
      0 <= offset_of(piece.in_result.axes, k) < picked_count(view.axes)
        and element_at(all_before(view.axes), sizes, piece.chunk, offset_of(piece.in_chunk.axes, k))
          == offset_of(view.axes, offset_of(piece.in_result.axes, k))
    } by {
      element_is_copied(chunked, view.axes, sizes, n, k)
    }
  }
}

proof fn places_are_filled_once(
  found: [Piece],
  chunked: [ChunkedAxis],
  axes: [Axis],
  sizes: [Int],
) {
  require are_chunked(chunked, axes, sizes)
  require found.size == piece_total(chunked), are_first_pieces(found, chunked)
  claim every place in 0..picked_count(axes) { is_filled_once(found, place) } by {
    place_has_one_piece(chunked, axes, sizes, 0, place)
    owner = piece_with_place(chunked, place)
    prove every n in 0..found.size {
      is_selected(found[n].in_result.axes, place) == (n == owner)
    } by {
      place_has_one_piece(chunked, axes, sizes, n, place)
    }

    count_differs_at(found, owner, piece => is_selected(piece.in_result.axes, place), _ => false)
  }
}

// Piece number n is a piece of the other axes, followed by a piece of the last.
proof fn last_axis_piece(chunked: [ChunkedAxis], n: Int) {
  require chunked.size > 0, 0 <= n < piece_total(chunked)

  spec last = chunked[chunked.size - 1]
  spec count = last.piece_count()
  claim 0 <= n / count < piece_total(chunked[..chunked.size - 1]) and 0 <= n % count < count

  spec along = axis_pieces(chunked, n)
  spec rest = axis_pieces(chunked[..chunked.size - 1], n / count)
  spec piece = along[along.size - 1]
  claim along == rest + [piece] and is_axis_piece(piece, last, n % count)
  claim chunk_axes(along) == chunk_axes(rest) + [piece.in_chunk]
  claim chunk_numbers(along)
    == chunk_numbers(rest) + if last.axis.role is :inserted { [] } else { [piece.chunk] }
  claim result_axes(along)
    == result_axes(rest) + if last.axis.role is :dropped { [] } else { [piece.in_result] }
}

proof fn shapes_match(chunked: [ChunkedAxis], axes: [Axis], sizes: [Int], n: Int) {
  require are_chunked(chunked, axes, sizes), 0 <= n < piece_total(chunked)

  spec along = axis_pieces(chunked, n)
  claim is_chunk_shape(all_before(chunk_axes(along)), all_before(axes), sizes)
  claim chunk_numbers(along).size == sizes.size
  claim all_before(result_axes(along)) == all_after(axes)
  claim all_after(chunk_axes(along)) == all_after(result_axes(along))
  claim chunk_axes(along).map(axis => axis.role) == axes.map(axis => axis.role)
  claim every axis in result_axes(along) { axis.role is :kept and axis.span.step == 1 }

  decreases chunked.size

  if chunked.last() is some(last) {
    rest = chunked[..chunked.size - 1]
    row = n / last.piece_count()
    piece = along[along.size - 1]
    last_axis_piece(chunked, n)
    shapes_match(rest, axes[..axes.size - 1], without_size_of(last.axis, sizes), row)
    last_axis(chunk_axes(axis_pieces(rest, row)), piece.in_chunk)
    last_axis(result_axes(axis_pieces(rest, row)), piece.in_result)
  }
}

proof fn counts_match(chunked: [ChunkedAxis], axes: [Axis], sizes: [Int], n: Int) {
  require are_chunked(chunked, axes, sizes), 0 <= n < piece_total(chunked)

  spec along = axis_pieces(chunked, n)
  claim 0 < picked_count(chunk_axes(along)) == picked_count(result_axes(along))

  decreases chunked.size

  if chunked.last() is some(last) {
    rest = chunked[..chunked.size - 1]
    row = n / last.piece_count()
    piece = along[along.size - 1]
    last_axis_piece(chunked, n)
    counts_match(rest, axes[..axes.size - 1], without_size_of(last.axis, sizes), row)
    last_axis(chunk_axes(axis_pieces(rest, row)), piece.in_chunk)
    last_axis(result_axes(axis_pieces(rest, row)), piece.in_result)
  }
}

proof fn element_is_copied(chunked: [ChunkedAxis], axes: [Axis], sizes: [Int], n: Int, k: Int) {
  require are_chunked(chunked, axes, sizes), 0 <= n < piece_total(chunked)

  spec along = axis_pieces(chunked, n)

  require 0 <= k < picked_count(chunk_axes(along))

  spec place = offset_of(result_axes(along), k)
  claim 0 <= place < picked_count(axes)
  claim element_at(all_before(axes), sizes, chunk_numbers(along), offset_of(chunk_axes(along), k))
    == offset_of(axes, place)

  decreases chunked.size

  if chunked.last() is some(last) {
    rest = chunked[..chunked.size - 1]
    row = n / last.piece_count()
    others = axis_pieces(rest, row)
    other_axes = axes[..axes.size - 1]
    other_sizes = without_size_of(last.axis, sizes)
    piece = along[along.size - 1]
    count = piece.in_chunk.span.count
    last_axis_piece(chunked, n)
    element_is_copied(rest, other_axes, other_sizes, row, k / count)

    // Where it's put.
    row_place = offset_of(result_axes(others), k / count)
    i = piece.in_result.span.start + k % count
    prove place == row_place * last.axis.span.count + i
    join_offset(row_place, i, picked_count(other_axes), last.axis.span.count)
    last_offset(other_axes, last.axis, place)

    // Where it's taken from.
    row_offset = offset_of(chunk_axes(others), k / count)
    column = piece.in_chunk.span.at(k % count)
    offset_is_stored(chunk_axes(others), k / count)
    span_is_inside(last.axis.span, last.axis.source.size, i)
    join_offset(row_offset, column, stored_count(chunk_axes(others)), last.chunk_size)
    prove piece.chunk * last.chunk_size + column == last.axis.span.at(i)
    offset = offset_of(chunk_axes(along), k)
    prove offset == row_offset * last.chunk_size + column
    if last.axis.role is :inserted {
      prove offset == row_offset and offset_of(axes, place) == offset_of(other_axes, row_place)
    }
  }
}

proof fn last_element(
  array: [Dimension],
  last: Dimension,
  sizes: [Int],
  size: Int,
  chunk: [Count],
  number: Count,
  offset: Int,
) {
  require size > 0

  spec found = element_at(array + [last], sizes + [size], chunk + [number], offset)
  spec position = number * size + offset % size
  claim if element_at(array, sizes, chunk, offset / size) is some(row) and position < last.size {
    found == row * last.size + position
  } else {
    found is none
  }
}

// The number of the piece that fills this place in the result.
spec fn piece_with_place(chunked: [ChunkedAxis], place: Int) -> Int {
  last = chunked.last() else return 0
  count = last.axis.span.count
  piece_with_place(chunked[..chunked.size - 1], place / count) * last.piece_count()
    + last.piece_with(place % count)
}

proof fn place_has_one_piece(
  chunked: [ChunkedAxis],
  axes: [Axis],
  sizes: [Int],
  n: Int,
  place: Int,
) {
  require are_chunked(chunked, axes, sizes), 0 <= n < piece_total(chunked)
  require 0 <= place < picked_count(axes)
  claim 0 <= piece_with_place(chunked, place) < piece_total(chunked)
  claim is_selected(result_axes(axis_pieces(chunked, n)), place)
    == (n == piece_with_place(chunked, place))
  decreases chunked.size

  if chunked.last() is some(last) {
    rest = chunked[..chunked.size - 1]
    count = last.axis.span.count
    other_axes = axes[..axes.size - 1]
    place_has_one_piece(
      rest,
      other_axes,
      without_size_of(last.axis, sizes),
      n / last.piece_count(),
      place / count,
    )
    position_has_a_piece(last, place % count)
    row = piece_with_place(rest, place / count)
    column = last.piece_with(place % count)
    join_offset(row, column, piece_total(rest), last.piece_count())

    piece = axis_pieces(chunked, n)[rest.size]
    piece_has_its_places(piece, last, n % last.piece_count(), place % count)
  }
}

spec fn has_position(span: Span, position: Int) -> Bool {
  any i in 0..span.count { span.at(i) == position }
}

proof fn last_selected(axes: [Axis], axis: Axis, offset: Int) {
  require offset >= 0, axis.source.size > 0
  claim is_selected(axes + [axis], offset)
    == (is_selected(axes, offset / axis.source.size)
      and has_position(axis.span, offset % axis.source.size))
}

proof fn piece_has_its_places(piece: AxisPiece, chunked: ChunkedAxis, n: Int, i: Int) {
  require is_axis_piece(piece, chunked, n), 0 <= i < chunked.axis.span.count
  claim has_position(piece.in_result.span, i) == (chunked.piece_with(i) == n)

  span = piece.in_result.span
  prove span.at(i - span.start) == i
}
