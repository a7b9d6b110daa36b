// Splits what a view picks along one axis among that axis's chunks.

must not panic

part lemmas/chunked_axis

import ./axis { Axis }
import ./shape { Dimension }
import ./span { Count, Span }

pub type ChunkSize = Int where it >= 1

// An axis that picks something. An inserted one is treated as a single chunk of size 1.
pub type ChunkedAxis { pub readonly axis: Axis, pub readonly chunk_size: ChunkSize }
  claim @axis.span.count > 0
  claim if @axis.role is :inserted { @chunk_size == 1 }

// What one chunk holds of an axis's positions.
pub data AxisPiece { chunk: Count, in_chunk: Axis, in_result: Axis, is_whole: Bool }

internal fn ChunkedAxis.new(take axis: Axis, chunk_size: ChunkSize) -> ChunkedAxis {
  proved require axis.span.count > 0 and (axis.role is not :inserted or chunk_size == 1)

  ChunkedAxis { axis, chunk_size }
}

// The number of chunks that hold a position. A step of at least a chunk gives each position a chunk
// of its own, and a shorter one can't jump over any.
pub fn ChunkedAxis.piece_count(self) -> Count {
  claim 1 <= result <= @axis.span.count
  claim result == chunks_entered(@axis.span, @chunk_size, @axis.span.count)

  proof count_is_chunks_entered(@axis.span, @chunk_size, @axis.span.count)
  rising = @axis.forward().span
  if rising.step >= @chunk_size { return rising.count }

  rising.last() / @chunk_size - rising.start / @chunk_size + 1
}

// Piece number n, counting from the lowest chunk.
pub fn ChunkedAxis.piece(self, n: Count) -> AxisPiece {
  proved require n < @piece_count()
  claim is_axis_piece(result, self, n)

  span = @axis.span
  rising = @axis.forward().span
  chunk = if rising.step >= @chunk_size {
    (rising.start + n * rising.step) / @chunk_size
  } else {
    rising.start / @chunk_size + n
  }

  prove chunk == @chunk_of_piece(n)
  proof piece_has_a_position(self, n)

  // The padding is left out before adding, since it may reach beyond the largest Int.
  start = chunk * @chunk_size
  length = min(@chunk_size, @axis.source.size - start)

  below = count_below(rising, start)
  count = count_below(rising, start + length) - below
  place = if span.step > 0 { below } else { span.count - below - count }
  proof places_in_chunk(self, rising, chunk, below, count, place)
  proof is_in_piece_if_in_chunk(self, n)
  AxisPiece {
    chunk,
    in_chunk: Axis(
      @axis.role,
      Dimension { ..@axis.source, size: @chunk_size },
      Span(span.start + place * span.step - start, span.step, count),
    ),
    in_result: Axis(:kept, Dimension { ..@axis.source, size: span.count }, Span(place, 1, count)),
    is_whole: count == length,
  }
}

// How many of a rising span's positions are lower than this one.
fn count_below(rising: Span, position: Count) -> Count {
  proved require rising.step > 0
  claim result <= rising.count
  claim every i in 0..rising.count { (i < result) == (rising.at(i) < position) }

  if position <= rising.start { return 0 }
  min((position - rising.start - 1) / rising.step + 1, rising.count)
}

// The claims above are written in these terms.

// How many chunks someone enters by walking along the first n of a span's positions.
pub spec fn chunks_entered(span: Span, chunk_size: ChunkSize, n: Int) -> Int {
  claim if n > 0 { result > 0 }

  if n <= 1 { return n }

  is_same_chunk = span.at(n - 1) / chunk_size == span.at(n - 2) / chunk_size
  chunks_entered(span, chunk_size, n - 1) + if is_same_chunk { 0 } else { 1 }
}

// Whether this is piece number n: it has the span's positions that lie in its chunk, in order.
pub spec fn is_axis_piece(piece: AxisPiece, chunked: ChunkedAxis, n: Int) -> Bool {
  axis = chunked.axis
  size = chunked.chunk_size
  taken = piece.in_chunk.span
  placed = piece.in_result.span
  piece.chunk == chunked.chunk_of_piece(n)
    and piece.in_chunk.role == axis.role
    and piece.in_chunk.source == Dimension { ..axis.source, size }
    and piece.in_result.role is :kept
    and piece.in_result.source == Dimension { ..axis.source, size: axis.span.count }
    and 0 < taken.count == placed.count
    and placed.step == 1
    and (every i in 0..taken.count {
      piece.chunk * size + taken.at(i) == axis.span.at(placed.start + i)
    })
    and (every i in 0..axis.span.count {
      (placed.start <= i < placed.start + placed.count) == (chunked.piece_with(i) == n)
    })
    and piece.is_whole == (taken.count == min(size, axis.source.size - piece.chunk * size))
}

pub spec fn ChunkedAxis.chunk_of_piece(self, n: Int) -> Int {
  step = max(@axis.span.step, -@axis.span.step)
  if step >= @chunk_size {
    (@lowest() + n * step) / @chunk_size
  } else {
    @lowest() / @chunk_size + n
  }
}

// The number of the piece that has the span's position number i.
pub spec fn ChunkedAxis.piece_with(self, i: Int) -> Int {
  span = @axis.span
  if span.step >= @chunk_size { return i }
  if -span.step >= @chunk_size { return span.count - 1 - i }
  span.at(i) / @chunk_size - @lowest() / @chunk_size
}

spec fn ChunkedAxis.lowest(self) -> Int {
  if @axis.span.step > 0 { @axis.span.start } else { @axis.span.at(@axis.span.count - 1) }
}
