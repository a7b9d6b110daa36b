// Splits what a view picks along one axis among that axis's chunks.

must not panic

import ./axis { Axis }
import ./shape { Dimension }
import ./span { Count, Span }

internal type ChunkSize = Int where it >= 1

// An axis that picks something. An inserted one is treated as a single chunk of size 1.
internal type ChunkedAxis { pub readonly axis: Axis, pub readonly chunk_size: ChunkSize }
  claim @axis.span.count > 0
  claim if @axis.role is :inserted { @chunk_size == 1 }

// What one chunk holds of an axis's positions.
internal data AxisPiece { chunk: Count, in_chunk: Axis, in_result: Axis, is_whole: Bool }

internal fn ChunkedAxis.new(take axis: Axis, chunk_size: ChunkSize) -> ChunkedAxis {
  proved require axis.span.count > 0 and (axis.role is not :inserted or chunk_size == 1)

  ChunkedAxis { axis, chunk_size }
}

// The number of chunks that hold a position. A step of at least a chunk gives each position a chunk
// of its own, and a shorter one can't jump over any.
internal fn ChunkedAxis.piece_count(self) -> Count {
  rising = @axis.forward().span
  if rising.step >= @chunk_size { return rising.count }

  highest = rising.start + (rising.count - 1) * rising.step
  highest / @chunk_size - rising.start / @chunk_size + 1
}

// Piece number n, counting from the lowest chunk.
internal fn ChunkedAxis.piece(self, n: Count) -> AxisPiece {
  proved require n < @piece_count()

  span = @axis.span
  rising = @axis.forward().span
  chunk = if rising.step >= @chunk_size {
    (rising.start + n * rising.step) / @chunk_size
  } else {
    rising.start / @chunk_size + n
  }

  // The padding is left out before adding, since it may reach beyond the largest Int.
  start = chunk * @chunk_size
  length = min(@chunk_size, @axis.source.size - start)

  below = count_below(rising, start)
  count = count_below(rising, start + length) - below
  place = if span.step > 0 { below } else { span.count - below - count }
  AxisPiece {
    chunk,
    in_chunk: Axis(
      @axis.role,
      Dimension { ..@axis.source, size: @chunk_size },
      Span(span.start + place * span.step - start, span.step, count),
    ),
    in_result: Axis(:kept, Dimension { ..@axis.source, size: span.count }, Span(place, 1, count)),
    is_whole: count == length,
  }
}

// How many of a rising span's positions are lower than this one.
fn count_below(rising: Span, position: Count) -> Count {
  proved require rising.step > 0

  if position <= rising.start { return 0 }
  min((position - rising.start - 1) / rising.step + 1, rising.count)
}
