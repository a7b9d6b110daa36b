// The arithmetic behind the claims on one axis's pieces.

part of chunked_axis

proof fn count_is_chunks_entered(span: Span, size: ChunkSize, n: Int) {
  require 1 <= n, span.at(n - 1) >= 0
  claim 1 <= chunks_entered(span, size, n) <= n
  claim chunks_entered(span, size, n)
    == if span.step >= size or -span.step >= size {
      n
    } else if span.step > 0 {
      span.at(n - 1) / size - span.start / size + 1
    } else {
      span.start / size - span.at(n - 1) / size + 1
    }

  decreases n

  if n > 1 { count_is_chunks_entered(span, size, n - 1) }
}

// A position that piece number n has.
spec fn ChunkedAxis.one_in_piece(self, n: Int) -> Int {
  span = @axis.span
  step = max(span.step, -span.step)
  from_lowest = if step >= @chunk_size or n == 0 {
    n
  } else {
    (@chunk_of_piece(n) * @chunk_size - @lowest() - 1) / step + 1
  }

  if span.step > 0 { from_lowest } else { span.count - 1 - from_lowest }
}

proof fn piece_has_a_position(chunked: ChunkedAxis, n: Int) {
  require 0 <= n < chunked.piece_count()

  spec i = chunked.one_in_piece(n)
  claim 0 <= i < chunked.axis.span.count
  claim chunked.axis.span.at(i) / chunked.chunk_size == chunked.chunk_of_piece(n)
  claim 0
    <= chunked.chunk_of_piece(n) * chunked.chunk_size
    <= chunked.axis.span.at(i)
    < chunked.axis.source.size

  span = chunked.axis.span
  size = chunked.chunk_size
  step = max(span.step, -span.step)
  if step < size and n > 0 {
    short_step_enters(chunked.lowest(), step, span.count, size, chunked.chunk_of_piece(n))
  }
}

proof fn short_step_enters(low: Int, step: Int, count: Int, size: Int, chunk: Int) {
  require low >= 0, 0 < step < size, count > 0
  require low / size < chunk <= (low + (count - 1) * step) / size

  spec i = (chunk * size - low - 1) / step + 1
  claim 0 <= i < count and (low + i * step) / size == chunk
}

proof fn places_in_chunk(
  chunked: ChunkedAxis,
  rising: Span,
  chunk: Int,
  below: Int,
  count: Int,
  place: Int,
) {
  spec span = chunked.axis.span
  spec start = chunk * chunked.chunk_size
  spec end = min(start + chunked.chunk_size, chunked.axis.source.size)

  require rising == chunked.axis.forward().span
  require every i in 0..span.count { (i < below) == (rising.at(i) < start) }
  require every i in 0..span.count { (i < below + count) == (rising.at(i) < end) }
  require place == if span.step > 0 { below } else { span.count - below - count }

  claim every i in 0..span.count {
    (place <= i < place + count) == (span.at(i) / chunked.chunk_size == chunk)
  }

  prove every i in 0..span.count {
    (place <= i < place + count) == (span.at(i) / chunked.chunk_size == chunk)
  } by {
    prove span.at(i) == rising.at(if span.step > 0 { i } else { span.count - 1 - i })
  }
}

pub proof fn position_has_a_piece(chunked: ChunkedAxis, i: Int) {
  require 0 <= i < chunked.axis.span.count
  claim 0 <= chunked.piece_with(i) < chunked.piece_count()
  claim chunked.chunk_of_piece(chunked.piece_with(i))
    == chunked.axis.span.at(i) / chunked.chunk_size
}

pub proof fn later_piece_has_later_chunk(chunked: ChunkedAxis, m: Int, n: Int) {
  require 0 <= m < n
  claim chunked.chunk_of_piece(m) < chunked.chunk_of_piece(n)
}

proof fn is_in_piece_if_in_chunk(chunked: ChunkedAxis, n: Int) {
  require n >= 0
  claim every i in 0..chunked.axis.span.count {
    (chunked.piece_with(i) == n)
      == (chunked.axis.span.at(i) / chunked.chunk_size == chunked.chunk_of_piece(n))
  }
}
