// The reasons behind all_pieces's claim that chunks come in row-major order, and none twice.

part of proved

proof fn chunks_are_in_order(found: [Piece], chunked: [ChunkedAxis]) {
  require found.size == piece_total(chunked), are_first_pieces(found, chunked)
  claim every j in 0..found.size {
    every i in 0..j {
      comes_before(found[i].chunk, found[j].chunk) and found[i].chunk != found[j].chunk
    }
  }

  prove every j in 0..found.size {
    every i in 0..j { comes_before(found[i].chunk, found[j].chunk) }
  } by {
    chunks_rise(chunked, i, j)
  }
}

proof fn chunks_rise(chunked: [ChunkedAxis], m: Int, n: Int) {
  require 0 <= m < n < piece_total(chunked)
  claim comes_before(chunk_numbers(axis_pieces(chunked, m)), chunk_numbers(axis_pieces(chunked, n)))
  decreases chunked.size

  if chunked.last() is some(last) {
    rest = chunked[..chunked.size - 1]
    count = last.piece_count()
    last_axis_piece(chunked, m)
    last_axis_piece(chunked, n)
    if m / count < n / count {
      chunks_rise(rest, m / count, n / count)
    } else {
      prove m / count == n / count and m % count < n % count
      prove last.axis.role is not :inserted
      later_piece_has_later_chunk(last, m % count, n % count)
    }

    order_with_one_more(
      chunk_numbers(axis_pieces(rest, m / count)),
      chunk_numbers(axis_pieces(rest, n / count)),
      axis_pieces(chunked, m)[rest.size].chunk,
      axis_pieces(chunked, n)[rest.size].chunk,
    )
  }
}

proof fn order_with_one_more(a: [Count], b: [Count], x: Count, y: Count) {
  claim if comes_before(a, b) or (a == b and x < y) { comes_before(a + [x], b + [y]) }
}
