import ./span { Range }

const most = Int.max_value()

// Each piece's chunk, what it takes, where it puts that and whether it's whole.
fn split(range: Range, size: Count, chunk_size: ChunkSize) -> List<(Int, Span, Span, Bool)> {
  chunked = ChunkedAxis(Axis.kept(Dimension { size }, range), chunk_size)
  List.filled_by(chunked.piece_count(), n => {
    piece = chunked.piece(n)
    (piece.chunk, piece.in_chunk.span, piece.in_result.span, piece.is_whole)
  })
}

test "a short step touches every chunk from its first to its last" {
  expect split(Range { start: 5, step: 2 }, 13, 4)
    == [(1, Span(1, 2, 2), Span(0, 1, 2), false), (2, Span(1, 2, 2), Span(2, 1, 2), false)]
}

test "a long step jumps over chunks" {
  expect split(Range { step: -9 }, 19, 3) == [
    (0, Span(0, 1, 1), Span(2, 1, 1), false),
    (3, Span(0, 1, 1), Span(1, 1, 1), false),
    (6, Span(0, 1, 1), Span(0, 1, 1), true),
  ]
}

test "a chunk's padding can reach beyond the largest Int" {
  half = 1 << 62
  expect split(Range { step: -1 }, most, half + 1) == [
    (0, Span(half, -1, half + 1), Span(half - 2, 1, half + 1), true),
    (1, Span(half - 3, -1, half - 2), Span(0, 1, half - 2), true),
  ]
}
