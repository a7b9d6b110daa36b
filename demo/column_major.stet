// Reads a selection from chunks that are stored in column-major order. README.md shows this code.

import array_slice { Piece, Shape, View, parse }

// Stands for your own code. The array holds 10 × lat + lon, and lat changes fastest in each chunk.
fn load_chunk(chunk: [Int]) -> List<Int> {
  List.filled_by(3 * 4, at => (chunk[0] * 3 + at % 3) * 10 + chunk[1] * 4 + at / 3)
}

// Where a column-major chunk stores each of a piece's elements, in the result's order.
fn column_major_offsets(piece: Piece, chunk_sizes: [Int]) -> List<Int> {
  var offsets: List<Int> = [0], stride = 1
  for axis, span in piece.in_chunk.spans() {
    along_axis = List.filled_by(span.count, i => (span.start + i * span.step) * stride)
    offsets = offsets.flat_map(outer => along_axis.map(inner => outer + inner))
    stride *= chunk_sizes[axis]
  }

  offsets
}

// The result is in row-major order, as every view's is.
fn read_column_major(view: View, chunk_sizes: [Int], load: fn([Int]) -> List<Int>) -> List<Int> {
  var count = 1
  for size in view.shape().sizes() { count *= size }

  var result = List.filled(count, 0)
  for piece in view.pieces(chunk_sizes) {
    stored = load(piece.chunk)
    taken = column_major_offsets(piece, chunk_sizes).map(offset => stored[offset])
    var done = 0
    for run in piece.in_result.runs() {
      for i in 0..run.length { result[run.start + i] = taken[done + i] }
      done += run.length
    }
  }

  result
}

fn main() {
  shape = Shape.from_named_sizes([("lat", 5), ("lon", 7)])
  block = parse("lat=2:4, lon=::-3").resolve(shape)
  Console.print("{read_column_major(block, [3, 4], load_chunk)}")  // [26, 23, 20, 36, 33, 30]
  row = parse("lat=3, lon=1:6:2").resolve(shape)
  Console.print("{read_column_major(row, [3, 4], load_chunk)}")  // [31, 33, 35]
}
