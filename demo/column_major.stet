// Reads a selection from chunks that are stored in column-major order, as README.md says to.

import array_slice { Shape, View, parse }

// Stands for your own code. The array holds 10 × lat + lon, and lat changes fastest in each chunk.
fn load_chunk(chunk: [Int]) -> List<Int> {
  List.filled_by(3 * 4, at => (chunk[0] * 3 + at % 3) * 10 + chunk[1] * 4 + at / 3)
}

fn read_column_major(view: View, chunk_sizes: [Int], load: fn([Int]) -> List<Int>) -> List<Int> {
  var count = 1
  for size in view.shape().sizes() { count *= size }

  var result = List.filled(count, 0)
  for piece in view.pieces(chunk_sizes) {
    stored = load(piece.chunk)
    var taken = List<Int>(), done = 0
    for run in piece.in_chunk.runs() { taken.extend(stored[run.start..run.start + run.length]) }
    for run in piece.in_result.runs() {
      for i in 0..run.length { result[run.start + i] = taken[done + i] }
      done += run.length
    }
  }

  result
}

fn main() {
  shape = Shape.named([("lat", 5), ("lon", 7)])
  block = parse("lat=2:4, lon=::-3").resolve(shape)
  Console.print("{read_column_major(block, [3, 4], load_chunk)}")  // [26, 23, 20, 36, 33, 30]
  row = parse("lat=3, lon=1:6:2").resolve(shape)
  Console.print("{read_column_major(row, [3, 4], load_chunk)}")  // [31, 33, 35]
}
