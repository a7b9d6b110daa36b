// Reads a selection from an array that's stored in row-major chunks. README.md shows this code.

import array_slice { Shape, parse }

// Stands for your own code, which fetches one chunk and decodes it, padding included.
fn load_chunk(chunk: [Int]) -> List<Int> {
  List.filled_by(3 * 4, at => (chunk[0] * 3 + at / 4) * 10 + chunk[1] * 4 + at % 4)
}

fn main() {
  shape = Shape.from_named_sizes([("lat", 5), ("lon", 7)])
  view = parse("lat=2:4, lon=::-3").resolve(shape)
  pieces = view.pieces([3, 4])
  Console.print("{view.shape()} from {pieces.total} chunks")  // (lat=2, lon=3) from 4 chunks

  var result = List.filled(2 * 3, 0)
  for piece in pieces {
    stored = load_chunk(piece.chunk)

    // The two views' elements pair off in order, but their runs may have different lengths.
    var taken = List<Int>(), done = 0
    for run in piece.in_chunk.runs() { taken.extend(stored[run.start..run.start + run.length]) }
    for run in piece.in_result.runs() {
      for i in 0..run.length { result[run.start + i] = taken[done + i] }
      done += run.length
    }
  }

  Console.print("{result}")  // [26, 23, 20, 36, 33, 30]
}
