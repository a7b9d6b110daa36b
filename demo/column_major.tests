import random
import system { FakeStdout }
import /tests/helpers { Turn, random_chain, random_edges }
import /tests/model

test "it reads the selections from column-major chunks" {
  var stdout = FakeStdout.new()
  with Console = edit stdout { expect main() == 0 }
  expect stdout.out.utf8_lossy().lines() == ["[26, 23, 20, 36, 33, 30]", "[31, 33, 35]"]
}

test "it reads any chain of selections from column-major chunks of any sizes" {
  var rng = random.new(7), several = 0
  for _ in 0..3_000 {
    edges = random_edges(edit rng)
    sizes = edges.map(_ => 1 + rng.below(4))
    for Turn { array, view, .. } in random_chain(edit rng, edges, draws: 3) {
      values =
        read_column_major(view, sizes, chunk => model.column_major_chunk(edges, sizes, chunk))
      expect values == array.elements
      if edges.size > 1 and view.pieces(sizes).total > 1 { several += 1 }
    }
  }

  expect several > 1_000
}

const readme: [u8] = embed "../README.md"
const program: [u8] = embed "column_major.stet"

test "README.md shows the whole of this program, with a user's import" {
  code = program.cut_bytes("import array_slice").1 else panic("it imports the package")
  expect readme.contains(concat(["```stet\nimport grids/array_slice", code, "```"]))
}
