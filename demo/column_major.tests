import system { FakeStdout }

test "it reads the selections from column-major chunks" {
  var stdout = FakeStdout.new()
  with Console = edit stdout { expect main() == 0 }
  expect stdout.out.utf8_lossy().lines() == ["[26, 23, 20, 36, 33, 30]", "[31, 33, 35]"]
}
