import system { FakeStdout }

test "it reads the selection from its chunks" {
  var stdout = FakeStdout.new()
  with Console = edit stdout { expect main() == 0 }
  expect stdout.out.utf8_lossy().lines()
    == ["(lat=2, lon=3) from 4 chunks", "[26, 23, 20, 36, 33, 30]"]
}
