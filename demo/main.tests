import system { FakeStdout }

test "it describes the selections as one" {
  var stdout = FakeStdout.new()
  with Console = edit stdout { describe(narrow(["time=6:9", "::2, -1"])) }
  expect stdout.out.utf8_lossy().lines() == [
    "(time=12, lat=180, lon=360)[time=6:9:2, lat=179] has the shape (time=2, lon=360)",
    "axis 0: start 6, step 2, count 2",
    "axis 1: start 179, step 1, count 1",
    "axis 2: start 0, step 1, count 360",
    "read 1440 bytes at {((6 * 180 + 179) * 360) * 4}",
    "read 1440 bytes at {((8 * 180 + 179) * 360) * 4}",
    "2 reads in all",
  ]
}
