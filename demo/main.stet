// Applies each argument in turn to a year of gridded readings, and says what would have to be read.
// Try "time=6:9" "..., ::-2" "lat=-1".

import array_slice { Shape, View }

const bytes_per_reading = 4
const runs_shown = 3

fn narrow(texts: [Text]) -> View {
  grid = Shape.named([("time", 12), ("lat", 180), ("lon", 360)])
  var view = array_slice.parse("...").resolve(grid)
  for text in texts { view = view.select(array_slice.parse(text)) }
  view
}

fn describe(view: View) {
  Console.print("{view.source()}[{view.selection()}] has the shape {view.shape()}")
  for axis, span in view.spans() {
    Console.print("axis {axis}: start {span.start}, step {span.step}, count {span.count}")
  }

  var count = 0
  for run in view.runs() {
    count += 1
    if count > runs_shown { continue }
    Console.print("read {run.length * bytes_per_reading} bytes at {run.start * bytes_per_reading}")
  }

  Console.print("{count.with_noun("read")} in all")
}

fn main() {
  var texts = Env.args().map(arg => arg.utf8_lossy())
  if texts.is_empty() { texts = ["1:-1, ..., ::2", "time=0, lon=:2"] }
  describe(narrow(texts))
}
