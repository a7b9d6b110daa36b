// Runs the built package on inputs that are far larger than the tests'.

import array_slice { Count, Dimension, Shape, View, compose, parse }

// Does some work, and prints how long that amount of it took.
fn timed<T: Owned, E>(what: Str, amount: Int, unit: Str, work: fn() -> T fails E) -> T fails E {
  started = Clock.monotonic()
  outcome = work()
  Console.print("{what}: {amount.with_commas()} {unit} in {Clock.monotonic() - started}")
  outcome
}

fn check_runs(what: Str, view: View, run_count: Int, element_count: Int) {
  var runs = 0, elements = 0
  timed(what, run_count, "runs", () => {
    for run in view.runs() {
      runs += 1
      elements += run.length
    }
  })

  if (runs, elements) != (run_count, element_count) {
    panic("{what}: read {elements} elements in {runs} runs")
  }
}

fn check_pieces(what: Str, view: View, chunk_sizes: [Int], piece_count: Int, whole_count: Int) {
  var pieces = 0, whole = 0
  timed(what, piece_count, "pieces", () => {
    for piece in view.pieces(chunk_sizes) {
      pieces += 1
      if piece.is_whole { whole += 1 }
    }
  })

  if (pieces, whole) != (piece_count, whole_count) {
    panic("{what}: {whole} of {pieces} pieces were whole")
  }

  if view.pieces(chunk_sizes).total != pieces { panic("{what}: the total is wrong") }
}

// Copies a name from a shape's text into a selection, which has to find that axis.
fn check_name(what: Str, name: Str) {
  view = timed(what, name.size, "bytes", () => {
    shape = Shape.named([(name, 3)])
    shown = "{shape}"
    parse("{shown.trim_prefix("(").trim_suffix("=3)")}=1:").resolve(shape)
  })

  if view.shape() != Shape.named([(name, 2)]) { panic("{what}: picked from another axis") }
}

fn shape_of(names: [Text], size: Count) -> Shape {
  Shape { dimensions: names.map(name => Dimension { size, name }) }
}

// Composes a pick from every axis, which has to be written with all of their names, and read back.
fn check_written(what: Str, names: [Text]) {
  shape = shape_of(names, 3)
  expected = names.map(name => "{name}=2").join(", ")
  (text, view) = timed(what, expected.size, "bytes", () => {
    both = "{compose(parse("1:, ".repeat(names.size)), parse("-1, ".repeat(names.size)), shape)}"
    read_back = parse(both).resolve(shape)
    (both, read_back)
  })

  if text != expected { panic("{what}: the text is wrong") }
  if view != parse("2, ".repeat(names.size)).resolve(shape) { panic("{what}: the view is wrong") }
}

// Pins a pick from every axis, and follows the link once they've all grown.
fn check_pinned(what: Str, names: [Text], is_by_name: Bool) {
  view = parse("1:, ".repeat(names.size)).resolve(shape_of(names, 3))
  grown = shape_of(names, Int.max_value())
  expected = names.map(name => if is_by_name { "{name}=1:3" } else { "1:3" }).join(", ")
  (text, later) = timed(what, expected.size, "bytes", () => {
    link = "{view.pinned_selection()}"
    followed = parse(link).resolve(grown)
    (link, followed)
  })

  if text != expected { panic("{what}: the text is wrong") }
  if later.spans() != view.spans() { panic("{what}: the link picks other data") }
}

// Makes a shape from a header's names and sizes, and then from its sizes with a bad one at the end.
fn check_header(what: Str, names: [Text]) {
  timed(what, names.size, "sizes", () => {
    shape = Shape.from_named_sizes(names.map(name => (name, Int.max_value())))
    if shape != Shape.named(names.map(name => (name, Int.max_value()))) {
      panic("{what}: the shape is wrong")
    }

    _ = Shape.from_sizes(List.filled(names.size, Int.max_value()) + [-1]) catch error {
      if error.axis != names.size { panic("{what}: blamed axis {error.axis}") }
      return
    }

    panic("{what}: a negative size was accepted")
  })
}

fn main() {
  cube = Shape([1000, 1000, 100])
  check_runs("every other element", parse("..., ::2").resolve(cube), 50_000_000, 50_000_000)
  check_runs(
    "short rows",
    parse("..., 1:3").resolve(Shape([4000, 5000, 4])),
    20_000_000,
    40_000_000,
  )

  // A long selection is parsed and composed in linear time, and doesn't slow each run down.
  long = parse(":, {"newaxis, ".repeat(1_000_000)}::-1")
  check_runs(
    "a million new axes",
    compose(long, parse("::2"), cube).resolve(cube),
    500_000,
    50_000_000,
  )

  // The blocks come in the order 1, 0, 3, 2 and so on, so each is a run of its own.
  deep = Shape(List<Count>.filled(62, 2))
  check_runs("62 axes", parse("..., ::-1{", :".repeat(41)}").resolve(deep), 1 << 21, 1 << 62)

  // The first and last chunks of the first axis each lose a position.
  trimmed = parse("1:-1, ::-1").resolve(cube)
  check_pieces("small chunks", trimmed, [2, 2, 10], 500 * 500 * 10, 498 * 500 * 10)

  huge = Shape([Int.max_value(), Int.max_value()])
  sample = parse("::{1 << 53}, ::-{1 << 53}").resolve(huge)
  check_pieces("long steps", sample, [1, 1], 1 << 20, 1 << 20)
  check_pieces("a million new axes", long.resolve(cube), [500, 500, 64], 8, 8)

  check_name("a name with marks", "พื้น".repeat(4_000_000))
  check_name("a name with quotes", `a"`.repeat(25_000_000))

  // Looking for a shared name takes linear time, and so does finding each name's axis.
  names = List.filled_by(1_000_000, axis => "x{axis}")
  check_written("a million named axes", names)
  check_written("a long name", ["x".repeat(50_000_000)])
  check_pinned("a million pinned axes", names, is_by_name: true)
  check_pinned("the last shares a name", names + ["x0"], is_by_name: false)
  check_header("a long header", names)
}
