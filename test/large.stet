// Runs the built package on inputs that are far larger than the tests'.

import array_slice { Count, Dimension, Shape, View, compose, parse }

fn check(what: Str, view: View, run_count: Int, element_count: Int) {
  started = Clock.monotonic()
  var runs = 0, elements = 0
  for run in view.runs() {
    runs += 1
    elements += run.length
  }

  Console.print("{what}: {runs.with_commas()} runs in {Clock.monotonic() - started}")
  if (runs, elements) != (run_count, element_count) { panic("{what}: read {elements} elements") }
}

fn check_pieces(what: Str, view: View, chunk_sizes: [Int], piece_count: Int, whole_count: Int) {
  started = Clock.monotonic()
  var pieces = 0, whole = 0
  for piece in view.pieces(chunk_sizes) {
    pieces += 1
    if piece.is_whole { whole += 1 }
  }

  Console.print("{what}: {pieces.with_commas()} pieces in {Clock.monotonic() - started}")
  if (pieces, whole) != (piece_count, whole_count) { panic("{what}: {whole} were whole") }
  if view.pieces(chunk_sizes).total != pieces { panic("{what}: the total is wrong") }
}

// Copies a name from a shape's text into a selection, which has to find that axis.
fn check_name(what: Str, name: Str) {
  started = Clock.monotonic()
  shape = Shape.named([(name, 3)])
  shown = "{shape}"
  view = parse("{shown.trim_prefix("(").trim_suffix("=3)")}=1:").resolve(shape)
  Console.print("{what}: {name.size.with_commas()} bytes in {Clock.monotonic() - started}")
  if view.shape() != Shape.named([(name, 2)]) { panic("{what}: picked from another axis") }
}

// Composes a pick from every axis, which has to be written with all of their names, and read back.
fn check_written(what: Str, names: [Text]) {
  started = Clock.monotonic()
  shape = Shape { dimensions: names.map(name => Dimension { size: 3, name }) }
  both = compose(parse("1:, ".repeat(names.size)), parse("-1, ".repeat(names.size)), shape)
  text = "{both}"
  view = parse(text).resolve(shape)
  Console.print("{what}: {text.size.with_commas()} bytes in {Clock.monotonic() - started}")
  if text != names.map(name => "{name}=2").join(", ") { panic("{what}: the text is wrong") }
  if view != parse("2, ".repeat(names.size)).resolve(shape) { panic("{what}: the view is wrong") }
}

// Pins a pick from every axis, and follows the link once they've all grown.
fn check_pinned(what: Str, names: [Text], is_by_name: Bool) {
  started = Clock.monotonic()
  shape = Shape { dimensions: names.map(name => Dimension { size: 3, name }) }
  grown = Shape { dimensions: names.map(name => Dimension { size: Int.max_value(), name }) }
  view = parse("1:, ".repeat(names.size)).resolve(shape)
  link = "{view.pinned_selection()}"
  later = parse(link).resolve(grown)
  Console.print("{what}: {link.size.with_commas()} bytes in {Clock.monotonic() - started}")
  terms = names.map(name => if is_by_name { "{name}=1:3" } else { "1:3" })
  if link != terms.join(", ") { panic("{what}: the text is wrong") }
  if later.spans() != view.spans() { panic("{what}: the link picks other data") }
}

// Makes a shape from a header's names and sizes, and then from its sizes with a bad one at the end.
fn check_header(what: Str, names: [Text]) {
  started = Clock.monotonic()
  shape = Shape.from_named_sizes(names.map(name => (name, Int.max_value())))
  if shape != Shape.named(names.map(name => (name, Int.max_value()))) {
    panic("{what}: the shape is wrong")
  }

  _ = Shape.from_sizes(List.filled(names.size, Int.max_value()) + [-1]) catch error {
    Console.print("{what}: {names.size.with_commas()} sizes in {Clock.monotonic() - started}")
    if error.axis != names.size { panic("{what}: blamed axis {error.axis}") }
    return
  }

  panic("{what}: a negative size was accepted")
}

fn main() {
  cube = Shape([1000, 1000, 100])
  check("every other element", parse("..., ::2").resolve(cube), 50_000_000, 50_000_000)
  check("short rows", parse("..., 1:3").resolve(Shape([4000, 5000, 4])), 20_000_000, 40_000_000)

  // A long selection is parsed and composed in linear time, and doesn't slow each run down.
  long = parse(":, {"newaxis, ".repeat(1_000_000)}::-1")
  check("a million new axes", compose(long, parse("::2"), cube).resolve(cube), 500_000, 50_000_000)

  // The blocks come in the order 1, 0, 3, 2 and so on, so each is a run of its own.
  deep = Shape(List<Count>.filled(62, 2))
  check("62 axes", parse("..., ::-1{", :".repeat(41)}").resolve(deep), 1 << 21, 1 << 62)

  // The first and last chunks of the first axis each lose a position.
  trimmed = parse("1:-1, ::-1").resolve(cube)
  check_pieces("small chunks", trimmed, [2, 2, 10], 500 * 500 * 10, 498 * 500 * 10)

  huge = Shape([Int.max_value(), Int.max_value()])
  sample = parse("::{1 << 53}, ::-{1 << 53}").resolve(huge)
  check_pieces("long steps", sample, [1, 1], 1 << 20, 1 << 20)
  check_pieces("a million new axes", long.resolve(cube), [500, 500, 64], 8, 8)

  check_name("a name with marks", "พื้น".repeat(4_000_000))
  check_name("a name with quotes", `a"`.repeat(25_000_000))

  // Looking for a shared name takes linear time, and so does finding each name's axis.
  names = List.filled_by(1_000_000, axis => "x{axis}")
  check_written("a million named axes", names)
  check_written("a long name", ["x".repeat(50_000_000)])
  check_pinned("a million pinned axes", names, is_by_name: true)
  check_pinned("the last shares a name", names + ["x0"], is_by_name: false)
  check_header("a long header", names)
}
