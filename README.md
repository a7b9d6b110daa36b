# array_slice
This Stet package lets the users of a viewer or a command-line tool say which part of an array they want. It parses selections such as `1:-1, ..., ::2`, resolves them against the array's shape, and composes several into one. It then lists the runs or the chunks to read from storage. It never touches the data itself.

## Getting started
Add the package with `stet add DIR grids/array_slice`, where DIR is this folder. Each example on this page is a whole program, which you can save as src/main.stet and run with `stet run src/main.stet`.

```stet
import grids/array_slice { Shape, compose, parse }

fn main() {
  grid = Shape.named([("time", 12), ("lat", 180), ("lon", 360)])

  view = parse("1:-1, ..., ::2").resolve(grid)
  Console.print("{view.shape()}")  // (time=10, lat=180, lon=180)
  lon = view.spans()[2]
  Console.print("{lon.start} {lon.step} {lon.count}")  // 0 2 180

  both = compose(parse("time=6:"), parse("::3, -1"), grid)
  Console.print("{both}")  // time=6::3, lat=179

  for run in both.resolve(grid).runs() {
    Console.print("{run.length} at {run.start}")  // 360 at 453240, and then 360 at 647640
  }
}
```

Resolving a selection gives a *view*, which knows the result's shape. A view has a *span* for each of the array's axes, which is the start, step and count of the positions that it picks there. Its *runs* are the stretches of storage to read.

demo/main.stet is a small command to start from. In this folder, build it with `stet build demo/main.stet -o tmp/demo`, and try `tmp/demo "time=6:9" "..., ::-2" "lat=-1"`.

### Three things to get right
- **Put `view.pinned_selection()` in a link.** The short text from `compose` or `view.selection()` can pick other data once the array has grown. See [Titles and links](#titles-and-links).
- **Check the file's storage order before you read by runs.** They're always row-major, and give wrong values from any other order, with no error. See [Reading from chunks](#reading-from-chunks).
- **Pass a file's sizes to `Shape.from_sizes` or `Shape.from_named_sizes`.** The other ways to make a shape panic on a negative size. See [Shapes from a file's header](#shapes-from-a-files-header).

## The notation
Terms are separated by commas. Indexes and ranges mean what they do in Python and NumPy.

| Term | What it does |
|-|-|
| `3`, `-1` | Picks one position, and drops the axis. Positions start at 0, and negative ones count from the end. It's an error if it's outside the axis. |
| `1:-1`, `::2`, `::-1`, `:` | Picks `start:stop:step`, without the stop. Any part can be left out. It's clipped to the axis, and may be empty. The step can't be 0. |
| `...` | Stands for all the axes that aren't mentioned. There can be one, and it's taken to be at the end if it's missing. |
| `lat=10:20`, `"sea level"=0` | Picks from the axis of that name, which has to be one that the ellipsis stands for. It can go anywhere in the selection. |
| `newaxis`, `None` | Inserts an axis of size 1. |
| `emptyaxis` | Inserts an axis of size 0. Composing `newaxis` with `0:0` needs it. |

## Titles and links
**Put `view.pinned_selection()` in a link,** and in anything else that's kept. `compose` and `view.selection()` give a short text that suits a title, but it only holds for the shape that it was made on. Below, the title would pick 18 times from the grown array, where the user saw 6.

```stet
import grids/array_slice { Shape, parse }

fn main() {
  grid = Shape.named([("time", 12), ("lat", 180), ("lon", 360)])
  view = parse("time=6:12").resolve(grid).select(parse("lat=-1"))
  title = "{view.selection()}"
  link = "{view.pinned_selection()}"
  Console.print(title)  // time=6:, lat=179
  Console.print(link)  // time=6:12, lat=179, lon=0:360

  grown = Shape.named([("time", 24), ("lat", 180), ("lon", 360)])
  Console.print("{parse(link).resolve(grown).shape()}")  // (time=6, lon=360)
}
```

A pinned selection holds while axes grow at their ends, but not if they shrink or are rearranged. It may then pick other data with no error.

## Shapes from a file's header
**Pass a file's sizes to `Shape.from_sizes` or `Shape.from_named_sizes`,** which take any Ints. `Shape(…)` and `Shape.named(…)` panic on a negative size, so with those a damaged header would stop your program.

```stet
import grids/array_slice { Shape }

fn main() {
  names = ["time", "lat", "lon"]
  sizes = [12, -1, -5]
  shape = Shape.from_named_sizes(List.filled_by(3, k => (names[k], sizes[k]))) catch error {
    Console.print("{error}")  // the size of axis "lat" is -1, but must be at least 0
    return
  }

  Console.print("{shape}")
}
```

A name can be `none`, for a file that only names some axes. A `NegativeSize` has the first negative `size`, with its `axis` and `name`. Its text gives the axis's number, counting from 0, if it has no name.

## Reading from chunks
Zarr, HDF5 and NetCDF-4 store an array in chunks. Give `view.pieces` one chunk size for each of the array's axes, and it says which chunks to fetch, what to take from each and where that goes.

**Check the file's storage order before you read by runs.** The package isn't told the order, and its runs are always row-major, which Zarr calls `"order": "C"`. For any other order they give wrong values, and even padding, with no error. A Zarr version 2 file may say `"order": "F"`, which is column-major, so read that as "Column-major chunks" shows below. In version 3, it's a `transpose` codec that changes the order. Refuse any order that your reader doesn't handle.

### Row-major chunks
This program is demo/chunks.stet. It copies each piece from its chunk to its place in the result.

```stet
import grids/array_slice { Shape, parse }

// Stands for your own code, which fetches one chunk and decodes it, padding included.
fn load_chunk(chunk: [Int]) -> List<Int> {
  List.filled_by(3 * 4, at => (chunk[0] * 3 + at / 4) * 10 + chunk[1] * 4 + at % 4)
}

fn main() {
  shape = Shape.from_named_sizes([("lat", 5), ("lon", 7)])
  view = parse("lat=2:4, lon=::-3").resolve(shape)
  pieces = view.pieces([3, 4])
  Console.print("{view.shape()} from {pieces.total} chunks")  // (lat=2, lon=3) from 4 chunks

  var result = List.filled(2 * 3, 0)
  for piece in pieces {
    stored = load_chunk(piece.chunk)

    // The two views' elements pair off in order, but their runs may have different lengths.
    var taken = List<Int>(), done = 0
    for run in piece.in_chunk.runs() { taken.extend(stored[run.start..run.start + run.length]) }
    for run in piece.in_result.runs() {
      for i in 0..run.length { result[run.start + i] = taken[done + i] }
      done += run.length
    }
  }

  Console.print("{result}")  // [26, 23, 20, 36, 33, 30]
}
```

With a size of 4, chunk 0 holds positions 0 to 3 of that axis, chunk 1 holds 4 to 7, and so on. Each chunk is stored at its full size, so one at the array's edge has padding, which is never picked. Pieces come in row-major order of their chunks, even if the selection goes backward, and an empty result has none.

| A piece's | What it is |
|-|-|
| `chunk` | The chunk's number along each of the array's axes. |
| `in_chunk` | What to take, as a `View` of an array with the chunk's full sizes and the array's names. It drops and inserts the axes that the original view does, and goes in the same directions. |
| `in_result` | Where to put it, as a `View` of an array with the result's shape. It keeps every axis, and its steps are all 1. |
| `is_whole` | Whether every element of the chunk is selected, apart from padding. A tool that overwrites a selection needn't read such a chunk first. |

Chunk sizes can be any whole numbers, so pass them straight from a file's header. A `ChunkError` is the first of these that applies, and the first two apply even to an empty result.

| Case | Its text |
|-|-|
| `:wrong_size_count` | `the array has 2 axes, but the chunks have 1` |
| `:size_below_one` | `the chunk size of axis "lat" is 0, but must be at least 1` |
| `:too_many_chunks` | `the selection touches more than 9223372036854775807 chunks` |

### Column-major chunks
A piece's spans give positions along each axis, so they hold whatever the storage order. Use `piece.in_chunk.spans()` in place of its runs. `piece.in_result.runs()` is still right, since it's about your own row-major result. This is demo/column_major.stet, and works for any number of axes:

```stet
import grids/array_slice { Piece, Shape, View, parse }

// Stands for your own code. The array holds 10 × lat + lon, and lat changes fastest in each chunk.
fn load_chunk(chunk: [Int]) -> List<Int> {
  List.filled_by(3 * 4, at => (chunk[0] * 3 + at % 3) * 10 + chunk[1] * 4 + at / 3)
}

// Where a column-major chunk stores each of a piece's elements, in the result's order.
fn column_major_offsets(piece: Piece, chunk_sizes: [Int]) -> List<Int> {
  var offsets: List<Int> = [0], stride = 1
  for axis, span in piece.in_chunk.spans() {
    along_axis = List.filled_by(span.count, i => (span.start + i * span.step) * stride)
    offsets = offsets.flat_map(outer => along_axis.map(inner => outer + inner))
    stride *= chunk_sizes[axis]
  }

  offsets
}

// The result is in row-major order, as every view's is.
fn read_column_major(view: View, chunk_sizes: [Int], load: fn([Int]) -> List<Int>) -> List<Int> {
  var count = 1
  for size in view.shape().sizes() { count *= size }

  var result = List.filled(count, 0)
  for piece in view.pieces(chunk_sizes) {
    stored = load(piece.chunk)
    taken = column_major_offsets(piece, chunk_sizes).map(offset => stored[offset])
    var done = 0
    for run in piece.in_result.runs() {
      for i in 0..run.length { result[run.start + i] = taken[done + i] }
      done += run.length
    }
  }

  result
}

fn main() {
  shape = Shape.from_named_sizes([("lat", 5), ("lon", 7)])
  block = parse("lat=2:4, lon=::-3").resolve(shape)
  Console.print("{read_column_major(block, [3, 4], load_chunk)}")  // [26, 23, 20, 36, 33, 30]
  row = parse("lat=3, lon=1:6:2").resolve(shape)
  Console.print("{read_column_major(row, [3, 4], load_chunk)}")  // [31, 33, 35]
}
```

## The calls
| Call | What it returns |
|-|-|
| `parse(text)` | A `Selection`, or it fails with a `ParseError` that has a message and a column. `"{selection}"` writes it back. |
| `Shape([12, 180])`, `Shape.named(…)` | A shape, from sizes that your own code chose. To name only some axes, fill in its `dimensions`. |
| `Shape.from_sizes([12, 180])`, `Shape.from_named_sizes(…)` | A shape from any whole numbers, such as a file header's, or it fails with a `NegativeSize`. |
| `selection.resolve(shape)` | A `View`, or it fails with a `ResolveError`. |
| `view.shape()` | The result's shape. Axes keep their names. |
| `view.spans()` | A start, step and count for each of the array's axes. They're all empty if an inserted axis is. `view.axes` has the inserted ones too, and says which are dropped. |
| `view.select(selection)` | One view of the original array, for a further selection from this view's result. That selection is clipped and checked against the result, and not the array. |
| `view.selection()` | A short selection that gives this view, for the same shape. It picks by name if it can. |
| `view.pinned_selection()` | The selection to put in a link, which still picks the same positions once the array has grown. |
| `compose(first, second, shape)` | One selection that does the work of both, for that shape. It's the one that the view of the two in turn gives. |
| `view.runs()` | An iterator of `Run { start, length }`, in elements, for row-major storage only. Reading them in turn gives the result, but gives wrong values from storage in any other order. Its `element_count` is their total length. |
| `view.forward()` | The same elements with backward axes turned around. Its runs are in storage order, so `::-1` takes one read and not one for each element. |
| `view.pieces(chunk_sizes)` | An iterator with a `Piece` for each chunk that holds a selected element, or it fails with a `ChunkError`. Its `total` is their number, and is known at once. |

## Fine points
### Names
A name needs no quotes if it starts with a letter or an underscore, and has only those, ASCII digits and combining marks (Unicode's category M), as `พื้น` does. Names are compared exactly, case included, so an ö that's one character and an ö that's two are different.

Two axes can share a name, but picking by that name is then an error. So is picking an axis twice, whether by name both times or once by position, as `0, time=1` does if `time` is the first axis.

A shape's text writes each name as a selection's does, in quotes only if it needs them, as in `("sea level"=3, lat=180)`. A `ResolveError`'s always puts it in quotes. Inside quotes, `""` stands for a quote. So a user can copy a name from either into a selection.

The notation has no escapes, so a control character in a name, such as a newline, is written as it is. A log escapes those, and quotes too, so show users the text itself, as `Console.print` does.

### How a selection is written
A selection that was parsed keeps its own terms. Those with names are written first, and an ellipsis at the end is left out, so `0, ..., lat=1` is written as `lat=1, 0`.

If all of the array's axes have names, `compose` and `view.selection()` pick by name, whatever the user typed. The picks are in the array's order, and an axis whose pick would be `:` is left out, so `3, :, ::-2` on `(time=12, lat=180, lon=360)` gives `time=3, lon=::-2`. An axis of size 0 has the pick `0:0`, so it's never left out. If every axis is left out, the text is `...`.

They give a term by position for every axis instead if an axis has no name, the result has an inserted axis, or an axis that would be picked shares its name with another. So on `(x=3, x=4, y=5)`, `1` is written as `1, :, :`, but `y=1` keeps its name.

A pinned selection has a term for every axis, in the view's order, and is `...` if there are none. It picks by name if each of the array's axes has a name that no other has and the result has no inserted axis, and otherwise by position. A range starts at its first position and stops one beyond its last, so `6::3` on 12 positions is `6:10:3`. Only a backward range that reaches 0 has no stop, as in `11::-1`. A range of one position has a step of 1, and an empty one is `0:0`.

### Spans
Reading by the spans gives the result, with one exception. An array with no axes has no spans, so only `view.shape()` and `view.runs()` show that `emptyaxis` selects nothing from it.

A `Span` with fewer than two positions has a step of 1, and an empty one starts at 0. Its fields are read-only, so `span.count -= 1` doesn't compile. Loop with `for i in 0..span.count`, and make a new span with `Span(start, step, count)`. Spans can be compared, printed, and saved as `Json` or `Bytes`.

### Time and memory
Runs are worked out one at a time, and take no more memory however many there are. Each takes about 3 to 30 ns with up to four axes, and up to 8 ns more for each further axis.

Pieces are worked out one at a time, and take no more memory however many there are. Each takes about 300 ns with three named axes, and chunks that a step jumps over take no time. An array that's too large for runs can still be split. A piece's views have their own limit, so `runs()` fails on one if its chunk or the result has more than 2^63 - 1 elements, but `spans()` still works.

## What's proved
These hold for every `Selection`, `Shape` and list of chunk sizes, with any number of axes. Whether a text is read as the right `Selection`, and written back rightly, is only tested.

### The three promises in SPEC.md
- **A composed selection picks exactly the elements that the two would pick in turn,** in the same order and with the same shape. So does a composed view.
- **A range is clipped to the array, and a single index outside it is an error.** A range picks each step from its clipped start to its clipped stop, and nothing outside the axis.
- **The runs cover every selected element once, and no others.** They come in the result's order.

### Resolving and composing
- The terms before the ellipsis go to the first axes, and those after it to the last. A pick by name goes to the one axis that has that name, and any other axis is kept whole.
- Resolving fails exactly when there are more picks than axes, an index is outside its axis, a name belongs to no axis or to several, or an axis is picked twice. Composing fails exactly when one of the two selections would.
- Whatever a `ResolveError` blames is really at fault. If the second of two selections fails, the error is about the first one's result.
- A result's shape has the count and the name of each axis that isn't dropped. It has room for exactly the elements that are selected.

### Reading by spans and runs
- Each of the array's axes has one span, which stays inside it. It's the one that was picked from that axis, unless an inserted axis is empty.
- If the array has any axes, looping over the spans gives the result's elements in order, and no others.
- No run could be joined to the next. Runs are refused only if something is selected from an array of more than 2^63 - 1 elements.
- `forward()` keeps the shape, and its runs cover the same elements. They're in storage order with a gap after each, so they're as few as can be.

### Titles and links
- A view's `selection()` resolves back to that view. Composing gives the same selection as the view of the two in turn.
- That selection picks by name exactly when every axis has a name, none is inserted, and none that needs a pick shares its name. An axis needs a pick unless it's kept whole and in order, and one of size 0 always does.
- By name, it has just the picks that are needed, in the array's order. Each is the pick that the axis would have by position, and none is `:`.
- A pinned selection picks the same positions, in the same order and with the same shape, from any array that differs only in having larger sizes, or from the same array.
- A pinned selection has a term for every axis, in the view's order. It picks by name exactly when each axis has a name that no other has and none is inserted.

### Chunks
- Copying every piece from its chunk to its place gives exactly the view's result. It fills each place once, and never takes padding.
- A piece's `in_chunk` is a view of its whole chunk, with the array's names, and drops and inserts the axes that the original view does. Its `in_result` is a view of the result, with steps of 1. The two have the same shape.
- Pieces come in row-major order of their chunks. No chunk comes twice or has nothing selected, and `total` is the number that come.
- A piece is whole exactly when it takes all of its chunk but the padding.
- Splitting fails exactly when the number of sizes is wrong, one is below 1, or more than 2^63 - 1 chunks are touched. The `ChunkError` is the first of those that applies, and blames the first axis that's at fault.

### Damaged or hostile input
- `Shape.from_sizes` and `Shape.from_named_sizes` never panic, and fail exactly when a size is negative. The error has the first such size, and its axis's number and name. Otherwise the shape has just the sizes and names that were given.
- No call panics or overflows, whatever text it's given. That leaves out running out of memory, and a negative size or a step of 0 that your own code puts straight into a `Shape`, a `Range` or a `Span` (see "What's checked at run time").
- Parsing, composing and reading all of the runs or pieces always end.

## What's only tested
- The parser reads the right selection from a text, and a selection's text reads back the same.
- A view's selection, or its pinned one, spells each index and range as described, such as `179` for `-1`, and leaves out the right bounds.
- A name in a shape's or an error's text can be copied into a selection.
- The right one of a selection's several faults is reported, errors are worded as shown, and a `ParseError` has the right column.
- A composed view that selects nothing has spans with the right starts and steps.
- A caller who changes a `Span`'s field gets a compile error, and a span's saved form stays the same.
- The proofs' definitions of row-major order and of a chunk's layout are the right ones.
- The examples on this page print what they show. The column-major one also reads the right values for selections and chunks with up to four axes.
- The total of pieces comes at once, and chunks that a step jumps over take no time. The memory that pieces take was measured by hand.

The tests compare the package with a plain model that moves real elements around and sorts them into chunks (tests/model.tests), and the parser and printer with a plain reader (tests/reader.tests). The reader gets every text of up to five tokens from a set of 13, numbers of up to 100 bits, names from all over Unicode and selections of hundreds of terms.

## What's checked at run time
A size can't be negative and a step can't be 0. If your own code builds a `Shape`, a `Range` or a `Span` that breaks this, it panics there. So make a shape from a file's numbers with `Shape.from_sizes` or `Shape.from_named_sizes`, and pass other numbers from outside through `Count.of` or `Step.of`. `parse` refuses a step of 0 with an error.

## Working on the package
Run `stet prove` and `stet test --scripts` in this folder. array_slice.stet is what callers import, and src/ has the code, with each function's claims at its top. proved.stet has the claims that take several calls to state, and src/lemmas/ has the reasons behind them all. NOTES.md lists the rules that must always hold.
