# Reviews

## 2027-01-08, at 148ee7b
No bug was found.

### What was tried
All of it ran in built programs that added the package as README.md says.
- **400,000 random chains of up to four selections,** against a model made of Python's ranges. They had up to 60 axes, sizes up to 2^63 - 1, bounds beyond 64 bits, inserted axes, and odd, shared and missing names. Every shape, span, composed text, error and total of pieces agreed, and so did each view's first 40 runs, its first 40 forward runs and its first 12 pieces.
- **Names.** Every Unicode character but tab, newline and `;`, alone and after a letter, was picked, written and read back. Each that Unicode 14 assigns is in quotes only if it needs them.
- **Texts that resemble the notation,** such as `[1:2]`, `None:3`, `lat:5`, `1e3` and curly quotes. Each is refused, and none is misread.
- **Large input.** Numbers of 50 million digits, a million inserted axes, 300,000 names and a chain of 300,000 selections each took under 2 s. 27 million pieces took 14 MB, and runs and pieces come as fast as README.md says.
- **Misuse.** Changing or forging a `Span`, an `Axis`, a `View` or the total of pieces doesn't compile. A saved `Span` that breaks its rules is refused.
- README.md's two examples print what it says, and `stet release` passes.

### For the owner to decide
Each of these looks deliberate, but could hurt a user.
1. **Should a negative array size be an error?** `Shape([size, 5])` panics in the caller if `size` is -1. README.md says to pass such numbers through `Count.of`, but also to pass chunk sizes straight from a file's header. A reader that does that with the array's sizes too is stopped by a damaged file.
2. **Should a composed selection outlive its shape?** The last ticket puts it in links, but it only holds for the shape that it was composed on. On `(time=12, lat=180, lon=360)`, `time=6:12` and then `lat=-1` give `time=6:, lat=179`. Once the array has grown to 24 times, that link picks 18 of them, where the user asked for 6, and nothing warns of it.

The other gaps that README.md names are as it says, and earlier tickets settled them: `emptyaxis` on the shape `()` has no spans to show that it's empty, and a control character in a name is written as it is. The fallback for a shared name, which NOTES.md asks about, always resolved back to its view.

## 2027-01-08, second review, at 808161e
No bug was found. This one looked where the first didn't, and the first's two questions still stand.

### What was tried
- **Chunks inside chunks,** as in a sharded Zarr array. 100,000 random chains of selections and `forward()` were split, and each piece was split again, with its two views passed on as text. Reading all of the runs, and copying all 337,000 inner pieces, gave the elements that a model in Python did, in order, each once and with no padding.
- **Earlier versions (rule 11).** 500,000 texts, some damaged, went to the parser as it was after four earlier tickets. Each that parsed then parses to the same selection now. Every error's column agreed with its offset, in any script.
- **JavaScript and Wasm builds,** as a viewer in a browser would need. Run under Node, both gave the native build's answers on 30,000 composed views with sizes, steps and chunks around 2^31, 2^53 and 2^63.
- **Time for one run.** 330,000 mixes of 12 kinds of pick, on arrays of up to 8 × 10^17 elements, each gave their first 1,000 runs, forward or not, within 1 ms. 400,000 long names in reverse order, with and without a fault at the end, took at most 0.3 s.
- **Saving.** Terms, dimensions, spans and runs in a caller's record read back from JSON and bytes. JSON with a step of 0 or a negative size is refused, and none of 50,000 one-byte changes to the saved bytes caused a panic. Decoding a `View` doesn't compile.
- **Callers.** Copying runs or pieces halfway through, using a selection as a map's key, mixing names with positions, giving the demo odd arguments, and `stet prove deps` in a program that added the package.

### For the owner to decide
3. **Should column-major storage be covered, or README.md warn of it?** NOTES.md leaves it out, and README.md says that chunks are row-major. But it offers pieces for Zarr, whose version 2 files may say `"order": "F"`, and the package can't be told so. With its chunks stored that way, demo/chunks.stet prints `[17, 23, 22, 54, 31, 30]` for `[26, 23, 20, 36, 33, 30]`, with no error, and 54 is padding.

### Seen, and harmless
- A piece that's split again no longer knows what's padding. On `(10)` with chunks of 8 and then 4, `:` gives a last inner piece that isn't whole. That costs a writer one read, and no piece was ever wrongly called whole.
- A parsed selection is written back with its names first and without a final ellipsis, so `0, ..., lat=1` becomes `lat=1, 0`. It means the same.
