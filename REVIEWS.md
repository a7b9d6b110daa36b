# Reviews

## 2027-01-08, at 148ee7b
No bug was found.

### What was tried
All of it ran in built programs that added the package as README.md says.
- **400,000 random chains of up to four selections,** against a model made of Python's ranges. They had up to 60 axes, sizes up to 2^63 - 1, bounds beyond 64 bits, inserted axes, and odd, shared and missing names. Every shape, span, composed text, error and total of pieces agreed, and so did each view's first 40 runs, its first 40 forward runs and its first 12 pieces.
- **Names.** Every Unicode character but tab, newline and `;`, alone and after a letter, was picked, written and read back. Each that Unicode 14 assigns is in quotes only if it needs them.
- **Texts that resemble the notation,** such as `[1:2]`, `None:3`, `lat:5`, `1e3` and curly quotes. Each is refused, and none is misread.
- **Large input.** Numbers of 50 million digits, a million inserted axes, 300,000 names and a chain of 300,000 selections each took under 2 s. 27 million pieces took 14 MB, and runs and pieces come as fast as README.md says.
- **Misuse.** Changing or forging a `Span`, an `Axis`, a `View` or the total of pieces doesn't compile. A saved `Span` that breaks its rules is refused.
- README.md's two examples print what it says, and `stet release` passes.

### For the owner to decide
Each of these looks deliberate, but could hurt a user.
1. **Should a negative array size be an error?** `Shape([size, 5])` panics in the caller if `size` is -1. README.md says to pass such numbers through `Count.of`, but also to pass chunk sizes straight from a file's header. A reader that does that with the array's sizes too is stopped by a damaged file.
2. **Should a composed selection outlive its shape?** The last ticket puts it in links, but it only holds for the shape that it was composed on. On `(time=12, lat=180, lon=360)`, `time=6:12` and then `lat=-1` give `time=6:, lat=179`. Once the array has grown to 24 times, that link picks 18 of them, where the user asked for 6, and nothing warns of it.

The other gaps that README.md names are as it says, and earlier tickets settled them: `emptyaxis` on the shape `()` has no spans to show that it's empty, and a control character in a name is written as it is. The fallback for a shared name, which NOTES.md asks about, always resolved back to its view.
