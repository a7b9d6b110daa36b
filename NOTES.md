# Notes

## Rules that must always hold
1. A composed selection picks exactly the elements that the two would pick in turn, in the same order. It's the same selection that the view of the two in turn gives.
2. A range is clipped to the array, so it's never an error and never picks anything outside it. A single index is an error exactly when it's outside the array.
3. The runs cover every selected element once, and no others. So do the runs of a view's `forward()`, which are in storage order.
4. There's one span for each of the array's axes. If it has any, reading by them gives exactly the selected elements, in order.
5. A caller can't change a `Span`'s fields. Trying to is a compile error.
6. A pick by name goes to the only axis that has that name, or is refused.
7. A selection that's written out as text reads back as the same selection, and a text that parses never changes its meaning in a later version.
8. Any name that a shape or a resolve error shows can be copied as it stands into a selection, and is read there as that same name.
9. In a composed selection, or one that a view gives of itself, an axis that's picked by name is never given the pick `:`.
10. A view's pinned selection picks the same positions, in the same order and with the same shape, from any array that differs only in having larger sizes.
11. Copying every piece from its chunk to its place gives exactly the view's result, and fills each place once. No chunk comes twice or has nothing selected, and the total is the number of pieces that come.
12. Making a shape from a header's numbers fails exactly when one is negative. Otherwise the shape has just those sizes and names.
13. No text, shape, header or chunk size, however large its numbers, crashes the caller or gets an answer that has overflowed.

## Other rules
These are the ones that neither SPEC.md nor README.md gives.
- An empty text selects the whole array. Spaces between tokens and a comma at the end are allowed, but square brackets aren't, since NumPy's users could mean a list of indexes by them.
- A range's numbers can be of any size, and those beyond 64 bits are written back as the nearest that fit. An index beyond 64 bits is a parse error.
- If a name without quotes isn't followed by `=`, the parse error says that a name needs quotes if it has spaces or punctuation. After a name in quotes, it only says that `=` was expected.
- Quoting is only for text. The names that a selection, a shape or an error holds have none.
- An inserted axis has no name. It goes where it stands among the positional terms, so named terms don't move it. Once a later index has dropped it, it no longer keeps a view from being written by name.
- An empty inserted axis empties `view.spans()`, but the other axes in `view.axes` keep their counts.
- An index outside its axis is an error even if another axis makes the result empty.
- If a selection has several faults, one is reported: too many picks, or else the first bad name, or else the first axis whose index is outside it.
- An error calls an axis by its name, or else by its number from 0. For the second of two selections, it counts axes in the first one's result. A chunk error counts them in the original array, since the sizes are its own.
- An inserted axis takes no chunk size. A chunk may be larger than the array, and an array with no axes is one chunk.
