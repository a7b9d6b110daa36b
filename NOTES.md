# Notes

## Open questions
SPEC.md is a brief, so these were decided here.
- **Whose rules do ranges follow?** Python's and NumPy's, which the brief's examples look like: positions start at 0, a range stops before its end, and a negative step goes backward.
- **How do names and positions mix?** A name refers to one of the axes that the ellipsis stands for. If a term also reaches that axis by position, the selection is refused, since `0, time=1` could mean two things.
- **How is the array stored?** Either densely or in chunks of one size. The package isn't told the order, so runs are always row-major, and a caller reads any other order by spans.
- **In which order are the runs?** In the selection's, so that reading them one after another gives the result. A caller who wants the fewest reads has to ask for storage order.
- **Which axis does a chunk error blame in a composed view?** The original array's, since the sizes are its own. A resolve error counts axes in the first selection's result instead.

## Rules that must always hold
1. A composed selection picks exactly the elements that the two would pick in turn, in the same order.
2. A range is clipped to the array. It's never an error, and never picks anything outside the array.
3. A single index outside the array is an error, and one inside it never is.
4. The runs cover every selected element once, and no others.
5. A selection that's written out as text reads back as the same selection.
6. No text, shape or chunk size, however large its numbers, crashes the caller or gets an answer that has overflowed.
7. There's one span for each of the array's axes. If it has any, reading by them gives exactly the selected elements, in order.
8. A view's `forward()` has the same elements, and its runs are in storage order.
9. A pick by name goes to the only axis that has that name, or is refused.
10. Any name that a shape or a resolve error shows can be copied as it stands into a selection, and is read there as that same name.
11. A text that an earlier version parsed still parses to the same selection.
12. A caller can't change a `Span`'s fields. Trying to is a compile error.
13. Copying every piece from its chunk to its place gives exactly the view's result, and fills each place once.
14. No chunk comes twice among a view's pieces or has nothing selected, and their total is the number that come.
15. Composing two selections gives the same selection as the view that applies them in turn.
16. In a composed selection, or one that a view gives of itself, an axis that's picked by name is never given the pick `:`.
17. A view's pinned selection picks the same positions, in the same order and with the same shape, from any array that differs only in having larger sizes.
18. Making a shape from a header's numbers never crashes the caller. It fails exactly when one is negative, and otherwise has just those sizes and names.

## Other rules
- An empty text selects the whole array. Spaces between tokens and a comma at the end are allowed, but square brackets aren't, since NumPy's users could mean a list of indexes by them.
- A name needs no quotes if it's made of letters, combining marks (Unicode's category M), ASCII digits and underscores, and doesn't start with a mark or a digit. Inside quotes, `""` stands for a quote.
- Names are compared exactly, case included, so an ö that's one character and an ö that's two are different.
- A selection's text and a shape's put a name in quotes only if it needs them, and a resolve error's always does. All three double a quote inside it. The names that they hold have no such quoting.
- If a name without quotes isn't followed by `=`, the parse error says that a name needs quotes if it has spaces or punctuation. After a name in quotes, it only says that `=` was expected.
- Two axes can share a name, but picking by that name is then an error. So is naming an axis twice.
- An inserted axis has no name. It goes where it stands among the positional terms, so named terms don't move it.
- A range's numbers can be of any size, and those beyond 64 bits are written back as the nearest that fit. An index beyond 64 bits is a parse error.
- An index outside its axis is an error even if another axis makes the result empty.
- If a selection has several faults, one is reported: too many picks, or else the first bad name, or else the first axis whose index is outside it.
- A span with fewer than two positions has a step of 1, and an empty one starts at 0.
- Every span is empty if an inserted axis is, so that a caller who follows them reads nothing. `newaxis` and then `1:`, on the shape (3), has the shape (0, 3) and one span, whose count is 0. `view.axes` still has the count of 3.
- An array with no axes has no spans, even if `emptyaxis` selects nothing from it. Only the shape and the runs show that.
- When two selections are composed, the second is clipped and checked against the first one's result, and its errors count axes there.
- A composed selection, and any view's `selection()`, picks by name if all of the array's axes have names, whatever the user typed. It has a pick for each axis whose term by position isn't `:`, in the array's order, and is `...` if there are none. An axis of size 0 has the term `0:0`, so it's never left out.
- That selection has a term by position for every axis instead if an axis has no name, the result has an inserted axis, or an axis that would be picked shares its name. So on `(x=3, x=4, y=5)`, `1` is written as `1, :, :`, but `y=1` keeps its name. An inserted axis that a later index has dropped doesn't count, here or in a pinned selection.
- A selection that was parsed is written back with the terms that it was given.
- A view is split by one chunk size for each of the array's axes, and none for an inserted one. A chunk may be larger than the array. Each is stored at its full size, and its padding is never picked.
- Pieces come in row-major order of their chunks, even if the selection goes backward. An empty result has none, and an array with no axes is one chunk.
- A piece's view of its chunk drops and inserts the axes that the original view does, and goes in the same directions. Its view of the result keeps every axis, with steps of 1.
- A piece is whole exactly when every element of its chunk, leaving out padding, is selected.
- The total of pieces is known at once. They come one at a time in constant memory, and chunks that a step jumps over take no time. An array that's too large for runs can still be split.
- If a split has several faults, one is reported: the wrong number of sizes, or else the first size below 1, or else more than 2^63 - 1 pieces. The first two are errors even if the result is empty.
- An error about a chunk size or an array's size names or numbers its axis as a resolve error does.
