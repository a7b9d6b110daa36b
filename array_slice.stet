// Parses selections such as "1:-1, ..., ::2", and resolves them against an array's shape.

pub module

must not panic

import scan
import ./src/axis
import ./src/compose as composing { is_composition }
import ./src/parser
import ./src/pieces
import ./src/resolve { is_true_of }
import ./src/runs
import ./src/selection
import ./src/shape
import ./src/span
import ./src/view

// The array.
pub type Count = span.Count
pub type Dimension = shape.Dimension
pub type Shape = shape.Shape
pub type NegativeSize = shape.NegativeSize

// What the user asks for.
pub type Selection = selection.Selection
pub type Term = selection.Term
pub type Pick = selection.Pick
pub type NamedPick = selection.NamedPick
pub type Range = span.Range
pub type Step = span.Step
pub type ParseError = scan.ParseError

// What that comes to for one shape.
pub type View = view.View
pub type Axis = axis.Axis
pub type Role = axis.Role
pub type Span = span.Span
pub type ResolveError = resolve.ResolveError
pub type IndexOutside = resolve.IndexOutside
pub type TooManyPicks = resolve.TooManyPicks

// Where it is in storage.
pub type Run = runs.Run
pub type Runs = runs.Runs
pub type TooLarge = runs.TooLarge

// Where it is in chunked storage.
pub type Piece = pieces.Piece
pub type Pieces = pieces.Pieces
pub type ChunkError = pieces.ChunkError
pub type WrongSizeCount = pieces.WrongSizeCount
pub type SizeBelowOne = pieces.SizeBelowOne

// Reads a selection, which can then be resolved against any number of shapes.
pub fn parse(text: Str) -> Selection fails ParseError {
  claim terminates

  parser.parse(text)
}

// Returns one selection that picks from an array of this shape what `first` and then `second`
// would. It only holds for that shape, since ranges have been clipped to it. For a link, use
// the view's `pinned_selection` instead.
pub fn compose(first: Selection, second: Selection, shape: Shape) -> Selection fails ResolveError {
  // View.selection claims that its result always resolves, which the second claim leaves out.
  claim if succeeds { result == first.resolve(shape).select(second).selection() }
  claim if first.resolve(shape) returns outer {
    if second.resolve(outer.shape()) returns inner {
      succeeds
        and if result.resolve(shape) returns both {
          is_composition(both.axes, outer.axes, inner.axes)
        }
    } else {
      fails
    }
  } else {
    fails
  }

  // An error is about the first selection, unless that one resolves.
  claim if fails ResolveError(error) {
    if first.resolve(shape) returns outer {
      is_true_of(error, second, outer.shape().dimensions)
    } else {
      is_true_of(error, first, shape.dimensions)
    }
  }

  claim terminates

  first.resolve(shape).select(second).selection()
}
