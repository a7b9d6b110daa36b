// A selection that has been resolved against a shape.

must not panic

part lemmas/view, lemmas/pinning

import ./axis { Axis, all_after, all_before, are_forward_of }
import ./compose { compose_axes, is_composition }
import ./layout {
  count_by_spans, elements_in, offset_by_spans, offset_of, picked_count, split_offset, stored_count,
}
import ./pieces { ChunkError, Pieces, are_sizes_for, chunks_touched, is_first_fault }
import ./resolve { ResolveError, are_resolved, has_index_outside, is_true_of, picks_in }
import ./runs { Runs, TooLarge }
import ./selection { Selection, Term }
import ./shape { Dimension, Shape, is_grown_from }
import ./span { Range, Span }
import ./writing {
  is_written, picks_meet_their_axes, resolves_back, terms_for, write_selection,
  written_spells_the_terms,
}

// A selection never reorders axes, so one list holds both the array's and the result's, in order.
pub type View { pub readonly axes: List<Axis> }

internal fn View.new(take axes: List<Axis>) -> View { View { axes } }

// The shape of the result.
pub fn View.shape(self) -> Shape {
  // The other claims use this shape, so this one says what it is without calling Axis.after.
  spec remaining = @axes.filter(axis => axis.role is not :dropped)
  claim result.dimensions.size == remaining.size
  claim every k, dimension in result.dimensions {
    dimension.size == remaining[k].span.count and dimension.name == remaining[k].source.name
  }

  // It has room for exactly the elements that the runs hold.
  claim elements_in(result.dimensions) == picked_count(@axes)

  proof shapes_hold_the_elements(@axes)
  Shape { dimensions: @axes.filter_map(axis => axis.after()) }
}

// The shape of the array that's selected from.
pub fn View.source(self) -> Shape {
  claim elements_in(result.dimensions) == stored_count(@axes)

  proof shapes_hold_the_elements(@axes)
  Shape { dimensions: @axes.filter_map(axis => axis.before()) }
}

// A start, step and count for each of the array's axes, including those that an index drops.
// An inserted axis has no span, so if one is empty they all are, and a caller who follows them
// reads nothing. An array with no axes has no spans to say that, so ask the shape.
pub fn View.spans(self) -> List<Span> {
  spec dimensions = all_before(@axes)

  // Each of the array's axes has one span, which is inside it.
  claim result.size == dimensions.size
  claim every i, span in result { span.fits(dimensions[i].size) }

  // It's the one that was picked from that axis.
  claim if has_empty_insertion(@axes) {
    every span in result { span.count == 0 }
  } else {
    result == own_spans(@axes)
  }

  // Following the spans gives the result's elements in order, and no others.
  claim if dimensions.size > 0 { count_by_spans(result) == picked_count(@axes) }
  claim every n in 0..picked_count(@axes) {
    offset_by_spans(result, dimensions, n) == offset_of(@axes, n)
  }

  proof own_spans_pick_the_same(@axes)
  is_emptied = @axes.any(axis => axis.role is :inserted and axis.span.count == 0)
  @axes.filter_map(axis => {
    if axis.role is :inserted { none } else if is_emptied { Span.empty() } else { axis.span }
  })
}

// Selects from this view's result, and returns a single view of the original array. An error is
// about this view's result, so an index can be outside it though the array has room.
pub fn View.select(self, selection: Selection) -> View fails ResolveError {
  claim if selection.resolve(@shape()) returns second {
    succeeds and is_composition(result.axes, @axes, second.axes)
  } else {
    fails
  }

  claim if fails ResolveError(error) { is_true_of(error, selection, @shape().dimensions) }
  claim terminates

  View(compose_axes(@axes, selection.resolve(@shape()).axes))
}

// The runs to read from an array that's stored in row-major order. Reading them one after another
// gives the result's elements in row-major order too.
pub fn View.runs(self) -> Runs fails TooLarge { Runs(@axes) }

// A piece for each chunk that holds a selected element, in row-major order of the chunks. There has
// to be one chunk size for each of the array's axes, and none for an inserted one.
pub fn View.pieces(self, chunk_sizes: [Int]) -> Pieces fails ChunkError {
  // What the pieces hold is in proved.stet.
  spec dimensions = all_before(@axes)
  claim succeeds
    == (are_sizes_for(chunk_sizes, dimensions)
      and chunks_touched(@axes, chunk_sizes) <= Int.max_value())
  claim if fails ChunkError(error) { is_first_fault(error, dimensions, chunk_sizes) }

  Pieces(self, chunk_sizes)
}

// The same elements in storage order, with each backward axis turned around. Its runs only ever
// move forward, and are as few as can be.
pub fn View.forward(self) -> View {
  // What this means for the runs is in proved.stet.
  claim are_forward_of(result.axes, @axes)
  claim result.shape() == @shape() and result.source() == @source()

  axes = @axes.map(axis => axis.forward())
  proof forward_keeps_dimensions(axes, @axes)
  View(axes)
}

// A selection that gives this view when it's resolved against the same shape. If it can, it picks
// by name, and leaves out the axes that are kept whole. Otherwise it has a term for every axis.
// It suits a title. A link needs `pinned_selection`, since this may pick other data from a larger
// array.
pub fn View.selection(self) -> Selection {
  claim result.resolve(@source()) == self
  claim is_written(result, @axes, :short)

  // No pick by name is `:`.
  claim every named in result.named {
    named.pick is not :range(Range { start: none, stop: none, step: 1 })
  }

  selection = write_selection(@axes, :short)
  proof written_spells_the_terms(selection, @axes, :short, all_before(@axes))
  proof resolves_back(@axes, terms_for(@axes, :short))
  selection
}

// The selection for a link. It has a term for every axis, and picks the same positions after axes
// have grown at their ends, but not if they shrink or are rearranged. If it can, it picks by name.
pub fn View.pinned_selection(self) -> Selection {
  // What it picks from a larger array is in proved.stet.
  claim is_written(result, @axes, :pinned)

  write_selection(@axes, :pinned)
}

// The claims above are written in these terms.

pub spec fn has_empty_insertion(axes: [Axis]) -> Bool {
  any axis in axes { axis.role is :inserted and axis.span.count == 0 }
}

// What's picked from each of the array's own axes.
pub spec fn own_spans(axes: [Axis]) -> [Span] {
  axes.filter_map(axis => if axis.role is :inserted { none } else { axis.span })
}
