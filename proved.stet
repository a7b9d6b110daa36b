// This file is only here for its proofs, and the package's users can't import it.
//
// It says what the runs cover without using the order that they come in, so that a mistake in the
// definition of that order can't hide a lost or a repeated element. In the same way, it says what a
// name picks without using the definition of matching, and what the pieces copy without using the
// way that they're worked out.

part src/lemmas/runs_cover_the_view, src/lemmas/pieces_fill_the_result
part src/lemmas/piece_order, src/lemmas/whole_pieces

import ./src/axis { Axis, all_after, all_before, are_forward_of, is_forward_of }
import ./src/chunked_axis {
  AxisPiece, ChunkedAxis, is_axis_piece, later_piece_has_later_chunk, position_has_a_piece,
}
import ./src/layout {
  join_offset, last_axis, last_offset, offset_is_stored, offset_of, picked_count, span_is_inside,
  stored_count,
}
import ./src/pieces {
  ChunkError, Piece, are_chunked, axis_pieces, chunk_axes, chunk_numbers, chunked_axes, is_made_of,
  are_sizes_for, chunks_touched, piece_total, result_axes,
}
import ./src/resolve { has_its_axis, is_matched, is_resolved, pick_named, picks_in, spelled_out }
import ./src/runs { Run, TooLarge }
import ./src/selection { NamedPick, Selection }
import ./src/shape { Dimension, Shape, is_grown_from }
import ./src/span { Count, Span }
import ./src/view { View, pinned_picks_the_same }

// A pick by name is never ambiguous, ignored or given to another axis: just one axis has that name,
// and it gets that pick.
pub proof fn name_picks_its_axis(selection: Selection, shape: Shape, k: Int) {
  require 0 <= k < selection.named.size

  spec named = selection.named[k]
  claim if selection.resolve(shape) returns view {
    shape.dimensions.count(dimension => dimension.name == named.name) == 1
      and any axis in view.axes {
        axis.source.name == named.name and is_resolved(axis, :pick(named.pick), axis.source)
      }
  }

  if is_matched(selection, shape.dimensions) {
    from = picks_in(selection.leading)
    to = shape.dimensions.size - picks_in(selection.trailing)
    prove has_its_axis(selection.named, k, shape.dimensions, from, to)
    if shape.dimensions.find_where(dimension => dimension.name == named.name) is some(at) {
      count_differs_at(shape.dimensions, at, dimension => dimension.name == named.name, _ => false)
      pick_is_found(selection.named, k)
      terms = spelled_out(selection, shape.dimensions)
      place = selection.leading.size + at - from
      prove terms[place] == :pick(named.pick)
      middle = terms[selection.leading.size..place]
      prove terms[..place] == selection.leading + middle
      prove picks_in(terms[..place]) == at
    }
  }
}

proof fn pick_is_found(named: [NamedPick], k: Int) {
  require 0 <= k < named.size, every j in k + 1..named.size { named[j].name != named[k].name }
  claim pick_named(named, named[k].name) == named[k].pick
}

// A link picks what the user saw from an array that has grown: the same positions of each axis, in
// the same order and with the same shape.
pub proof fn link_outlives_growth(view: View, grown: Shape) {
  require is_grown_from(grown.dimensions, all_before(view.axes))

  claim view.pinned_selection().resolve(grown) returns later
    and later.shape() == view.shape()
    and later.spans() == view.spans()

  pinned_picks_the_same(view, grown)
}

// Lists every offset that a caller who follows the runs would read.
pub fn offsets_read(view: View) -> List<Int> fails TooLarge {
  // Only an array whose offsets don't fit in an Int is refused.
  claim fails == (picked_count(view.axes) > 0 and stored_count(view.axes) > Int.max_value())

  // Every selected element is read, and no other is.
  claim if succeeds {
    every offset: Int { result.has(offset) == is_selected(view.axes, offset) }
  }

  // Nothing is read twice, or from outside the array.
  claim if succeeds {
    every j in 0..result.size {
      every i in 0..j { result[i] != result[j] }
    }
  }

  claim if succeeds {
    every offset in result { 0 <= offset < stored_count(view.axes) }
  }

  // They're read in the result's order.
  claim if succeeds {
    result.size == picked_count(view.axes) and are_in_order(result, view.axes)
  }

  // The runs come to an end. Endless ones would meet all of the claims above.
  claim terminates

  var runs = view.runs(), offsets = List<Int>()
  loop {
    invariant offsets.size == runs.position() and runs.element_count == picked_count(view.axes)
    invariant every n in 0..runs.element_count { runs.offset_at(n) == offset_of(view.axes, n) }
    invariant are_in_order(offsets, view.axes)
    decreases runs.element_count - runs.position()

    run = runs.next() else break
    offsets += List.filled_by(run.length, i => run.start + i)
  }

  proof covers_once(offsets, view.axes)
  offsets
}

// Lists the runs that a caller gets by asking for storage order.
pub fn forward_runs(view: View) -> List<Run> fails TooLarge {
  claim fails == (picked_count(view.axes) > 0 and stored_count(view.axes) > Int.max_value())

  // They hold the elements that the view itself selects, and no others.
  claim if succeeds {
    every offset: Int {
      is_in_a_run(result, offset) == is_selected(view.axes, offset)
    }
  }

  // Each begins beyond the end of the one before, and there's a gap, so fewer runs wouldn't do.
  claim if succeeds { are_rising_apart(result) }

  claim terminates

  forward = view.forward()
  spec axes = forward.axes
  proof forward_selects_the_same(axes, view.axes)
  var runs = forward.runs(), found = List<Run>()
  spec var offsets = List<Int>()
  loop {
    invariant offsets.size == runs.position() and runs.element_count == picked_count(axes)
    invariant are_in_order(offsets, axes)

    // The runs so far hold the elements so far.
    invariant every offset: Int { is_in_a_run(found, offset) == offsets.has(offset) }

    // They're in storage order, and the next element lies beyond them all.
    invariant are_rising_apart(found)
    invariant if found.last() is some(last) and runs.position() < runs.element_count {
      last.start + last.length < offset_of(axes, runs.position())
    }

    decreases runs.element_count - runs.position()

    run = runs.next() else break
    proof one_more_run(found, offsets, run)
    found.push(run)
    spec offsets += range_list(run.start, run.start + run.length)
    prove if runs.position() < runs.element_count {
      offset_of(axes, runs.position() - 1) < offset_of(axes, runs.position())
    } by {
      offsets_rise(axes, runs.position())
    }
  }

  proof covers_once(offsets, axes)
  found
}

// Lists the pieces that a caller gets by splitting a view.
pub fn all_pieces(view: View, sizes: [Int]) -> List<Piece> fails ChunkError {
  // As many come as the total says.
  claim if view.pieces(sizes) returns split {
    succeeds and result.size == split.total
  } else {
    fails
  }

  claim terminates

  // Each has something selected, and copies the right element to each of its places.
  claim if succeeds {
    every piece in result {
      has_its_shapes(piece, view, sizes) and copies_rightly(piece, view, sizes)
    }
  }

  // Each place in the result is filled by just one piece.
  claim if succeeds {
    every place in 0..picked_count(view.axes) { is_filled_once(result, place) }
  }

  // They're in row-major order of their chunks, and no chunk comes twice.
  claim if succeeds {
    every j in 0..result.size {
      every i in 0..j {
        comes_before(result[i].chunk, result[j].chunk) and result[i].chunk != result[j].chunk
      }
    }
  }

  // A piece is whole exactly when it takes all that its chunk stores, apart from padding.
  claim if succeeds {
    every piece in result {
      piece.is_whole == takes_everything(piece, all_before(view.axes), sizes)
    }
  }

  var pieces = view.pieces(sizes), found = List<Piece>()
  spec chunked = chunked_axes(pieces)
  spec total = pieces.total
  loop {
    invariant found.size == pieces.position() and pieces.total == total

    // The pieces so far are the ones that are numbered 0, 1 and so on.
    invariant chunked_axes(pieces) == chunked and are_first_pieces(found, chunked)
    decreases total - pieces.position()

    piece = pieces.next() else break
    found.push(piece)
  }

  proof if total > 0 {
    pieces_copy_the_view(found, chunked, view, sizes)
    places_are_filled_once(found, chunked, view.axes, sizes)
    chunks_are_in_order(found, chunked)
    whole_pieces_take_everything(found, chunked, view.axes, sizes)
  } else {
    no_chunks_no_elements(view.axes, sizes)
  }

  found
}

// One view is of the whole chunk and the other is of the result, and they have the same shape.
pub spec fn has_its_shapes(piece: Piece, view: View, sizes: [Int]) -> Bool {
  is_chunk_shape(all_before(piece.in_chunk.axes), all_before(view.axes), sizes)
    and piece.chunk.size == sizes.size
    and all_before(piece.in_result.axes) == all_after(view.axes)
    and all_after(piece.in_chunk.axes) == all_after(piece.in_result.axes)
    and piece.in_chunk.axes.map(axis => axis.role) == view.axes.map(axis => axis.role)
    and every axis in piece.in_result.axes { axis.role is :kept and axis.span.step == 1 }
}

pub spec fn is_chunk_shape(chunk: [Dimension], array: [Dimension], sizes: [Int]) -> Bool {
  chunk.size == array.size == sizes.size and every k, dimension in chunk {
    dimension.size == sizes[k] and dimension.name == array[k].name
  }
}

// The piece isn't empty, and each element that it takes is the one that the view has in the place
// where it's put.
pub spec fn copies_rightly(piece: Piece, view: View, sizes: [Int]) -> Bool {
  count = picked_count(piece.in_chunk.axes)
  count > 0 and count == picked_count(piece.in_result.axes) and every n in 0..count {
    place = offset_of(piece.in_result.axes, n)
    0 <= place < picked_count(view.axes)
      and element_at(all_before(view.axes), sizes, piece.chunk, offset_of(piece.in_chunk.axes, n))
        == offset_of(view.axes, place)
  }
}

pub spec fn is_filled_once(pieces: [Piece], place: Int) -> Bool {
  pieces.count(piece => is_selected(piece.in_result.axes, place)) == 1
}

// Whether `a` is lower at the first axis where the two differ.
pub spec fn comes_before(a: [Count], b: [Count]) -> Bool {
  any k in 0..min(a.size, b.size) { a[..k] == b[..k] and a[k] < b[k] }
}

pub spec fn takes_everything(piece: Piece, array: [Dimension], sizes: [Int]) -> Bool {
  every offset in 0..stored_count(piece.in_chunk.axes) {
    element_at(array, sizes, piece.chunk, offset) is none
      or is_selected(piece.in_chunk.axes, offset)
  }
}

// The offset in the array of what a chunk stores at this offset, or none if that's padding.
pub spec fn element_at(array: [Dimension], sizes: [Int], chunk: [Count], offset: Int) -> Int? {
  last = array.last() else return 0
  size = try sizes.last()
  number = try chunk.last()
  if size < 1 { return none }

  position = number * size + offset % size
  if position >= last.size { return none }
  row = try element_at(
    array[..array.size - 1],
    sizes[..sizes.size - 1],
    chunk[..chunk.size - 1],
    offset / size,
  )
  row * last.size + position
}

pub spec fn is_in_a_run(runs: [Run], offset: Int) -> Bool {
  any run in runs { run.start <= offset < run.start + run.length }
}

pub spec fn are_rising_apart(runs: [Run]) -> Bool {
  (every run in runs { run.length > 0 })
    and every j in 1..runs.size { runs[j - 1].start + runs[j - 1].length < runs[j].start }
}

// Whether each coordinate of the element at this offset is one that its axis's span has.
pub spec fn is_selected(axes: [Axis], offset: Int) -> Bool {
  last = axes.last() else return offset == 0
  size = last.source.size
  size > 0
    and offset >= 0
    and (any i in 0..last.span.count { last.span.at(i) == offset % size })
    and is_selected(axes[..axes.size - 1], offset / size)
}

pub spec fn are_in_order(offsets: [Int], axes: [Axis]) -> Bool {
  every n in 0..offsets.size { offsets[n] == offset_of(axes, n) }
}
