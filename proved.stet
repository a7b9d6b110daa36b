// This file is only here for its proofs, and the package's users can't import it.
//
// It says what the runs cover without using the order that they come in, so that a mistake in the
// definition of that order can't hide a lost or a repeated element. In the same way, it says what a
// name picks without using the definition of matching.

import ./src/axis { Axis, are_forward_of, is_forward_of }
import ./src/layout {
  join_offset, offset_is_stored, offset_of, picked_count, span_is_inside, split_offset,
  stored_count,
}
import ./src/resolve {
  has_its_axis, is_matched, is_resolved, picks_in, spelled_out, pick_named, is_only_axis_named,
}
import ./src/runs { Run, TooLarge }
import ./src/selection { NamedPick, Selection }
import ./src/shape { Shape }
import ./src/span { Span }
import ./src/view { View }

// A pick by name is never ambiguous, ignored or given to another axis: just one axis has that name,
// and it gets that pick.
pub proof fn name_picks_its_axis(selection: Selection, shape: Shape, k: Int) {
  require 0 <= k < selection.named.size

  spec named = selection.named[k]
  claim if selection.resolve(shape) returns view {
    shape.dimensions.count(dimension => dimension.name == named.name) == 1
      and any axis in view.axes {
        axis.source.name == named.name and is_resolved(axis, :pick(named.pick), axis.source)
      }
  }

  if is_matched(selection, shape.dimensions) {
    from = picks_in(selection.leading)
    to = shape.dimensions.size - picks_in(selection.trailing)
    prove has_its_axis(selection.named, k, shape.dimensions, from, to)
    if shape.dimensions.find_where(dimension => dimension.name == named.name) is some(at) {
      count_differs_at(shape.dimensions, at, dimension => dimension.name == named.name, _ => false)
      pick_is_found(selection.named, k)
      terms = spelled_out(selection, shape.dimensions)
      place = selection.leading.size + at - from
      prove terms[place] == :pick(named.pick)
      middle = terms[selection.leading.size..place]
      prove terms[..place] == selection.leading + middle
      prove picks_in(terms[..place]) == at
    }
  }
}

// Lists every offset that a caller who follows the runs would read.
pub fn offsets_read(view: View) -> List<Int> fails TooLarge {
  // Only an array whose offsets don't fit in an Int is refused.
  claim fails == (picked_count(view.axes) > 0 and stored_count(view.axes) > Int.max_value())

  // Every selected element is read, and no other is.
  claim if succeeds {
    every offset: Int { result.has(offset) == is_selected(view.axes, offset) }
  }

  // Nothing is read twice, or from outside the array.
  claim if succeeds {
    every j in 0..result.size {
      every i in 0..j { result[i] != result[j] }
    }
  }

  claim if succeeds {
    every offset in result { 0 <= offset < stored_count(view.axes) }
  }

  // They're read in the result's order.
  claim if succeeds {
    result.size == picked_count(view.axes) and are_in_order(result, view.axes)
  }

  var runs = view.runs(), offsets = List<Int>()
  loop {
    invariant offsets.size == runs.position() and runs.element_count == picked_count(view.axes)
    invariant every n in 0..runs.element_count { runs.offset_at(n) == offset_of(view.axes, n) }
    invariant are_in_order(offsets, view.axes)

    run = runs.next() else break
    offsets += List.filled_by(run.length, i => run.start + i)
  }

  proof covers_once(offsets, view.axes)
  offsets
}

// Lists the runs that a caller gets by asking for storage order.
pub fn forward_runs(view: View) -> List<Run> fails TooLarge {
  claim fails == (picked_count(view.axes) > 0 and stored_count(view.axes) > Int.max_value())

  // They hold the elements that the view itself selects, and no others.
  claim if succeeds {
    every offset: Int {
      is_in_a_run(result, offset) == is_selected(view.axes, offset)
    }
  }

  // Each begins beyond the end of the one before, and there's a gap, so fewer runs wouldn't do.
  claim if succeeds { are_rising_apart(result) }

  forward = view.forward()
  spec axes = forward.axes
  proof forward_selects_the_same(axes, view.axes)
  var runs = forward.runs(), found = List<Run>()
  spec var offsets = List<Int>()
  loop {
    invariant offsets.size == runs.position() and runs.element_count == picked_count(axes)
    invariant are_in_order(offsets, axes)

    // The runs so far hold the elements so far, and the next element lies beyond them all.
    invariant every offset: Int { is_in_a_run(found, offset) == offsets.has(offset) }
    invariant are_rising_apart(found)
    invariant if found.last() is some(last) and runs.position() < runs.element_count {
      last.start + last.length < offset_of(axes, runs.position())
    }

    run = runs.next() else break
    proof one_more_run(found, offsets, run)
    found.push(run)
    spec offsets += range_list(run.start, run.start + run.length)
    prove if runs.position() < runs.element_count {
      offset_of(axes, runs.position() - 1) < offset_of(axes, runs.position())
    } by {
      offsets_rise(axes, runs.position())
    }
  }

  proof covers_once(offsets, axes)
  found
}

pub spec fn is_in_a_run(runs: [Run], offset: Int) -> Bool {
  any run in runs { run.start <= offset < run.start + run.length }
}

pub spec fn are_rising_apart(runs: [Run]) -> Bool {
  (every run in runs { run.length > 0 })
    and every j in 1..runs.size { runs[j - 1].start + runs[j - 1].length < runs[j].start }
}

// Whether each coordinate of the element at this offset is one that its axis's span has.
pub spec fn is_selected(axes: [Axis], offset: Int) -> Bool {
  last = axes.last() else return offset == 0
  size = last.source.size
  size > 0
    and offset >= 0
    and (any i in 0..last.span.count { last.span.at(i) == offset % size })
    and is_selected(axes[..axes.size - 1], offset / size)
}

pub spec fn are_in_order(offsets: [Int], axes: [Axis]) -> Bool {
  every n in 0..offsets.size { offsets[n] == offset_of(axes, n) }
}

// The inverse of offset_of: where a selected element is in the result.
spec fn place_of(axes: [Axis], offset: Int) -> Int {
  last = axes.last() else return 0
  size = last.source.size
  if size == 0 { return 0 }

  place_of(axes[..axes.size - 1], offset / size) * last.span.count
    + (offset % size - last.span.start) / last.span.step
}

proof fn covers_once(offsets: [Int], axes: [Axis]) {
  require offsets.size == picked_count(axes), are_in_order(offsets, axes)
  claim every offset: Int { offsets.has(offset) == is_selected(axes, offset) }
  claim every j in 0..offsets.size {
    every i in 0..j { offsets[i] != offsets[j] }
  }

  claim every offset in offsets { 0 <= offset < stored_count(axes) }

  prove every n in 0..offsets.size {
    is_selected(axes, offsets[n])
      and place_of(axes, offsets[n]) == n
      and 0 <= offsets[n] < stored_count(axes)
  } by {
    picked_is_selected(axes, n)
    offset_is_stored(axes, n)
  }

  prove every offset: Int {
    if is_selected(axes, offset) { offsets.has(offset) }
  } by {
    selected_is_picked(axes, offset)
  }
}

proof fn picked_is_selected(axes: [Axis], n: Int) {
  require 0 <= n < picked_count(axes)
  claim is_selected(axes, offset_of(axes, n)) and place_of(axes, offset_of(axes, n)) == n
  decreases axes.size

  if axes.last() is some(last) {
    rest = axes[..axes.size - 1]
    count = last.span.count
    picked_is_selected(rest, n / count)
    offset_is_stored(rest, n / count)
    span_is_inside(last.span, last.source.size, n % count)
  }
}

proof fn selected_is_picked(axes: [Axis], offset: Int) {
  require is_selected(axes, offset)
  claim 0 <= place_of(axes, offset) < picked_count(axes)
  claim offset_of(axes, place_of(axes, offset)) == offset
  decreases axes.size

  if axes.last() is some(last) {
    rest = axes[..axes.size - 1]
    size = last.source.size
    selected_is_picked(rest, offset / size)
    column = (offset % size - last.span.start) / last.span.step
    prove every i in 0..last.span.count {
      if last.span.at(i) == offset % size { column == i }
    }
  }
}

proof fn pick_is_found(named: [NamedPick], k: Int) {
  require 0 <= k < named.size, every j in k + 1..named.size { named[j].name != named[k].name }
  claim pick_named(named, named[k].name) == named[k].pick
}

proof fn one_more_run(runs: [Run], offsets: [Int], run: Run) {
  require every offset: Int { is_in_a_run(runs, offset) == offsets.has(offset) }
  claim every offset: Int {
    is_in_a_run(runs + [run], offset)
      == (offsets + range_list(run.start, run.start + run.length)).has(offset)
  }

  added = range_list(run.start, run.start + run.length)
  prove every offset in run.start..run.start + run.length {
    (offsets + added)[offsets.size + offset - run.start] == offset and (offsets + added).has(offset)
  }
}

proof fn forward_selects_the_same(forward: [Axis], axes: [Axis]) {
  require are_forward_of(forward, axes)
  claim picked_count(forward) == picked_count(axes) and stored_count(forward) == stored_count(axes)
  claim every offset: Int { is_selected(forward, offset) == is_selected(axes, offset) }
  decreases axes.size

  if axes.last() is some(last) {
    forward_selects_the_same(forward[..axes.size - 1], axes[..axes.size - 1])
    prove every offset: Int { is_selected(forward, offset) == is_selected(axes, offset) } by {
      if last.source.size > 0 {
        same_positions(forward[axes.size - 1], last, offset % last.source.size)
      }
    }
  }
}

proof fn same_positions(forward: Axis, axis: Axis, position: Int) {
  require is_forward_of(forward, axis)

  spec count = axis.span.count
  claim (any i in 0..count { forward.span.at(i) == position })
    == (any i in 0..count { axis.span.at(i) == position })

  prove every i in 0..count {
    axis.span.at(i) == forward.span.at(if axis.span.step > 0 { i } else { count - 1 - i })
  }
}

proof fn offsets_rise(axes: [Axis], n: Int) {
  require 0 < n < picked_count(axes), every axis in axes { axis.span.step > 0 }
  claim offset_of(axes, n - 1) < offset_of(axes, n)
  decreases axes.size

  if axes.last() is some(last) {
    rest = axes[..axes.size - 1]
    count = last.span.count
    if n % count == 0 { offsets_rise(rest, n / count) }
  }
}
