// One axis of a view.

must not panic

import ./shape { Dimension }
import ./span { Range, Span, resolve_index }

// A kept axis is in both the array and the result. A dropped one is only in the array, and an
// inserted one only in the result.
pub type Role = kept | dropped | inserted

// An inserted axis is treated as if the array had an axis of size 1 there, which moves no element.
pub type Axis { pub readonly role: Role, pub readonly source: Dimension, pub readonly span: Span }
  claim @span.fits(@source.size)
  claim if @role is :dropped { @span.count == 1 }
  claim if @role is :inserted { @source == Dimension { size: 1 } and @span.count <= 1 }

internal fn Axis.new(role: Role, take source: Dimension, span: Span) -> Axis {
  proved require span.fits(source.size)
  proved require if role is :dropped { span.count == 1 }
  proved require if role is :inserted { source == Dimension { size: 1 } and span.count <= 1 }

  Axis { role, source, span }
}

internal fn Axis.kept(source: Dimension, range: Range) -> Axis {
  Axis { role: :kept, source, span: range.resolve(source.size) }
}

// Returns none if the index is outside the axis.
internal fn Axis.dropped(source: Dimension, index: Int) -> Axis? {
  Axis { role: :dropped, source, span: try resolve_index(index, source.size) }
}

internal fn Axis.inserted(is_empty: Bool) -> Axis {
  Axis {
    role: :inserted,
    source: Dimension { size: 1 },
    span: Span(0, 1, if is_empty { 0 } else { 1 }),
  }
}

// Applies a later selection's axis to this one. Returns none if that drops an inserted axis, which
// is then in neither the array nor the result.
internal fn Axis.then(self, next: Axis) -> Axis? {
  proved require @role is not :dropped and next.before() == @after()
  claim is_merger(result, self, next)

  span = @span.then(next.span, @source.size)
  if @role is :kept { return Axis { role: next.role, source: @source, span } }
  if next.role is :kept { Axis { role: :inserted, source: @source, span } } else { none }
}

// The same positions, from lowest to highest.
internal fn Axis.forward(self) -> Axis {
  claim is_forward_of(result, self)

  if @span.step > 0 { return self }

  Axis { ..self, span: Span(@span.last(), -@span.step, @span.count) }
}

// One axis that picks the same elements as this one and the next, if this one has no gaps and the
// next is picked whole.
internal fn Axis.joined_with(self, next: Axis) -> Axis? {
  proved require @source.size * next.source.size <= Int.max_value()
  claim if result is some(both) { is_join(both, self, next) }

  size = next.source.size
  if @span.step != 1 or next.span != Span(0, 1, size) { return none }

  Axis {
    role: :kept,
    source: Dimension { size: @source.size * size },
    span: Span(@span.start * size, 1, @span.count * size),
  }
}

// The axis as the array has it, or none if it was inserted.
pub fn Axis.before(self) -> Dimension? {
  if @role is :inserted { none } else { @source }
}

// The axis as the result has it, or none if it was dropped.
pub fn Axis.after(self) -> Dimension? {
  if @role is :dropped { none } else { Dimension { ..@source, size: @span.count } }
}

// The array's dimensions and the result's, for use in claims.
pub spec fn all_before(axes: [Axis]) -> [Dimension] { axes.filter_map(axis => axis.before()) }
pub spec fn all_after(axes: [Axis]) -> [Dimension] { axes.filter_map(axis => axis.after()) }

// Whether all of an axis's positions are kept in order. An axis of size 0 is written as `0:0`, so
// it doesn't count.
pub spec fn is_kept_whole(axis: Axis) -> Bool {
  axis.role is :kept and axis.span.step == 1 and axis.span.count == axis.source.size > 0
}

// Whether one axis does the work of two in turn. No axis is needed if neither side has one.
internal spec fn is_merger(merged: Axis?, outer: Axis, inner: Axis) -> Bool {
  axis = merged else return outer.role is :inserted and inner.role is :dropped
  axis.before() == outer.before()
    and axis.after() == inner.after()
    and axis.source.size == outer.source.size
    and axis.span.count == inner.span.count
    and every i in 0..inner.span.count { axis.span.at(i) == outer.span.at(inner.span.at(i)) }
}

// Whether `forward` has the same positions as `axis`, from lowest to highest.
pub spec fn is_forward_of(forward: Axis, axis: Axis) -> Bool {
  count = axis.span.count
  forward.role == axis.role
    and forward.source == axis.source
    and forward.span.count == count
    and forward.span.step > 0
    and every i in 0..count {
      forward.span.at(i) == axis.span.at(if axis.span.step > 0 { i } else { count - 1 - i })
    }
}

pub spec fn are_forward_of(forward: [Axis], axes: [Axis]) -> Bool {
  forward.size == axes.size and every k in 0..axes.size { is_forward_of(forward[k], axes[k]) }
}

// Whether `both` runs through the whole of `inner` for each position of `outer`.
internal spec fn is_join(both: Axis, outer: Axis, inner: Axis) -> Bool {
  size = inner.source.size
  outer.span.step == 1
    and inner.span.step == 1
    and both.span.step == 1
    and inner.span.start == 0
    and inner.span.count == size
    and both.source.size == outer.source.size * size
    and both.span.start == outer.span.start * size
    and both.span.count == outer.span.count * size
}
