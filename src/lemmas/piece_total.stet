// The reasons behind Pieces.new's claim that the total is the number of chunks touched.

part of pieces

proof fn empty_axis_touches_no_chunks(axes: [Axis], sizes: [Int]) {
  claim if axes.any(axis => axis.span.count == 0) { chunks_touched(axes, sizes) == 0 }
  decreases axes.size

  if axes.last() is some(last) {
    rest = axes[..axes.size - 1]
    empty_axis_touches_no_chunks(rest, sizes)
    if sizes.size > 0 { empty_axis_touches_no_chunks(rest, sizes[..sizes.size - 1]) }
  }
}

proof fn total_is_chunks_touched(chunked: [ChunkedAxis], axes: [Axis], sizes: [Int]) {
  require are_chunked(chunked, axes, sizes)
  claim piece_total(chunked) == chunks_touched(axes, sizes)
  decreases chunked.size

  if chunked.last() is some(last) {
    rest = if last.axis.role is :inserted { sizes } else { sizes[..sizes.size - 1] }
    total_is_chunks_touched(chunked[..chunked.size - 1], axes[..axes.size - 1], rest)
  }
}

proof fn total_with_next_axis(axes: [ChunkedAxis], at: Int) {
  require 0 <= at < axes.size
  claim piece_total(axes[..at + 1]) == piece_total(axes[..at]) * axes[at].piece_count()
  claim piece_total(axes[..at + 1]) <= piece_total(axes)
  decreases axes.size

  if at + 1 < axes.size { total_with_next_axis(axes[..axes.size - 1], at) }
}
