// Where a layout has each value, and why that follows the format.
part of layouts

// What's known of a value's position after the slowest axes: the values in earlier chunks, those
// before it in its own chunk, and all those in its own chunk.
spec data Tally { before_chunk: Int, in_chunk: Int, chunk_section: Int }

// Along one axis: how many of a region's coordinates are in earlier chunks than a point's, how many
// are before it in its own chunk, and how many are in its own chunk.
spec data Span { before_chunk: Int, in_chunk: Int, extent: Int }

spec fn Layout.span(self, region: Region, point: Point, axis: Int) -> Span {
  if not (0 <= axis < @array.size and point.at.size == @array.size == region.shape.size) {
    return Span { before_chunk: 0, in_chunk: 0, extent: 1 }
  }

  chunk_start = point.at[axis] / @chunk[axis] * @chunk[axis]
  start = max(chunk_start, region.start[axis])
  end = min(chunk_start + @chunk[axis], region.start[axis] + region.shape[axis])
  Span {
    before_chunk: start - region.start[axis],
    in_chunk: point.at[axis] - start,
    extent: end - start,
  }
}

spec fn Layout.tally(self, region: Region, point: Point, count: Int) -> Tally {
  if not (0 < count <= @order.size and region.shape.size == @array.size) {
    return Tally { before_chunk: 0, in_chunk: 0, chunk_section: 1 }
  }

  slower = @tally(region, point, count - 1)
  axis = @order[count - 1]
  span = @span(region, point, axis)
  Tally {
    before_chunk: slower.before_chunk * region.shape[axis]
      + span.before_chunk * slower.chunk_section,
    in_chunk: slower.in_chunk * span.extent + span.in_chunk,
    chunk_section: slower.chunk_section * span.extent,
  }
}

// Only rely on what `positions_follow_the_format` says of this, which leaves it no choice.
pub spec fn Layout.position(self, region: Region, point: Point) -> Int {
  tally = @tally(region, point, @order.size)
  tally.before_chunk + tally.in_chunk
}

proof fn span_is_bounded(layout: Layout, region: Region, point: Point, axis: Int) {
  require region.shape.size == layout.array.size, region.holds(point), 0 <= axis < layout.array.size

  spec span = layout.span(region, point, axis)
  claim 0 <= span.in_chunk < span.extent
  claim 0 <= span.before_chunk <= region.shape[axis] - span.extent
}

proof fn tally_is_bounded(layout: Layout, region: Region, point: Point, count: Int) {
  require region.shape.size == layout.array.size,
    region.holds(point),
    0 <= count <= layout.order.size

  spec tally = layout.tally(region, point, count)
  claim 0 <= tally.in_chunk < tally.chunk_section and 0 <= tally.before_chunk
  claim tally.before_chunk + tally.chunk_section
    <= shapes.product_on(region.shape, layout.order[..count])

  if count > 0 {
    tally_is_bounded(layout, region, point, count - 1)
    axis = layout.order[count - 1]

    // The point's chunk ended inside the region on the slower axes, so it still does.
    span_is_bounded(layout, region, point, axis)
    chunk_stays_before(
      layout.tally(region, point, count - 1),
      layout.span(region, point, axis),
      region.shape[axis],
      shapes.product_on(region.shape, layout.order[..count - 1]),
    )
  }
}

// A chunk that ends before some place on the slower axes does so with one more axis too.
proof fn chunk_stays_before(slower: Tally, span: Span, length: Int, place: Int) {
  require 0 <= slower.chunk_section, slower.before_chunk + slower.chunk_section <= place
  require 0 <= length, span.before_chunk + span.extent <= length
  claim slower.before_chunk * length
      + span.before_chunk * slower.chunk_section
      + slower.chunk_section * span.extent
    <= place * length
}

proof fn spans_compare(layout: Layout, region: Region, a: Point, b: Point, axis: Int) {
  require region.shape.size == layout.array.size, region.holds(a), region.holds(b)
  require 0 <= axis < layout.array.size

  spec (first, second) = (layout.span(region, a, axis), layout.span(region, b, axis))
  spec by_chunk = a.at[axis] / layout.chunk[axis] - b.at[axis] / layout.chunk[axis]
  claim if by_chunk < 0 { first.before_chunk + first.extent <= second.before_chunk }
  claim if by_chunk == 0 {
    first.before_chunk == second.before_chunk
      and first.extent == second.extent
      and first.in_chunk - second.in_chunk == a.at[axis] - b.at[axis]
  }
}

proof fn tallies_compare(layout: Layout, region: Region, a: Point, b: Point, count: Int) {
  require region.shape.size == layout.array.size, region.holds(a), region.holds(b)
  require 0 <= count <= layout.order.size

  spec (first, second) = (layout.tally(region, a, count), layout.tally(region, b, count))
  spec by_chunk = layout.difference(a, b, true, count)
  spec by_value = layout.difference(a, b, false, count)
  claim if by_chunk < 0 {
    first.before_chunk + first.chunk_section <= second.before_chunk
  }

  claim if by_chunk == 0 {
    first.before_chunk == second.before_chunk
      and first.chunk_section == second.chunk_section
      and (by_value != 0 or first.in_chunk == second.in_chunk)
      and (by_value >= 0 or first.in_chunk < second.in_chunk)
  }

  if count > 0 {
    axis = layout.order[count - 1]
    (slower_a, slower_b) = (layout.tally(region, a, count - 1), layout.tally(region, b, count - 1))
    (span_a, span_b) = (layout.span(region, a, axis), layout.span(region, b, axis))
    tallies_compare(layout, region, a, b, count - 1)
    tally_is_bounded(layout, region, a, count - 1)
    tally_is_bounded(layout, region, b, count - 1)
    span_is_bounded(layout, region, a, axis)
    span_is_bounded(layout, region, b, axis)
    spans_compare(layout, region, a, b, axis)
    if layout.difference(a, b, true, count - 1) < 0 {
      chunk_stays_before(slower_a, span_a, region.shape[axis], slower_b.before_chunk)
    } else if span_a.before_chunk + span_a.extent <= span_b.before_chunk {
      mul_monotonic(
        span_a.before_chunk + span_a.extent,
        span_b.before_chunk,
        slower_a.chunk_section,
      )
    }
  }
}

proof fn differences_are_opposite(layout: Layout, a: Point, b: Point, count: Int) {
  require a.at.size == layout.array.size,
    b.at.size == layout.array.size,
    0 <= count <= layout.order.size
  claim layout.difference(a, b, true, count) == -layout.difference(b, a, true, count)
  claim layout.difference(a, b, false, count) == -layout.difference(b, a, false, count)
  claim (layout.difference(a, b, false, count) == 0)
    == every axis in layout.order[..count] { a.at[axis] == b.at[axis] }

  if count > 0 { differences_are_opposite(layout, a, b, count - 1) }
}

proof fn slices_change_nothing(
  sliced: Layout,
  plain: Layout,
  thick: Int,
  a: Point,
  b: Point,
  count: Int,
) {
  require plain.array == sliced.array, plain.order == sliced.order, plain.chunk == sliced.array
  require sliced.whole().holds(a), sliced.whole().holds(b), 0 <= count <= sliced.order.size
  require every i, axis in sliced.order {
    (i >= thick or sliced.chunk[axis] == 1)
      and (i <= thick or sliced.chunk[axis] == sliced.array[axis])
  }

  spec by_chunk = sliced.difference(a, b, true, count)
  spec by_value = sliced.difference(a, b, false, count)
  claim plain.difference(a, b, true, count) == 0
    and plain.difference(a, b, false, count) == by_value
  claim count > thick or by_chunk == by_value
  claim (by_chunk >= 0 or by_value < 0) and (by_chunk <= 0 or by_value > 0)

  if count > 0 { slices_change_nothing(sliced, plain, thick, a, b, count - 1) }
}
