// Why a region's runs are side by side in the file, and come in its order.
part of layouts

// Whether the file has as many values from the region's first corner to its last as the region has.
spec fn Layout.spans_its_volume(self, region: Region) -> Bool {
  @position(@whole(), region.last()) - @position(@whole(), region.first()) + 1
    == product(region.shape)
}

spec fn Layout.is_in_one_chunk(self, region: Region, axis: Int) -> Bool {
  0 <= axis < min(@chunk.size, region.shape.size)
    and region.start[axis] / @chunk[axis]
      == (region.start[axis] + region.shape[axis] - 1) / @chunk[axis]
}

// Whether the region's values are sorted first of all by which unit along this axis they're in.
spec fn Layout.is_slowest_step(self, region: Region, axis: Int, unit: Int) -> Bool {
  any place in 0..@order.size {
    @order[place] == axis
      and axis < region.shape.size
      and ((unit == @chunk[axis] and every i in 0..place { @is_in_one_chunk(region, @order[i]) })
        or (unit == 1
          and (every each in @order { @is_in_one_chunk(region, each) })
          and every i in 0..place { region.shape.get(@order[i]) == 1 }))
  }
}

proof fn corners(layout: Layout, region: Region) {
  require region.shape.size == layout.array.size
  claim region.holds(region.first()) and region.holds(region.last())
  claim layout.position(region, region.first()) == 0
  claim layout.position(region, region.last()) == product(region.shape) - 1

  corner_tallies(layout, region, layout.order.size)
  shapes.product_in_any_order(region.shape, layout.order)
}

proof fn corner_tallies(layout: Layout, region: Region, count: Int) {
  require region.shape.size == layout.array.size, 0 <= count <= layout.order.size

  spec first = layout.tally(region, region.first(), count)
  spec last = layout.tally(region, region.last(), count)
  claim first.before_chunk == 0 and first.in_chunk == 0
  claim last.in_chunk == last.chunk_section - 1
  claim last.before_chunk + last.chunk_section
    == shapes.product_on(region.shape, layout.order[..count])

  if count > 0 {
    corner_tallies(layout, region, count - 1)
    axis = layout.order[count - 1]
    span = layout.span(region, region.last(), axis)
    prove span.in_chunk == span.extent - 1 and span.before_chunk + span.extent == region.shape[axis]
  }
}

// The value that's at a position. There's one for each, since there are as many values as
// positions.
spec fn Layout.point_at(self, region: Region, position: Int) -> Point {
  n = range_list(0, product(region.shape))
    .first_where(n => @position(region, numbered(region, n)) == position)
  numbered(region, n else 0)
}

spec fn numbered(region: Region, n: Int) -> Point {
  Point { at: shapes.nth_point(region, n, region.shape.size) }
}

proof fn every_position_is_used(layout: Layout, region: Region, position: Int) {
  require region.shape.size == layout.array.size, 0 <= position < product(region.shape)
  claim region.holds(layout.point_at(region, position))
  claim layout.position(region, layout.point_at(region, position)) == position

  values = product(region.shape)
  prove every n in 0..values { 0 <= layout.position(region, numbered(region, n)) < values } by {
    positions_follow_the_format(layout, region, numbered(region, n), numbered(region, n))
  }

  prove every n in 0..values {
    every m in 0..n {
      layout.position(region, numbered(region, m)) != layout.position(region, numbered(region, n))
    }
  } by {
    shapes.nth_points_differ(region, m, n, region.shape.size)
    positions_follow_the_format(layout, region, numbered(region, m), numbered(region, n))
  }

  pigeonhole_in_range(
    range_list(0, values),
    n => layout.position(region, numbered(region, n)),
    0,
    values,
  )
}

// A larger region has at least as many values between two points.
proof fn gaps_only_grow(layout: Layout, outer: Region, inner: Region, a: Point, b: Point) {
  require outer.shape.size == layout.array.size,
    inner.is_inside(outer),
    inner.holds(a),
    inner.holds(b)
  require layout.position(inner, a) <= layout.position(inner, b)
  decreases layout.position(inner, b) - layout.position(inner, a)
  claim layout.position(outer, b) - layout.position(outer, a)
    >= layout.position(inner, b) - layout.position(inner, a)

  positions_follow_the_format(layout, inner, a, b)
  positions_follow_the_format(layout, inner, b, a)
  if layout.position(inner, a) < layout.position(inner, b) {
    every_position_is_used(layout, inner, layout.position(inner, b) - 1)
    previous = layout.point_at(inner, layout.position(inner, b) - 1)
    positions_follow_the_format(layout, inner, previous, b)
    positions_follow_the_format(layout, outer, previous, b)
    gaps_only_grow(layout, outer, inner, a, previous)
  }
}

proof fn lies_between_corners(layout: Layout, outer: Region, inner: Region, point: Point) {
  require outer.shape.size == layout.array.size, inner.is_inside(outer), inner.holds(point)

  spec beyond = layout.position(outer, point) - layout.position(inner, point)
  claim layout.position(outer, inner.first()) <= beyond
  claim beyond + product(inner.shape) - 1 <= layout.position(outer, inner.last())

  corners(layout, inner)
  positions_follow_the_format(layout, inner, point, point)
  gaps_only_grow(layout, outer, inner, inner.first(), point)
}

proof fn is_squeezed(layout: Layout, outer: Region, inner: Region, at: Int) {
  require outer.shape.size == layout.array.size, inner.is_inside(outer)
  require at <= layout.position(outer, inner.first()),
    layout.position(outer, inner.last()) < at + product(inner.shape)
  claim layout.is_unbroken_at(outer, inner, at)

  prove every point: Point {
    if inner.holds(point) {
      layout.position(outer, point) == at + layout.position(inner, point)
    }
  } by {
    lies_between_corners(layout, outer, inner, point)
  }
}

proof fn run_is_unbroken(layout: Layout, run: Region) {
  require run.is_inside(layout.whole()), layout.spans_its_volume(run)
  claim layout.is_unbroken_at(layout.whole(), run, layout.position(layout.whole(), run.first()))

  is_squeezed(layout, layout.whole(), run, layout.position(layout.whole(), run.first()))
}

// Two points compare as they do on one axis, if they're level on the slower ones.
proof fn first_difference_decides(
  layout: Layout,
  a: Point,
  b: Point,
  of_chunks: Bool,
  place: Int,
  count: Int,
) {
  require a.at.size == layout.array.size,
    b.at.size == layout.array.size,
    0 <= count <= layout.order.size
  require 0 <= place <= layout.order.size
  require every i, axis in layout.order {
    difference = if of_chunks {
      a.at[axis] / layout.chunk[axis] - b.at[axis] / layout.chunk[axis]
    } else {
      a.at[axis] - b.at[axis]
    }

    (i >= place or difference == 0) and (i != place or difference < 0)
  }

  claim if count <= place {
    layout.difference(a, b, of_chunks, count) == 0
  } else {
    layout.difference(a, b, of_chunks, count) < 0
  }

  if count > 0 {
    first_difference_decides(layout, a, b, of_chunks, place, count - 1)
  }
}

// Offsets rise along every axis.
proof fn differences_rise(layout: Layout, a: Point, b: Point, count: Int) {
  require a.at.size == layout.array.size,
    b.at.size == layout.array.size,
    0 <= count <= layout.order.size
  require every axis in 0..a.at.size { 0 <= a.at[axis] <= b.at[axis] }
  claim layout.difference(a, b, true, count) <= 0 and layout.difference(a, b, false, count) <= 0

  if count > 0 { differences_rise(layout, a, b, count - 1) }
}

// `shorten` leaves either a run or whole units, and then none of the rest comes before any of that.
proof fn front_comes_first(
  layout: Layout,
  region: Region,
  rest: Region,
  front: Region,
  back: Region,
  axis: Int,
  unit: Extent,
) {
  require region.is_inside(layout.whole()), layout.is_slowest_step(region, axis, unit)
  require rest.is_cut_from(region, axis), rest.is_split_into(front, back, axis)
  require layout.spans_its_volume(front) or back.start[axis] % unit == 0
  claim layout.precedes(front.last(), back.first())

  rank = layout.order.size
  whole = layout.whole()
  (a, b) = (front.last(), back.first())
  corners(layout, front)
  corners(layout, back)
  if layout.spans_its_volume(front) {
    differences_rise(layout, front.first(), b, rank)
    positions_follow_the_format(layout, whole, b, front.first())
    differences_are_opposite(layout, front.first(), b, rank)
    positions_follow_the_format(layout, whole, a, b)
    run_is_unbroken(layout, front)
    gap = layout.position(whole, b) - layout.position(whole, front.first())
    if gap < product(front.shape) {
      every_position_is_used(layout, front, gap)
      positions_follow_the_format(layout, whole, b, layout.point_at(front, gap))
    }
  } else if layout.order.find(axis) is some(place) {
    if unit == layout.chunk[axis]
        and every i in 0..place { layout.is_in_one_chunk(region, layout.order[i]) } {
      prove a.at[axis] / unit < b.at[axis] / unit
      first_difference_decides(layout, a, b, true, place, rank)
    } else {
      prove every i in 0..rank { a.at[i] / layout.chunk[i] == b.at[i] / layout.chunk[i] }
      first_difference_decides(layout, a, b, true, rank, rank)
      first_difference_decides(layout, a, b, false, place, rank)
    }
  }
}

proof fn split_keeps_order(layout: Layout, whole: Region, front: Region, back: Region, axis: Int) {
  require whole.shape.size == layout.array.size, whole.is_split_into(front, back, axis)
  require layout.precedes(front.last(), back.first())
  claim layout.is_unbroken_at(whole, front, 0)
    and layout.is_unbroken_at(whole, back, product(front.shape))

  shapes.split_loses_nothing(whole, front, back, axis)
  corners(layout, front)
  lies_between_corners(layout, whole, back, back.first())
  positions_follow_the_format(layout, whole, front.first(), back.last())
  positions_follow_the_format(layout, whole, back.last(), front.first())
  positions_follow_the_format(layout, whole, front.last(), back.first())
  is_squeezed(layout, whole, front, 0)
}

// A part's own runs can take its place at the end of a list.
proof fn refine_last(
  layout: Layout,
  region: Region,
  earlier: [Region],
  part: Region,
  runs: [Region],
) {
  require layout.are_in_order(region, earlier),
    layout.is_unbroken_at(region, part, total_volume(earlier))
  require part.is_covered_by(runs), layout.are_in_order(part, runs)
  claim layout.are_in_order(region, earlier + runs)
}
