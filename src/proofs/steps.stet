// Why positions change by fixed steps inside a patch.
part of layouts

spec fn Layout.is_even_along(self, region: Region, axis: Int) -> Bool {
  @is_in_one_chunk(region, axis)
    or (0 <= axis < min(@chunk.size, region.shape.size)
      and region.start[axis] % @chunk[axis] == 0
      and region.shape[axis] % @chunk[axis] == 0)
}

// Whether this is the step for the axis at a place in the order, in chunks with these extents.
spec fn Layout.is_step(self, step: Step, region: Region, extents: [Extent], place: Int) -> Bool {
  0 <= place < @order.size
    and step.value == product_on(extents, @order[place + 1..])
    and step.chunk
      == product_on(extents, @order[..place + 1]) * product_on(region.shape, @order[place + 1..])
}

proof fn spans_in_a_patch(layout: Layout, region: Region, patch: Region, point: Point, axis: Int) {
  require region.shape.size == layout.array.size, patch.is_inside(region), patch.holds(point)
  require 0 <= axis < layout.array.size, layout.is_even_along(patch, axis)

  spec (first, span) = (layout.span(region, patch.first(), axis), layout.span(region, point, axis))
  spec (along, unit) = (point.at[axis] - patch.start[axis], layout.chunk[axis])
  claim span.extent == first.extent and span.in_chunk == first.in_chunk + along % unit
  claim span.before_chunk == first.before_chunk + along / unit * span.extent

  if not layout.is_in_one_chunk(patch, axis) {
    prove point.at[axis] / unit == patch.start[axis] / unit + along / unit
  }
}

proof fn steps_add_up(
  layout: Layout,
  region: Region,
  patch: Region,
  extents: [Extent],
  steps: [Step],
  point: Point,
  count: Int,
) {
  spec rank = layout.order.size

  require region.shape.size == rank,
    patch.is_inside(region),
    layout.is_patch(patch),
    patch.holds(point)
  require extents.size == rank, steps.size == rank, 0 <= count <= rank
  require every axis in 0..rank {
    extents[axis] == layout.span(region, patch.first(), axis).extent
  }

  require every place in 0..rank {
    layout.is_step(steps[layout.order[place]], region, extents, place)
  }

  spec (first, tally) =
    (layout.tally(region, patch.first(), count), layout.tally(region, point, count))
  claim tally.chunk_section == first.chunk_section
    and first.chunk_section == product_on(extents, layout.order[..count])
  claim layout.order[..count].sum(axis => layout.distance(steps, patch, point, axis))
    == (tally.before_chunk - first.before_chunk) * product_on(region.shape, layout.order[count..])
      + (tally.in_chunk - first.in_chunk) * product_on(extents, layout.order[count..])

  if count > 0 {
    steps_add_up(layout, region, patch, extents, steps, point, count - 1)
    spans_in_a_patch(layout, region, patch, point, layout.order[count - 1])
    shapes.product_on_front(extents, layout.order[count - 1..])
    shapes.product_on_front(region.shape, layout.order[count - 1..])
    prove layout.is_step(steps[layout.order[count - 1]], region, extents, count - 1)
  }
}
