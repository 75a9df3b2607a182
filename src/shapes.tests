import sim
import ./model

test "blocks come in the given order, and are cut short at the edges" {
  var blocks = List<Region>()
  _ = each_block([3, 5], [1, 0], (axis, _) => [2, 4][axis], block => blocks.push(block))
  expect blocks == [
    Region { start: [0, 0], shape: [2, 4] },
    Region { start: [2, 0], shape: [1, 4] },
    Region { start: [0, 4], shape: [2, 1] },
    Region { start: [2, 4], shape: [1, 1] },
  ]
}

test "every value is in exactly one block" (_seed: u32) {
  layout = model.any_layout(model.any_array())
  limits = List<Extent>.filled_by(60, _ => sim.one_of([1, 2, 5, 60]))
  are_even = each(true, false)
  var seen = List<List<Int>>()
  _ = each_block(
    layout.array,
    layout.order,
    (axis, start) => if are_even {
      layout.chunk[axis]
    } else {
      min(layout.chunk[axis], limits[start])
    },
    block => seen.append(model.points(block)),
  )
  expect seen.sorted() == model.points(Region.whole(layout.array))
}

test "cells hold each of a region's values once, and none is larger than asked" (_seed: u32) {
  array = model.any_array()
  region = model.any_region(array)
  cell = model.any_shape_in(array)
  cells = region.cells(cell, model.any_layout(array).order)
  expect cells.flat_map(part => model.points(part)).sorted() == model.points(region)
  for part in cells {
    for axis, extent in part.shape { expect extent <= cell[axis] }
  }
}
