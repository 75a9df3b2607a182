import sim
import ./model

fn Layout.offset_at(self, point: [Int]) -> Size { @offset_of(axis => point[axis]) }

fn Layout.run_sizes(self, region: Region, limit: Extent) -> List<Int> {
  var sizes = List<Int>()
  _ = @each_run(region, limit, run => sizes.push(volume(run.shape)))
  sizes
}

test "the format, worked by hand" {
  layout = Layout { array: [3, 5], order: [0, 1], chunk: [2, 3] }
  expect List.filled_by(3, y => List.filled_by(5, x => layout.offset_at([y, x])))
    == [[0, 1, 2, 6, 7], [3, 4, 5, 8, 9], [10, 11, 12, 13, 14]]
}

test "offsets match the model" (_seed: u32) {
  layout = model.any_layout(model.any_array())
  for offset, point in model.file_order(layout) { expect layout.offset_at(point) == offset }
}

test "runs hold each of a region's values once, side by side and in order" (_seed: u32) {
  layout = model.any_layout(model.any_array())
  region = model.any_region(layout.array)
  limit = 1 + Sim.below(volume(layout.array))
  file = model.file_order(layout)

  var seen = List<List<Int>>()
  _ = layout.each_run(region, limit, run => {
    stored = file[layout.offset(run)..][..volume(run.shape)]
    expect stored.size <= limit and stored.sorted() == model.points(run)
    seen.extend(stored)
  })

  wanted = Set.of(model.points(region))
  expect seen == file.filter(point => wanted.has(point))
}

test "runs go on across chunks, and across the partial ones at an edge" {
  tiled = Layout { array: [10, 7], order: [0, 1], chunk: [2, 3] }
  expect tiled.run_sizes(Region.whole([10, 7]), 70) == [70]
  expect tiled.run_sizes(Region.whole([10, 7]), 30) == [28, 28, 14]
  expect tiled.run_sizes(Region { start: [0, 3], shape: [4, 4] }, 70) == [8, 8]
  expect tiled.run_sizes(Region { start: [1, 0], shape: [5, 7] }, 70) == [3, 3, 1, 28]

  snapshots = Layout { array: [3, 4, 5], order: [0, 1, 2], chunk: [1, 4, 5] }
  expect snapshots.run_sizes(Region { start: [0, 1, 0], shape: [3, 2, 5] }, 60) == [10, 10, 10]
}

test "a region's own offsets are its values' places in the file's order" (_seed: u32) {
  layout = model.any_layout(model.any_array())
  region = model.any_region(layout.array)
  wanted = Set.of(model.points(region))
  for offset, point in model.file_order(layout).filter(point => wanted.has(point)) {
    part = Region { start: point.map(at => Size(at)), shape: point.map(_ => 1) }
    expect layout.offset_within(region, part) == offset
  }
}

test "a layout's simplest form has the same bytes" (_seed: u32) {
  layout = model.any_layout(model.any_array())
  expect model.file_order(layout.simplest()) == model.file_order(layout)
}
