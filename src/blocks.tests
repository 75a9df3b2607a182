import sim
import ./model
import ./model_sources { source_of, split_of }
import ./shapes { Region, each_block }

fn counted_requests(layout: Layout, block: [Extent], room: Room) -> Int {
  var count = 0
  _ = each_block(
    layout.array,
    block,
    layout.order,
    (axis, _) => block[axis],
    region => {
      _ = layout.each_run(region, room.buffer, _ => { count += 1 })
    },
  )

  count
}

fn best_of(from: Layout, to: Layout, room: Room) -> Shape {
  best(
    Source(from),
    to,
    room,
    Prices { read: 65_536.0, write: 65_536.0 },
    List.filled(from.array.size, 1),
  )
}

test "a layout's simplest form has the same bytes" (_seed: u32) {
  layout = model.any_layout(model.any_array())
  expect model.file_order(layout.simplest()) == model.file_order(layout)
}

test "the estimate is within a small factor of the real number of requests" (_seed: u32) {
  layout = model.any_layout(model.any_array())
  block = model.any_shape_in(layout.array)
  room = Room { window: volume(block), buffer: 1 + Sim.below(volume(block)) }
  estimate = requests(layout.simplest(), block, room)
  counted = counted_requests(layout, block, room)
  expect estimate <= 4 * counted and counted <= 4 * estimate
}

test "the estimate is exact for blocks of whole chunks" (_seed: u32) {
  layout = model.any_layout(model.any_array())
  block: Shape = List.filled_by(layout.array.size, axis => {
    min(layout.chunk[axis] * (1 + Sim.below(3)), layout.array[axis])
  })

  room = Room { window: volume(block), buffer: volume(block) }
  expect requests(layout.simplest(), block, room) == counted_requests(layout, block, room)
}

fn counted_in_series(layout: Layout, split: Split, block: [Extent], room: Room) -> Int {
  var count = 0
  _ = each_block(
    layout.array,
    block,
    layout.order,
    (axis, _) => block[axis],
    region => {
      _ = split.each_part(region, part => {
        (file, local) = split.locate(part)
        own = split.file_layout(layout, split.length(file))
        _ = own.each_run(local, room.buffer, _ => { count += 1 })
      })
    },
  )

  count
}

test "the estimate for a series is within a small factor too, and counts every file" (_seed: u32) {
  input = model.any_series(model.any_layout(model.any_array()))
  split = split_of(input)
  block = model.any_shape_in(input.layout.array)
  room = Room { window: volume(block), buffer: 1 + Sim.below(volume(block)) }
  estimate = reads(source_of(input), block, block, room)
  counted = counted_in_series(input.layout, split, block, room)
  expect split.file_count() <= estimate <= 4 * counted and counted <= 4 * estimate
}

test "a block that ends inside a month cuts every history in that file, and no other" {
  histories = Layout { array: [3650, 50], order: [1, 0], chunk: [3650, 50] }
  split = Split.of(0, 3650, [31, 28, 31, 30]) else panic("there are few files")
  block: Shape = [each(1, 7, 30, 31, 100, 120, 3000), 50]
  room = Room { window: volume(block), buffer: volume(block) }
  estimate = reads(Source(histories, split), block, block, room)
  counted = counted_in_series(histories, split, block, room)
  is_sampled = block[0] * max_samples < 3650
  expect (estimate - counted).abs() <= if is_sampled { counted / 8 } else { 0 }
}

test "every candidate fits the window and the array" (_seed: u32) {
  array = model.any_array()
  limit = 1 + Sim.below(volume(array))
  for block in candidates(Source(model.any_layout(array)), model.any_layout(array), limit) {
    expect volume(block) <= limit
    for axis, extent in block { expect extent <= array[axis] }
  }
}

test "a transposition takes square blocks" {
  rows = Layout { array: [4096, 4096], order: [0, 1], chunk: [1, 4096] }
  columns = Layout { array: [4096, 4096], order: [1, 0], chunk: [4096, 1] }
  expect best_of(rows, columns, Room { window: 65_536, buffer: 8192 }) == [256, 256]
}

test "with chunks that don't divide each other, it's as good as lining up with both grids" {
  from = Layout { array: [8760, 1400, 1400], order: [0, 1, 2], chunk: [24, 100, 100] }
  to = Layout { ..from, chunk: [8760, 7, 7] }
  room = Room { window: 100_000_000, buffer: 1 << 20 }
  chosen = best_of(from, to, room)
  aligned: Shape = [192, 700, 700]
  expect requests(from, chosen, room) + requests(to, chosen, room)
    <= requests(from, aligned, room) + requests(to, aligned, room)
}

test "memory that wouldn't make requests larger is left unused" {
  from = Layout { array: [1024, 1024, 1024], order: [0, 1, 2], chunk: [1, 1024, 1024] }
  to = Layout { ..from, chunk: [4, 32, 32] }
  expect best_of(from, to, Room { window: 1 << 30, buffer: 1 << 20 }) == [4, 1024, 1024]
}

test "a window isn't made four times as large to save a few requests" {
  from = Layout { array: [1024, 1024, 1024], order: [0, 1, 2], chunk: [1, 1024, 1024] }
  to = Layout { ..from, order: [1, 2, 0], chunk: [1024, 1, 1] }
  expect best_of(from, to, Room { window: 1 << 30, buffer: 1 << 20 }) == [1024, 256, 1024]
}

test "a block's slabs fill it exactly, and there's a core for each" (_seed: u32) {
  array = model.any_array()
  block = Region.whole(model.any_shape_in(array))
  room = Room { window: volume(block.shape), buffer: 1 + Sim.below(50), cores: 1 + Sim.below(4) }
  slabs = block.parts(slab(Source(model.any_layout(array)), block.shape, room))
  expect slabs.size <= room.cores
  expect slabs.flat_map(part => model.points(part)).sorted() == model.points(block)
}

test "a piece fits the buffer and the block" (_seed: u32) {
  array = model.any_array()
  block = model.any_shape_in(array)
  room = Room { window: volume(block), buffer: 1 + Sim.below(volume(array)) }
  shape =
    piece(Source(model.any_layout(array)), model.any_layout(array), block, room, 1 + Sim.below(16))
  expect volume(shape) <= room.buffer
  for axis, extent in shape { expect extent <= block[axis] }
}

test "a piece takes whole cache lines from the window, unless its requests would be small" {
  by_time = Layout { array: [1 << 20, 100], order: [0, 1], chunk: [1, 100] }
  by_station = Layout { ..by_time, order: [1, 0], chunk: [1 << 20, 1] }
  block: Shape = [1 << 20, 100]
  room = Room { window: 100 << 20, buffer: 1 << 20 }
  expect piece(Source(by_time), by_station, block, room, 4) == [1 << 16, 16]
  expect piece(Source(by_time), by_station, block, Room { ..room, buffer: 1 << 10 }, 4)
    == [1 << 10, 1]
}
