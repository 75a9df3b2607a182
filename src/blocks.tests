import sim
import ./model
import ./shapes { Region }

fn best_of(from: Layout, to: Layout, room: Room) -> Shape {
  best(
    Source(from),
    to,
    room,
    Prices { read: 65_536.0, write: 65_536.0 },
    List.filled(from.array.size, 1),
  )
}

test "every candidate fits the window and the array" (_seed: u32) {
  array = model.any_array()
  limit = 1 + Sim.below(volume(array))
  for block in candidates(Source(model.any_layout(array)), model.any_layout(array), limit) {
    expect volume(block) <= limit
    for axis, extent in block { expect extent <= array[axis] }
  }
}

test "a transposition takes square blocks" {
  rows = Layout { array: [4096, 4096], order: [0, 1], chunk: [1, 4096] }
  columns = Layout { array: [4096, 4096], order: [1, 0], chunk: [4096, 1] }
  expect best_of(rows, columns, Room { window: 65_536, buffer: 8192 }) == [256, 256]
}

test "with chunks that don't divide each other, it's as good as lining up with both grids" {
  from = Layout { array: [8760, 1400, 1400], order: [0, 1, 2], chunk: [24, 100, 100] }
  to = Layout { ..from, chunk: [8760, 7, 7] }
  room = Room { window: 100_000_000, buffer: 1 << 20 }
  chosen = best_of(from, to, room)
  aligned: Shape = [192, 700, 700]
  expect estimates.in_file(from, chosen, room.buffer) + estimates.in_file(to, chosen, room.buffer)
    <= estimates.in_file(from, aligned, room.buffer) + estimates.in_file(to, aligned, room.buffer)
}

test "memory that wouldn't make requests larger is left unused" {
  from = Layout { array: [1024, 1024, 1024], order: [0, 1, 2], chunk: [1, 1024, 1024] }
  to = Layout { ..from, chunk: [4, 32, 32] }
  expect best_of(from, to, Room { window: 1 << 30, buffer: 1 << 20 }) == [4, 1024, 1024]
}

test "a window isn't made four times as large to save a few requests" {
  from = Layout { array: [1024, 1024, 1024], order: [0, 1, 2], chunk: [1, 1024, 1024] }
  to = Layout { ..from, order: [1, 2, 0], chunk: [1024, 1, 1] }
  expect best_of(from, to, Room { window: 1 << 30, buffer: 1 << 20 }) == [1024, 256, 1024]
}

test "a block's slabs fill it exactly, and there's a core for each" (_seed: u32) {
  array = model.any_array()
  block = Region.whole(model.any_shape_in(array))
  room = Room { window: volume(block.shape), buffer: 1 + Sim.below(50), cores: 1 + Sim.below(4) }
  slabs = block.parts(slab(Source(model.any_layout(array)), block.shape, room))
  expect slabs.size <= room.cores
  expect slabs.flat_map(part => model.points(part)).sorted() == model.points(block)
}

test "a piece fits the buffer and the block" (_seed: u32) {
  array = model.any_array()
  block = model.any_shape_in(array)
  room = Room { window: volume(block), buffer: 1 + Sim.below(volume(array)) }
  (source, target) = (Source(model.any_layout(array)), model.any_layout(array).simplest())
  shape = piece(source, target, block, room, 1 + Sim.below(16))
  expect volume(shape) <= room.buffer
  for axis, extent in shape { expect extent <= block[axis] }
}

test "a piece takes whole cache lines from the window, unless its requests would be small" {
  by_time = Layout { array: [1 << 20, 100], order: [0, 1], chunk: [1, 100] }
  by_station = Layout { ..by_time, order: [1, 0], chunk: [1 << 20, 1] }.simplest()
  block: Shape = [1 << 20, 100]
  room = Room { window: 100 << 20, buffer: 1 << 20 }
  expect piece(Source(by_time), by_station, block, room, 4) == [1 << 16, 16]
  expect piece(Source(by_time), by_station, block, Room { ..room, buffer: 1 << 10 }, 4)
    == [1 << 10, 1]
}
