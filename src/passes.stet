// A pass copies the whole array from one file to another, a block at a time. It reads a block into
// a window in memory, and then writes it out. Blocks don't overlap, so a pass reads and writes each
// byte once.
import ./blocks { Room }
import ./layouts { Layout }
import ./shapes { Extent, Region, Shape, each_block, volume }
import ./tiles { Loop }

pub data Pass { from: Layout, to: Layout, block: Shape }

// All the memory that holds values.
pub type Memory {
  value_size: Extent,
  window: List<u8>,  // one block
  buffer: List<u8>,  // some requests' bytes, as the file has them
}

pub fn Memory.new(value_size: Extent, window_values: Extent, buffer_values: Extent) -> Memory {
  Memory {
    value_size,
    window: List.filled(window_values * value_size, 0),
    buffer: List.filled(buffer_values * value_size, 0),
  }
}

// Where the window has each value of a block: the block's first coordinates, and the number of
// bytes from one value to the next along each axis.
data Placement { start: List<Size>, steps: List<Size> }

fn Placement.new(block: Region, order: [Size], value_size: Extent) -> Placement {
  var steps = List<Size>.filled(order.size, 0), step = value_size
  for axis in reverse order {
    steps[axis] = step
    step *= block.shape[axis]
  }

  Placement { start: block.start, steps }
}

fn Placement.offset(self, region: Region) -> Size {
  var offset = 0
  for axis, step in @steps { offset += (region.start[axis] - @start[axis]) * step }
  offset
}

// Whether the window has the region's values side by side.
fn Placement.is_unbroken(self, region: Region, value_size: Extent) -> Bool {
  var span = value_size
  for axis, step in @steps { span += (region.shape[axis] - 1) * step }
  span == volume(region.shape) * value_size
}

// `load` and `store` take an offset in bytes, and have to move all the bytes that they're given.
pub fn Pass.run<E>(
  self,
  edit memory: Memory,
  load: fn(Size, edit [u8]) fails E,
  store: fn(Size, [u8]) fails E,
) {
  size = memory.value_size
  limit = memory.buffer.size / size
  from = @from.simplest()
  to = @to.simplest()
  window_order = from.stored_order()
  room = Room { window: volume(@block), buffer: limit }
  piece_shape = blocks.piece(from, to, @block, room, size)
  each_block(from.array, @block, window_order, block => {
    placement = Placement(block, window_order, size)
    from.each_run(block, limit, run => {
      at = from.offset(run) * size
      run_bytes = volume(run.shape) * size

      // Inside a chunk, the file's order is the window's, so the buffer isn't always needed.
      if from.axis_across_chunks(run) is none and placement.is_unbroken(run, size) {
        return load(at, edit memory.window[placement.offset(run)..][..run_bytes])
      }

      edit bytes = memory.buffer[..run_bytes]
      load(at, edit bytes)
      each_copy(from, run, run, placement, size, (in_run, in_window, loops) => {
        tiles.copy_box(bytes[in_run..], edit memory.window[in_window..], size, loops)
      })
    })

    for piece in block.cells(piece_shape, to.stored_order()) {
      each_copy(to, piece, piece, placement, size, (in_piece, in_window, loops) => {
        back = loops.map(each => Loop { ..each, from: each.to, to: each.from })
        tiles.copy_box(memory.window[in_window..], edit memory.buffer[in_piece..], size, back)
      })

      var written = 0
      to.each_run(piece, limit, run => {
        run_bytes = volume(run.shape) * size
        store(to.offset(run) * size, memory.buffer[written..][..run_bytes])
        written += run_bytes
      })
    }
  })
}

// Visits the copies that take a part of a region from a buffer to the window. The buffer has the
// region's runs one after another. Each copy has an offset in the buffer, one in the window, and
// its loops.
fn each_copy(
  layout: Layout,
  region: Region,
  part: Region,
  placement: Placement,
  value_size: Extent,
  visit: fn(Size, Size, [Loop]),
) {
  layout.each_patch(part, patch => {
    var loops = List<Loop>()
    for axis, step in layout.steps(region, patch) {
      count = min(patch.shape[axis], layout.chunk[axis])
      to = placement.steps[axis]
      loops.push(Loop { count, from: step.value * value_size, to })
      loops.push(Loop {
        count: patch.shape[axis] / count,
        from: step.chunk * value_size,
        to: to * count,
      })
    }

    visit(layout.offset_within(region, patch) * value_size, placement.offset(patch), loops)
  })
}
