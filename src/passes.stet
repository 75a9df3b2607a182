// A pass copies the whole array from one file to another, a block at a time. It reads a block into
// a window in memory, and then writes it out. Blocks don't overlap, so a pass reads and writes each
// byte once.
import ./layouts { Layout }
import ./shapes { Extent, Region, Shape, each_block, volume }
import ./tiles { Loop }

pub data Pass { from: Layout, to: Layout, block: Shape }

// All the memory that holds values.
pub type Memory {
  value_size: Extent,
  window: List<u8>,  // one block
  buffer: List<u8>,  // one request's bytes, as the file has them
}

pub fn Memory.new(value_size: Extent, window_values: Extent, buffer_values: Extent) -> Memory {
  Memory {
    value_size,
    window: List.filled(window_values * value_size, 0),
    buffer: List.filled(buffer_values * value_size, 0),
  }
}

// Where the window has each value of a block: the block's first coordinates, and the number of
// bytes from one value to the next along each axis.
data Placement { start: List<Size>, steps: List<Size> }

fn Placement.new(block: Region, order: [Size], value_size: Extent) -> Placement {
  var steps = List<Size>.filled(order.size, 0), step = value_size
  for axis in reverse order {
    steps[axis] = step
    step *= block.shape[axis]
  }

  Placement { start: block.start, steps }
}

fn Placement.offset(self, region: Region) -> Size {
  var offset = 0
  for axis, step in @steps { offset += (region.start[axis] - @start[axis]) * step }
  offset
}

// `load` and `store` take an offset in bytes, and have to move all the bytes that they're given.
pub fn Pass.run<E>(
  self,
  edit memory: Memory,
  load: fn(Size, edit [u8]) fails E,
  store: fn(Size, [u8]) fails E,
) {
  size = memory.value_size
  limit = memory.buffer.size / size
  window_order = @window_order(limit)
  each_block(@from.array, @block, @from.stored_order(), block => {
    placement = Placement(block, window_order, size)
    @from.each_run(block, limit, run => {
      edit bytes = memory.buffer[..volume(run.shape) * size]
      load(@from.offset(run) * size, edit bytes)
      each_copy(@from, run, placement, size, (in_run, in_window, loops) => {
        tiles.copy_box(bytes[in_run..], edit memory.window[in_window..], size, loops)
      })
    })

    @to.each_run(block, limit, run => {
      edit bytes = memory.buffer[..volume(run.shape) * size]
      each_copy(@to, run, placement, size, (in_run, in_window, loops) => {
        back = loops.map(each => Loop { ..each, from: each.to, to: each.from })
        tiles.copy_box(memory.window[in_window..], edit bytes[in_run..], size, back)
      })

      store(@to.offset(run) * size, bytes)
    })
  })
}

// The window can store its axes as either file does. Tiles only help within one request, so this
// picks the order in which the requests of both sides cover long stretches of the window. A request
// that holds one long history would take a single value from each cache line of a snapshot.
fn Pass.window_order(self, limit: Extent) -> List<Size> {
  block = Region.whole(@block)
  runs = [@from.first_run(block, limit), @to.first_run(block, limit)]
  [@from.stored_order(), @to.stored_order()].max_by(
    order => min(@stretch(runs[0], order), @stretch(runs[1], order))
  ) else panic("there are two orders")
}

// How many of a run's values would be side by side in a window with this order.
fn Pass.stretch(self, run: Region, order: [Size]) -> Extent {
  var values: Extent = 1
  for axis in reverse order {
    values *= run.shape[axis]
    if run.shape[axis] < @block[axis] { break }
  }

  values
}

// Visits the copies that take a run's bytes to their places in the window. Each has an offset in
// the run, one in the window, and its loops.
fn each_copy(
  layout: Layout,
  run: Region,
  placement: Placement,
  value_size: Extent,
  visit: fn(Size, Size, [Loop]),
) {
  run_offset = layout.offset(run)
  layout.each_patch(run, patch => {
    var loops = List<Loop>()
    for axis, step in layout.steps(patch) {
      count = min(patch.shape[axis], layout.chunk[axis])
      to = placement.steps[axis]
      loops.push(Loop { count, from: step.value * value_size, to })
      loops.push(Loop {
        count: patch.shape[axis] / count,
        from: step.chunk * value_size,
        to: to * count,
      })
    }

    visit((layout.offset(patch) - run_offset) * value_size, placement.offset(patch), loops)
  })
}
