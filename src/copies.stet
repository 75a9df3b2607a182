// Carries out a pass. It reads each block into a window in memory, and then writes it out. Blocks
// don't overlap, so it reads and writes each byte once.
//
// Cores share both halves of that. Each reads one slab of the window. Then they all gather pieces
// of the new file from the slabs, and write them.
import cores
import ./blocks { Room }
import ./layouts { Layout }
import ./passes { Pass }
import ./shapes { Extent, Region, product, total_volume, volume }
import ./sources { Source }
import ./tiles { Loop }

// One request's bytes, and their offset in the file.
pub data Write { at: Size, bytes: [u8] }

// Keeps a list of writes small, even if each is a single value.
const max_batch = 256

// The bytes that were really moved, counted as each request returns.
pub data Traffic { bytes_read: Int = 0, bytes_written: Int = 0 }

// The memory that holds values. It's claimed in one piece, so that a machine that hasn't enough
// says so at once. Each pass then trades that for lists of the sizes that it needs.
pub type Memory { pub readonly value_size: Extent, pub readonly room: Room, claimed: List<u8> }

pub fn Memory.new(value_size: Extent, room: Room) -> Memory {
  claim result.value_size == value_size and result.room == room
  claim result.claimed.size == (room.window + room.cores * room.buffer) * value_size

  Memory { value_size, room, claimed: List.filled(room.bytes(value_size), 0) }
}

fn Memory.shelf_for(edit self, slabs: [Region]) -> Shelf {
  proved require total_volume(slabs) <= @room.window
  claim result.held_bytes() + @claimed.size
    <= (@room.window + @room.cores * @room.buffer) * @value_size

  @claimed = []
  shelf = Shelf {
    slabs: slabs.map(slab => List.filled(volume(slab.shape) * @value_size, u8(0))),
    buffers: List.filled_by(@room.cores, _ => List.filled(@room.buffer * @value_size, u8(0))),
  }

  proof sizes_add_up(shelf.slabs, slabs, @value_size)
  shelf
}

proof fn sizes_add_up(lists: [List<u8>], slabs: [Region], value_size: Int) {
  require lists.size == slabs.size
  require every i, slab in slabs { lists[i].size == product(slab.shape) * value_size }
  claim lists.sum(bytes => bytes.size) == total_volume(slabs) * value_size

  if slabs.size > 0 {
    sizes_add_up(lists[..slabs.size - 1], slabs[..slabs.size - 1], value_size)
  }
}

// What the cores share during a pass. Each takes its own lists out while it fills them.
type Shelf { slabs: List<List<u8>>, buffers: List<List<u8>>, pieces_taken: Size = 0 }

spec fn Shelf.held_bytes(self) -> Int { (@slabs + @buffers).sum(bytes => bytes.size) }

locked port Shared = Shelf { take_slab, take_buffer, put_buffer, take_piece, end_block }

fn Shelf.take_slab(edit self, core: Size) -> List<u8> { replace(edit @slabs[core], []) }

fn Shelf.take_buffer(edit self, core: Size) -> List<u8> { replace(edit @buffers[core], []) }

fn Shelf.put_buffer(edit self, core: Size, take bytes: List<u8>) { @buffers[core] = bytes }

// Returns the number of a piece that no core has had yet.
fn Shelf.take_piece(edit self) -> Size {
  @pieces_taken += 1
  @pieces_taken - 1
}

fn Shelf.end_block(edit self, take slabs: List<Slab>) {
  for core, slab in take slabs { @slabs[core] = take slab.bytes }
  @pieces_taken = 0
}

// A part of a block, in memory. `steps` has the number of bytes from one value to the next along
// each axis.
data Slab { region: Region, steps: List<Size>, bytes: List<u8> }

fn steps_of(slab: Region, order: [Size], value_size: Extent) -> List<Size> {
  var steps = List<Size>.filled(order.size, 0), step = value_size
  for axis in reverse order {
    steps[axis] = step
    step *= slab.shape[axis]
  }

  steps
}

// Where some bytes of a slab have each value: the coordinates of the first, and the slab's steps.
data Placement { start: [Size], steps: [Size] }

fn Placement.offset(self, region: Region) -> Size {
  var offset = 0
  for axis, step in @steps { offset += (region.start[axis] - @start[axis]) * step }
  offset
}

// Whether the slab has the region's values side by side.
fn Placement.is_unbroken(self, region: Region, value_size: Extent) -> Bool {
  var span = value_size
  for axis, step in @steps { span += (region.shape[axis] - 1) * step }
  span == volume(region.shape) * value_size
}

// `open` takes a file's place in the series, or 0 if there's no series. A core has one file open at
// a time. `load` takes that file and an offset in bytes. It and `store` have to move all the bytes
// that they're given. Several cores call all three at once.
pub fn run<Opened: Owned, E: Copy>(
  pass: Pass,
  edit memory: Memory,
  open: concurrent fn(Size) -> Opened fails E,
  load: concurrent fn(Opened, Size, edit [u8]) fails E,
  store: concurrent fn([Write]) fails E,
) -> Traffic {
  proved require product(pass.block) <= memory.room.window
  claim memory.room == (old memory).room and memory.value_size == (old memory).value_size

  size = memory.value_size
  room = memory.room
  to = pass.target()
  slab_shape = pass.slab_shape(room)
  piece_shape = pass.piece_shape(room, size)

  var traffic = Traffic {}
  with Shared = memory.shelf_for(Region.whole(pass.block).parts(slab_shape)) {
    _ = pass.each_block(slab_shape, block => {
      regions = pass.slabs(block, slab_shape)
      loaded = cores.map(first_cores(regions.size), core => {
        read_slab(core, pass.source, regions[core], size, open, load)
      })

      var slabs = List<Slab>()
      for (slab, bytes_read) in take loaded {
        slabs.push(slab)
        traffic.bytes_read += bytes_read
      }

      pieces = block.cells(piece_shape, to.stored_order())
      written = cores.map(first_cores(min(room.cores, pieces.size)), core => {
        write_pieces(core, to, pieces, slabs, size, store)
      })

      traffic.bytes_written += written.sum()
      Shared.end_block(slabs)
    })
  }

  traffic
}

fn first_cores(count: Size) -> List<Size> { List.filled_by(count, core => core) }

// Returns the slab, and the number of bytes that were read.
fn read_slab<Opened: Owned, E>(
  core: Size,
  source: Source,
  region: Region,
  size: Extent,
  open: fn(Size) -> Opened fails E,
  load: fn(Opened, Size, edit [u8]) fails E,
) -> (Slab, Int) {
  steps = steps_of(region, source.layout.stored_order(), size)
  var bytes = Shared.take_slab(core), buffer = Shared.take_buffer(core), bytes_read = 0
  source.each_file_part(region, part => {
    file = open(part.file)
    in_slab = Placement { start: region.start, steps }.offset(part.in_array)
    bytes_read += read_region(
      part.layout,
      part.in_file,
      steps,
      size,
      edit bytes[in_slab..],
      edit buffer,
      (at, edit into) => load(file, at, edit into),
    )
  })

  Shared.put_buffer(core, buffer)
  (Slab { region, steps, bytes }, bytes_read)
}

// Reads a region of one file into a slab's `bytes`, which start at the region's first value.
// Returns the number of bytes that were read.
fn read_region<E>(
  from: Layout,
  region: Region,
  steps: [Size],
  size: Extent,
  edit bytes: [u8],
  edit buffer: [u8],
  load: fn(Size, edit [u8]) fails E,
) -> Int {
  placement = Placement { start: region.start, steps }
  var bytes_read = 0
  _ = from.each_run(region, buffer.size / size, run => {
    at = from.offset(run) * size
    run_bytes = volume(run.shape) * size

    // Inside a chunk, the file's order is the slab's, so the buffer isn't always needed.
    if from.axis_across_chunks(run) is none and placement.is_unbroken(run, size) {
      load(at, edit bytes[placement.offset(run)..][..run_bytes])
    } else {
      load(at, edit buffer[..run_bytes])
      each_copy(from, run, run, placement, size, (in_run, in_slab, loops) => {
        tiles.copy_box(buffer[in_run..], edit bytes[in_slab..], size, loops)
      })
    }

    bytes_read += run_bytes
  })

  bytes_read
}

// Writes the pieces that no other core has taken, and returns the number of bytes in them.
fn write_pieces<E>(
  core: Size,
  to: Layout,
  pieces: [Region],
  slabs: [Slab],
  size: Extent,
  store: fn([Write]) fails E,
) -> Int {
  var buffer = Shared.take_buffer(core), bytes_written = 0
  while pieces.get(Shared.take_piece()) is some(piece) {
    for slab in slabs { slab.gather(to, piece, size, edit buffer) }

    var batch = List<Write>(), at = 0
    _ = to.each_run(piece, buffer.size / size, run => {
      if batch.size == max_batch {
        bytes_written += store_counted(batch, store)
        batch.clear()
      }

      run_bytes = volume(run.shape) * size
      batch.push(Write { at: to.offset(run) * size, bytes: buffer[at..][..run_bytes] })
      at += run_bytes
    })

    bytes_written += store_counted(batch, store)
  }

  Shared.put_buffer(core, buffer)
  bytes_written
}

fn store_counted<E>(batch: [Write], store: fn([Write]) fails E) -> Int {
  store(batch)
  batch.sum(write => write.bytes.size)
}

// Copies the values that the slab has of a piece to their places in the piece's runs.
fn Slab.gather(self, to: Layout, piece: Region, size: Extent, edit runs: [u8]) {
  part = piece.overlap(@region) else return
  placement = Placement { start: @region.start, steps: @steps }
  each_copy(to, piece, part, placement, size, (in_runs, in_slab, loops) => {
    back = loops.map(each => Loop { ..each, from: each.to, to: each.from })
    tiles.copy_box(@bytes[in_slab..], edit runs[in_runs..], size, back)
  })
}

// Visits the copies that take a part of a region from a buffer to a slab. The buffer has the
// region's runs one after another. Each copy has an offset in the buffer, one in the slab, and
// its loops.
fn each_copy(
  layout: Layout,
  region: Region,
  part: Region,
  placement: Placement,
  value_size: Extent,
  visit: fn(Size, Size, [Loop]),
) {
  _ = layout.each_patch(part, patch => {
    var loops = List<Loop>()
    for axis, step in layout.steps(region, patch) {
      count = min(patch.shape[axis], layout.chunk[axis])
      to = placement.steps[axis]
      loops.push(Loop { count, from: step.value * value_size, to })
      loops.push(Loop {
        count: patch.shape[axis] / count,
        from: step.chunk * value_size,
        to: to * count,
      })
    }

    visit(layout.offset_within(region, patch) * value_size, placement.offset(patch), loops)
  })
}
