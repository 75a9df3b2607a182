// Describes a pass, which copies the whole array from one file to another, a block at a time. It
// reads each block in slabs, and writes it in pieces. src/copies.stet carries that out.
import ./blocks { Room }
import ./estimates { Requests }
import ./layouts { Layout }
import ./series { Split }
import ./shapes { Extent, Region, Shape, Visited, fits_in }
import ./sources { Source }

// No block is larger than `block`.
pub data Pass { source: Source, to: Layout, block: Shape }

// The copy and the estimate of its requests both go by these three, so that they stay in step.
pub fn Pass.target(self) -> Layout { @to.simplest() }

pub fn Pass.slab_shape(self, room: Room) -> Shape { blocks.slab(@source, @block, room) }

pub fn Pass.piece_shape(self, room: Room, value_size: Extent) -> Shape {
  blocks.piece(@source, @target(), @block, room, value_size)
}

// Estimates how many requests the pass makes.
pub fn Pass.requests(self, room: Room, value_size: Extent) -> Requests {
  (slab, piece) = (@slab_shape(room), @piece_shape(room, value_size))
  estimates.for_pass(@source, @target(), @block, slab, piece, room.buffer)
}

// Blocks that follow the files differ in length, and none need be as long as there's room for.
pub fn Pass.longest_block(self, room: Room) -> Shape {
  :series(split, :by_file) = @source.files else return @block
  var block = @block
  block[split.axis] = split.longest_block(block[split.axis], @slab_shape(room)[split.axis])
  block
}

fn Pass.block_length(self, slab_shape: Shape, axis: Size, start: Size) -> Extent {
  claim result <= @block[axis]

  if @source.files is :series(split, :by_file) and split.axis == axis {
    return split.block_length(start, @block[axis], slab_shape[axis])
  }

  @block[axis]
}

// Visits the blocks in the order in which the source stores them.
pub fn Pass.each_block<E>(self, slab_shape: Shape, visit: fn(Region) fails E) -> Visited {
  require fits_in(@block, @source.given.array)
  claim if succeeds { Region.whole(@source.given.array).is_covered_by(result) }
  claim if succeeds {
    every each in result { fits_in(each.shape, @block) }
  }

  shapes.each_block(
    @source.given.array,
    @source.layout.stored_order(),
    (axis, start) => @block_length(slab_shape, axis, start),
    visit,
  )
}

// Each of a block's slabs fits the memory that the same slab of a full block takes.
pub fn Pass.slabs(self, block: Region, slab_shape: Shape) -> List<Region> {
  claim block.is_covered_by(result)

  if @source.files is :series(split, :by_file) and slab_shape[split.axis] < @block[split.axis] {
    return block.slices(split.axis, start => split.step(start, slab_shape[split.axis]))
  }

  block.parts(slab_shape)
}

// Whether the first pass reads one layout, the last one writes the other, and each pass between
// them reads the layout that the one before wrote.
pub spec fn leads(passes: [Pass], from: Layout, to: Layout) -> Bool {
  passes.size >= 1
    and passes[0].source.given == from
    and passes[passes.size - 1].to == to
    and every i in 1..passes.size { passes[i].source.given == passes[i - 1].to }
}

// Whether the first pass reads the input as it's split, and every later one reads a single file.
pub spec fn splits_only_input(passes: [Pass], split: Split?) -> Bool {
  every i, pass in passes {
    if i == 0 { pass.source.split() == split } else { pass.source.split() is none }
  }
}
