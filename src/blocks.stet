// Chooses the shape of a pass's blocks, so that it takes few requests to read and write them.
// A `target` here is the layout that the pass writes, in its `simplest` form.
import ./estimates { Prices }
import ./layouts { Layout }
import ./shapes { Extent, Shape, common_multiple, longest_within, product, single, volume }
import ./sources { Files, Source }

// The most values that a block and a request may have, and the number of cores that share a block.
// Each of those has its own buffer.
pub data Room { window: Extent, buffer: Extent, cores: Extent = 1 }

pub fn Room.bytes(self, value_size: Extent) -> Size { (@window + @cores * @buffer) * value_size }

// Returns the cheapest block that it finds, which may be `start`. Memory has a cost too, so a
// budget that wouldn't make requests much larger isn't used.
pub fn best(source: Source, to: Layout, room: Room, prices: Prices, start: [Extent]) -> Shape {
  claim if product(start) <= room.window { product(result) <= room.window }

  target = to.simplest()
  var chosen = copy start, limit = min(room.window, volume(to.array))
  var lowest = prices.total(estimates.for_whole_blocks(source, target, start, room.buffer))
    + F64(volume(start))
  loop {
    var may_improve = false
    for block in candidates(source, target, limit) {
      for_requests = prices.total(estimates.for_whole_blocks(source, target, block, room.buffer))
      may_improve = may_improve or for_requests < lowest
      cost = for_requests + F64(volume(block))
      if cost < lowest { (chosen, lowest) = (block, cost) }
    }

    if limit == 1 or not may_improve { return chosen }
    limit /= 2
  }
}

// The chunks and the files that a block should avoid cutting. Unlike a source's, these chunks may
// be made up, to steer a search, and they're never simplified.
data Grain { layout: Layout, files: Files = :one }

fn Grain.of(source: Source) -> Grain { Grain { layout: source.layout, files: source.files } }

// If a series is split on this axis, blocks that are a multiple of this long cut none of its files.
// Even blocks have to be in step with the files, and those that follow them only need room for any.
fn Grain.whole_files_length(self, axis: Size) -> Extent? {
  :series(split, spacing) = @files else return none
  if split.axis != axis { return none }
  match spacing {
    :even => split.period
    :by_file => split.longest
  }
}

// The length of whole files if that suits, or else of a chunk, or else of one value.
fn Grain.largest_unit(self, axis: Size, suits: fn(Extent) -> Bool) -> Extent {
  if @whole_files_length(axis) is some(length) and suits(length) { return length }
  if suits(@layout.chunk[axis]) { @layout.chunk[axis] } else { 1 }
}

// Chunks start afresh in each file, so a block that's one chunk long may cut nearly all of them.
// A series is then also treated as if its chunks were as long as whole files.
fn grains_of(source: Source) -> List<Grain> {
  var grains: List<Grain> = [Grain.of(source)]
  if source.files is :series(split, _)
      and grains[0].whole_files_length(split.axis) is some(length)
      and source.layout.chunk[split.axis] != length {
    var longer = Grain.of(source)
    longer.layout.chunk[split.axis] = length
    grains.push(longer)
  }

  grains
}

// Blocks of at most `limit` values, ranging from those that are one run in the source to those that
// are one run in the target. Each is a run in one, widened along the other.
pub fn candidates(source: Source, target: Layout, limit: Extent) -> List<Shape> {
  claim every block in result { product(block) <= limit }

  var found = Set<Shape>()
  ones = single(target.array.size)
  written = Grain { layout: target }
  pairs = grains_of(source).flat_map(grain => [(grain, written), (written, grain)])
  for (first, second) in pairs {
    invariant every block in found { product(block) <= limit }

    for rounding in Rounding.all {
      for halvings in 0..u64(limit).bit_width() {
        run = grown(ones, first, ones, limit >> halvings, rounding)
        found.add(grown(run, second, ones, limit, rounding))

        // This one doesn't cut the files or the chunks that the run has whole.
        units: Shape = List.filled_by(run.size, axis => {
          first.largest_unit(axis, unit => run[axis] % unit == 0)
        })

        found.add(grown(run, second, units, limit, rounding))
      }
    }
  }

  found.keys()
}

// The shape of the slabs in which a block is read, one by each core. The block is cut across the
// axis that leaves the busiest core the fewest requests. Thin slabs count for more, since they can
// be too thin to transpose in vectors.
pub fn slab(source: Source, block: Shape, room: Room) -> Shape {
  grain = Grain.of(source)
  options = source.layout.stored_order().map(axis => {
    var shape = copy block
    per_core = block[axis].ceil_div(room.cores)
    unit = grain.largest_unit(axis, length => length <= per_core)
    shape[axis] = min(per_core.round_up(unit), block[axis])
    thinness = 1.0 + 1.0 / F64(shape[axis])
    reads = estimates.reads(source, block, shape, room.buffer)
    (shape, F64(reads) * F64(volume(shape)) * thinness)
  })

  (options.min_by(option => option.1) else panic("an array has an axis")).0
}

// A piece should take this many bytes side by side from the window, so that it uses whole cache
// lines. That isn't worth cutting requests to less than `ample_request_bytes`.
const stretch_bytes = 128
const ample_request_bytes = 256 << 10

// The shape of the pieces in which a block is written. Each is gathered in a buffer from the
// window, which has the old file's order. One that held a single request might take just one value
// from each cache line, so it holds several if they fit.
pub fn piece(
  source: Source,
  target: Layout,
  block: Shape,
  room: Room,
  value_size: Extent,
) -> Shape {
  ones = single(block.size)
  window = Grain {
    layout: Layout { array: block, order: source.layout.stored_order(), chunk: block },
  }

  chunk: Shape = List.filled_by(block.size, axis => min(target.chunk[axis], block[axis]))
  inside = Grain { layout: Layout { array: block, order: target.order, chunk } }

  thin = grown(ones, inside, ones, room.buffer, :all_that_fit)
  ample = volume(target.array) * value_size / ample_request_bytes
  most_requests = max(estimates.in_file(target, thin, room.buffer), ample)
  var stretch = min(stretch_bytes / value_size, room.buffer)
  while stretch > 1 {
    row = grown(ones, window, ones, stretch, :all_that_fit)
    thick = grown(row, inside, ones, room.buffer, :all_that_fit)
    if estimates.in_file(target, thick, room.buffer) <= most_requests { return thick }
    stretch /= 2
  }

  thin
}

// How many units a block takes when it can't have a whole axis. Powers of two leave some memory
// unused, but they divide one another, so one pass's blocks don't cut those of the next.
type Rounding = all_that_fit | power_of_two

// Widens a block in the order in which the layout stores values: first to whole chunks, then to
// whole files, and then along a series. Its extents stay multiples of `units`.
fn grown(
  start: [Extent],
  grain: Grain,
  units: [Extent],
  limit: Extent,
  rounding: Rounding,
) -> Shape {
  claim if product(start) <= limit { product(result) <= limit }

  layout = grain.layout
  var block = copy start
  for is_inside_chunk in [true, false] {
    for axis in reverse layout.order {
      length = layout.array[axis]
      aligned = common_multiple(units[axis], layout.chunk[axis], length)
      files = common_multiple(units[axis], grain.whole_files_length(axis) else length, length)
      reach = min(block[axis].round_up(files), length)
      wanted = if is_inside_chunk { min(block[axis].round_up(aligned), reach) } else { reach }
      unit = if is_inside_chunk { units[axis] } else { aligned }
      widen(edit block, axis, wanted, unit, limit, rounding)
      if block[axis] < wanted { return block }
    }
  }

  if grain.files is :series(split, _) {
    length = layout.array[split.axis]
    files = common_multiple(units[split.axis], split.period, length)
    widen(edit block, split.axis, length, files, limit, rounding)
  }

  block
}

// Widens one axis to `wanted`, or else by as many units as the limit allows.
fn widen(
  edit block: Shape,
  axis: Size,
  wanted: Extent,
  unit: Extent,
  limit: Extent,
  rounding: Rounding,
) {
  claim if product(old block) <= limit { product(block) <= limit }

  fitting = longest_within(block, axis, limit)
  extent = if wanted <= fitting { wanted } else { rounded_down(fitting, unit, rounding) }
  if extent > block[axis] {
    block[axis] = extent
    proof shapes.same_section(old block, block, axis)
    proof shapes.volume_by_section(block, axis)
  }
}

fn rounded_down(extent: Size, unit: Extent, rounding: Rounding) -> Size {
  claim result <= extent

  count = extent / unit
  match rounding {
    :all_that_fit => count * unit
    :power_of_two => (1 << u64(count).bit_width()) / 2 * unit
  }
}
