// Chooses the shape of a pass's blocks, so that it takes few requests to read and write them.
import random
import ./layouts { Layout }
import ./series { Split }
import ./shapes { Extent, Shape, longest_within, product, single, volume }
import ./sources { Files, Source }

// The most values that a block and a request may have, and the number of cores that share a block.
// Each of those has its own buffer.
pub data Room { window: Extent, buffer: Extent, cores: Extent = 1 }

pub fn Room.bytes(self, value_size: Extent) -> Size { (@window + @cores * @buffer) * value_size }

// Estimates how many requests it takes to read or write one file in blocks of this shape. It takes
// no longer for a large array. Give it a layout's `simplest` form.
pub fn requests(layout: Layout, block: [Extent], room: Room) -> Size {
  requests_in_file(layout, even_cuts(layout, block, block), room)
}

// The same for reading a source, where each block is cut into slabs. Those are measured from the
// block's start, so if a block starts inside a chunk, even slabs that are a whole number of chunks
// long cut them.
pub fn reads(source: Source, block: [Extent], slab_shape: [Extent], room: Room) -> Size {
  cuts = even_cuts(source.layout, block, slab_shape)
  :series(split, spacing) = source.files else return requests_in_file(source.layout, cuts, room)
  (length, thickness) = (block[split.axis], slab_shape[split.axis])
  match spacing {
    :even => requests_in_series(source.layout, split, length, thickness, cuts, room)
    :by_file => requests_by_file(source.layout, split, length, thickness, cuts, room)
  }
}

// Where blocks follow the files, each file is cut as if it were alone. A group's longest file
// stands for it, so that no costly cut is missed. `cuts` is for the other axes.
fn requests_by_file(
  layout: Layout,
  split: Split,
  block: Extent,
  thickness: Extent,
  take cuts: List<Cuts>,
  room: Room,
) -> Size {
  var total = 0
  for group in split.groups {
    file = split.file_layout(layout, group.longest).simplest()
    cuts[split.axis] = cuts_along(0, group.longest, file.chunk[split.axis], block, thickness)
    total += group.files * requests_in_file(file, cuts, room)
  }

  min(total, volume(layout.array))  // A request has at least one value.
}

// An estimate for a series looks at no more than this many blocks along the split axis.
const max_samples = 64

// No request goes past a file's end, so each file is counted by itself: first as if no slab ended
// inside it on the split axis, and then with what those slabs add. `cuts` is for the other axes.
fn requests_in_series(
  layout: Layout,
  split: Split,
  block: Extent,
  thickness: Extent,
  take cuts: List<Cuts>,
  room: Room,
) -> Size {
  axis = split.axis
  cuts[axis] = uncut
  if_uncut = split.groups.sum(group => {
    group.files * requests_in_file(split.file_layout(layout, group.length).simplest(), cuts, room)
  })

  block_count = layout.array[axis].ceil_div(block)
  samples = min(block_count, max_samples)

  // Evenly spaced samples could fall in step with the files. The seed keeps plans repeatable.
  var added = 0.0, rng = random.new(0)
  for sample in 0..samples {
    first = (sample * block_count / samples + rng.below(block_count / samples)) * block
    for start in first..min(first + block, layout.array[axis]) by thickness {
      index = split.file_at(start)
      if start == split.start(index) { continue }

      file = split.file_layout(layout, split.length(index)).simplest()
      cuts[axis] = uncut
      before = requests_in_file(file, cuts, room)
      cuts[axis] =
        cuts_along(split.start(index), file.array[axis], file.chunk[axis], block, thickness)

      // Each slab that starts inside this file answers for an equal share.
      added += F64(requests_in_file(file, cuts, room) - before) / F64(cuts[axis].slabs - 1)
    }
  }

  total = F64(if_uncut) + added * F64(block_count) / F64(samples)

  // Samples and groups can overshoot, but a request has at least one value.
  total.round().to_int_clamped(1, volume(layout.array))
}

// Estimates how many requests it takes to write a file in blocks that follow a series' files, and
// are read in slabs of this thickness.
pub fn writes_by_file(
  layout: Layout,
  split: Split,
  block: [Extent],
  thickness: Extent,
  room: Room,
) -> Size {
  var cuts = even_cuts(layout, block, block)
  cuts[split.axis] = cuts_by_file(split, layout.chunk[split.axis], block[split.axis], thickness)
  requests_in_file(layout, cuts, room)
}

fn requests_in_file(layout: Layout, cuts_by_axis: [Cuts], room: Room) -> Size {
  // Going outward from the fastest axis, these count the runs in chunks that a slab's side cuts,
  // the chunks that none has cut, and the runs that those make.
  var cut_runs = 0, whole_chunks = 1, whole_runs = 1, is_divided = false
  for axis in reverse layout.order {
    length = layout.array[axis]
    chunks = length.ceil_div(layout.chunk[axis])
    Cuts { slabs, inside_chunks: cuts } = cuts_by_axis[axis]
    cut_chunks = min(cuts, chunks)
    whole = chunks - cut_chunks

    cut_runs = cut_runs * length + (cuts + cut_chunks) * whole_chunks
    whole_chunks *= whole
    whole_runs *= if is_divided { whole } else { min(slabs, whole) }
    is_divided = is_divided or slabs > 1
  }

  values = volume(layout.array)
  max(min(cut_runs + whole_runs, values), values.ceil_div(room.buffer))
}

// The number of slabs along one axis of a file, and how many of them start inside a chunk.
data Cuts { slabs: Int, inside_chunks: Int }

const uncut = Cuts { slabs: 1, inside_chunks: 0 }

fn even_cuts(layout: Layout, block: [Extent], slab_shape: [Extent]) -> List<Cuts> {
  List.filled_by(block.size, axis => {
    cuts_along(0, layout.array[axis], layout.chunk[axis], block[axis], slab_shape[axis])
  })
}

// The file has `length` positions of the axis, from `origin` on. `inside_chunks` may be up to twice
// too high, where a slab isn't a whole number of chunks long.
fn cuts_along(
  origin: Size,
  length: Extent,
  chunk: Extent,
  block: Extent,
  thickness: Extent,
) -> Cuts {
  period = common_multiple(chunk, block, length)

  // The first slab may have started in an earlier file.
  var cuts = Cuts { slabs: Int(origin % block % thickness > 0), inside_chunks: 0 }
  for in_block in 0..block by thickness {
    start = (in_block - origin).floor_mod(block)
    if start >= length { continue }
    count = (length - start).ceil_div(block)
    aligned = if start % chunk == 0 { (length - start).ceil_div(period) } else { 0 }
    cuts.slabs += count
    cuts.inside_chunks += count - aligned
  }

  cuts
}

// The same along a whole axis, for blocks that follow the files. Each sample is the blocks that
// start in one file, and it also stands for any files that are skipped after it.
fn cuts_by_file(split: Split, chunk: Extent, block: Extent, thickness: Extent) -> Cuts {
  length = split.axis_length()
  period = common_multiple(chunk, block, length)
  var all = 0.0, inside_chunks = 0.0, first: Size = 0, rng = random.new(0)
  while first < length {
    in_file = split.length(split.file_at(first))
    count = in_file.ceil_div(block)
    aligned = if first % chunk == 0 { in_file.ceil_div(period) } else { 0 }
    last = first + (count - 1) * block
    end = last + split.block_length(last, block, thickness)

    ahead = max(end, first + rng.below(2 * length / max_samples + 1))
    next = if ahead < length { split.start(split.file_at(ahead)) } else { length }
    weight = F64(next - first) / F64(end - first)
    all += weight * F64(count)
    inside_chunks += weight * F64(count - aligned)
    first = next
  }

  slabs = all.round().to_int_clamped(1, length)
  Cuts { slabs, inside_chunks: inside_chunks.round().to_int_clamped(0, slabs - 1) }
}

// The least common multiple, or the axis's length if that's less.
fn common_multiple(a: Extent, b: Extent, length: Extent) -> Extent {
  factor = a / a.gcd(b)
  if factor > length / b { length } else { factor * b }
}

// What a request of each kind costs, as the number of values in the window that would cost as much.
pub data Prices { read: F64, write: F64 }

pub fn Prices.total(self, reads: Size, writes: Size) -> F64 {
  F64(reads) * @read + F64(writes) * @write
}

// Returns the cheapest block that it finds, which may be `start`. Memory has a cost too, so a
// budget that wouldn't make requests much larger isn't used.
pub fn best(source: Source, to: Layout, room: Room, prices: Prices, start: [Extent]) -> Shape {
  claim if product(start) <= room.window { product(result) <= room.window }

  target = to.simplest()
  var chosen = copy start, limit = min(room.window, volume(to.array))
  var lowest = requests_cost(source, target, start, room, prices) + F64(volume(start))
  loop {
    var may_improve = false
    for block in candidates(source, target, limit) {
      for_requests = requests_cost(source, target, block, room, prices)
      may_improve = may_improve or for_requests < lowest
      cost = for_requests + F64(volume(block))
      if cost < lowest { (chosen, lowest) = (block, cost) }
    }

    if limit == 1 or not may_improve { return chosen }
    limit /= 2
  }
}

fn requests_cost(source: Source, to: Layout, block: [Extent], room: Room, prices: Prices) -> F64 {
  writes = if source.files is :series(split, :by_file) {
    writes_by_file(to, split, block, block[split.axis], room)
  } else {
    requests(to, block, room)
  }

  prices.total(reads(source, block, block, room), writes)
}

// The chunks and the files that a block should avoid cutting. Unlike a source's, these chunks may
// be made up, to steer a search, and they're never simplified.
data Grain { layout: Layout, files: Files = :one }

fn Grain.of(source: Source) -> Grain { Grain { layout: source.layout, files: source.files } }

// If a series is split on this axis, blocks that are a multiple of this long cut none of its files.
// Even blocks have to be in step with the files, and those that follow them only need room for any.
fn Grain.whole_files_length(self, axis: Size) -> Extent? {
  :series(split, spacing) = @files else return none
  if split.axis != axis { return none }
  match spacing {
    :even => split.period
    :by_file => split.longest
  }
}

// The length of whole files if that suits, or else of a chunk, or else of one value.
fn Grain.largest_unit(self, axis: Size, suits: fn(Extent) -> Bool) -> Extent {
  if @whole_files_length(axis) is some(length) and suits(length) { return length }
  if suits(@layout.chunk[axis]) { @layout.chunk[axis] } else { 1 }
}

// Chunks start afresh in each file, so a block that's one chunk long may cut nearly all of them.
// A series is then also treated as if its chunks were as long as whole files.
fn grains_of(source: Source) -> List<Grain> {
  var grains: List<Grain> = [Grain.of(source)]
  if source.files is :series(split, _)
      and grains[0].whole_files_length(split.axis) is some(length)
      and source.layout.chunk[split.axis] != length {
    var longer = Grain.of(source)
    longer.layout.chunk[split.axis] = length
    grains.push(longer)
  }

  grains
}

// Blocks of at most `limit` values, ranging from those that are one run in the source to those that
// are one run in the target. Each is a run in one, widened along the other.
pub fn candidates(source: Source, target: Layout, limit: Extent) -> List<Shape> {
  claim every block in result { product(block) <= limit }

  var found = Set<Shape>()
  ones = single(target.array.size)
  written = Grain { layout: target }
  pairs = grains_of(source).flat_map(grain => [(grain, written), (written, grain)])
  for (first, second) in pairs {
    invariant every block in found { product(block) <= limit }

    for rounding in Rounding.all {
      for halvings in 0..u64(limit).bit_width() {
        run = grown(ones, first, ones, limit >> halvings, rounding)
        found.add(grown(run, second, ones, limit, rounding))

        // This one doesn't cut the files or the chunks that the run has whole.
        units: Shape = List.filled_by(run.size, axis => {
          first.largest_unit(axis, unit => run[axis] % unit == 0)
        })

        found.add(grown(run, second, units, limit, rounding))
      }
    }
  }

  found.keys()
}

// The shape of the slabs in which a block is read, one by each core. The block is cut across the
// axis that leaves the busiest core the fewest requests. Thin slabs count for more, since they can
// be too thin to transpose in vectors.
pub fn slab(source: Source, block: Shape, room: Room) -> Shape {
  grain = Grain.of(source)
  options = source.layout.stored_order().map(axis => {
    var shape = copy block
    share = block[axis].ceil_div(room.cores)
    unit = grain.largest_unit(axis, length => length <= share)
    shape[axis] = min(share.round_up(unit), block[axis])
    thinness = 1.0 + 1.0 / F64(shape[axis])
    (shape, F64(reads(source, block, shape, room)) * F64(volume(shape)) * thinness)
  })

  (options.min_by(option => option.1) else panic("an array has an axis")).0
}

// A piece should take this many bytes side by side from the window, so that it uses whole cache
// lines. That isn't worth cutting requests to less than `ample_request_bytes`.
const stretch_bytes = 128
const ample_request_bytes = 256 << 10

// The shape of the pieces in which a block is written. Each is gathered in a buffer from the
// window, which has the old file's order. One that held a single request might take just one value
// from each cache line, so it holds several if they fit.
pub fn piece(source: Source, to: Layout, block: Shape, room: Room, value_size: Extent) -> Shape {
  target = to.simplest()
  ones = single(block.size)
  window = Grain {
    layout: Layout { array: block, order: source.layout.stored_order(), chunk: block },
  }

  chunk: Shape = List.filled_by(block.size, axis => min(target.chunk[axis], block[axis]))
  inside = Grain { layout: Layout { array: block, order: to.order, chunk } }

  thin = grown(ones, inside, ones, room.buffer, :all_that_fit)
  ample = volume(to.array) * value_size / ample_request_bytes
  most_requests = max(requests(target, thin, room), ample)
  var stretch = min(stretch_bytes / value_size, room.buffer)
  while stretch > 1 {
    row = grown(ones, window, ones, stretch, :all_that_fit)
    thick = grown(row, inside, ones, room.buffer, :all_that_fit)
    if requests(target, thick, room) <= most_requests { return thick }
    stretch /= 2
  }

  thin
}

// How many units a block takes when it can't have a whole axis. Powers of two leave some memory
// unused, but they divide one another, so one pass's blocks don't cut those of the next.
type Rounding = all_that_fit | power_of_two

// Widens a block in the order in which the layout stores values: first to whole chunks, then to
// whole files, and then along a series. Its extents stay multiples of `units`.
fn grown(
  start: [Extent],
  grain: Grain,
  units: [Extent],
  limit: Extent,
  rounding: Rounding,
) -> Shape {
  claim if product(start) <= limit { product(result) <= limit }

  layout = grain.layout
  var block = copy start
  for is_inside_chunk in [true, false] {
    for axis in reverse layout.order {
      length = layout.array[axis]
      aligned = common_multiple(units[axis], layout.chunk[axis], length)
      files = common_multiple(units[axis], grain.whole_files_length(axis) else length, length)
      reach = min(block[axis].round_up(files), length)
      wanted = if is_inside_chunk { min(block[axis].round_up(aligned), reach) } else { reach }
      unit = if is_inside_chunk { units[axis] } else { aligned }
      widen(edit block, axis, wanted, unit, limit, rounding)
      if block[axis] < wanted { return block }
    }
  }

  if grain.files is :series(split, _) {
    length = layout.array[split.axis]
    files = common_multiple(units[split.axis], split.period, length)
    widen(edit block, split.axis, length, files, limit, rounding)
  }

  block
}

// Widens one axis to `wanted`, or else by as many units as the limit allows.
fn widen(
  edit block: Shape,
  axis: Size,
  wanted: Extent,
  unit: Extent,
  limit: Extent,
  rounding: Rounding,
) {
  claim if product(old block) <= limit { product(block) <= limit }

  fitting = longest_within(block, axis, limit)
  extent = if wanted <= fitting { wanted } else { rounded_down(fitting, unit, rounding) }
  if extent > block[axis] {
    block[axis] = extent
    proof shapes.same_section(old block, block, axis)
    proof shapes.volume_by_section(block, axis)
  }
}

fn rounded_down(extent: Size, unit: Extent, rounding: Rounding) -> Size {
  claim result <= extent

  count = extent / unit
  match rounding {
    :all_that_fit => count * unit
    :power_of_two => (1 << u64(count).bit_width()) / 2 * unit
  }
}
