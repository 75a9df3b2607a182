// Estimates how many requests a pass makes, in a time that doesn't grow with the array. Throughout,
// `limit` is the most values that a request may have, and a layout is in its `simplest` form.
import random
import ./layouts { Layout }
import ./series { Split }
import ./shapes { Extent, common_multiple, volume }
import ./sources { Source }

// An estimate for a series looks at no more than this many blocks along the split axis.
const max_samples = 64

pub data Requests { reads: Size, writes: Size }

// What a request of each kind costs, as the number of values in the window that would cost as much.
pub data Prices { read: F64, write: F64 }

pub fn Prices.total(self, requests: Requests) -> F64 {
  F64(requests.reads) * @read + F64(requests.writes) * @write
}

// For a pass that reads each block in slabs, and writes it in pieces, as the copy does.
pub fn for_pass(
  source: Source,
  target: Layout,
  block: [Extent],
  slab: [Extent],
  piece: [Extent],
  limit: Extent,
) -> Requests {
  Requests {
    reads: reads(source, block, slab, limit),
    writes: max(
      writes_of_blocks(source, target, block, slab, limit),
      writes_of_pieces(source, target, block, slab, piece, limit),
    ),
  }
}

// The same, as if each block were one slab and one piece. It's for a search among many blocks,
// which hasn't time to choose those for each.
pub fn for_whole_blocks(
  source: Source,
  target: Layout,
  block: [Extent],
  limit: Extent,
) -> Requests {
  Requests {
    reads: reads(source, block, block, limit),
    writes: writes_of_blocks(source, target, block, block, limit),
  }
}

// The requests that read or write one file in even blocks of this shape.
pub fn in_file(layout: Layout, block: [Extent], limit: Extent) -> Size {
  count_requests(layout, even_cuts(layout, block, block), limit)
}

// The requests that read a source in slabs. Those are measured from the block's start, so if a
// block starts inside a chunk, even slabs that are a whole number of chunks long cut them.
pub fn reads(source: Source, block: [Extent], slab: [Extent], limit: Extent) -> Size {
  cuts = even_cuts(source.layout, block, slab)
  :series(split, spacing) = source.files else return count_requests(source.layout, cuts, limit)
  (length, thickness) = (block[split.axis], slab[split.axis])
  match spacing {
    :even => reads_in_even_blocks(source.layout, split, length, thickness, cuts, limit)
    :by_file => reads_in_blocks_by_file(source.layout, split, length, thickness, cuts, limit)
  }
}

// The writes, if only the ends of blocks cut them. Where blocks follow a series' files, those ends
// depend on the slabs too.
fn writes_of_blocks(
  source: Source,
  target: Layout,
  block: [Extent],
  slab: [Extent],
  limit: Extent,
) -> Size {
  var cuts = even_cuts(target, block, block)
  if source.files is :series(split, :by_file) {
    axis = split.axis
    cuts[axis] = cuts_by_file(split, target.chunk[axis], block[axis], slab[axis])
  }

  count_requests(target, cuts, limit)
}

// The writes, if the ends of pieces cut them.
fn writes_of_pieces(
  source: Source,
  target: Layout,
  block: [Extent],
  slab: [Extent],
  piece: [Extent],
  limit: Extent,
) -> Size {
  in_even_pieces = in_file(target, piece, limit)
  :series(split, :by_file) = source.files else return in_even_pieces

  // On the split axis, a piece ends with its block, and only evenly if that block is the longer.
  axis = split.axis
  var long_piece = copy piece
  long_piece[axis] = block[axis]
  at_block_ends = writes_of_blocks(source, target, long_piece, slab, limit)
  if piece[axis] < split.longest_block(block[axis], slab[axis]) {
    max(at_block_ends, in_even_pieces)
  } else {
    at_block_ends
  }
}

// Where blocks follow a series' files, each is cut as if it were alone. A group's longest file
// stands for it, so that no costly cut is missed. `cuts` is for the other axes.
fn reads_in_blocks_by_file(
  layout: Layout,
  split: Split,
  block: Extent,
  thickness: Extent,
  take cuts: List<Cuts>,
  limit: Extent,
) -> Size {
  var total = 0
  for group in split.groups {
    file = split.file_layout(layout, group.longest).simplest()
    cuts[split.axis] = cuts_along(0, group.longest, file.chunk[split.axis], block, thickness)
    total += group.files * count_requests(file, cuts, limit)
  }

  min(total, volume(layout.array))  // A request has at least one value.
}

// Even blocks drift against a series' files. No request goes past a file's end, so each file is
// counted by itself: first as if no slab ended inside it on the split axis, and then with what
// those slabs add. `cuts` is for the other axes.
fn reads_in_even_blocks(
  layout: Layout,
  split: Split,
  block: Extent,
  thickness: Extent,
  take cuts: List<Cuts>,
  limit: Extent,
) -> Size {
  axis = split.axis
  cuts[axis] = uncut
  if_uncut = split.groups.sum(group => {
    group.files * count_requests(split.file_layout(layout, group.length).simplest(), cuts, limit)
  })

  block_count = layout.array[axis].ceil_div(block)
  samples = min(block_count, max_samples)

  // Evenly spaced samples could fall in step with the files. The seed keeps plans repeatable.
  var added = 0.0, rng = random.new(0)
  for sample in 0..samples {
    first = (sample * block_count / samples + rng.below(block_count / samples)) * block
    for start in first..min(first + block, layout.array[axis]) by thickness {
      index = split.file_at(start)
      if start == split.start(index) { continue }

      file = split.file_layout(layout, split.length(index)).simplest()
      cuts[axis] = uncut
      before = count_requests(file, cuts, limit)
      cuts[axis] =
        cuts_along(split.start(index), file.array[axis], file.chunk[axis], block, thickness)

      // Each slab that starts inside this file answers for an equal part.
      added += F64(count_requests(file, cuts, limit) - before) / F64(cuts[axis].slabs - 1)
    }
  }

  total = F64(if_uncut) + added * F64(block_count) / F64(samples)

  // Samples and groups can overshoot, but a request has at least one value.
  total.round().to_int_clamped(1, volume(layout.array))
}

// The requests for one file that's cut in these ways.
fn count_requests(layout: Layout, cuts_by_axis: [Cuts], limit: Extent) -> Size {
  // Going outward from the fastest axis, these count the runs in chunks that a slab's side cuts,
  // the chunks that none has cut, and the runs that those make.
  var cut_runs = 0, whole_chunks = 1, whole_runs = 1, is_divided = false
  for axis in reverse layout.order {
    length = layout.array[axis]
    chunks = length.ceil_div(layout.chunk[axis])
    Cuts { slabs, inside_chunks: cuts } = cuts_by_axis[axis]
    cut_chunks = min(cuts, chunks)
    whole = chunks - cut_chunks

    cut_runs = cut_runs * length + (cuts + cut_chunks) * whole_chunks
    whole_chunks *= whole
    whole_runs *= if is_divided { whole } else { min(slabs, whole) }
    is_divided = is_divided or slabs > 1
  }

  values = volume(layout.array)
  max(min(cut_runs + whole_runs, values), values.ceil_div(limit))
}

// The number of slabs along one axis of a file, and how many of them start inside a chunk.
data Cuts { slabs: Int, inside_chunks: Int }

const uncut = Cuts { slabs: 1, inside_chunks: 0 }

fn even_cuts(layout: Layout, block: [Extent], slab_shape: [Extent]) -> List<Cuts> {
  List.filled_by(block.size, axis => {
    cuts_along(0, layout.array[axis], layout.chunk[axis], block[axis], slab_shape[axis])
  })
}

// The file has `length` positions of the axis, from `origin` on. `inside_chunks` may be up to twice
// too high, where a slab isn't a whole number of chunks long.
fn cuts_along(
  origin: Size,
  length: Extent,
  chunk: Extent,
  block: Extent,
  thickness: Extent,
) -> Cuts {
  period = common_multiple(chunk, block, length)

  // The first slab may have started in an earlier file.
  var cuts = Cuts { slabs: Int(origin % block % thickness > 0), inside_chunks: 0 }
  for in_block in 0..block by thickness {
    start = (in_block - origin).floor_mod(block)
    if start >= length { continue }
    count = (length - start).ceil_div(block)
    aligned = if start % chunk == 0 { (length - start).ceil_div(period) } else { 0 }
    cuts.slabs += count
    cuts.inside_chunks += count - aligned
  }

  cuts
}

// The same along a whole axis, for blocks that follow the files. Each sample is the blocks that
// start in one file, and it also stands for any files that are skipped after it.
fn cuts_by_file(split: Split, chunk: Extent, block: Extent, thickness: Extent) -> Cuts {
  length = split.axis_length()
  period = common_multiple(chunk, block, length)
  var all = 0.0, inside_chunks = 0.0, first: Size = 0, rng = random.new(0)
  while first < length {
    in_file = split.length(split.file_at(first))
    count = in_file.ceil_div(block)
    aligned = if first % chunk == 0 { in_file.ceil_div(period) } else { 0 }
    last = first + (count - 1) * block
    end = last + split.block_length(last, block, thickness)

    ahead = max(end, first + rng.below(2 * length / max_samples + 1))
    next = if ahead < length { split.start(split.file_at(ahead)) } else { length }
    weight = F64(next - first) / F64(end - first)
    all += weight * F64(count)
    inside_chunks += weight * F64(count - aligned)
    first = next
  }

  slabs = all.round().to_int_clamped(1, length)
  Cuts { slabs, inside_chunks: inside_chunks.round().to_int_clamped(0, slabs - 1) }
}
