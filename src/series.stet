// How a series of files shares an array. Each file has the next positions on one axis, and all of
// the other axes. It's an array of its own, so its coordinates and its chunks start afresh.
import ./layouts { Layout }
import ./shapes { Extent, Region, Visited, visit_one }

pub const max_files = 1_000_000

pub type Split {
  pub readonly axis: Size,
  bounds: Frozen<List<Size>>,    // where each file starts on the axis, and then where the last ends
  pub readonly longest: Extent,  // the most positions that any file has
  pub readonly period: Extent,   // a file starts at every multiple of this
  pub readonly groups: List<Group>,
}
  claim 2 <= @bounds.size <= max_files + 1 and @bounds[0] == 0
  claim every file in 0..@bounds.size - 1 { 1 <= @bounds[file + 1] - @bounds[file] <= @longest }
  claim any file in 0..@bounds.size - 1 { @bounds[file + 1] - @bounds[file] == @longest }

// Some files of about the same length. An estimate looks at one of each, however long the series.
// `length` is the first one's.
pub data Group { length: Extent, longest: Extent, files: Size }

// The files take `lengths` in turn, until the axis ends. Returns none if there would be too many.
pub fn Split.of(axis: Size, axis_length: Extent, lengths: [Extent]) -> Split? {
  require lengths.size >= 1
  claim if axis_length <= max_files { result is not none }
  claim if result is some(split) {
    split.axis == axis and split.start(0) == 0 and split.end(split.file_count() - 1) == axis_length
  }

  claim if result is some(split) {
    every file in 0..split.file_count() {
      split.end(file) == min(split.start(file) + lengths[file % lengths.size], axis_length)
    }
  }

  var bounds: List<Size> = [0], longest: Extent = 1
  while bounds[bounds.size - 1] < axis_length {
    invariant 1 <= bounds.size <= max_files + 1 and bounds[0] == 0
    invariant bounds.size - 1 <= bounds[bounds.size - 1] <= axis_length
    invariant every done in 0..bounds.size - 1 {
      bounds[done + 1] == min(bounds[done] + lengths[done % lengths.size], axis_length)
        and 1 <= bounds[done + 1] - bounds[done] <= longest
    }

    invariant if bounds.size == 1 {
      longest == 1
    } else {
      any done in 0..bounds.size - 1 { bounds[done + 1] - bounds[done] == longest }
    }

    file = bounds.size - 1
    if file == max_files { return none }
    length = min(lengths[file % lengths.size], axis_length - bounds[file])
    bounds.push(bounds[file] + length)
    longest = max(longest, length)
  }

  period = bounds[min(lengths.size, bounds.size - 1)]
  Split { axis, bounds: Frozen.of(bounds), longest, period, groups: groups_of(bounds) }
}

// Files are in the same group if their lengths agree in the highest five bits.
fn groups_of(bounds: [Size]) -> List<Group> {
  var groups = Map<Int, Group>()
  for end in 1..bounds.size {
    length = bounds[end] - bounds[end - 1]
    unit = 1 << max(u64(length).bit_width() - 5, 0)
    edit group =
      groups.get_or_insert(length / unit * unit, Group { length, longest: length, files: 0 })
    group.longest = max(group.longest, length)
    group.files += 1
  }

  groups.values()
}

pub fn Split.file_count(self) -> Size { @bounds.size - 1 }

pub fn Split.start(self, file: Size) -> Size { @bounds[file] }

pub fn Split.end(self, file: Size) -> Size { @bounds[file + 1] }

pub fn Split.length(self, file: Size) -> Extent { @end(file) - @start(file) }

pub fn Split.axis_length(self) -> Size { @end(@file_count() - 1) }

// The file that has this position on the axis.
pub fn Split.file_at(self, position: Size) -> Size {
  require position < @axis_length()
  claim result < @file_count() and @start(result) <= position < @end(result)

  @bounds.partition_point(start => start <= position) - 1
}

// Goes up to `length` positions on from `start`, and then back to the last end of a file, if it has
// passed one. So repeated steps only cut a longer file, and do so from its own start.
pub fn Split.step(self, start: Size, length: Extent) -> Size {
  claim result <= start + length

  if length >= @axis_length() - start { return @axis_length() }

  last_start = @start(@file_at(start + length))
  if last_start > start { last_start } else { start + length }
}

// The length of the block at `start`, where blocks follow the files and have room for `length`
// positions. That room is in slabs, which follow the files too, and so may leave some of it unused.
pub fn Split.block_length(self, start: Size, length: Extent, thickness: Extent) -> Extent {
  claim result <= length

  var reach = start
  for used in 0..length by thickness { reach = @step(reach, min(thickness, length - used)) }
  @step(start, reach - start) - start
}

// The length of the longest of those blocks.
pub fn Split.longest_block(self, length: Extent, thickness: Extent) -> Extent {
  // A block that starts before the longest file can't reach its end, and so stops at its start. The
  // next one then has all of its room inside that file.
  if length <= @longest { return length }

  // Otherwise each block has whole files, so there aren't too many to visit.
  var start: Size = 0, longest: Extent = 1
  while start < @axis_length() {
    block = @block_length(start, length, thickness)
    longest = max(longest, block)
    start += block
  }

  longest
}

// The layout of the array in a file of this length.
pub fn Split.file_layout(self, layout: Layout, length: Extent) -> Layout {
  var array = layout.array, chunk = layout.chunk
  array[@axis] = length
  chunk[@axis] = min(chunk[@axis], length)
  Layout { array, order: layout.order, chunk }
}

// Whether this file has all of a region's positions on the axis.
pub spec fn Split.is_in_file(self, region: Region, file: Int) -> Bool {
  0 <= file < @bounds.size - 1
    and @axis < region.shape.size
    and @bounds[file] <= region.start[@axis]
    and region.start[@axis] + region.shape[@axis] <= @bounds[file + 1]
}

// Cuts a region where one file ends and the next begins, and visits each part.
pub fn Split.each_part<E>(self, region: Region, visit: fn(Region) fails E) -> Visited {
  claim if succeeds { region.is_covered_by(result) }
  claim if succeeds {
    every part in result {
      any file in 0..@file_count() { @is_in_file(part, file) }
    }
  }

  var rest = copy region, visited: Visited = proof_only([])
  loop {
    invariant region.is_covered_by(visited + [rest])

    current = @file_at(rest.start[@axis])
    if @end(current) >= rest.end(@axis) { break }

    front = rest.split_off_front(@axis, @end(current))
    prove @is_in_file(front, current)
    one = visit_one(front, visit)
    visited = proof_only(visited + one)
  }

  last = visit_one(rest, visit)
  proof_only(visited + last)
}

// Returns the file that has a part, and the part in that file's own coordinates.
pub fn Split.locate(self, part: Region) -> (Size, Region) {
  file = @file_at(part.start[@axis])
  var local = part
  local.start[@axis] -= @start(file)
  (file, local)
}
