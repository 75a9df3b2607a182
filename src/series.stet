// How a series of files shares an array. Each file has the next positions on one axis, and all of
// the other axes. It's an array of its own, so its coordinates and its chunks start afresh.
import ./layouts { Layout }
import ./shapes { Extent, Region, Visited, visit_one }

pub const max_files = 1_000_000

pub type Split {
  pub readonly axis: Size,
  bounds: Frozen<List<Size>>,  // where each file starts on the axis, and then where the last ends
}

// The files take `lengths` in turn, until the axis ends. Returns none if there would be too many.
pub fn Split.of(axis: Size, axis_length: Extent, lengths: [Extent]) -> Split? {
  require lengths.size >= 1

  var bounds: List<Size> = [0]
  while bounds[bounds.size - 1] < axis_length {
    file = bounds.size - 1
    if file == max_files { return none }
    bounds.push(min(bounds[file] + lengths[file % lengths.size], axis_length))
  }

  Split { axis, bounds: Frozen.of(bounds) }
}

pub fn Split.file_count(self) -> Size { @bounds.size - 1 }

pub fn Split.start(self, file: Size) -> Size { @bounds[file] }

pub fn Split.end(self, file: Size) -> Size { @bounds[file + 1] }

pub fn Split.length(self, file: Size) -> Extent { @end(file) - @start(file) }

// The file that has this position on the axis.
pub fn Split.file_at(self, position: Size) -> Size {
  @bounds.partition_point(start => start <= position) - 1
}

// The layout of one file's own array.
pub fn Split.file_layout(self, layout: Layout, file: Size) -> Layout {
  var array = layout.array, chunk = layout.chunk
  array[@axis] = @length(file)
  chunk[@axis] = min(chunk[@axis], @length(file))
  Layout { array, order: layout.order, chunk }
}

// Cuts a region where one file ends and the next begins, and visits each part.
pub fn Split.each_part<E>(self, region: Region, visit: fn(Region) fails E) -> Visited {
  var rest = copy region, visited: Visited = proof_only([])
  loop {
    cut = @end(@file_at(rest.start[@axis]))
    if cut >= rest.end(@axis) { break }
    front = visit_one(rest.split_off_front(@axis, cut), visit)
    visited = proof_only(visited + front)
  }

  last = visit_one(rest, visit)
  proof_only(visited + last)
}

// Returns the file that has a part, and the part in that file's own coordinates.
pub fn Split.locate(self, part: Region) -> (Size, Region) {
  file = @file_at(part.start[@axis])
  var local = part
  local.start[@axis] -= @start(file)
  (file, local)
}
