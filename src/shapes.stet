// Shapes and boxes in an array's own coordinates. Every list here has one item for each axis, in
// the order in which the user named the axes, whatever order a file stores them in.

pub type Extent = Size where it >= 1
pub type Shape = List<Extent>

// A box of values.
pub data Region { start: List<Size>, shape: Shape }

// What `volume` works out, for claims.
pub spec fn product(shape: [Extent]) -> Int {
  claim result >= 1

  if shape.size == 0 { 1 } else { product(shape[..shape.size - 1]) * shape[shape.size - 1] }
}

// The number of values in a box of this shape.
pub fn volume(shape: [Extent]) -> Extent {
  claim result == product(shape)

  var values: Extent = 1
  for extent in shape { values *= extent }
  values
}

// The number of values in a slice across one axis.
pub spec fn section(shape: [Extent], axis: Int) -> Int {
  claim result >= 1

  last = shape.size - 1
  if last < 0 { return 1 }
  if axis == last { product(shape[..last]) } else { section(shape[..last], axis) * shape[last] }
}

pub proof fn volume_by_section(shape: [Extent], axis: Int) {
  require 0 <= axis < shape.size
  claim product(shape) == section(shape, axis) * shape[axis]

  if axis < shape.size - 1 { volume_by_section(shape[..shape.size - 1], axis) }
}

pub proof fn same_section(a: [Extent], b: [Extent], axis: Int) {
  require 0 <= axis < a.size, a.size == b.size
  require every i in 0..a.size { i == axis or a[i] == b[i] }
  claim section(a, axis) == section(b, axis)

  last = a.size - 1
  if axis < last { same_section(a[..last], b[..last], axis) }
}

pub proof fn wider_is_larger(a: [Extent], b: [Extent]) {
  require a.size == b.size, every i in 0..a.size { a[i] <= b[i] }
  claim product(a) <= product(b)

  if a.size > 0 { wider_is_larger(a[..a.size - 1], b[..b.size - 1]) }
}

// The longest that a box can be on one axis, and have at most `limit` values.
pub fn longest_within(shape: [Extent], axis: Size, limit: Extent) -> Size {
  claim result == limit / section(shape, axis)

  extent = shape[axis]
  proof volume_by_section(shape, axis)
  limit / (volume(shape) / extent)
}

// A box of one value.
pub fn single(rank: Size) -> Shape {
  claim product(result) == 1

  List.filled(rank, 1)
}

pub fn Region.whole(shape: [Extent]) -> Region {
  Region { start: List.filled(shape.size, 0), shape: copy shape }
}

pub fn Region.end(self, axis: Size) -> Size { @start[axis] + @shape[axis] }

pub fn Region.set_range(edit self, axis: Size, start: Size, end: Size) {
  @start[axis] = start
  @shape[axis] = end - start
}

// The values that two regions share, if there are any.
pub fn Region.overlap(self, other: Region) -> Region? {
  var common = copy self
  for axis in 0..@shape.size {
    start = max(@start[axis], other.start[axis])
    end = min(@end(axis), other.end(axis))
    if start >= end { return none }
    common.set_range(axis, start, end)
  }

  common
}

// Cuts a region into parts of this shape, which are smaller at its far edges.
pub fn Region.parts(self, shape: [Extent]) -> List<Region> {
  var parts = List<Region>()
  first: Shape = List.filled_by(shape.size, axis => min(shape[axis], @shape[axis]))
  each_block(@shape, first, List<Size>.filled_by(shape.size, axis => axis), part => {
    start = List<Size>.filled_by(shape.size, axis => @start[axis] + part.start[axis])
    parts.push(Region { start, shape: part.shape })
  })

  parts
}

// Cuts the array into blocks, which are smaller at its far edges, and visits each one. `order`
// lists the axes from the slowest to the fastest.
pub fn each_block<E>(array: [Extent], block: [Extent], order: [Size], visit: fn(Region) fails E) {
  var region = Region.whole(block)
  loop {
    visit(region)
    if not advance(edit region, array, block, order) { return }
  }
}

// Moves to the next block as an odometer would, and returns false after the last one.
fn advance(edit region: Region, array: [Extent], block: [Extent], order: [Size]) -> Bool {
  for axis in reverse order {
    start = region.end(axis) % array[axis]
    region.set_range(axis, start, min(start + block[axis], array[axis]))
    if start > 0 { return true }
  }

  false
}

// Cuts a region wherever a coordinate is a multiple of the cell's extent, except along the axes on
// which it's no longer than a cell. `order` lists the axes from the slowest to the fastest.
pub fn Region.cells(self, cell: [Extent], order: [Size]) -> List<Region> {
  var cells: List<Region> = [self]
  for axis in order {
    if @shape[axis] <= cell[axis] { continue }

    var cut = List<Region>()
    for edit part in cells {
      var start = @start[axis]
      while start < @end(axis) {
        part.set_range(axis, start, min((start + 1).round_up(cell[axis]), @end(axis)))
        cut.push(part)
        start = part.end(axis)
      }
    }

    cells = cut
  }

  cells
}
