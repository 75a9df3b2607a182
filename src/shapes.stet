// Shapes and boxes in an array's own coordinates. Every list here has one item for each axis, in
// the order in which the user named the axes, whatever order a file stores them in.

pub type Extent = Size where it >= 1
pub type Shape = List<Extent>

// A box of values.
pub data Region { start: List<Size>, shape: Shape }

// The number of values in a box of this shape.
pub fn volume(shape: [Extent]) -> Extent {
  var values: Extent = 1
  for extent in shape { values *= extent }
  values
}

pub fn Region.whole(shape: [Extent]) -> Region {
  Region { start: List.filled(shape.size, 0), shape: copy shape }
}

pub fn Region.end(self, axis: Size) -> Size { @start[axis] + @shape[axis] }

pub fn Region.set_range(edit self, axis: Size, start: Size, end: Size) {
  @start[axis] = start
  @shape[axis] = end - start
}

// Cuts the array into blocks, which are smaller at its far edges, and visits each one. `order`
// lists the axes from the slowest to the fastest.
pub fn each_block<E>(array: [Extent], block: [Extent], order: [Size], visit: fn(Region) fails E) {
  var region = Region.whole(block)
  loop {
    visit(region)
    if not advance(edit region, array, block, order) { return }
  }
}

// Moves to the next block as an odometer would, and returns false after the last one.
fn advance(edit region: Region, array: [Extent], block: [Extent], order: [Size]) -> Bool {
  for axis in reverse order {
    start = region.end(axis) % array[axis]
    region.set_range(axis, start, min(start + block[axis], array[axis]))
    if start > 0 { return true }
  }

  false
}
