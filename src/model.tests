// A slow and obvious model of the file format, and random arrays to try it on. It's written from
// the format's description, and calls none of the program's code.
import sim
import ./layouts { Layout }
import ./shapes { Extent, Region, Shape }

// The coordinates of every value in the region.
pub fn points(region: Region) -> List<List<Int>> {
  var all: List<List<Int>> = [[]]
  for axis, start in region.start {
    all = all.flat_map(point => List.filled_by(region.shape[axis], i => point + [start + i]))
  }

  all
}

// The coordinates of every value as the file has them: by chunk, and then by place in the chunk.
pub fn file_order(layout: Layout) -> List<List<Int>> {
  whole = Region { start: layout.array.map(_ => 0), shape: layout.array }
  points(whole).sorted_by(point => {
    layout.order.map(axis => point[axis] / layout.chunk[axis])
      + layout.order.map(axis => point[axis])
  })
}

// Up to four axes, and a few hundred values.
pub fn any_array() -> Shape {
  rank = 1 + Sim.below(4)
  List.filled_by(rank, _ => 1 + Sim.below([60, 24, 9, 5][rank - 1]))
}

// Each extent is often 1 or the whole axis, as in real files.
pub fn any_shape_in(array: [Extent]) -> Shape {
  array.map(extent => match Sim.below(4) {
    0 => 1
    1 => extent
    else => 1 + Sim.below(extent)
  })
}

pub fn any_layout(array: [Extent]) -> Layout {
  var order = List<Size>()
  for axis in 0..array.size { order.insert(Sim.below(axis + 1), axis) }
  Layout { array: copy array, order, chunk: any_shape_in(array) }
}

pub fn any_region(array: [Extent]) -> Region {
  shape = any_shape_in(array)
  Region { start: List.filled_by(array.size, i => Sim.below(array[i] - shape[i] + 1)), shape }
}

// The bytes of a file in which each value is a hash of its coordinates.
pub fn file_bytes(layout: Layout, value_size: Int) -> List<u8> {
  bytes_of(file_order(layout), value_size)
}

fn bytes_of(stored: [List<Int>], value_size: Int) -> List<u8> {
  var bytes = List<u8>()
  for point in stored {
    var hash = u64(1)
    for at in point { hash = (hash +% u64(at)) *% 0x9e37_79b9_7f4a_7c15 }
    for _ in 0..value_size {
      hash = (hash ^ (hash >> 29)) *% 0xbf58_476d_1ce4_e5b9
      bytes.push(u8(hash >> 56))
    }
  }

  bytes
}

// A series, as the command line describes it.
pub data Series { layout: Layout, axis: Size, lengths: List<Extent> }

// Files are often one or two positions long, and may be longer than the axis.
pub fn any_series(layout: Layout) -> Series {
  axis = Sim.below(layout.array.size)
  longest = sim.one_of([2, 5, layout.array[axis] + 1])
  Series { layout, axis, lengths: List.filled_by(1 + Sim.below(3), _ => 1 + Sim.below(longest)) }
}

// For each file, the coordinates in the whole array of every value, as that file has them.
pub fn Series.file_orders(self) -> List<List<List<Int>>> {
  var files = List<List<List<Int>>>(), start = 0
  while start < @layout.array[@axis] {
    var own = Region { start: @layout.array.map(_ => 0), shape: @layout.array }
    own.start[@axis] = start
    own.shape[@axis] = min(@lengths[files.size % @lengths.size], @layout.array[@axis] - start)
    files.push(points(own).sorted_by(point => {
      @layout.order.map(axis => (point[axis] - own.start[axis]) / @layout.chunk[axis])
        + @layout.order.map(axis => point[axis])
    }))

    start += own.shape[@axis]
  }

  files
}

pub fn Series.file_bytes(self, value_size: Int) -> List<List<u8>> {
  @file_orders().map(stored => bytes_of(stored, value_size))
}

// A bit at a time, as RFC 1952 defines it.
pub fn crc32(file: [u8]) -> u32 {
  var register = u32.max_value()
  for byte in file {
    register ^= u32(byte)
    for _ in 0..8 {
      register = if register % 2 == 1 { (register >> 1) ^ 0xedb8_8320 } else { register >> 1 }
    }
  }

  ~register
}
