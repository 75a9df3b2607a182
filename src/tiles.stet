// Copies a box of values between two buffers that arrange them differently. It goes a tile at a
// time, so that each cache line on either side is used in full before it's evicted.
import ./shapes { Extent, volume }

// A tile's source and its destination fit in a first-level cache together.
const tile_bytes = 16 * 1024
const vector_bytes = 16

// One loop of a copy: how many steps it takes, and how many bytes each moves on either side.
pub data Loop { count: Extent, from: Size, to: Size }

// Copies `width` bytes for each combination of the loops' steps, which may be listed in any order.
// In the destination, each loop's step has to pass over all that the shorter steps write.
pub fn copy_box(from: [u8], edit to: [u8], width: Extent, take loops: List<Loop>) {
  item_bytes = simplify(edit loops, width)
  whole_tile = tile_of(loops, item_bytes)
  order = loop_order(whole_tile, item_bytes)
  var tile = order.map(index => whole_tile[index])
  copy_tiles(from, edit to, item_bytes, order.map(index => loops[index]), edit tile)
}

// Joins loops that continue one another on both sides, and returns the number of bytes that can be
// copied as one item. It leaves at least two loops, sorted by their steps in the destination.
fn simplify(edit loops: List<Loop>, width: Extent) -> Extent {
  loops.retain(each => each.count > 1)
  loops.sort_by(each => each.to)
  var joined: List<Loop> = [Loop { count: width, from: 1, to: 1 }]
  for next in loops {
    edit last = joined[joined.size - 1]
    if next.from == last.from * last.count and next.to == last.to * last.count {
      last.count *= next.count
    } else {
      joined.push(next)
    }
  }

  item = joined.remove(0)
  while joined.size < 2 { joined.insert(0, Loop { count: 1, from: 0, to: 0 }) }
  loops = joined
  item.count
}

// Shrinks the box to a tile, cutting first where that breaks up the fewest cache lines.
fn tile_of(loops: [Loop], item_bytes: Extent) -> List<Loop> {
  var tile = copy loops, items = volume(loops.map(each => each.count))
  while items > 1 and items * item_bytes > tile_bytes {
    index = tile.find_max_by(each => (each.count - 1) * min(each.from, each.to))
      else panic("a tile has loops")
    count = tile[index].count

    // The largest power of two below the count, so that vectors divide it.
    tile[index].count = 1 << (u64(count - 1).bit_width() - 1)
    items = items / count * tile[index].count
  }

  tile
}

// Orders the loops from the inside out: a transposition's two if there's one, and then the longest.
fn loop_order(tile: [Loop], item_bytes: Extent) -> List<Int> {
  var order = List.filled_by(tile.size, index => index)
  if tile.find_where(each => each.from == item_bytes) is some(row)
      and row > 0
      and is_transposition(tile[0], tile[row], item_bytes) {
    order.swap(1, row)
    order[2..].sort_by(index => -tile[index].count)
  } else {
    order.sort_by(index => -tile[index].count)
  }

  order
}

// Whether the two loops turn rows into columns, and are long enough to do it in vectors.
fn is_transposition(column: Loop, row: Loop, item_bytes: Extent) -> Bool {
  item_bytes is 1 | 2 | 4 | 8
    and column.to == item_bytes
    and row.from == item_bytes
    and min(column.count, row.count) * item_bytes >= vector_bytes
}

// Steps through `loops` a tile at a time. The tile's counts are lowered for the last of each.
fn copy_tiles(from: [u8], edit to: [u8], item_bytes: Extent, loops: [Loop], edit tile: [Loop]) {
  outer = loops.last() else return copy_tile(from, edit to, item_bytes, tile)
  index = loops.size - 1
  full = tile[index].count
  for at in 0..outer.count by full {
    tile[index].count = min(full, outer.count - at)
    copy_tiles(
      from[at * outer.from..],
      edit to[at * outer.to..],
      item_bytes,
      loops[..index],
      edit tile,
    )
  }

  tile[index].count = full
}

fn copy_tile(from: [u8], edit to: [u8], item_bytes: Extent, tile: [Loop]) {
  if tile.size == 2 {
    return copy_plane(from, edit to, item_bytes, tile[0], tile[1])
  }

  outer = tile[tile.size - 1]
  for at in 0..outer.count {
    copy_tile(from[at * outer.from..], edit to[at * outer.to..], item_bytes, tile[..tile.size - 1])
  }
}

// Each common size gets code of its own, in which the size is a constant.
fn copy_plane(from: [u8], edit to: [u8], item_bytes: Extent, inner: Loop, outer: Loop) {
  match (item_bytes, is_transposition(inner, outer, item_bytes)) {
    (1, true) => transpose<16>(from, edit to, inner, outer)
    (2, true) => transpose<8>(from, edit to, inner, outer)
    (4, true) => transpose<4>(from, edit to, inner, outer)
    (8, true) => transpose<2>(from, edit to, inner, outer)
    (1, _) => copy_items(from, edit to, 1, inner, outer)
    (2, _) => copy_items(from, edit to, 2, inner, outer)
    (4, _) => copy_items(from, edit to, 4, inner, outer)
    (8, _) => copy_items(from, edit to, 8, inner, outer)
    (16, _) => copy_items(from, edit to, 16, inner, outer)
    else => copy_items(from, edit to, item_bytes, inner, outer)
  }
}

inline fn copy_items(from: [u8], edit to: [u8], item_bytes: Extent, inner: Loop, outer: Loop) {
  for row in 0..outer.count {
    var from_at = row * outer.from, to_at = row * outer.to
    for _ in 0..inner.count {
      to[to_at..to_at + item_bytes].copy_from(from[from_at..from_at + item_bytes])
      from_at += inner.from
      to_at += inner.to
    }
  }
}

// Transposes in squares of n by n items, where n items fill a vector. The last square on each side
// overlaps the one before if it has to, since copying an item twice does no harm.
simd fn transpose<n>(from: [u8], edit to: [u8], column: Loop, row: Loop) {
  for left in 0..row.count by n {
    x = min(left, row.count - n)
    for top in 0..column.count by n {
      y = min(top, column.count - n)
      from_at = y * column.from + x * (vector_bytes / n)
      to_at = x * row.to + y * (vector_bytes / n)
      transpose_square<n>(from, from_at, column.from, edit to, to_at, row.to)
    }
  }
}

// Interleaving the top half of the rows with the bottom half, log2(n) times, transposes them.
inline fn transpose_square<n>(
  from: [u8],
  from_at: Size,
  from_step: Size,
  edit to: [u8],
  to_at: Size,
  to_step: Size,
) {
  var rows = [[u8(0); vector_bytes]; n]
  for r in 0..n {
    line = from[from_at + r * from_step..][..vector_bytes]
    for k in 0..vector_bytes { rows[r][k] = line[k] }
  }

  for round in 0..4 {
    if (1 << round) < n { rows = interleave<n>(rows) }
  }

  for r in 0..n {
    edit line = to[to_at + r * to_step..][..vector_bytes]
    for k in 0..vector_bytes { line[k] = rows[r][k] }
  }
}

inline fn interleave<n>(rows: [[u8; vector_bytes]; n]) -> [[u8; vector_bytes]; n] {
  width = vector_bytes / n
  var mixed = [[u8(0); vector_bytes]; n]
  for r in 0..n {
    for k in 0..vector_bytes {
      lane = r % 2 * (vector_bytes / 2) + k / (2 * width) * width + k % width
      mixed[r][k] = if k / width % 2 == 0 { rows[r / 2][lane] } else { rows[(r + n) / 2][lane] }
    }
  }

  mixed
}
